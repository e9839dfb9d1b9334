// Audits random runs, with guesses and without.

import sim
import ./audit/audit { audited }
import ./audit/waiters { Tie }
import ./chaos { Kind, random_setup }

fn audit(kind: Kind, seed: Int, asks_ahead: Bool = false, tries: Bool = false) {
  var setup = random_setup(kind, seed, asks_ahead, tries)
  report = audited(setup).report

  // A report's second run is in a world that's thrown away, so it's made again in one that isn't.
  setup.machine.settings.guesses_per_task = 0
  (run, baseline) = (report.with_guesses, audited(setup).report.with_guesses)
  expect report.without_guesses == baseline and baseline.guesses == 0
  if run.outcome == :finished and baseline.outcome == :finished {
    expect report.time_gained() == baseline.elapsed - run.elapsed
  } else {
    expect report.time_gained() is none
  }

  expect report.work_repeated() == run.work_repeated
}

test "a random run is one that the plain kernel could have made" (seed: Int) {
  audit(each(Kind.mixed, :narrow), seed, each(false, true), each(false, true))
}

type Share = no_runs | even_seeds | all_runs

// Some states come up in only one run in thousands. A batch's seeds count up from 0.
table Batch          | seeds: Int | kind: Kind | asks_ahead: Share | tries: Bool {
  mixed              | 3000       | :mixed     | :no_runs          | false
  narrow             | 3000       | :narrow    | :no_runs          | false
  crowded            | 100        | :crowded   | :no_runs          | false
  fragile            | 2000       | :fragile   | :no_runs          | false
  mixed_with_lists   | 2000       | :mixed     | :all_runs         | false
  narrow_with_lists  | 2000       | :narrow    | :all_runs         | false
  crowded_with_lists | 60         | :crowded   | :all_runs         | false
  fragile_with_lists | 1000       | :fragile   | :all_runs         | false
  mixed_with_tries   | 2000       | :mixed     | :even_seeds       | true
  narrow_with_tries  | 3000       | :narrow    | :no_runs          | true
  crowded_with_tries | 60         | :crowded   | :no_runs          | true
  fragile_with_tries | 1000       | :fragile   | :no_runs          | true
}

test "each run in a large batch is one that the plain kernel could have made" {
  set_time_limit(120s)
  batch = each(Batch.all)
  for seed in 0..batch.seeds {
    if batch.kind == :fragile { sim.allow_panics(1000) }
    asks_ahead =
      batch.asks_ahead == :all_runs or (batch.asks_ahead == :even_seeds and seed % 2 == 0)
    audit(batch.kind, seed, asks_ahead, batch.tries)
  }
}

test "the audit accepts a later call that passes a waiting signal or kill, in a tie" {
  (tie, seed, asks_ahead) = each(
    (Tie.signal, 23_186, true),
    (Tie.signal, 115_538, false),
    (Tie.signal, 219_539, false),
    (Tie.kill, 1_010_635, true),
  )

  audit(:mixed, seed, asks_ahead)
  expect audited(random_setup(:mixed, seed, asks_ahead)).ties.has(tie)
}
