// A task lists its files, and its next check of each one uses up the answer. The calls that a held
// list holds up are in held.tests.

import runahead { Report, Run, Settings }
import ./helpers {
  Line, Recorder, ScriptMachine, ask_ahead, check, check_with, new_machine, print, read_from,
  run_of, script, seen_outside, work,
}

fn with_changed(file: Str, time: Duration = 0s) -> Recorder {
  var world = Recorder {}
  world.changes[file] = time
  world
}

data Night { log: List<Text>, report: Report, run: Run }

fn night_of(machine: ScriptMachine, take world: Recorder = Recorder {}) -> Night {
  report = machine.run(edit world)
  Night { log: world.log, run: report.with_guesses, report }
}

fn job(lines: [Line], settings: Settings = Settings {}) -> ScriptMachine {
  var machine = new_machine(settings)
  machine.spawn(script(lines))
  machine
}

fn Night.hits_and_misses(self) -> (Int, Int) {
  (@run.predictors[0].hits, @run.predictors[0].misses)
}

fn Night.asked_and_unused(self) -> (Int, Int) { (@run.asked_ahead, @run.unused_answers) }

fn three_files(settings: Settings = Settings {}) -> ScriptMachine {
  job(
    [
      ask_ahead(["a", "b", "c"]),
      check("a"),
      work(10),
      check("b"),
      work(10),
      check("c"),
      work(10),
      print("end"),
    ],
    settings,
  )
}

// Sending a list.

test "a job works while its list is answered" {
  night = night_of(three_files())
  expect night.log == ["0 ask a", "0 ask b", "0 ask c", "100 show end"]
  expect night.run.guesses == 3 and night.run.right_guesses == 3
  expect night.asked_and_unused() == (3, 0)
  expect night.report.without_guesses.elapsed.ms() == 130
}

test "a repeated name is asked about where it first comes, and the trace shows the whole call" {
  var machine = new_machine(Settings { keeps_trace: true })
  machine.spawn(script([ask_ahead(["b", "a", "b", "c", "a"])]))
  expect seen_outside(machine) == ["0 ask b", "0 ask a", "0 ask c"]
  expect run_of(machine).trace[..2].map(entry => entry.activity)
    == [:called(:ask_ahead(["b", "a", "b", "c", "a"])), :replied(:done)]
}

// Holding a list that depends on a guess.

fn indexed_job(settings: Settings = Settings {}) -> ScriptMachine {
  job(
    [
      check("index"),
      :if_changed([ask_ahead(["c"]), check("c"), print("end")]),
      ask_ahead(["a", "b"]),
      check("a"),
      check("b"),
      print("end"),
    ],
    settings,
  )
}

test "a list on a guess is held, and dropped if the guess is wrong" {
  expect night_of(indexed_job()).log == ["0 ask index", "100 ask a", "100 ask b", "200 show end"]
  expect night_of(indexed_job(), with_changed("index")).log
    == ["0 ask index", "100 ask c", "200 show end"]
}

test "a list on a guess is sent at once if questions are harmless" {
  night = night_of(indexed_job(Settings { questions_are_harmless: true }), with_changed("index"))
  expect night.log == ["0 ask index", "0 ask a", "0 ask b", "100 ask c", "200 show end"]
  expect night.asked_and_unused() == (3, 2)
  expect night.report.without_guesses.asked_ahead == 1
  expect night.report.without_guesses.unused_answers == 0
}

test "a held list keeps its order among held lines, and is sent though its task has ended" {
  var machine = new_machine()
  machine.spawn(script([check("old"), print("before"), ask_ahead(["a", "b"]), print("after")]))
  expect seen_outside(machine)
    == ["0 ask old", "100 show before", "100 ask a", "100 ask b", "100 show after"]
  expect run_of(machine).peak_space == 4 and run_of(machine).elapsed == 100ms
}

test "a list waits for a place only if it would be held" {
  (size, questions_are_harmless) = (each(0, 1), each(false, true))
  var machine = new_machine(Settings { checkpoint_space: 1, questions_are_harmless })
  machine.spawn(script([check("old"), ask_ahead(List.filled(size, "a")), work(150), print("end")]))
  is_held = size > 0 and not questions_are_harmless
  expect seen_outside(machine).last() == if is_held { "250 show end" } else { "150 show end" }
}

test "a guess about a file takes a place for its question only while its list is held" {
  var machine = new_machine()
  machine.spawn(script([ask_ahead(["a", "b"]), check("a"), check("b")]))
  expect run_of(machine).peak_space == 2

  machine = new_machine()
  machine.spawn(script([check("old"), ask_ahead(["a", "b"]), check("a"), check("b")]))
  expect run_of(machine).peak_space == 6
}

// Using an answer.

fn check_twice_after(lines: [Line]) -> Night {
  twice: List<Line> = [check("a"), :print_replies, check("a"), :print_replies]
  night_of(job(lines + twice), with_changed("a", 50ms))
}

test "an answer is as old as its question, and serves one check" {
  night = check_twice_after([ask_ahead(["a", "a"]), work(200)])
  expect night.log == ["0 ask a", "200 show unchanged", "200 ask a", "300 show unchanged changed:2"]
}

test "a later list replaces an unused answer" {
  night = check_twice_after([ask_ahead(["a", "a"]), work(60), ask_ahead(["a"]), work(140)])
  expect night.log
    == ["0 ask a", "60 ask a", "200 show changed:2", "200 ask a", "300 show changed:2 changed:2"]
  expect night.asked_and_unused() == (2, 1)
}

test "a child has none of its parent's answers, and an unused one doesn't prolong the run" {
  var world = Recorder {}
  world.delays["b"] = 500ms
  night = night_of(
    job([ask_ahead(["a", "b"]), :fork([check("a"), print("end")]), check("a"), print("end")]),
    world,
  )

  expect night.log == ["0 ask a", "0 ask b", "0 ask a", "100 show end", "100 show end"]
  expect night.run.outcome == :finished and night.run.elapsed.ms() == 100
  expect night.hits_and_misses() == (2, 0) and night.asked_and_unused() == (2, 1)
}

test "with no checkpoint space, a job that lists three files waits for one round trip" {
  night = night_of(three_files(Settings { checkpoint_space: 0 }))
  expect night.log == ["0 ask a", "0 ask b", "0 ask c", "130 show end"] and night.run.guesses == 0
  expect night.report.without_guesses.elapsed.ms() == 130 and night.hits_and_misses() == (3, 0)
}

test "a check that can't be guessed at waits for its answer, and not for its task's guesses" {
  var machine = new_machine(Settings { guesses_per_task: 1 })
  machine.spawn(script([ask_ahead(["a"]), check("slow"), check("a"), work(250), print("end")]))
  expect seen_outside(machine) == ["0 ask a", "0 ask slow", "350 show end"]
}

test "a check of a file in a held list that can't be guessed at waits for the list too" {
  var machine = new_machine(Settings { checkpoint_space: 2 })
  machine.spawn(script([check("old"), ask_ahead(["a"]), check("a"), work(150), print("end")]))

  // There's space for the guess once the list is sent.
  expect seen_outside(machine) == ["0 ask old", "100 ask a", "250 show end"]
}

// Taking back what a wrong guess did.

test "a wrong guess about a listed file asks nothing again" {
  night = night_of(three_files(), with_changed("b"))
  expect night.log == ["0 ask a", "0 ask b", "0 ask c", "120 show end"]
  expect night.run.work_repeated == 20ms and night.hits_and_misses() == (2, 1)
  expect night.run.guesses == 3 and night.run.wrong_guesses == 1
}

test "an answer that was used on a wrong guess is there again, and isn't scored again" {
  var world = with_changed("x")
  world.delays["a"] = 10ms
  night = night_of(job([ask_ahead(["a"]), check("x"), work(20), check("a"), print("end")]), world)
  expect night.log == ["0 ask a", "0 ask x", "120 show end"]
  expect night.run.guesses == 1 and night.hits_and_misses() == (1, 1)
  expect night.asked_and_unused() == (1, 0)
}

test "a wrong guess takes back a list, and the answer that it replaced is there again" {
  var machine = new_machine(Settings { questions_are_harmless: each(false, true) })
  machine.spawn(script([
    ask_ahead(["a"]),
    check("new"),
    :if_unchanged(:ask_ahead(["a", "b"])),
    work(150),
    check("a"),
    print("a"),
    check("b"),
    print("b"),
  ]))

  expect seen_outside(machine).last_items(3) == ["250 show a", "250 ask b", "350 show b"]
}

fn job_and_ledger() -> ScriptMachine {
  var machine = new_machine()
  pipe = machine.add_pipe(2)
  machine.spawn(script([
    ask_ahead(["a", "b"]),
    check("a"),
    :write_reply(pipe),
    check("b"),
    :write_reply(pipe),
  ]))

  machine.spawn(script([read_from(pipe), read_from(pipe), work(50), :print_replies]))
  machine
}

test "guesses about a sent list spread through a pipe" {
  night = night_of(job_and_ledger())
  expect night.log == ["0 ask a", "0 ask b", "100 show unchanged unchanged"]
  expect night.report.without_guesses.elapsed.ms() == 150
}

test "a wrong guess about a sent list is taken back from a pipe" {
  night = night_of(job_and_ledger(), with_changed("b"))
  expect night.log == ["0 ask a", "0 ask b", "150 show unchanged changed:2"]
  expect night.run.work_repeated == 50ms
}

// Scoring an answer.

test "answers that are due together settle guesses in the order asked, and not the order checked" {
  var machine = new_machine()
  machine.spawn(script([ask_ahead(["a", "new"]), check("new"), check("a")]))
  run = run_of(machine)
  expect run.right_guesses == 1 and run.wrong_guesses == 1 and run.predictors[0].hits == 1
}

test "an answer is scored by the check that it answers, and not by one that was undone first" {
  var machine = new_machine(Settings { guesses_per_task: each(1, 16) })
  other = machine.add_predictor("other")
  machine.spawn(script([
    ask_ahead(["slow"]),
    check("new"),
    :if_changed([check_with(other, "slow")]),
    check("slow"),
  ]))

  expect run_of(machine).predictors.map(predictor => predictor.hits) == [0, 1]
}
