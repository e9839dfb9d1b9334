// The cases of the ticket that added `:ask_ahead`, in its order.

import runahead { Report, Run, Settings }
import ./helpers {
  Line, Recorder, ScriptMachine, ask_ahead, check, new_machine, print, read_from, script, work,
}

fn with_changed(file: Str, time: Duration = 0s) -> Recorder {
  var world = Recorder {}
  world.changes[file] = time
  world
}

data Night { log: List<Text>, report: Report, run: Run }

fn night_of(machine: ScriptMachine, take world: Recorder = Recorder {}) -> Night {
  report = machine.run(edit world)
  Night { log: world.log, run: report.with_guesses, report }
}

fn job(lines: [Line], settings: Settings = Settings {}) -> ScriptMachine {
  var machine = new_machine(settings)
  machine.spawn(script(lines))
  machine
}

fn Night.hits_and_misses(self) -> (Int, Int) {
  (@run.predictors[0].hits, @run.predictors[0].misses)
}

fn Night.asked_and_unused(self) -> (Int, Int) { (@run.asked_ahead, @run.unused_answers) }

fn three_files(settings: Settings = Settings {}) -> ScriptMachine {
  job(
    [
      ask_ahead(["a", "b", "c"]),
      check("a"),
      work(10),
      check("b"),
      work(10),
      check("c"),
      work(10),
      print("end"),
    ],
    settings,
  )
}

test "1: a job works while its list is answered" {
  night = night_of(three_files())
  expect night.log == ["0 ask a", "0 ask b", "0 ask c", "100 show end"]
  expect night.run.guesses == 3 and night.run.right_guesses == 3
  expect night.asked_and_unused() == (3, 0)
  expect night.report.without_guesses.elapsed.ms() == 130
}

test "1: with no checkpoint space, a job waits for one round trip and not three" {
  night = night_of(three_files(Settings { checkpoint_space: 0 }))
  expect night.log == ["0 ask a", "0 ask b", "0 ask c", "130 show end"] and night.run.guesses == 0
  expect night.report.without_guesses.elapsed.ms() == 130 and night.hits_and_misses() == (3, 0)
}

test "2: a wrong guess about a listed file asks nothing again" {
  night = night_of(three_files(), with_changed("b"))
  expect night.log == ["0 ask a", "0 ask b", "0 ask c", "120 show end"]
  expect night.run.work_repeated == 20ms and night.hits_and_misses() == (2, 1)
  expect night.run.guesses == 3 and night.run.wrong_guesses == 1
}

fn indexed_job(settings: Settings = Settings {}) -> ScriptMachine {
  job(
    [
      check("index"),
      :if_changed([ask_ahead(["c"]), check("c"), print("end")]),
      ask_ahead(["a", "b"]),
      check("a"),
      check("b"),
      print("end"),
    ],
    settings,
  )
}

test "3: a list on a guess is held, and dropped if the guess is wrong" {
  expect night_of(indexed_job()).log == ["0 ask index", "100 ask a", "100 ask b", "200 show end"]
  expect night_of(indexed_job(), with_changed("index")).log
    == ["0 ask index", "100 ask c", "200 show end"]
}

test "3: if questions are harmless, it's sent at once" {
  night = night_of(indexed_job(Settings { questions_are_harmless: true }), with_changed("index"))
  expect night.log == ["0 ask index", "0 ask a", "0 ask b", "100 ask c", "200 show end"]
  expect night.asked_and_unused() == (3, 2)
  expect night.report.without_guesses.asked_ahead == 1
  expect night.report.without_guesses.unused_answers == 0
}

test "4: an answer that was used on a wrong guess is there again, and isn't scored again" {
  var world = with_changed("x")
  world.delays["a"] = 10ms
  night = night_of(job([ask_ahead(["a"]), check("x"), work(20), check("a"), print("end")]), world)
  expect night.log == ["0 ask a", "0 ask x", "120 show end"]
  expect night.run.guesses == 1 and night.hits_and_misses() == (1, 1)
  expect night.asked_and_unused() == (1, 0)
}

fn check_twice_after(lines: [Line]) -> Night {
  twice: List<Line> = [check("a"), :print_replies, check("a"), :print_replies]
  night_of(job(lines + twice), with_changed("a", 50ms))
}

test "5: an answer is as old as its question, and serves one check" {
  night = check_twice_after([ask_ahead(["a", "a"]), work(200)])
  expect night.log == ["0 ask a", "200 show unchanged", "200 ask a", "300 show unchanged changed:2"]
}

test "5: a later list replaces an unused answer" {
  night = check_twice_after([ask_ahead(["a", "a"]), work(60), ask_ahead(["a"]), work(140)])
  expect night.log
    == ["0 ask a", "60 ask a", "200 show changed:2", "200 ask a", "300 show changed:2 changed:2"]
  expect night.asked_and_unused() == (2, 1)
}

test "6: a child has none of its parent's answers, and an unused one doesn't prolong the run" {
  var world = Recorder {}
  world.delays["b"] = 500ms
  night = night_of(
    job([ask_ahead(["a", "b"]), :fork([check("a"), print("end")]), check("a"), print("end")]),
    world,
  )

  expect night.log == ["0 ask a", "0 ask b", "0 ask a", "100 show end", "100 show end"]
  expect night.run.outcome == :finished and night.run.elapsed.ms() == 100
  expect night.hits_and_misses() == (2, 0) and night.asked_and_unused() == (2, 1)
}

fn job_and_ledger() -> ScriptMachine {
  var machine = new_machine()
  pipe = machine.add_pipe(2)
  machine.spawn(script([
    ask_ahead(["a", "b"]),
    check("a"),
    :write_reply(pipe),
    check("b"),
    :write_reply(pipe),
  ]))

  machine.spawn(script([read_from(pipe), read_from(pipe), work(50), :print_replies]))
  machine
}

test "7: guesses about a sent list spread through a pipe" {
  night = night_of(job_and_ledger())
  expect night.log == ["0 ask a", "0 ask b", "100 show unchanged unchanged"]
  expect night.report.without_guesses.elapsed.ms() == 150
}

test "7: and are taken back from it" {
  night = night_of(job_and_ledger(), with_changed("b"))
  expect night.log == ["0 ask a", "0 ask b", "150 show unchanged changed:2"]
  expect night.run.work_repeated == 50ms
}
