// A panic on a guess is taken back. Each test allows just the panics that it means to cause.

import runahead { Check, Machine, Settings }
import runtime
import sim
import tasks
import ./helpers {
  Recorder, ScriptMachine, check, fragile, new_machine, pause, print, read_from, report_of, script,
  seen_outside, signal, work, write,
}

// The job has no copy of the file, so it can't be told that the file is unchanged.
fn first_night(file: Str) -> ScriptMachine {
  var machine = new_machine()
  question = Check { predictor: machine.predictor, file, version: 0 }
  machine.spawn(fragile(["unchanged"], [:call(:check(question)), :print_replies]))
  machine.spawn(script([work(50), print("unrelated")]))
  machine
}

fn expect_fatal_panic(machine: ScriptMachine, message: Str = "the script heard something fatal") {
  expect tasks.isolated(() => seen_outside(machine)) fails tasks.StopReport { reason: :panic, .. }
  expect runtime.last_stop()?.message == message
}

test "a job that panics on a wrong guess gets the real answer, and others go on meanwhile" {
  sim.allow_panics(1)
  var world = Recorder {}
  run = first_night("old").run(edit world).with_guesses
  expect world.log == ["0 ask old", "50 show unrelated", "100 show changed:1"]
  expect run.outcome == :finished and run.wrong_guesses == 1
}

test "a job that panics on the real answer ends the run" {
  sim.allow_panics(1)
  expect_fatal_panic(first_night("blank"))
}

test "a reader that panics at a message from a wrong guess gets the real one" {
  sim.allow_panics(1)
  var machine = new_machine(), world = Recorder {}
  pipe = machine.add_pipe(2)
  machine.spawn(script([check("new"), :if_unchanged(:write(pipe, "none")), write(pipe, "7")]))
  machine.spawn(fragile(["none"], [read_from(pipe), :print_replies]))
  expect machine.run(edit world).with_guesses.outcome == :finished
  expect world.log == ["0 ask new", "100 show 7"]
}

test "a handler that panics at a signal from a wrong guess leaves no mark on its task" {
  sim.allow_panics(1)
  var machine = new_machine(), world = Recorder {}
  sleeper = machine.spawn(fragile(["signal:1"], [pause(), :print_replies]))
  machine.spawn(script([check("new"), :if_unchanged(:signal(sleeper, 1)), signal(sleeper, 2)]))
  run = machine.run(edit world).with_guesses
  expect world.log == ["0 ask new", "100 show signal:2"]
  expect run.outcome == :finished and run.tasks_restored == 1
}

test "a sender waits, and isn't rolled back, if the handler panics on its target's wrong guess" {
  sim.allow_panics(1)
  var machine = new_machine(), world = Recorder {}
  target =
    machine.spawn(fragile(["unchanged", "signal:1"], [check("new"), pause(), :print_replies]))
  machine.spawn(script([work(10), signal(target, 1), print("sent")]))
  run = machine.run(edit world).with_guesses
  expect world.log == ["0 ask new", "100 show sent", "100 show signal:1 changed:2"]
  expect run.outcome == :finished and run.tasks_restored == 1
}

test "a step is tried again, on its task's memory as it is by then, once all guesses are right" {
  sim.allow_panics(1)
  var machine = new_machine(Settings { questions_are_harmless: true })
  job = machine.spawn(
    fragile(["unchanged", "unchanged"], [check("old"), work(10), check("old slow"), :print_replies])
  )
  machine.spawn(script([work(150), signal(job, 1)]))
  expect seen_outside(machine).last() == "310 show unchanged signal:1 unchanged"
}

test "a signal is tried again once its guesses are right, though its target has made another" {
  sim.allow_panics(1)
  var machine = new_machine(Settings { questions_are_harmless: true })
  target = machine.spawn(
    fragile(
      ["unchanged", "signal:1"],
      [check("old"), work(50), check("old slow"), :fork([]), work(500)],
    )
  )
  machine.spawn(script([work(10), signal(target, 1), work(400), print("sent")]))
  expect seen_outside(machine).last() == "500 show sent"
}

test "a signal whose handler panicked goes ahead when its target ends" {
  sim.allow_panics(1)
  var machine = new_machine()
  target = machine.spawn(fragile(["signal:1"], [work(50)]))
  machine.spawn(script([check("old"), signal(target, 1), work(400), :print_replies]))
  expect seen_outside(machine).last() == "450 show unchanged exited:0"
}

test "a task whose step panicked is given no new guess while it waits" {
  sim.allow_panics(1)
  var machine = new_machine()
  job = machine.spawn(fragile(["unchanged"], [check("new"), work(500)]))
  machine.spawn(script([check("old slow"), signal(job, 1), work(400), print("sent")]))
  expect seen_outside(machine).last() == "500 show sent"
}

test "a signal isn't tried again for each guess that its target makes later" {
  sim.allow_panics(1)
  var machine = new_machine()
  rounds = List.filled(5, 0).flat_map(_ => [check("old"), work(110)].list())
  target = machine.spawn(fragile(["signal:1"], rounds))
  machine.spawn(script([check("new slow"), :if_unchanged(:signal(target, 1))]))
  expect report_of(machine).with_guesses.outcome == :finished
}

test "a caller that's past its deadline gets the same run" {
  sim.allow_panics(2)
  late = tasks.limit_waits(1ms, () => {
    _ = tasks.sleep(1s)
    report_of(first_night("old"))
  })

  expect late == report_of(first_night("old"))
}

// In these two, running ahead wins a race that's lost without guesses.
test "a step that still panics once its guess is right ends the run" {
  sim.allow_panics(2)
  var machine = new_machine()
  pipe = machine.add_pipe(2)
  machine.spawn(script([check("old"), write(pipe, "none")]))
  machine.spawn(script([work(50), write(pipe, "7")]))
  machine.spawn(fragile(["none"], [read_from(pipe)]))
  expect_fatal_panic(machine)
  machine.stop_guessing()
  expect report_of(machine).with_guesses.outcome == :finished
}

test "a handler that still panics once its guess is right ends the run" {
  sim.allow_panics(2)
  var machine = new_machine()
  target = machine.spawn(fragile(["signal:1"], [work(120)]))
  machine.spawn(script([check("old"), work(50), signal(target, 1)]))
  expect_fatal_panic(machine)
  machine.stop_guessing()
  expect report_of(machine).with_guesses.outcome == :finished
}

// Only a wrong guess leads this job to ask about the file at which the world panics.
fn misled_asker(settings: Settings) -> ScriptMachine {
  var machine = new_machine(settings)
  machine.spawn(script([
    check("new"),
    :if_changed([check("day"), print("done")]),
    check("missing"),
  ]))
  machine
}

test "the world can't panic at a question that's held and then dropped" {
  machine = misled_asker(Settings {})
  expect seen_outside(machine) == ["0 ask new", "100 ask day", "200 show done"]
  expect report_of(machine).with_guesses.outcome == :finished
}

test "a panic in the world at a harmless question ends the run, though a wrong guess caused it" {
  sim.allow_panics(1)
  machine = misled_asker(Settings { questions_are_harmless: true })
  expect_fatal_panic(machine, "the server has no such file")
}
