// Guessing moves signals in time, so a pause doesn't depend on when its signal comes.

import runahead { Settings }
import ./helpers {
  Line, check, join, new_machine, pause, print, report_of, script, seen_outside, signal, work,
}

test "a signal that a guess brings forward still ends the pause" {
  (file, line) = each(("old", "100 show woke"), ("new", "110 show woke"))
  var machine = new_machine()
  sleeper = machine.spawn(script([work(10), pause(), print("woke")]))
  machine.spawn(script([check(file), signal(sleeper, 1)]))
  expect seen_outside(machine) == ["0 ask {file}", line]

  report = report_of(machine)
  expect report.with_guesses.outcome == :finished and report.without_guesses.outcome == :finished
}

fn thrice(lines: [Line]) -> List<Line> { lines + lines + lines }

test "each of several early signals ends one pause" {
  var machine = new_machine(Settings { questions_are_harmless: true })
  sleeper = machine.spawn(script(thrice([pause(), work(10), print("woke")])))
  machine.spawn(script(thrice([check("old"), signal(sleeper, 1)])))
  expect seen_outside(machine)[3..] == ["100 show woke", "100 show woke", "100 show woke"]

  report = report_of(machine)
  expect report.with_guesses.outcome == :finished and report.with_guesses.elapsed.ms() == 100
  expect report.without_guesses.outcome == :finished and report.without_guesses.elapsed.ms() == 310
}

test "a signal that was saved on a wrong guess is taken back" {
  var machine = new_machine()
  sleeper = machine.spawn(script([work(10), pause(), print("woke")]))
  machine.spawn(script([check("new"), :if_unchanged(:signal(sleeper, 1))]))
  expect seen_outside(machine) == ["0 ask new"]

  report = report_of(machine)
  expect report.with_guesses.outcome == :stuck([sleeper])
  expect report.without_guesses.outcome == :stuck([sleeper])

  // The rollback makes this one come before the pause.
  machine.spawn(script([work(50), signal(sleeper, 2)]))
  expect seen_outside(machine) == ["0 ask new", "110 show woke"]
  expect report_of(machine).with_guesses.outcome == :finished
}

test "a saved signal that was used on a wrong guess can be used again, once" {
  var machine = new_machine()
  sleeper =
    machine.spawn(script([work(10), check("new"), pause(), print("one"), pause(), print("two")]))
  machine.spawn(script([signal(sleeper, 1)]))
  expect seen_outside(machine) == ["10 ask new", "110 show one"]
  expect report_of(machine).with_guesses.outcome == :stuck([sleeper])
}

test "a child starts with no saved signal, and a pause doesn't run the handler again" {
  var machine = new_machine()
  parent =
    machine.spawn(script([work(10), :fork([pause(), print("child")]), pause(), :print_replies]))
  machine.spawn(script([work(5), signal(parent, 1)]))
  expect seen_outside(machine) == ["10 show signal:1 parent"]
  expect report_of(machine).with_guesses.outcome is :stuck([stuck]) and stuck != parent
}

test "a task's signal to itself ends its own pause, and joining itself leaves it stuck" {
  var machine = new_machine()
  task = machine.spawn(script([]))
  machine.set_program(task, script([signal(task, 1), pause(), print("woke"), join(task)]))
  expect seen_outside(machine) == ["0 show woke"]

  report = report_of(machine)
  expect report.with_guesses.outcome == :stuck([task])
  expect report.without_guesses.outcome == :stuck([task])
}
