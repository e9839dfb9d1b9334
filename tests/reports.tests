import runahead { Settings }
import ./helpers {
  Recorder, ask_ahead, check, endless, new_machine, pause, print, report_of, script, seen_outside,
  submit, work,
}

test "a right guess gains the time that the work overlapped, less its checkpoint" {
  var machine = new_machine()
  machine.spawn(script([check("old"), work(150)]))
  report = report_of(machine)
  expect report.time_gained() == 100ms - 20us and report.work_repeated() == 0s
  expect "{report}".lines()[2] == "time gained:     99.98ms"
}

test "a wrong guess is reported as a loss" {
  var machine = new_machine()
  machine.spawn(script([check("new"), work(60)]))
  report = report_of(machine)
  expect report.time_gained() == -49us and report.work_repeated() == 60ms
}

test "a run isn't over until its last guess is confirmed" {
  var machine = new_machine()
  machine.spawn(script([check("old")]))
  expect report_of(machine).with_guesses.elapsed == 100ms
}

test "the world sees only one of the two runs" {
  var machine = new_machine(), world = Recorder {}
  machine.spawn(script([submit("buy")]))
  _ = machine.run(edit world)
  expect world.orders == 1
}

test "no gain is claimed unless both runs finished" {
  var machine = new_machine(Settings { time_limit: 200ms })
  machine.spawn(script([check("old"), work(150)]))
  report = report_of(machine)
  expect report.with_guesses.outcome == :finished and report.time_gained() is none
  expect "{report}".lines()[0] == "without guesses: out of time after 200ms"
}

test "a report reads as a summary" {
  var machine = new_machine(Settings { tolerated_misses: 0 })
  machine.spawn(script([check("new"), work(60), pause()]))
  expect "{report_of(machine)}" == """
    without guesses: 1 task stuck after 160.002ms
    with guesses:    1 task stuck after 160.051ms
    time gained:     unknown
    work repeated:   60ms, beside 60ms that was kept
    guesses:         1 made, 0 right, 1 wrong
    restored:        1 task, 0 pipes
    predictor:       files is off, 0 of 1 unchanged
    """
}

test "work that would never end is counted only from when it began" {
  var machine = new_machine()
  machine.spawn(script([work(10_000), check("new"), :if_unchanged(:work(endless))]))
  expect report_of(machine).work_repeated() == 100ms - 22us
}

test "a run that would never end doesn't claim to have finished" {
  var machine = new_machine()
  machine.spawn(script([check("old"), :call(:work(endless)), print("done")]))
  report = report_of(machine)
  expect report.with_guesses.outcome == :out_of_time and report.time_gained() is none
  expect seen_outside(machine) == ["0 ask old"]
}

test "a report has a line for what was asked ahead" {
  var machine = new_machine()
  machine.spawn(script([ask_ahead(["a", "b", "c"]), check("b")]))
  expect "{report_of(machine)}".lines()[6] == "asked ahead:     3 questions, 2 unused"
}

test "a list that's still held when time runs out isn't counted, and nor is a check that used it" {
  var machine = new_machine(Settings { time_limit: 50ms })
  machine.spawn(script([ask_ahead(["a"]), check("old"), ask_ahead(["b"]), check("b")]))
  run = report_of(machine).with_guesses
  expect run.guesses == 2 and run.asked_ahead == 1 and run.unused_answers == 1
}
