import runahead { Settings }
import ./helpers { Recorder, check, new_machine, print, script, seen_outside, submit, work }

test "with no guessing, a task waits for each answer from the outside" {
  var machine = new_machine(Settings { guesses_per_task: 0 })
  machine.spawn(script([check("old"), work(5), check("new"), submit("buy"), :print_replies]))
  expect seen_outside(machine)
    == ["0 ask old", "105 ask new", "205 submit buy", "215 show unchanged changed:2 receipt:1"]
}

test "tasks work side by side" {
  var machine = new_machine(), world = Recorder {}
  machine.spawn(script([work(30), print("a")]))
  machine.spawn(script([work(20), print("b")]))
  run = machine.run(edit world).with_guesses
  expect world.log == ["20 show b", "30 show a"]
  expect run.outcome == :finished and run.elapsed == 30ms + 2us
  expect run.calls == 6 and run.work_done == 50ms
}

test "a machine with no tasks finishes at once" {
  var world = Recorder {}
  run = new_machine().run(edit world).with_guesses
  expect run.outcome == :finished and run.elapsed == 0s
}

test "a run stops at its time limit, and counts only the work done by then" {
  var machine = new_machine(Settings { time_limit: 10ms }), world = Recorder {}
  machine.spawn(script([work(30), print("late")]))
  run = machine.run(edit world).with_guesses
  expect run.outcome == :out_of_time and run.elapsed == 10ms and run.work_done == 10ms - 1us
  expect world.log.is_empty()
}
