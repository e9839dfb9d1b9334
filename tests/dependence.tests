import runahead { Settings }
import ./helpers {
  check, close, new_machine, print, read_from, run_of, script, seen_outside, work, write,
}

test "dependence passes down a pipeline, whose output waits for the guess" {
  var machine = new_machine()
  (first, second) = (machine.add_pipe(1), machine.add_pipe(1))
  machine.spawn(script([check("old"), write(first, "a")]))
  machine.spawn(script([read_from(first), work(30), write(second, "b")]))
  machine.spawn(script([read_from(second), work(30), :print_replies]))
  expect seen_outside(machine) == ["0 ask old", "100 show b"]
}

test "a message that was written on a wrong guess is taken back from its reader" {
  var machine = new_machine()
  pipe = machine.add_pipe(2)
  machine.spawn(script([check("new"), :if_unchanged(:write(pipe, "stale")), write(pipe, "fresh")]))
  machine.spawn(script([read_from(pipe), :print_replies]))
  expect seen_outside(machine) == ["0 ask new", "100 show fresh"]

  run = run_of(machine)
  expect run.tasks_restored == 2 and run.pipes_restored == 1
}

test "a message that was read on a wrong guess goes back, to a reader that was left waiting" {
  var machine = new_machine()
  pipe = machine.add_pipe(1)
  machine.spawn(script([write(pipe, "a")]))
  machine.spawn(script([check("new"), :if_unchanged(:read(pipe))]))
  machine.spawn(script([work(10), read_from(pipe), :print_replies]))
  expect seen_outside(machine) == ["0 ask new", "100 show a"]
  expect run_of(machine).tasks_restored == 1
}

test "a pipe that was closed on a wrong guess is opened again" {
  var machine = new_machine()
  pipe = machine.add_pipe(1)
  machine.spawn(script([check("new"), :if_unchanged(:close(pipe)), write(pipe, "a")]))
  machine.spawn(script([read_from(pipe), :print_replies]))
  expect seen_outside(machine) == ["0 ask new", "100 show a"]
}

test "a message that was written behind a wrong one isn't lost or doubled" {
  var machine = new_machine()
  pipe = machine.add_pipe(4)
  machine.spawn(script([check("new"), :if_unchanged(:write(pipe, "stale"))]))
  machine.spawn(script([work(10), write(pipe, "a"), close(pipe)]))
  machine.spawn(script([work(200), read_from(pipe), read_from(pipe), :print_replies]))
  expect seen_outside(machine) == ["0 ask new", "200 show a closed"]
}

test "finding a pipe closed doesn't pass a guess to others who find it closed" {
  var machine = new_machine()
  pipe = machine.add_pipe(1)
  machine.spawn(script([close(pipe), check("new"), read_from(pipe), write(pipe, "a")]))
  machine.spawn(script([work(10), read_from(pipe), :print_replies]))
  expect seen_outside(machine) == ["0 ask new", "10 show closed"]
}

test "a reader with no space for a checkpoint waits, and isn't rolled back" {
  var machine = new_machine(Settings { checkpoint_space: 2 })
  pipe = machine.add_pipe(1)
  machine.spawn(script([check("new"), write(pipe, "a")]))
  machine.spawn(script([read_from(pipe), work(50), print("done")]))
  expect seen_outside(machine) == ["0 ask new", "150 show done"]
  expect run_of(machine).tasks_restored == 1
}
