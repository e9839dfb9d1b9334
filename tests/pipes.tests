import ./helpers {
  Recorder, close, new_machine, print, read_from, script, seen_outside, work, write,
}

test "a reader waits for messages, and gets them in order" {
  var machine = new_machine()
  pipe = machine.add_pipe(4)
  machine.spawn(script([read_from(pipe), read_from(pipe), :print_replies]))
  machine.spawn(script([work(10), write(pipe, "a"), write(pipe, "b")]))
  expect seen_outside(machine) == ["10 show a b"]
}

test "a writer waits for room" {
  var machine = new_machine()
  pipe = machine.add_pipe(1)
  machine.spawn(script([write(pipe, "a"), print("one"), write(pipe, "b"), print("two")]))
  machine.spawn(script([work(10), read_from(pipe)]))
  expect seen_outside(machine) == ["0 show one", "10 show two"]
}

test "the reader that has waited longest is served first" {
  var machine = new_machine()
  pipe = machine.add_pipe(1)
  machine.spawn(script([work(2), read_from(pipe), print("late"), :print_replies]))
  machine.spawn(script([work(1), read_from(pipe), print("early"), :print_replies]))
  machine.spawn(script([work(10), write(pipe, "a"), work(10), write(pipe, "b")]))
  expect seen_outside(machine) == ["10 show early", "10 show a", "20 show late", "20 show b"]
}

test "closing a pipe turns its writers away, and its readers once it's empty" {
  var machine = new_machine()
  pipe = machine.add_pipe(1)
  machine.spawn(script([write(pipe, "a"), write(pipe, "b"), :print_replies]))
  machine.spawn(script([work(10), close(pipe)]))
  machine.spawn(script([work(20), read_from(pipe), read_from(pipe), :print_replies]))
  expect seen_outside(machine) == ["10 show closed", "20 show a closed"]
}

test "a run names the tasks that are stuck" {
  var machine = new_machine(), world = Recorder {}
  pipe = machine.add_pipe(1)
  machine.spawn(script([work(10)]))
  reader = machine.spawn(script([read_from(pipe)]))
  expect machine.run(edit world).with_guesses.outcome == :stuck([reader])
}
