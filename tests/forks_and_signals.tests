import ./helpers {
  Recorder, check, exit, join, kill, new_machine, pause, print, read_from, script, seen_outside,
  signal, work, write,
}

test "a child starts with a copy of its parent's memory, and the parent can wait for it" {
  var machine = new_machine()
  machine.spawn(script([
    check("new"),
    :fork([work(10), :print_replies, exit(7)]),
    :join_child,
    :print_replies,
  ]))
  expect seen_outside(machine)
    == ["0 ask new", "110 show changed:2 child", "110 show changed:2 parent exited:7"]
}

test "a signal ends a pause" {
  var machine = new_machine()
  sleeper = machine.spawn(script([pause(), :print_replies]))
  machine.spawn(script([work(10), signal(sleeper, 3)]))
  expect seen_outside(machine) == ["10 show signal:3"]
}

test "a signal is handled without cutting another call short" {
  var machine = new_machine()
  pipe = machine.add_pipe(1)
  target = machine.spawn(script([work(10), read_from(pipe), :print_replies]))
  machine.spawn(script([
    signal(target, 1),
    work(20),
    signal(target, 2),
    work(10),
    write(pipe, "a"),
  ]))
  expect seen_outside(machine) == ["30 show signal:1 signal:2 a"]
}

test "a killed task stops working, and those that wait for it are told" {
  var machine = new_machine(), world = Recorder {}
  victim = machine.spawn(script([work(100), print("never")]))
  machine.spawn(script([join(victim), :print_replies]))
  machine.spawn(script([work(10), kill(victim)]))
  run = machine.run(edit world).with_guesses
  expect world.log == ["10 show killed"]
  expect run.elapsed.ms() == 10 and run.work_done == 20ms
}

test "a killed reader doesn't take a message with it" {
  var machine = new_machine()
  pipe = machine.add_pipe(1)
  victim = machine.spawn(script([read_from(pipe), print("never")]))
  machine.spawn(script([read_from(pipe), :print_replies]))
  machine.spawn(script([kill(victim), write(pipe, "a")]))
  expect seen_outside(machine) == ["0 show a"]
}

test "a signal to a task that has ended says how it ended" {
  var machine = new_machine()
  gone = machine.spawn(script([exit(4)]))
  machine.spawn(script([signal(gone, 1), kill(gone), :print_replies]))
  expect seen_outside(machine) == ["0 show exited:4 exited:4"]
}
