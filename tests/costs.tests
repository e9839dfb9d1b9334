import runahead { Settings }
import ./helpers {
  check, new_machine, pause, print, read_from, script, seen_outside, signal, work, write,
}

const costly = Settings { checkpoint_time: 200ms, rollback_time: 1s }

test "a reader pays for the checkpoint that a message forces on it" {
  var machine = new_machine(Settings { checkpoint_time: 60ms })
  pipe = machine.add_pipe(1)
  machine.spawn(script([check("old"), write(pipe, "a")]))
  machine.spawn(script([read_from(pipe), print("read")]))
  expect seen_outside(machine) == ["0 ask old", "120 show read"]
}

test "parent and child both wait for the child's checkpoint" {
  var machine = new_machine(costly)
  machine.spawn(script([check("old slow"), :fork([print("child")]), print("parent")]))
  expect seen_outside(machine) == ["0 ask old slow", "400 show parent", "400 show child"]
}

test "a signal doesn't cut a rollback short" {
  var machine = new_machine(costly)
  sleeper = machine.spawn(script([pause(), :print_replies]))
  machine.spawn(script([check("new slow"), :if_unchanged(:signal(sleeper, 1))]))
  machine.spawn(script([work(400), signal(sleeper, 2)]))
  expect seen_outside(machine) == ["0 ask new slow", "1300 show signal:2"]
}
