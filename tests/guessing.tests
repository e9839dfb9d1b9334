import runahead { Settings }
import ./helpers { Recorder, check, new_machine, print, run_of, script, seen_outside, submit, work }

test "a task works while its question is answered, and its output waits for the answer" {
  var machine = new_machine()
  machine.spawn(script([check("old"), print("early"), work(150), print("late")]))
  expect seen_outside(machine) == ["0 ask old", "100 show early", "150 show late"]
}

test "a wrong guess leaves no trace in the task or the outside" {
  var machine = new_machine()
  machine.spawn(script([check("new"), :print_replies, work(150), print("end")]))
  expect seen_outside(machine) == ["0 ask new", "100 show changed:2", "250 show end"]

  run = run_of(machine)
  expect run.wrong_guesses == 1 and run.tasks_restored == 1
  expect run.work_done == 150ms and run.work_repeated == 100ms - 23us
}

test "a question that depends on a guess is held, and is never asked if that was wrong" {
  var machine = new_machine()
  machine.spawn(script([check("old"), check("new"), check("old again"), :print_replies]))
  expect seen_outside(machine)
    == ["0 ask old", "100 ask new", "200 ask old again", "300 show unchanged changed:2 unchanged"]

  run = run_of(machine)
  expect run.guesses == 4 and run.right_guesses == 2 and run.wrong_guesses == 1
}

test "an order waits until its task is certain, and comes after the task's held output" {
  var machine = new_machine()
  machine.spawn(script([check("old"), print("a"), submit("buy"), check("new"), submit("sell")]))
  expect seen_outside(machine)
    == ["0 ask old", "100 show a", "100 submit buy", "110 ask new", "210 submit sell"]
}

test "an independent task's output isn't held up, and it isn't rolled back" {
  var machine = new_machine()
  machine.spawn(script([check("new"), print("held")]))
  machine.spawn(script([work(50), print("free"), work(100), submit("buy")]))
  expect seen_outside(machine) == ["0 ask new", "50 show free", "100 show held", "150 submit buy"]
  expect run_of(machine).tasks_restored == 1
}

test "a task with no space for a checkpoint waits for the real answer" {
  var machine = new_machine(Settings { checkpoint_space: 1 })
  machine.spawn(script([check("old"), work(150), print("guessed")]))
  machine.spawn(script([check("old"), work(150), print("waited")]))
  expect seen_outside(machine)[2..] == ["150 show guessed", "250 show waited"]
}

test "a task with no space for its output waits" {
  var machine = new_machine(Settings { checkpoint_space: 2 })
  machine.spawn(script([check("old"), print("a"), print("b"), work(10), print("c")]))
  expect seen_outside(machine) == ["0 ask old", "100 show a", "100 show b", "110 show c"]
  expect run_of(machine).peak_space == 2
}

test "the 65th guess waits for the real answer" {
  var machine = new_machine()
  for _ in 0..65 { machine.spawn(script([check("old"), work(100)])) }
  run = run_of(machine)
  expect run.guesses == 64 and run.right_guesses == 64 and run.elapsed.ms() == 200
}

test "output that's still held when time runs out is never shown" {
  var machine = new_machine(Settings { time_limit: 50ms }), world = Recorder {}
  machine.spawn(script([check("old"), print("held")]))
  expect machine.run(edit world).with_guesses.outcome == :out_of_time
  expect world.log == ["0 ask old"]
}
