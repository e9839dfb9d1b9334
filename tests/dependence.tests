import runahead { Settings, TraceEntry }
import ./helpers {
  Recorder, check, close, exit, join, kill, new_machine, pause, print, read_from, report_of, run_of,
  script, seen_outside, signal, submit, work, write,
}

test "dependence passes down a pipeline, whose output waits for the guess" {
  var machine = new_machine()
  (first, second) = (machine.add_pipe(1), machine.add_pipe(1))
  machine.spawn(script([check("old"), write(first, "a")]))
  machine.spawn(script([read_from(first), work(30), write(second, "b")]))
  machine.spawn(script([read_from(second), work(30), :print_replies]))
  expect seen_outside(machine) == ["0 ask old", "100 show b"]
}

test "a message that was written on a wrong guess is taken back from its reader" {
  var machine = new_machine()
  pipe = machine.add_pipe(2)
  machine.spawn(script([check("new"), :if_unchanged(:write(pipe, "stale")), write(pipe, "fresh")]))
  machine.spawn(script([read_from(pipe), :print_replies]))
  expect seen_outside(machine) == ["0 ask new", "100 show fresh"]

  run = run_of(machine)
  expect run.tasks_restored == 2 and run.pipes_restored == 1
}

test "a message that was read on a wrong guess goes back, to a reader that was left waiting" {
  var machine = new_machine()
  pipe = machine.add_pipe(1)
  machine.spawn(script([write(pipe, "a")]))
  machine.spawn(script([check("new"), :if_unchanged(:read(pipe))]))
  machine.spawn(script([work(10), read_from(pipe), :print_replies]))
  expect seen_outside(machine) == ["0 ask new", "100 show a"]
  expect run_of(machine).tasks_restored == 1
}

test "a pipe that was closed on a wrong guess is opened again" {
  var machine = new_machine()
  pipe = machine.add_pipe(1)
  machine.spawn(script([check("new"), :if_unchanged(:close(pipe)), write(pipe, "a")]))
  machine.spawn(script([read_from(pipe), :print_replies]))
  expect seen_outside(machine) == ["0 ask new", "100 show a"]
}

test "a message that was written behind a wrong one isn't lost or doubled" {
  var machine = new_machine()
  pipe = machine.add_pipe(4)
  machine.spawn(script([check("new"), :if_unchanged(:write(pipe, "stale"))]))
  machine.spawn(script([work(10), write(pipe, "a"), close(pipe)]))
  machine.spawn(script([work(200), read_from(pipe), read_from(pipe), :print_replies]))
  expect seen_outside(machine) == ["0 ask new", "200 show a closed"]
}

test "writers to one pipe don't depend on each other, or on its reader" {
  var machine = new_machine()
  pipe = machine.add_pipe(4)
  machine.spawn(script([check("new"), :if_unchanged(:write(pipe, "stale"))]))
  machine.spawn(script([work(10), write(pipe, "a"), submit("buy")]))
  machine.spawn(script([read_from(pipe), :print_replies]))
  expect seen_outside(machine) == ["0 ask new", "10 submit buy", "100 show a"]
  expect run_of(machine).tasks_restored == 2
}

test "a writer does depend on a read that made room for it" {
  var machine = new_machine()
  pipe = machine.add_pipe(1)
  machine.spawn(script([write(pipe, "a"), write(pipe, "b"), print("written")]))
  machine.spawn(script([check("new"), :if_unchanged(:read(pipe)), work(50), read_from(pipe)]))
  expect seen_outside(machine) == ["0 ask new", "150 show written"]
}

test "a writer doesn't depend on a later read than the one that made room for it" {
  var machine = new_machine()
  pipe = machine.add_pipe(2)
  machine.spawn(script([write(pipe, "a"), write(pipe, "b")]))
  machine.spawn(script([work(1), check("old"), read_from(pipe)]))
  machine.spawn(script([work(2), check("new slow"), read_from(pipe)]))
  machine.spawn(script([work(10), write(pipe, "c"), work(50), submit("buy")]))
  expect seen_outside(machine).last() == "101 submit buy"
  expect run_of(machine).tasks_restored == 1 and run_of(machine).work_repeated == 0s
}

test "finding a pipe closed doesn't pass a guess to others who find it closed" {
  var machine = new_machine()
  pipe = machine.add_pipe(1)
  machine.spawn(script([close(pipe), check("new"), read_from(pipe), write(pipe, "a")]))
  machine.spawn(script([work(10), read_from(pipe), :print_replies]))
  expect seen_outside(machine) == ["0 ask new", "10 show closed"]
}

test "a reader with no space for a checkpoint waits, and isn't rolled back" {
  var machine = new_machine(Settings { checkpoint_space: 2 })
  pipe = machine.add_pipe(1)
  machine.spawn(script([check("new"), write(pipe, "a")]))
  machine.spawn(script([read_from(pipe), work(50), print("done")]))
  expect seen_outside(machine) == ["0 ask new", "150 show done"]
  expect run_of(machine).tasks_restored == 1
}

test "a child depends on its parent's guess" {
  var machine = new_machine()
  machine.spawn(script([check("old"), :fork([print("child"), submit("buy")])]))
  expect seen_outside(machine) == ["0 ask old", "100 show child", "100 submit buy"]
}

test "a fork on a wrong guess never happened, and nor did its child's guesses" {
  var machine = new_machine()
  machine.spawn(script([check("new"), :fork([check("old"), work(10), :print_replies])]))
  expect seen_outside(machine) == ["0 ask new", "100 ask old", "200 show changed:2 child unchanged"]

  run = run_of(machine)
  expect run.outcome == :finished and run.work_done == 10ms and run.work_repeated == 10ms
}

test "a signal on a wrong guess is taken back, and its target goes back to sleep" {
  var machine = new_machine()
  sleeper = machine.spawn(script([pause(), :print_replies]))
  machine.spawn(script([
    check("new"),
    :if_unchanged(:signal(sleeper, 1)),
    work(150),
    signal(sleeper, 2),
  ]))
  expect seen_outside(machine) == ["0 ask new", "250 show signal:2"]
}

test "a task that was killed on a wrong guess comes back, and finishes its work" {
  var machine = new_machine()
  victim = machine.spawn(script([work(50), print("alive"), exit(3)]))
  machine.spawn(script([join(victim), :print_replies]))
  machine.spawn(script([work(20), check("new"), :if_unchanged(:kill(victim))]))
  expect seen_outside(machine) == ["20 ask new", "150 show alive", "150 show exited:3"]
  expect run_of(machine).work_done == 70ms and run_of(machine).work_repeated == 0s
}

test "a rollback doesn't place an order again, or hurry its receipt" {
  var machine = new_machine()
  trader = machine.spawn(script([work(95), submit("buy"), :print_replies]))
  machine.spawn(script([check("new"), work(97), :if_unchanged(:kill(trader))]))
  expect seen_outside(machine) == ["0 ask new", "95 submit buy", "105 show receipt:1"]
}

test "waiting for a task takes on its guesses, but gives it none" {
  var machine = new_machine()
  first = machine.spawn(script([check("old"), exit(1)]))
  machine.spawn(script([check("new slow"), join(first)]))
  machine.spawn(script([work(10), join(first), :print_replies]))
  expect seen_outside(machine)[2..] == ["100 show exited:1"]
  expect run_of(machine).tasks_restored == 1
}

test "a stream of signals from a guessing task can't hold an order back" {
  var machine = new_machine(Settings { questions_are_harmless: each(false, true) })
  trader = machine.spawn(script([work(5), submit("buy")]))
  machine.spawn(
    script(List.filled(20, 0).flat_map(_ => [check("old"), signal(trader, 1), work(10)].list()))
  )
  expect seen_outside(machine).has("100 submit buy")
}

test "killing a guessing task doesn't lose the output that it had earned" {
  var machine = new_machine()
  victim = machine.spawn(script([check("old"), print("earned"), work(500), print("never")]))
  machine.spawn(script([work(10), kill(victim), print("killed it")]))
  expect seen_outside(machine) == ["0 ask old", "100 show earned", "100 show killed it"]
}

test "the trace of a stuck run goes on to the last task that went back to waiting" {
  var machine = new_machine(Settings { keeps_trace: true })
  pipe = machine.add_pipe(1)
  machine.spawn(script([check("new"), :if_unchanged(:write(pipe, "stale"))]))
  reader = machine.spawn(script([read_from(pipe)]))
  run = run_of(machine)
  expect run.outcome == :stuck([reader]) and run.elapsed == 100ms + 50us
  expect run.trace.has(TraceEntry { at: run.elapsed, task: reader, activity: :retried })
}

test "jobs that share a pipe don't queue up behind each other's held questions" {
  var machine = new_machine()
  pipe = machine.add_pipe(100)
  job = List.filled(20, 0).flat_map(_ => [check("old"), work(10), write(pipe, "row")].list())
  for late in 0..4 { machine.spawn(script([work(late * 150)].list() + job)) }
  report = report_of(machine)
  expect report.without_guesses.elapsed.ms() == 2650 and report.with_guesses.elapsed.ms() == 2450
}

test "a writer that was waiting for space is told at once when its pipe closes" {
  var machine = new_machine(Settings { checkpoint_space: 2 })
  pipe = machine.add_pipe(1)
  machine.spawn(script([write(pipe, "a"), write(pipe, "b"), :print_replies]))
  machine.spawn(script([check("old"), read_from(pipe)]))
  machine.spawn(script([work(10), close(pipe)]))
  expect seen_outside(machine) == ["0 ask old", "10 show closed"]
}

test "a queue of readers is left in order while space is short, and served once there's some" {
  var machine = new_machine(Settings { checkpoint_space: 4 })
  pipe = machine.add_pipe(4)
  for _ in 0..3 { machine.spawn(script([read_from(pipe), :print_replies])) }
  machine.spawn(script([check("old"), write(pipe, "a"), write(pipe, "b"), write(pipe, "c")]))
  expect seen_outside(machine) == ["0 ask old", "100 show a", "100 show b", "100 show c"]
}

test "a watchdog's line waits for the answer that it gave up on" {
  var machine = new_machine()
  job = machine.spawn(script([check("old slow"), submit("buy")]))
  machine.spawn(script([work(10), kill(job), print("timed out")]))
  expect seen_outside(machine) == ["0 ask old slow", "300 show timed out"]
}

test "a watchdog's line never appears if that answer comes after the time limit" {
  var machine = new_machine(Settings { time_limit: 10s })
  var world = Recorder { delays: Map.of_pairs([("prices", 1h)]) }
  job = machine.spawn(script([check("prices"), submit("buy")]))
  machine.spawn(script([work(1000), kill(job), print("timed out")]))
  report = machine.run(edit world)
  expect world.log == ["0 ask prices"] and report.time_gained() is none
  expect report.with_guesses.outcome == :out_of_time and report.with_guesses.elapsed == 10s
  expect report.without_guesses.outcome == :finished and report.without_guesses.elapsed.ms() == 1000
}

test "a job that kills itself on a guess stays dead only if the guess is right" {
  (file, lines, restored): (Str, List<Text>, Int) =
    each(("old", ["100 show killed"], 0), ("new", ["100 show alive", "100 show exited:0"], 2))

  var machine = new_machine()
  job = machine.spawn(script([]))
  machine.set_program(job, script([check(file), :if_unchanged(:kill(job)), print("alive")]))
  machine.spawn(script([join(job), :print_replies]))
  expect seen_outside(machine)[1..] == lines and run_of(machine).tasks_restored == restored
}
