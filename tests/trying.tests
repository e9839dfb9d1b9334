// A try takes a message as a read does, but never waits for one to be written.

import runahead { Call, Machine, PipeId, Program, Reply, Settings }
import ./helpers {
  Line, Recorder, ScriptMachine, check, close, kill, new_machine, print, read_from, run_of, script,
  seen_outside, try_read, work, write,
}

test "tries take a pipe's messages in order, and then find it empty" {
  var machine = new_machine()
  pipe = machine.add_pipe(2)
  tries = List.filled(3, try_read(pipe))
  machine.spawn(script([write(pipe, "a"), write(pipe, "b")].list() + tries + [:print_replies]))
  expect seen_outside(machine) == ["0 show a b empty"]
}

test "a try finds a pipe closed once it has no message left" {
  var machine = new_machine()
  pipe = machine.add_pipe(2)
  tries = List.filled(3, try_read(pipe))
  machine.spawn(script([write(pipe, "a"), close(pipe)].list() + tries + [:print_replies]))
  expect seen_outside(machine) == ["0 show a closed closed"]
}

// Goes round its calls, and prints each message that it gets, until it has all that it wants.
data Looper { calls: List<Call>, wanted: Int? = none, steps: Int = 0 }

Looper is Program {
  fn step(edit self, reply: Reply) -> Call {
    if reply is :message(text) {
      @wanted = @wanted.map(count => count - 1)
      return :print(text)
    }

    if @wanted == 0 { return :exit(0) }
    @steps += 1
    @calls[(@steps - 1) % @calls.size]
  }
}

fn desk(pipe: PipeId, ms: Size, figure: Str) -> Looper {
  Looper { calls: [:work(ms * 1ms), :write(pipe, figure), :exit(0)] }
}

test "a slow desk doesn't keep a ledger from a fast one's figures" {
  var machine = Machine<Looper>.new(), world = Recorder {}
  (first, second) = (machine.add_pipe(2), machine.add_pipe(2))
  machine.spawn(desk(first, 255, "slow"))
  machine.spawn(desk(second, 15, "fast"))
  machine.spawn(Looper { calls: [:try_read(first), :try_read(second), :work(10ms)], wanted: 2 })
  run = machine.run(edit world).with_guesses
  expect world.log == ["20 show fast", "260 show slow"]
  expect run.outcome == :finished and run.elapsed.ms() == 260
}

test "a try makes room for a waiting writer" {
  var machine = new_machine()
  pipe = machine.add_pipe(1)
  machine.spawn(script([write(pipe, "a"), write(pipe, "b"), print("sent")]))
  machine.spawn(script([work(10), try_read(pipe), work(10), try_read(pipe), :print_replies]))
  expect seen_outside(machine) == ["10 show sent", "20 show a b"]
}

test "a try has no claim on the next message" {
  var machine = new_machine()
  pipe = machine.add_pipe(2)
  machine.spawn(script([try_read(pipe), work(50), try_read(pipe), :print_replies]))
  machine.spawn(script([work(10), read_from(pipe), :print_replies]))
  machine.spawn(script([work(20), write(pipe, "a")]))
  expect seen_outside(machine) == ["20 show a", "50 show empty empty"]
}

test "a message that a try took on a wrong guess is there to take again" {
  var machine = new_machine()
  pipe = machine.add_pipe(2)
  machine.spawn(script([write(pipe, "a"), check("new"), try_read(pipe), :print_latest_reply]))
  expect seen_outside(machine) == ["0 ask new", "100 show a"]
  expect run_of(machine).pipes_restored == 1
}

test "a task that keeps trying is busy, and not stuck" {
  var machine = Machine<Looper>.new(Settings { time_limit: 5ms }), world = Recorder {}
  machine.spawn(Looper { calls: [:try_read(machine.add_pipe(2))] })
  report = machine.run(edit world)
  for run in [report.with_guesses, report.without_guesses] {
    expect run.outcome == :out_of_time and run.elapsed == 5ms
  }
}

test "a try costs what any call does, and the trace shows it and its reply" {
  var machine = new_machine(Settings { call_time: 3ms, keeps_trace: true })
  pipe = machine.add_pipe(2)
  machine.spawn(script([try_read(pipe), write(pipe, "a"), try_read(pipe)]))
  expect run_of(machine).trace.map(entry => (entry.at, entry.activity)) == [
    (0ms, :called(:try_read(pipe))),
    (0ms, :replied(:empty)),
    (3ms, :called(:write(pipe, "a"))),
    (3ms, :replied(:done)),
    (6ms, :called(:try_read(pipe))),
    (6ms, :replied(:message("a"))),
    (9ms, :called(:exit(0))),
    (9ms, :exited),
  ]
}

test "finding a pipe empty depends on the guess that emptied it" {
  (file, reply) = each(("old", "empty"), ("new", "a"))
  var machine = new_machine()
  pipe = machine.add_pipe(2)
  machine.spawn(script([write(pipe, "a"), check(file), :if_unchanged(:read(pipe))]))
  machine.spawn(script([work(10), try_read(pipe), :print_replies]))
  expect seen_outside(machine) == ["0 ask {file}", "100 show {reply}"]
}

test "a try at a pipe that a guess emptied waits for space, but not for a message" {
  var machine = new_machine(Settings { checkpoint_space: 2 })
  pipe = machine.add_pipe(2)
  machine.spawn(script([
    write(pipe, "a"),
    check("old"),
    read_from(pipe),
    work(500),
    write(pipe, "b"),
  ]))
  machine.spawn(script([work(10), try_read(pipe), work(50), :print_replies]))
  expect seen_outside(machine) == ["0 ask old", "150 show empty"]
}

test "finding a pipe empty passes no guess to it" {
  var machine = new_machine()
  pipe = machine.add_pipe(2)
  machine.spawn(script([check("old"), try_read(pipe), work(400), :print_latest_reply]))
  machine.spawn(script([work(10), try_read(pipe), :print_replies]))
  expect seen_outside(machine) == ["0 ask old", "10 show empty", "400 show empty"]
}

test "a try whose message was written on a wrong guess is made again, and finds none" {
  var machine = new_machine()
  pipe = machine.add_pipe(2)
  machine.spawn(script([check("new"), :if_unchanged(:write(pipe, "stale"))]))
  machine.spawn(script([work(10), try_read(pipe), :print_replies]))
  expect seen_outside(machine) == ["0 ask new", "100 show empty"]
  expect run_of(machine).outcome == :finished
}

test "a try that waits for its held question still waits when another task takes the message" {
  var machine = new_machine()
  pipe = machine.add_pipe(2)
  machine.spawn(script([write(pipe, "a"), work(50), read_from(pipe)]))
  machine.spawn(script([
    check("slow"),
    check("old"),
    try_read(pipe),
    work(400),
    :print_latest_reply,
  ]))
  expect seen_outside(machine).last() == "700 show empty"
}

// Until 100 ms, space is short and these messages depend on a guess. So a reader that came first is
// left in the queue, though the pipe has a message for it.
fn with_queued_reader(capacity: Size, writes: fn(PipeId) -> List<Line>) -> (ScriptMachine, PipeId) {
  var machine = new_machine(Settings { checkpoint_space: 3 })
  pipe = machine.add_pipe(capacity)
  machine.spawn(script([read_from(pipe), :print_latest_reply]))
  machine.spawn(script([check("old")].list() + writes(pipe)))
  (machine, pipe)
}

test "a try waits behind a queued reader, and isn't passed by a later one" {
  var (machine, pipe) = with_queued_reader(2, pipe => [write(pipe, "a"), write(pipe, "b")])
  machine.spawn(script([work(10), try_read(pipe), work(5), :print_replies]))
  late_reader = machine.spawn(script([work(20), read_from(pipe)]))
  expect seen_outside(machine) == ["0 ask old", "100 show a", "105 show b"]
  expect run_of(machine).outcome == :stuck([late_reader])
}

test "a try leaves the queue once the pipe is empty, before a waiting writer refills it" {
  var (machine, pipe) = with_queued_reader(1, pipe => [write(pipe, "a"), write(pipe, "b")])
  machine.spawn(script([work(5), read_from(pipe), :print_replies]))
  machine.spawn(script([work(10), try_read(pipe), work(5), :print_replies]))
  expect seen_outside(machine) == ["0 ask old", "100 show a", "100 show b", "105 show empty"]
}

test "a try leaves the queue when the pipe's only message is taken back" {
  var machine = new_machine(Settings { checkpoint_space: 3 })
  pipe = machine.add_pipe(1)
  reader = machine.spawn(script([read_from(pipe)]))
  machine.spawn(script([check("new"), :if_unchanged(:write(pipe, "stale"))]))
  machine.spawn(script([work(10), try_read(pipe), :print_replies]))
  expect seen_outside(machine) == ["0 ask new", "100 show empty"]
  expect run_of(machine).outcome == :stuck([reader])
}

test "a try that's killed in the queue takes nothing" {
  var (machine, pipe) = with_queued_reader(2, pipe => [write(pipe, "a"), write(pipe, "b")])
  trier = machine.spawn(script([work(10), try_read(pipe), :print_replies]))
  machine.spawn(script([work(20), kill(trier), read_from(pipe), work(5), :print_replies]))
  expect seen_outside(machine) == ["0 ask old", "100 show a", "105 show b"]
}

test "a try that was served or rolled back in the queue isn't woken again when the pipe empties" {
  var machine = new_machine(Settings { checkpoint_space: 4 })
  (pipe, other) = (machine.add_pipe(3), machine.add_pipe(1))
  machine.spawn(script([read_from(pipe)]))
  machine.spawn(script([work(1), check("old slow"), write(pipe, "a")]))
  machine.spawn(script([work(2), write(pipe, "b"), write(pipe, "c")]))
  machine.spawn(script([
    check(each("old", "new")),
    work(10),
    :if_unchanged(:try_read(pipe)),
    read_from(other),
    read_from(other),
  ]))
  machine.spawn(script([
    work(400),
    try_read(pipe),
    try_read(pipe),
    read_from(other),
    :print_latest_reply,
  ]))
  machine.spawn(script([work(500), write(other, "first"), work(10), write(other, "second")]))
  expect seen_outside(machine).last() == "510 show second"
}
