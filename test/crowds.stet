// A crowd that's waiting for one slow answer mustn't slow the simulation of everything else. Each
// crowd is timed beside some traffic, and that's compared with the two of them alone.

import runahead {
  Answer, Call, Check, Machine, PipeId, PredictorId, Program, Reply, Settings, World,
}

const size = 20_000

// Work that grows with the square of `size` takes many times longer than this.
const allowed_slowdown = 10

// Makes its calls in order. A child makes those in `for_child` instead.
type Caller { calls: Frozen<List<Call>>, for_child: Frozen<List<Call>>, next: Size = 0 }

fn caller(take calls: List<Call>, take for_child: List<Call> = []) -> Caller {
  Caller { calls: Frozen.of(calls), for_child: Frozen.of(for_child) }
}

Caller is Program {
  fn step(edit self, reply: Reply) -> Call {
    if reply is :child_of(_) { self = Caller { ..self, calls: @for_child, next: 0 } }
    @next += 1
    @calls.get(@next - 1) else :exit(0)
  }
}

type Server {}

Server is World {
  fn version_of(edit self, file: Str, _now: Duration) -> Answer {
    Answer {
      value: if file == "new" { 2 } else { 1 },
      delay: if file == "slow" { 9h } else { 20ms },
    }
  }

  fn show(edit self, _line: Str, _now: Duration) {}
  fn submit(edit self, _order: Str, _now: Duration) -> Answer { Answer { value: 1, delay: 1ms } }
}

type Scene { machine: Machine<Caller>, log: PipeId, predictor: PredictorId }

fn Scene.new(checkpoint_space: Size) -> Scene {
  var machine = Machine<Caller>.new(Settings { checkpoint_space })
  (log, predictor) = (machine.add_pipe(10 * size), machine.add_predictor("files"))
  Scene { machine, log, predictor }
}

fn check(predictor: PredictorId, file: Str) -> Call {
  :check(Check { predictor, file, version: 1 })
}

table Crowd      | space: Size {
  lines          | 10 * size
  messages       | 10 * size
  orders         | 10 * size
  short_of_space | 1024
}

// Adds a task that makes the `first` calls, and then forks a crowd of children.
fn Scene.add_family(edit self, first: [Call], for_child: Call) {
  @machine.spawn(caller(first + List.filled(size, Call.fork), [for_child]))
}

fn Scene.add_crowd(edit self, crowd: Crowd) {
  slow = check(@predictor, "slow")
  match crowd {
    :lines => @add_family([slow], :print("line"))
    :messages => @add_family([slow], :write(@log, "message"))
    :orders => @add_family([slow], :submit("order"))
    :short_of_space => @add_family([], :join(@machine.spawn(caller([slow]))))
  }
}

type Traffic = right_guesses | closes

// It starts once the crowd is in place.
fn Scene.add_traffic(edit self, traffic: Traffic) {
  var calls: List<Call> = [:work(10s)]
  output: List<Call> = [:print("line"), :write(@log, "message"), :work(25ms)]
  for _ in 0..size {
    match traffic {
      :right_guesses => calls.append([check(@predictor, "old")].list() + output)
      :closes => calls.push(:close(@machine.add_pipe(1)))
    }
  }

  @machine.spawn(caller(calls))
}

type Failure = unfinished | too_slow(Int)

fn Scene.time(self) -> Duration {
  var server = Server {}
  start = Clock.monotonic()
  if @machine.run(edit server).time_gained() is none { fail Failure.unfinished }
  Clock.monotonic() - start
}

fn slowdown(crowd: Crowd, traffic: Traffic) -> Int {
  var waiting = Scene.new(crowd.space), busy = Scene.new(crowd.space)
  waiting.add_crowd(crowd)
  busy.add_traffic(traffic)
  apart = waiting.time() + busy.time()
  waiting.add_traffic(traffic)
  waiting.time() / apart
}

// It tries again after a slow run, since the machine may have been busy.
fn is_quick(name: Str, measure: fn() -> Int fails Failure) -> Bool {
  var times = 0
  for _ in 0..3 {
    times = measure()
    if times < allowed_slowdown { return true }
  }

  Console.print("{name}: {times} times as long")
  false
}

fn main() {
  var failures = 0
  for (crowd, traffic) in [
    (Crowd.lines, Traffic.right_guesses),
    (:messages, :right_guesses),
    (:orders, :right_guesses),
    (:short_of_space, :closes),
  ] {
    failures += Int(not is_quick("{crowd} beside {traffic}", () => slowdown(crowd, traffic)))
  }

  if failures > 0 { fail Failure.too_slow(failures) }
}
