// A crowd that's waiting for one slow answer mustn't slow the simulation of everything else. Each
// crowd is timed beside some traffic, and the cost of a call is compared with that in plain
// traffic.

import random
import runahead { Call, Machine, PipeId, PredictorId, Settings }
import ./props { Caller, Server, check }

const size = 20_000

// Work that grows with the square of `size` takes many times longer than this.
const allowed_slowdown = 15

type Scene { machine: Machine<Caller>, log: PipeId, predictor: PredictorId }

fn Scene.new(checkpoint_space: Size) -> Scene {
  var machine = Machine<Caller>.new(Settings { checkpoint_space })
  (log, predictor) = (machine.add_pipe(10 * size), machine.add_predictor("files"))
  Scene { machine, log, predictor }
}

// What waits, or why. The four that are `held` have a question that hasn't been sent.
type Crowd =
  | lines
  | messages
  | orders
  | poor_checks
  | held_writes
  | held_tries
  | held_closes
  | held_signals
  | signals_to_a_stalled_task
  | readers
  | queued_tries  // They're behind a reader that has no space for its message's guess.
  | joiners
  | short_of_space
  | used_pipes  // Nobody waits for these, but they were used while space was short.

fn Crowd.checkpoint_space(self) -> Size {
  match self {
    :short_of_space => 1024
    :queued_tries => 3
    :used_pipes => 1
    else => 10 * size
  }
}

// Adds a task that makes the `first` calls, and then forks a crowd of children.
fn Scene.add_family(edit self, first: [Call], for_child: Call) {
  @machine.spawn(Caller(first + List.filled(size, Call.fork), for_child: [for_child]))
}

fn Scene.add_crowd(edit self, crowd: Crowd) {
  slow = check(@predictor, "slow")
  held = [slow, check(@predictor, "old")]
  match crowd {
    :lines => @add_family([slow], :print("line"))
    :messages => @add_family([slow], :write(@log, "message"))
    :orders => @add_family([slow], :submit("order"))
    :poor_checks => {
      poor = @machine.add_predictor("poor")
      @add_family(
        List.filled(5, 0).flat_map(_ => [check(poor, "new"), :work(25ms)].list()) + [slow],
        check(poor, "old"),
      )
    }
    :held_writes => @add_family(held, :write(@log, "message"))
    :held_tries => {
      pipe = @machine.add_pipe(1)
      @machine.spawn(Caller([:write(pipe, "message")]))
      @add_family(held, :try_read(pipe))
    }
    :held_closes => @add_family(held, :close(@log))
    :held_signals => @add_family(held, :signal(@machine.spawn(Caller([:work(9h)])), 1))
    :signals_to_a_stalled_task => {
      trader = @machine.spawn(Caller([slow, :submit("order")]))
      @add_family([slow], :signal(trader, 1))
    }
    :readers => {
      pipe = @machine.add_pipe(1)
      @machine.spawn(Caller([:work(9h), :close(pipe)]))
      @add_family([slow], :read(pipe))
    }
    :queued_tries => {
      pipe = @machine.add_pipe(1)
      @machine.spawn(Caller([:read(pipe)]))
      @machine.spawn(Caller([slow, :write(pipe, "message")]))
      @add_family([:work(1s)], :try_read(pipe))
    }
    :used_pipes =>
      @machine.spawn(Caller(List.filled_by(size, _ => Call.close(@machine.add_pipe(1)))))
    :joiners | :short_of_space => @add_family([], :join(@machine.spawn(Caller([slow]))))
  }
}

type Traffic = right_guesses | some_wrong_guesses | stalls | closes

// It starts once the crowd is in place.
fn Scene.add_traffic(edit self, traffic: Traffic) {
  var calls: List<Call> = [:work(10s)]
  output: List<Call> = [:print("line"), :write(@log, "message"), :work(25ms)]
  (pipe, old_file) = (@machine.add_pipe(1), check(@predictor, "old"))
  for round in 0..size {
    match traffic {
      :right_guesses => calls.append([copy old_file].list() + output)
      :some_wrong_guesses => {
        // The misses come in runs, which switch the predictor off and on.
        calls.append(
          [check(@predictor, if round % 32 < 5 { "new" } else { "old" })].list() + output
        )
      }
      :stalls => calls.extend([
        copy old_file,
        copy old_file,
        :write(pipe, "a"),
        copy old_file,
        :read(pipe),
        :submit("order"),
      ])
      :closes => calls.push(:close(@machine.add_pipe(1)))
    }
  }

  @machine.spawn(Caller(calls))
}

type Awaited = message | room | exit
type Order = oldest_first | newest_first | shuffled

// Adds a pool of tasks that wait in one queue, and a task that takes them out of it in some order,
// first by signaling them on a wrong guess, and then by killing them.
fn Scene.add_purge(edit self, awaited: Awaited, order: Order) {
  (empty, full) = (@machine.add_pipe(1), @machine.add_pipe(1))
  filler = @machine.spawn(Caller([:write(full, "message"), :work(99h)]))
  call: Call = match awaited {
    :message => :read(empty)
    :room => :write(full, "message")
    :exit => :join(filler)
  }

  var pool = List.filled_by(3 * size, _ => @machine.spawn(Caller([call]))), rng = random.new(1)
  if order == :newest_first { pool.reverse() }
  if order == :shuffled { rng.shuffle(edit pool) }
  var calls: List<Call> = [check(@predictor, "new slow")]
  calls.append(pool.map(task => Call.signal(task, 1)))
  calls.push(:work(10h))
  calls.append(pool.map(task => Call.kill(task)))
  @machine.spawn(Caller(calls))
}

type Failure = unfinished | too_slow(Int)

fn Scene.nanos_per_call(self) -> Int {
  var server = Server {}
  start = Clock.monotonic()
  report = @machine.run(edit server)
  took = Clock.monotonic() - start
  if report.time_gained() is none { fail Failure.unfinished }
  took.micros() * 1000 / (report.with_guesses.calls + report.without_guesses.calls)
}

// It tries again after a slow run, since the machine may have been busy.
fn Scene.is_quick(self, name: Str) -> Bool {
  var plain = Scene.new(1024), slowdown = 0
  plain.add_traffic(:right_guesses)
  for _ in 0..3 {
    slowdown = @nanos_per_call() / plain.nanos_per_call()
    if slowdown < allowed_slowdown { return true }
  }

  Console.print("{name}: a call takes {slowdown} times as long")
  false
}

fn main() {
  var failures = 0
  for crowd in Crowd.all {
    for traffic in Traffic.all {
      var scene = Scene.new(crowd.checkpoint_space())
      scene.add_crowd(crowd)
      scene.add_traffic(traffic)
      failures += Int(not scene.is_quick("{crowd} beside {traffic}"))
    }
  }

  for awaited in Awaited.all {
    for order in Order.all {
      var scene = Scene.new(10 * size)
      scene.add_purge(awaited, order)
      failures += Int(not scene.is_quick("leaving a queue for {awaited}, {order}"))
    }
  }

  if failures > 0 { fail Failure.too_slow(failures) }
}
