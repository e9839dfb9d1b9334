// Case 7 of the ticket about bogged runs: 100,000 messages pass 1,000 workers that are waiting for
// a slow answer.

import runahead { Answer, Call, Check, Machine, PipeId, Program, Reply, World }

// Makes its `first` calls, and then goes round the `repeated` ones. A child makes its one call.
type Caller {
  first: List<Call> = [],
  repeated: List<Call>,
  rounds: Int,
  for_child: Call = :exit(0),
  next: Size = 0,
}

Caller is Program {
  fn step(edit self, reply: Reply) -> Call {
    if reply is :child_of(_) { self = Caller { repeated: [copy @for_child], rounds: 1 } }
    if not @first.is_empty() { return @first.remove(0) }
    if @next == @rounds * @repeated.size { return :exit(0) }
    @next += 1
    @repeated[(@next - 1) % @repeated.size]
  }
}

type Server {}

Server is World {
  fn version_of(edit self, file: Str, _now: Duration) -> Answer {
    Answer { value: 1, delay: if file == "slow" { 9h } else { 20ms } }
  }

  fn show(edit self, _line: Str, _now: Duration) {}
  fn submit(edit self, _order: Str, _now: Duration) -> Answer { panic("nobody places an order") }
}

type Held = question | list
type Use = read | try_read | write
type Failure = unfinished(Held) | too_slow(Held, Use)

fn time_run(held: Held, use: Use) -> Duration {
  var machine = Machine<Caller>.new(), server = Server {}
  (pipe, predictor) = (machine.add_pipe(1), machine.add_predictor("files"))
  second: Call = match held {
    :question => :check(Check { predictor, file: "old", version: 1 })
    :list => :ask_ahead(["old"])
  }

  for_child: Call = match use {
    :read => :read(pipe)
    :try_read => :try_read(pipe)
    :write => :write(pipe, "late")
  }

  first: List<Call> = [:check(Check { predictor, file: "slow", version: 1 }), second]
  machine.spawn(Caller { first, repeated: [:fork], rounds: 1000, for_child })
  machine.spawn(Caller { repeated: [:work(1ms), :write(pipe, "figure")], rounds: 101_000 })
  machine.spawn(Caller { repeated: [:read(pipe)], rounds: 100_000 })

  start = Clock.monotonic()
  run = machine.run(edit server).with_guesses
  if use == :read and run.outcome != :finished { fail Failure.unfinished(held) }
  Clock.monotonic() - start
}

fn main() {
  for held in Held.all {
    for use in Use.all {
      // It tries again after a slow run, since the machine may have been busy.
      var took = time_run(held, use)
      if took > 1s { took = time_run(held, use) }
      Console.print("{use} after a held {held}: {took.ms()} ms")
      if took > 1s { fail Failure.too_slow(held, use) }
    }
  }
}
