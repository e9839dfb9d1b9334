// Messages don't wake the workers that are held up at their pipe. Here 100,000 have to pass 1,000
// workers within a second.

import runahead { Call, Machine }
import ./props { Caller, Server, check }

type Held = question | list
type Use = read | try_read | write
type Failure = unfinished(Held) | too_slow(Held, Use)

fn time_run(held: Held, use: Use) -> Duration {
  var machine = Machine<Caller>.new(), server = Server {}
  (pipe, predictor) = (machine.add_pipe(1), machine.add_predictor("files"))
  second: Call = match held {
    :question => check(predictor, "old")
    :list => :ask_ahead(["old"])
  }

  for_child: Call = match use {
    :read => :read(pipe)
    :try_read => :try_read(pipe)
    :write => :write(pipe, "late")
  }

  first: List<Call> = [check(predictor, "slow"), second]
  machine.spawn(Caller(first, repeated: [:fork], rounds: 1000, for_child: [for_child]))
  machine.spawn(Caller(repeated: [:work(1ms), :write(pipe, "figure")], rounds: 101_000))
  machine.spawn(Caller(repeated: [:read(pipe)], rounds: 100_000))

  start = Clock.monotonic()
  run = machine.run(edit server).with_guesses
  if use == :read and run.outcome != :finished { fail Failure.unfinished(held) }
  Clock.monotonic() - start
}

fn main() {
  for held in Held.all {
    for use in Use.all {
      // It tries again after a slow run, since the machine may have been busy.
      var took = time_run(held, use)
      if took > 1s { took = time_run(held, use) }
      Console.print("{use} after a held {held}: {took.ms()} ms")
      if took > 1s { fail Failure.too_slow(held, use) }
    }
  }
}
