// Runs a step and a handler that each compute for about 2 s of real time, on a guess that's right.
// Each has to be taken back, and then run to its end once it depends on no guess.

import runahead { Answer, Call, Check, Machine, Program, Reply, World }
import runtime

// It computes at the reply `:unchanged`, or at a signal, for as many rounds as it's given for each.
type Job { calls: List<Call>, step_rounds: Int = 0, result: u64 = 1 }

Job is Program {
  fn step(edit self, reply: Reply) -> Call {
    if reply is :unchanged { @result = compute(@result, @step_rounds) }
    if @calls.is_empty() { :exit(Int(@result % 2)) } else { @calls.remove(0) }
  }

  fn on_signal(edit self, rounds: Int) { @result = compute(@result, rounds) }
}

fn compute(seed: u64, rounds: Int) -> u64 {
  var value = seed
  for _ in 0..rounds { value = (value ^ (value >> 29)) *% 0x9e37_79b9_7f4a_7c15 }
  value
}

fn cpu_micros() -> Int {
  runtime.read(:cpu_micros) else panic("a native program has its CPU time")
}

fn rounds_in_two_seconds() -> Int {
  start = cpu_micros()
  var rounds = 0, value: u64 = 1
  while cpu_micros() - start < 500_000 {
    value = compute(value, 1_000_000)
    rounds += 1_000_000
  }

  if value == 0 { panic("only 0 leads to 0") }
  4 * rounds
}

type Server { shown_at: List<Int> = [] }

Server is World {
  fn version_of(edit self, _file: Str, _now: Duration) -> Answer {
    Answer { value: 1, delay: 100ms }
  }

  fn show(edit self, _line: Str, now: Duration) { @shown_at.push(now.ms()) }
  fn submit(edit self, _order: Str, _now: Duration) -> Answer { panic("nobody places an order") }
}

type Part = step | handler
data WrongRun { part: Part, shown_at: List<Int> }

fn main() {
  rounds = rounds_in_two_seconds()
  for part in Part.all {
    var machine = Machine<Job>.new(), server = Server {}
    var calls: List<Call> = [
      :check(Check { predictor: machine.add_predictor("files"), file: "a", version: 1 }),
    ]
    if part == :handler {
      calls.push(:signal(machine.spawn(Job { calls: [:work(1s)] }), rounds))
    }

    // Without the wait, the second line would come at 100 ms too.
    calls.extend([:print("first"), :work(50ms), :print("second")])
    machine.spawn(Job { calls, step_rounds: if part == :step { rounds } else { 0 } })
    run = machine.run(edit server).with_guesses
    if run.outcome != :finished or server.shown_at != [100, 150] {
      fail WrongRun { part, shown_at: server.shown_at }
    }
  }
}
