// Runs steps and handlers that each compute for about 2 s of real time, on guesses that are right.
// Each has to be taken back, and then run to its end once it depends on no guess.

import runahead { Call, Machine, Program, Reply }
import runtime
import ./props { Server, check }

// It computes at the reply `:unchanged`, or at a signal, for as many rounds as it's given for each.
type Job { calls: List<Call>, step_rounds: Int = 0, result: u64 = 1 }

Job is Program {
  fn step(edit self, reply: Reply) -> Call {
    if reply is :unchanged { @result = compute(@result, @step_rounds) }
    if @calls.is_empty() { :exit(Int(@result % 2)) } else { @calls.remove(0) }
  }

  fn on_signal(edit self, rounds: Int) { @result = compute(@result, rounds) }
}

fn compute(seed: u64, rounds: Int) -> u64 {
  var value = seed
  for _ in 0..rounds { value = (value ^ (value >> 29)) *% 0x9e37_79b9_7f4a_7c15 }
  value
}

fn cpu_micros() -> Int {
  runtime.read(:cpu_micros) else panic("a native program has its CPU time")
}

fn rounds_in_two_seconds() -> Int {
  start = cpu_micros()
  var rounds = 0, value: u64 = 1
  while cpu_micros() - start < 500_000 {
    value = compute(value, 1_000_000)
    rounds += 1_000_000
  }

  if value == 0 { panic("only 0 leads to 0") }
  4 * rounds
}

data WrongRun { log: List<Text>, expected: List<Text> }

fn expect_log(machine: Machine<Job>, expected: [Text]) {
  var server = Server { delay: 100ms, log: [] }
  is_finished = machine.run(edit server).time_gained() is not none
  log = server.log else panic("the server was given a log")
  if not is_finished or log != expected { fail WrongRun { log, expected } }
}

type Part = step | handler

fn wait_for_one_guess(part: Part, rounds: Int) {
  var machine = Machine<Job>.new()
  var calls: List<Call> = [check(machine.add_predictor("files"), "a")]
  if part == :handler {
    calls.push(:signal(machine.spawn(Job { calls: [:work(1s)] }), rounds))
  }

  calls.extend([:print("first"), :work(50ms), :print("second")])
  machine.spawn(Job { calls, step_rounds: if part == :step { rounds } else { 0 } })

  // Without the wait, the second line would come at 100 ms too.
  expect_log(machine, ["100 first", "150 second"])
}

// The target isn't free of guesses until it places its order.
fn signal_to_a_guessing_target(rounds: Int) -> Machine<Job> {
  var machine = Machine<Job>.new()
  round: List<Call> = [check(machine.add_predictor("files"), "a"), :work(60ms)]
  target = machine.spawn(Job { calls: round + round + round + [:submit("order"), :work(100ms)] })
  machine.spawn(Job { calls: [:work(10ms), :signal(target, rounds), :print("sent")] })
  machine
}

fn main() {
  rounds = rounds_in_two_seconds()
  for part in Part.all { wait_for_one_guess(part, rounds) }
  expect_log(signal_to_a_guessing_target(rounds: 1), ["100 sent", "300 order"])
  expect_log(signal_to_a_guessing_target(rounds), ["300 order", "300 sent"])
}
