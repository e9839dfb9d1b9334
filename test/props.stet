// A program and a world that are cheap to run, for the tests that measure time or memory. A script
// can't import a .tests file, so these aren't in tests/helpers.tests.

import runahead { Answer, Call, Check, PredictorId, Program, Reply, Span, World }

// The calls that a Caller makes: the `first` ones, and then some rounds of the `repeated` ones.
type Plan { first: List<Call>, repeated: List<Call>, rounds: Int?, for_child: List<Call> }

// Makes its calls whatever the replies, and then exits.
pub type Caller { plan: Frozen<Plan>, next: Size = 0, is_child: Bool = false }

// Unless `rounds` is given, it repeats for ever. A child makes the calls in `for_child` instead.
pub fn Caller.new(
  take first: List<Call> = [],
  take repeated: List<Call> = [],
  rounds: Int? = none,
  take for_child: List<Call> = [],
) -> Caller {
  Caller { plan: Frozen.of(Plan { first, repeated, rounds, for_child }) }
}

pub Caller is Program {
  fn step(edit self, reply: Reply) -> Call {
    if reply is :child_of(_) { (@is_child, @next) = (true, 0) }
    @next += 1
    if @is_child { @plan.for_child.get(@next - 1) else :exit(0) } else { @plan.call_at(@next - 1) }
  }
}

fn Plan.call_at(self, position: Size) -> Call {
  if position < @first.size { return @first[position] }
  repeats = position - @first.size
  if @repeated.is_empty() or @rounds == repeats / @repeated.size { return :exit(0) }
  @repeated[repeats % @repeated.size]
}

// The caller has version 1 of every file.
pub fn check(predictor: PredictorId, file: Str) -> Call {
  :check(Check { predictor, file, version: 1 })
}

// Files whose names start with "new" are at version 2, and the rest are at 1. An answer takes 9
// hours if the name ends with "slow", that many milliseconds if it's a number, and otherwise
// `delay`.
pub data Server {
  delay: Span = 20ms,
  asked: Int = 0,
  last_asked_at: Duration = 0s,
  log: List<Text>? = none,  // If it's given, lines and orders are added, with their milliseconds.
}

pub Server is World {
  fn version_of(edit self, file: Str, now: Duration) -> Answer {
    @asked += 1
    @last_asked_at = now
    delay = if file.ends_with("slow") { 9h } else { file.to_int().map(ms => ms * 1ms) else @delay }
    Answer { value: if file.starts_with("new") { 2 } else { 1 }, delay }
  }

  fn show(edit self, line: Str, now: Duration) { @note(line, now) }

  fn submit(edit self, order: Str, now: Duration) -> Answer {
    @note(order, now)
    Answer { value: 1, delay: 1ms }
  }
}

fn Server.note(edit self, text: Str, now: Duration) {
  if edit @log is some(log) { log.push("{now.ms()} {text}") }
}
