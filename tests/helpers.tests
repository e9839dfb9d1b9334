// A scripted program and a recording world, for the tests to share.

import runahead { Answer, Call, Check, Machine, PipeId, Program, Reply, Settings, World }

pub type Line =
  | call(Call)
  | print_replies  // Prints each reply but `:done` that the task has had so far.

// Follows its lines, and then exits with 0.
pub data Script { lines: List<Line>, next: Size = 0, replies: List<Text> = [] }

pub Script is Program {
  fn step(edit self, reply: Reply) -> Call {
    if reply is not :started | :done { @replies.push(describe(reply)) }
    line = @lines.get(@next) else return :exit(0)
    @next += 1
    match line {
      :call(call) => call
      :print_replies => :print(@replies.join(" "))
    }
  }
}

fn describe(reply: Reply) -> Text {
  match reply {
    :started => "started"
    :done => "done"
    :unchanged => "unchanged"
    :changed(version) => "changed:{version}"
    :receipt(number) => "receipt:{number}"
    :message(text) => text
    :closed => "closed"
  }
}

pub fn script(lines: [Line]) -> Script { Script { lines } }
pub fn work(ms: Size) -> Line { :call(:work(ms * 1ms)) }
pub fn print(line: Str) -> Line { :call(:print(line)) }
pub fn submit(order: Str) -> Line { :call(:submit(order)) }
pub fn write(pipe: PipeId, text: Str) -> Line { :call(:write(pipe, text)) }
pub fn read_from(pipe: PipeId) -> Line { :call(:read(pipe)) }
pub fn close(pipe: PipeId) -> Line { :call(:close(pipe)) }

// The caller has version 1 of every file.
pub fn check(file: Str) -> Line { :call(:check(Check { file, version: 1 })) }

// Files whose names start with "new" are at version 2, and the rest at 1. An answer takes 100 ms,
// or 300 ms if the name ends with "slow". Everything is logged with its time in whole milliseconds.
pub data Recorder { log: List<Text> = [], orders: Int = 0 }

pub Recorder is World {
  fn version_of(edit self, file: Str, now: Duration) -> Answer {
    @log.push("{now.ms()} ask {file}")
    Answer {
      value: if file.starts_with("new") { 2 } else { 1 },
      delay: if file.ends_with("slow") { 300ms } else { 100ms },
    }
  }

  fn show(edit self, line: Str, now: Duration) { @log.push("{now.ms()} show {line}") }

  fn submit(edit self, order: Str, now: Duration) -> Answer {
    @log.push("{now.ms()} submit {order}")
    @orders += 1
    Answer { value: @orders, delay: 10ms }
  }
}

pub fn new_machine(settings: Settings = Settings {}) -> Machine<Script> { Machine.new(settings) }

// Runs a machine, and returns what the outside saw.
pub fn seen_outside(machine: Machine<Script>) -> List<Text> {
  var world = Recorder {}
  _ = machine.run(edit world)
  world.log
}
