// A scripted program and a recording world, for the tests to share.

import runahead {
  Answer, Call, Check, Machine, PipeId, PredictorId, Program, Reply, Report, Run, Settings, Span,
  TaskId, World,
}

// The longest Duration, which is how a caller says "forever".
pub const endless = Duration.from_seconds(Int.max_value())

pub type Line =
  | call(Call)
  | check(Text)             // Checks a file, with the predictor that its machine gave the script.
  | fork(List<Line>)        // The child follows these lines, and the parent goes on with its own.
  | join_child              // Joins the child of the latest fork.
  | if_unchanged(Call)      // This call is skipped unless the task's latest check said so.
  | if_changed(List<Line>)  // If that said "changed", these lines take the place of the rest.
  | write_reply(PipeId)     // Writes the latest reply, apart from `:done`.
  | print_latest_reply
  | print_replies  // Prints the replies and signals that the task has had, apart from `:done`.
  | submit_replies

// Follows its lines, and then exits with 0.
pub data Script {
  lines: List<Line>,
  next: Size = 0,
  replies: List<Text> = [],
  predictor: PredictorId? = none,
  child: TaskId? = none,
  was_unchanged: Bool = false,
  fatal: List<Text> = [],  // It panics on hearing these replies and signals in a row.
  loops: Bool = false,     // Or else it loops forever then.
}

pub Script is Program {
  fn step(edit self, reply: Reply) -> Call {
    if reply is not :started | :done { @hear(describe(reply)) }
    if reply is :parent_of(child) { @child = child }
    if reply is :child_of(_) and @lines[@next - 1] is :fork(lines) {
      @lines = copy lines
      @next = 0
    }

    if reply is :unchanged | :changed(_) { @was_unchanged = reply is :unchanged }
    while not @was_unchanged and @lines.get(@next) is some(:if_unchanged(_)) { @next += 1 }
    line = @lines.get(@next) else return :exit(0)
    @next += 1
    match line {
      :call(call) | :if_unchanged(call) => call
      :check(file) => check_call(@predictor else panic("a ScriptMachine sets it"), file)
      :if_changed(lines) => {
        if not @was_unchanged { (@lines, @next) = (copy lines, 0) }
        @step(:done)
      }
      :write_reply(pipe) => :write(pipe, @latest_reply())
      :print_latest_reply => :print(@latest_reply())
      :fork(_) => :fork
      :join_child => :join(@child else panic("the script has forked"))
      :print_replies => :print(@replies.join(" "))
      :submit_replies => :submit(@replies.join(" "))
    }
  }

  fn on_signal(edit self, number: Int) { @hear("signal:{number}") }
}

fn Script.hear(edit self, take news: Text) {
  @replies.push(news)
  if not @fatal.is_empty() and @replies.last_items(@fatal.size) == @fatal {
    while @loops {}
    panic("the script heard something fatal")
  }
}

fn Script.latest_reply(self) -> Text { @replies.last() else panic("the script has had a reply") }

fn describe(reply: Reply) -> Text {
  match reply {
    :started => "started"
    :done => "done"
    :unchanged => "unchanged"
    :changed(version) => "changed:{version}"
    :receipt(number) => "receipt:{number}"
    :message(text) => text
    :closed => "closed"
    :empty => "empty"
    :parent_of(_) => "parent"
    :child_of(_) => "child"
    :ended(:exited(code)) => "exited:{code}"
    :ended(:killed) => "killed"
  }
}

pub fn script(lines: [Line]) -> Script { Script { lines } }
pub fn fragile(fatal: [Text], lines: [Line]) -> Script { Script { lines, fatal } }
pub fn work(ms: Size) -> Line { :call(:work(ms * 1ms)) }
pub fn ask_ahead(files: [Text]) -> Line { :call(:ask_ahead(copy files)) }
pub fn print(line: Str) -> Line { :call(:print(line)) }
pub fn submit(order: Str) -> Line { :call(:submit(order)) }
pub fn write(pipe: PipeId, text: Str) -> Line { :call(:write(pipe, text)) }
pub fn read_from(pipe: PipeId) -> Line { :call(:read(pipe)) }
pub fn try_read(pipe: PipeId) -> Line { :call(:try_read(pipe)) }
pub fn close(pipe: PipeId) -> Line { :call(:close(pipe)) }
pub fn join(task: TaskId) -> Line { :call(:join(task)) }
pub fn signal(task: TaskId, number: Int) -> Line { :call(:signal(task, number)) }
pub fn pause() -> Line { :call(:pause) }
pub fn kill(task: TaskId) -> Line { :call(:kill(task)) }
pub fn exit(code: Int) -> Line { :call(:exit(code)) }
pub fn check(file: Str) -> Line { :check(file) }
pub fn check_with(predictor: PredictorId, file: Str) -> Line { :call(check_call(predictor, file)) }

// The caller has version 1 of every file.
pub fn check_call(predictor: PredictorId, file: Str) -> Call {
  :check(Check { predictor, file, version: 1 })
}

// Files whose names start with "new" are at version 2, "blank" is at 0, and the rest are at 1 until
// they're changed. It panics if it's asked about "missing". An answer takes 100 ms, or 300 ms if
// the name ends with "slow". Everything is logged with its time in whole milliseconds.
pub data Recorder {
  changes: Map<Text, Duration> = Map(),  // When each of these files goes to version 2.
  delays: Map<Text, Span> = Map(),       // For the files whose answers take some other time.
  order_delay: Span = 10ms,
  changed_by_orders: Text? = none,  // Each order changes this file, but "unlock" changes it back.
  log: List<Text> = [],
  orders: Int = 0,
}

pub Recorder is World {
  fn version_of(edit self, file: Str, now: Duration) -> Answer {
    if file == "missing" { panic("the server has no such file") }
    @log.push("{now.ms()} ask {file}")
    has_changed = file.starts_with("new") or (@changes.get(file) is some(time) and time <= now)
    Answer {
      value: if has_changed { 2 } else if file == "blank" { 0 } else { 1 },
      delay: @delays.get(file) else if file.ends_with("slow") { 300ms } else { 100ms },
    }
  }

  fn show(edit self, line: Str, now: Duration) { @log.push("{now.ms()} show {line}") }

  fn submit(edit self, order: Str, now: Duration) -> Answer {
    @log.push("{now.ms()} submit {order}")
    if @changed_by_orders is some(file) {
      if order == "unlock" { _ = @changes.swap_remove(file) } else { @changes[file] = now }
    }

    @orders += 1
    Answer { value: @orders, delay: @order_delay }
  }
}

// A machine with one predictor to begin with, which it gives to each script for its checks.
pub type ScriptMachine { machine: Machine<Script>, pub readonly predictor: PredictorId }

pub fn new_machine(settings: Settings = Settings {}) -> ScriptMachine {
  var machine = Machine<Script>.new(settings)
  predictor = machine.add_predictor("files")
  ScriptMachine { machine, predictor }
}

pub fn ScriptMachine.spawn(edit self, program: Script) -> ignorable TaskId {
  @machine.spawn(Script { ..program, predictor: @predictor })
}

// For a script that names its own task, or one that's spawned later.
pub fn ScriptMachine.set_program(edit self, task: TaskId, program: Script) {
  @machine.program(task) = Script { ..program, predictor: @predictor }
}

pub fn ScriptMachine.add_pipe(edit self, capacity: Size) -> PipeId { @machine.add_pipe(capacity) }

pub fn ScriptMachine.add_predictor(edit self, name: Str) -> PredictorId {
  @machine.add_predictor(name)
}

pub fn ScriptMachine.stop_guessing(edit self) { @machine.settings.guesses_per_task = 0 }
pub fn ScriptMachine.run<W: World>(self, edit world: W) -> Report { @machine.run(edit world) }

pub fn report_of(machine: ScriptMachine) -> Report {
  var world = Recorder {}
  machine.run(edit world)
}

pub fn run_of(machine: ScriptMachine) -> Run { report_of(machine).with_guesses }

// Runs a machine, and returns what the outside saw.
pub fn seen_outside(machine: ScriptMachine) -> List<Text> {
  var world = Recorder {}
  _ = machine.run(edit world)
  world.log
}
