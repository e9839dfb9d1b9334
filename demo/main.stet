// A brokerage's night. A supervisor forks a job for each book of positions. Each job checks its
// price files with a remote server, and pipes their values to a ledger, which settles the total. A
// job knows its files from the start, so it can also ask ahead about them.

import random
import runahead {
  Answer, Call, Check, Machine, PipeId, PredictorId, Program, Reply, Report, Settings, TaskId,
  World,
}

const cached_version = 1

table Book   | files: Int | change_rate: F64 {
  bonds      | 200        | 0.01
  equities   | 200        | 0.05
  currencies | 30         | 0.7
}

fn Book.file_name(self, number: Int) -> Text { "{self}/{number}" }
fn Book.file_names(self) -> List<Text> { List.filled_by(Size(@files), at => @file_name(at + 1)) }

// A Machine runs one type of program, so several kinds of task make a variant.
type Job = supervisor(Supervisor) | pricer(Pricer) | ledger(Ledger)

Job is Program {
  fn step(edit self, reply: Reply) -> Call {
    if reply is :child_of(parent) and self is :supervisor(supervisor) {
      self = :pricer(supervisor.pricer_for_child(parent))
    }

    match edit self {
      :supervisor(supervisor) => supervisor.step(reply)
      :pricer(pricer) => pricer.step(reply)
      :ledger(ledger) => ledger.step(reply)
    }
  }

  fn on_signal(edit self, _number: Int) {
    if edit self is :supervisor(supervisor) { supervisor.changed_files += 1 }
  }
}

type Supervisor {
  values: PipeId,
  predictors: List<PredictorId>,  // One for each book.
  asks_ahead: Bool,
  children: List<TaskId> = [],
  changed_files: Int = 0,
  steps: Int = 0,
}

fn Supervisor.step(edit self, reply: Reply) -> Call {
  if reply is :parent_of(child) { @children.push(child) }
  @steps += 1
  if @steps <= Book.all.size { return :fork }
  if @children.pop() is some(child) { return :join(child) }
  match @steps - 2 * Book.all.size {
    1 => :print("{@changed_files} price files had changed")
    2 => :close(@values)
    else => :exit(0)
  }
}

fn Supervisor.pricer_for_child(self, supervisor: TaskId) -> Pricer {
  at = @children.size
  var pricer = Pricer {
    book: Book.all[at],
    predictor: @predictors[at],
    values: @values,
    supervisor,
  }

  if @asks_ahead { pricer.to_do.push(:ask_ahead(pricer.book.file_names())) }
  pricer
}

type Pricer {
  book: Book,
  predictor: PredictorId,
  values: PipeId,
  supervisor: TaskId,
  files_done: Int = 0,
  to_do: List<Call> = [],  // The calls that come before its next check, last first.
}

fn Pricer.step(edit self, reply: Reply) -> Call {
  if reply is :unchanged {
    @to_do = [:write(@values, "{1000 * cached_version}"), :work(15ms)]
  }

  if reply is :changed(version) {
    @to_do = [:write(@values, "{1000 * version}"), :work(25ms), :signal(@supervisor, 1)]
  }

  if @to_do.pop() is some(call) { return call }
  if @files_done == @book.files { return :exit(0) }
  @files_done += 1
  :check(Check {
    predictor: @predictor,
    file: @book.file_name(@files_done),
    version: cached_version,
  })
}

type Ledger { values: PipeId, total: Int = 0 }

fn Ledger.step(edit self, reply: Reply) -> Call {
  match reply {
    :started => :read(@values)
    :message(value) => {
      @total += value.to_int() else panic("pricers write numbers")
      :read(@values)
    }
    :closed => :submit("settle ${@total.with_commas()}")
    :receipt(number) => :print("settled under receipt {number}")
    else => :exit(0)
  }
}

// The file server, the clearing house and the night's log.
type Brokerage { versions: Map<Text, Int>, log: List<Text> = [] }

fn Brokerage.new(seed: Int) -> Brokerage {
  var rng = random.new(seed), versions = Map<Text, Int>()
  for book in Book.all {
    for file in book.file_names() {
      versions[file] = cached_version + Int(rng.chance(book.change_rate))
    }
  }

  Brokerage { versions }
}

Brokerage is World {
  fn version_of(edit self, file: Str, _now: Duration) -> Answer {
    Answer { value: @versions.get(file) else panic("jobs ask only about their books"), delay: 30ms }
  }

  fn show(edit self, line: Str, _now: Duration) { @log.push(line) }

  fn submit(edit self, order: Str, _now: Duration) -> Answer {
    @log.push("order: {order}")
    Answer { value: 7001, delay: 50ms }
  }
}

fn run_night(settings: Settings, asks_ahead: Bool, edit brokerage: Brokerage) -> Report {
  var machine = Machine<Job>.new(settings)
  values = machine.add_pipe(64)
  predictors = Book.all.map(book => machine.add_predictor(book.name))
  machine.spawn(:supervisor(Supervisor { values, predictors, asks_ahead }))
  machine.spawn(:ledger(Ledger { values }))
  machine.run(edit brokerage)
}

fn show_night(title: Str, settings: Settings, asks_ahead: Bool = false) {
  var brokerage = Brokerage.new(2027)
  report = run_night(settings, asks_ahead, edit brokerage)
  Console.print("== {title}")
  for line in brokerage.log { Console.print("> {line}") }
  Console.print("{report}\n")
}

fn main() {
  show_night("Nothing leaves on a guess", Settings {})
  show_night("Questions may leave on a guess", Settings { questions_are_harmless: true })
  show_night("Jobs ask ahead, and nothing leaves on a guess", Settings {}, asks_ahead: true)
}
