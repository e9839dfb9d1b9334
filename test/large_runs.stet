// Runs loads far larger than the other tests do, checks their totals, and prints how long they
// took.

import runahead {
  Answer, Call, Check, Machine, PipeId, PredictorId, Program, Reply, Settings, World,
}

type Role =
  | job     // Checks a file, works, and writes the file's version to the pipe.
  | forker  // Does each file's work in a child.
  | adder   // Reads numbers from the pipe, and prints their total.
  | poller  // Does the same with tries, and works for a while whenever the pipe is empty.

type Worker {
  role: Role,
  pipe: PipeId,
  predictor: PredictorId,
  left: Int,
  number: Int = 0,
  stage: Int = 0,
}

Worker is Program {
  fn step(edit self, reply: Reply) -> Call {
    if @role is :adder | :poller { return @add(reply) }
    if reply is :unchanged | :changed(_) {
      @number = if reply is :changed(version) { version } else { 1 }
      @stage = 2
      if @role == :forker { return :fork }
    }

    if reply is :child_of(_) { @left = 0 }
    if reply is :parent_of(_) { @stage = 0 }
    @stage -= 1
    match @stage {
      1 => :work(5ms)
      0 => :write(@pipe, "{@number}")
      _ if @left == 0 => :exit(0)
      else => {
        @left -= 1
        :check(Check { predictor: @predictor, file: "{@left}", version: 1 })
      }
    }
  }
}

fn Worker.add(edit self, reply: Reply) -> Call {
  if reply is :done and @left == 0 { return :exit(0) }
  if reply is :empty { return :work(10ms) }
  if reply is :message(text) {
    @number += text.to_int() else panic("jobs write numbers")
    @left -= 1
  }

  if @left == 0 { return :print("{@number}") }
  if @role == :poller { :try_read(@pipe) } else { :read(@pipe) }
}

// One file in 25 has changed.
fn version_of_file(number: Int) -> Int {
  if number % 25 == 0 { 2 } else { 1 }
}

// It adds up the lines that it's shown.
type NumberedFiles { total: Int = 0 }

NumberedFiles is World {
  fn version_of(edit self, file: Str, now: Duration) -> Answer {
    number = file.to_int() else panic("files are numbered")
    Answer { value: version_of_file(number), delay: 20ms + now % 7ms }
  }

  fn show(edit self, line: Str, _now: Duration) {
    @total += line.to_int() else panic("adders print numbers")
  }

  fn submit(edit self, _order: Str, _now: Duration) -> Answer { panic("nobody places an order") }
}

data Load {
  name: Text,
  role: Role = :job,
  jobs: Int,
  files: Int,
  adders: Int = 1,
  pollers: Int = 0,
  settings: Settings = Settings {},
}

data WrongTotal { load: Text, total: Int, expected: Int }

fn run(load: Load) {
  var machine = Machine<Worker>.new(load.settings), world = NumberedFiles {}
  (pipe, predictor) = (machine.add_pipe(256), machine.add_predictor("files"))
  for _ in 0..load.jobs {
    machine.spawn(Worker { role: load.role, pipe, predictor, left: load.files })
  }

  readers = load.adders + load.pollers
  for number in 0..readers {
    machine.spawn(Worker {
      role: if number < load.adders { :adder } else { :poller },
      pipe,
      predictor,
      left: load.jobs * load.files / readers,
    })
  }

  start = Clock.monotonic()
  report = machine.run(edit world)
  took = Clock.monotonic() - start

  expected = load.jobs * List.filled_by(load.files, number => version_of_file(number)).sum()
  if world.total != expected {
    fail WrongTotal { load: load.name, total: world.total, expected }
  }

  calls = report.with_guesses.calls + report.without_guesses.calls
  Console.print(
    "{load.name}: {calls.with_commas()} calls in {took.ms()} ms, {took.micros() * 1000 / calls} ns each."
      + " Simulated {report.without_guesses.elapsed.seconds()} s without guesses,"
      + " {report.with_guesses.elapsed.seconds()} s with them."
  )
}

fn main() {
  harmless = Settings { questions_are_harmless: true }
  run(Load { name: "8 jobs", jobs: 8, files: 125_000 })
  run(Load { name: "8 jobs, harmless questions", jobs: 8, files: 125_000, settings: harmless })
  run(Load { name: "10,000 jobs", jobs: 10_000, files: 100 })
  run(Load { name: "10,000 readers", jobs: 8, files: 125_000, adders: 10_000 })
  run(Load {
    name: "10,000 readers, little space",
    jobs: 8,
    files: 12_500,
    adders: 10_000,
    settings: Settings { checkpoint_space: 16 },
  })

  run(Load { name: "1 poller", jobs: 8, files: 125_000, adders: 0, pollers: 1 })
  run(Load {
    name: "50 readers and 50 pollers, little space",
    jobs: 8,
    files: 12_500,
    adders: 50,
    pollers: 50,
    settings: Settings { checkpoint_space: 16 },
  })

  run(Load { name: "200,000 forks", role: :forker, jobs: 4, files: 50_000, settings: harmless })
}
