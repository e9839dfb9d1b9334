// Runs lists of 100,000 files, and checks that nothing but the listing gets slower with their
// length.

import runahead { Call, Machine, PredictorId, Run, Settings }
import ./props { Caller, Server }

const most_files = 100_000

// Work that grows with a list's length takes hundreds of times longer than this.
const allowed_slowdown = 15

type Scene { machine: Machine<Caller>, predictor: PredictorId }

fn Scene.new(settings: Settings = Settings {}) -> Scene {
  var machine = Machine<Caller>.new(settings)
  predictor = machine.add_predictor("files")
  Scene { machine, predictor }
}

fn Scene.spawn(edit self, take calls: List<Call>) { @machine.spawn(Caller(calls)) }
fn Scene.check(self, file: Str) -> Call { props.check(@predictor, file) }

fn numbered_files(count: Size) -> List<Text> { List.filled_by(count, at => "{at + 1}") }

type Failure = wrong_result(Text) | too_slow(Text)

data Timed { run: Run, server: Server, took: Duration }

fn Scene.run(self, take server: Server = Server {}) -> Timed {
  start = Clock.monotonic()
  report = @machine.run(edit server)
  took = Clock.monotonic() - start
  if report.time_gained() is none { fail Failure.wrong_result("a run didn't finish") }
  Timed { run: report.with_guesses, server, took }
}

// The answers come a millisecond apart, so nearly every check is guessed at.
fn check_each_in_turn() {
  var scene = Scene.new()
  files = numbered_files(most_files)
  scene.spawn(
    [Call.ask_ahead(files)].list() + files.map(file => scene.check(file)) + [:print("end")]
  )
  Timed { run, server, took } = scene.run(Server { log: [] })
  Console.print("each in turn: {run.guesses.with_commas()} guesses in {took.ms()} ms")
  is_right = server.asked == most_files
    and server.last_asked_at == 0s
    and server.log?.last() == "{most_files} end"
    and run.guesses > 90_000
    and run.right_guesses == run.guesses
    and run.unused_answers == 0
  if not is_right { fail Failure.wrong_result("each in turn") }
  if took > 5s { fail Failure.too_slow("each in turn") }
}

// What a job does many times over, while a list is there.
type Load =
  | right_guesses  // Checks files that aren't listed.
  | rollbacks      // Uses a listed answer on a wrong guess, and again afterward.
  | short_lists    // Makes a great many lists, and only then checks their files.
  | beside_held    // Has its output held, after another job's list.

const rounds = 100_000

fn scene_for(load: Load, files: Size) -> Scene {
  var scene = Scene.new(Settings { tolerated_misses: 16 })
  var calls: List<Call> = [:ask_ahead(numbered_files(files))]
  if load == :beside_held { scene.spawn([scene.check("slow")].list() + calls.take()) }
  if load == :short_lists {
    calls.append(List.filled_by(rounds, at => Call.ask_ahead(["a{at}"])))
  }

  for at in 0..rounds {
    if load == :rollbacks { calls.extend([:ask_ahead(["a{at}"]), scene.check("new")]) }
    calls.extend([scene.check("a{at}"), :print("line"), :work(25ms)])
  }

  scene.spawn(calls)
  scene
}

// It tries again after a slow run, since the machine may have been busy.
fn compare_lengths(load: Load) {
  for _ in 0..3 {
    (plain, long) =
      (scene_for(:right_guesses, 1).run().took, scene_for(load, most_files).run().took)
    Console.print("{load}: {long.ms()} ms, and {plain.ms()} ms for plain checks with a list of one")
    if long < plain * allowed_slowdown { return }
  }

  fail Failure.too_slow("{load}")
}

fn main() {
  check_each_in_turn()
  for load in Load.all { compare_lengths(load) }
}
