// A step or a handler that takes too long on a guess is taken back, as if it had panicked. Each one
// that's stopped here takes a second of real time.

import runahead { Machine, Report, Settings }
import runtime
import sim
import ./helpers {
  Line, Recorder, Script, ScriptMachine, check, close, exit, join, new_machine, print, read_from,
  script, signal, try_read, work, write,
}

test "a job that loops forever on a wrong guess gets the real answer, and others go on meanwhile" {
  set_time_limit(60s)
  sim.allow_panics(1)
  var machine = new_machine(), world = Recorder {}
  machine.spawn(Script { lines: [check("new"), :print_replies], fatal: ["unchanged"], loops: true })
  machine.spawn(script([work(50), print("unrelated")]))
  run = machine.run(edit world).with_guesses
  expect world.log == ["0 ask new", "50 show unrelated", "100 show changed:2"]
  expect run.outcome == :finished and run.wrong_guesses == 1
}

// Each way in which a program's code can come to run on a wrong guess.
type Route =
  | message
  | close
  | empty
  | fork
  | join
  | woken_step
  | handler_of_guessed_signal
  | handler_of_guessing_target

// A guesser misleads a victim, which then loops forever or panics.
fn misled(route: Route, loops: Bool) -> ScriptMachine {
  var machine = new_machine(Settings { keeps_trace: true })
  pipe = machine.add_pipe(1)
  (guesser, victim) = (machine.spawn(script([])), machine.spawn(script([])))
  (deed, lines, fatal): (Line, List<Line>, List<Text>) = match route {
    :message => (write(pipe, "stale"), [read_from(pipe)], ["stale"])
    :close => (close(pipe), [work(10), try_read(pipe)], ["closed"])
    :empty => (read_from(pipe), [write(pipe, "a"), work(10), try_read(pipe)], ["empty"])
    :fork => (:fork([]), [], ["child"])
    :join => (exit(1), [join(guesser)], ["exited:1"])
    :woken_step => (signal(victim, 1), [work(10), :fork([])], ["signal:1", "parent"])
    :handler_of_guessed_signal => (signal(victim, 1), [work(10)], ["signal:1"])
    :handler_of_guessing_target =>
      (work(50), [work(10), signal(guesser, 1)], ["unchanged", "signal:1"])
  }

  guesser_lines: List<Line> = [
    check("new"),
    :if_changed([write(pipe, "fresh"), :print_replies]),
    deed,
  ]
  machine.set_program(guesser, Script { lines: guesser_lines, fatal, loops })
  machine.set_program(victim, Script { lines: lines + [:print_replies], fatal, loops })
  machine
}

fn outcome_of(machine: ScriptMachine) -> (Report, Recorder) {
  var world = Recorder {}
  report = machine.run(edit world)
  (report, world)
}

test "however a wrong guess reaches it, an endless step or handler leaves no more mark than a panic" {
  set_time_limit(60s)
  route = each(Route.all)
  sim.allow_panics(2)
  stopped_before = runtime.read(:stopped_units)
  (report, world) = outcome_of(misled(route, loops: true))
  expect runtime.read(:stopped_units) != stopped_before and report.with_guesses.outcome == :finished
  expect (report, world) == outcome_of(misled(route, loops: false))
}
