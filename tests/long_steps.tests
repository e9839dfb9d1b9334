// A step or a handler that takes too long on a guess is taken back, as if it had panicked. Each one
// that's stopped here takes a second of real time.

import sim
import ./helpers { Recorder, Script, check, new_machine, print, script, work }

test "a job that loops forever on a wrong guess gets the real answer, and others go on meanwhile" {
  set_time_limit(60s)
  sim.allow_panics(1)
  var machine = new_machine(), world = Recorder {}
  machine.spawn(Script { lines: [check("new"), :print_replies], fatal: ["unchanged"], loops: true })
  machine.spawn(script([work(50), print("unrelated")]))
  run = machine.run(edit world).with_guesses
  expect world.log == ["0 ask new", "50 show unrelated", "100 show changed:2"]
  expect run.outcome == :finished and run.wrong_guesses == 1
}
