// A message costs the same however many tasks are waiting for a held question or list. The cost is
// counted in the test's steps, so it doesn't depend on how busy the computer is.

import random
import runahead { Call, Machine, Settings, Span }
import runtime
import /test/props { Caller, Server, check }

// Each of a crowd joins a task that has a held question or list, and then makes one call on the
// pipe. Others may be waiting to signal them. Meanwhile a few busy tasks keep using that pipe.
fn random_scene(seed: Int, crowd: Size) -> Machine<Caller> {
  var machine = Machine<Caller>.new(Settings { checkpoint_space: 10_000, tolerated_misses: 16 })
  var rng = random.new(seed)
  (pipe, predictor) = (machine.add_pipe(1 + rng.below(3)), machine.add_predictor("files"))
  [slow, unchanged, changed] =
    ["slow", "old", "new"].map(file => check(predictor, file)) else panic("there are three")
  held: Call = if rng.chance(0.5) { unchanged } else { :ask_ahead(["old"]) }
  asker = machine.spawn(Caller([slow, held]))
  guesser = machine.spawn(Caller([slow]))

  for call in [
    Call.write(pipe, "a"),
    :read(pipe),
    [Call.write(pipe, "b"), :try_read(pipe)][rng.below(2)],
  ] {
    work = Call.work((1 + rng.below(3)) * 1ms)
    var repeated: List<Call> = [call]
    if rng.chance(0.3) {
      repeated.push(if rng.chance(0.5) { unchanged } else { changed })
    }

    machine.spawn(Caller(repeated: repeated + [work]))
  }

  uses: List<Call> = [:read(pipe), :try_read(pipe), :write(pipe, "c"), :close(pipe)]
  (calls, is_signaled) = ([uses[rng.below(4)], uses[rng.below(4)]], rng.chance(0.5))
  for at in 0..crowd {
    worker = machine.spawn(Caller([:join(asker), calls[at % 2]]))
    if is_signaled {
      machine.spawn(Caller([:join(guesser), :work(10ms), :signal(worker, 1)]))
    }
  }

  machine
}

fn steps_so_far() -> Int {
  runtime.read(:test_steps) else panic("a test counts its steps")
}

fn steps_until(time_limit: Span, take machine: Machine<Caller>) -> Int {
  var server = Server { delay: 2ms }
  machine.settings.time_limit = time_limit
  before = steps_so_far()
  _ = machine.run(edit server)
  steps_so_far() - before
}

// What the traffic costs once the crowd is in place.
fn cost_of_traffic(machine: Machine<Caller>) -> Int {
  steps_until(300ms, machine) - steps_until(100ms, machine)
}

test "traffic through a pipe costs the same beside a crowd that's held up at it, as beside none" {
  set_time_limit(120s)
  seeds = List.filled_by(200, seed => seed)
  slowed = seeds.filter(seed => {
    cost_of_traffic(random_scene(seed, 100)) * 4 > cost_of_traffic(random_scene(seed, 0)) * 5
  })

  expect (slowed.size, slowed.first()) == (0, none)
}
