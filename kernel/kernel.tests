// What the kernel keeps for a task that has ended for good doesn't depend on the life that it had.

import random
import runtime
import tasks
import /test/props { Server, check }

// In each round it makes the `before` calls, forks a child, and then joins or kills it.
data Parent {
  before: List<Call>,
  for_child: List<Call>,
  kills: Bool = false,
  rounds_left: Int,
  next: Size = 0,
  is_child: Bool = false,
}

Parent is Program {
  fn step(edit self, reply: Reply) -> Call {
    if reply is :child_of(_) { (@is_child, @next) = (true, 0) }
    if reply is :parent_of(child) {
      (@rounds_left, @next) = (@rounds_left - 1, 0)
      return if @kills { :kill(child) } else { :join(child) }
    }

    @next += 1
    if @is_child { return @for_child.get(@next - 1) else :exit(0) }
    if @rounds_left == 0 { :exit(0) } else { @before.get(@next - 1) else :fork }
  }
}

// The children may also wait for a pipe and a task that outlive them all.
fn random_family(seed: Int, rounds: Int) -> Layout<Parent> {
  var layout = Layout<Parent> {}, rng = random.new(seed)
  (pipe, predictor) = (layout.add_pipe(1), layout.add_predictor("files"))
  elder =
    layout.add_task(Parent { before: [], for_child: [:work(9h)], rounds_left: 0, is_child: true })
  checks = ["old", "old", "new"].map(file => check(predictor, file))
  calls: List<List<Call>> = checks.map(call => [copy call].list()) + [
    [:ask_ahead(["old"])],
    [:print("line")],
    [:submit("order")],
    [:write(pipe, "a"), :read(pipe)],
    [:try_read(pipe)],
    [:signal(elder, 1)],
  ]

  _ = layout.add_task(Parent {
    before: List.filled_by(1 + rng.below(2), _ => checks[rng.below(checks.size)]),
    for_child: List.filled_by(rng.below(4), _ => rng.below(calls.size)).flat_map(at => calls[at]),
    kills: rng.chance(0.2),
    rounds_left: rounds,
  })

  layout
}

fn memory_left() -> Int {
  runtime.read(:memory_left) else panic("there's a limit on memory")
}

// The bytes that a kernel still holds at the end of its run.
fn bytes_held(layout: Layout<Parent>) -> Int {
  tasks.isolated(tasks.Limits { memory: 1 << 30 }, () => {
    before = memory_left()
    var kernel = Kernel.new(Settings { tolerated_misses: 16 }, layout, Server { delay: 1ms })
    kernel.handle_events()
    held = before - memory_left()
    expect kernel.totals.outcome == :finished
    held
  })
}

fn bytes_per_child(family: fn(Int) -> Layout<Parent>) -> Int {
  (bytes_held(family(400)) - bytes_held(family(200))) / 200
}

fn bare_family(rounds: Int) -> Layout<Parent> {
  Layout { programs: [Parent { before: [], for_child: [], kills: true, rounds_left: rounds }] }
}

test "an ended task costs no more than one that never made a call or depended on a guess" {
  set_time_limit(120s)
  bare = bytes_per_child(bare_family)
  seeds = List.filled_by(100, seed => seed)
  costs = seeds.map(seed => bytes_per_child(rounds => random_family(seed, rounds)))
  expect costs.max() == bare
}
