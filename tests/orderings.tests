// The replies that a run keeps could all have come from one run without guesses. This searches for
// an order of its calls that gives them, with each call taking effect as it's made. It knows
// nothing of held questions, or of any other rule for waiting.

import random
import runahead { Call, Machine, PipeId, Reply, Settings, TaskId }
import ./audit/audit { audited }
import ./chaos { FickleWorld, Habit, Setup, Wanderer, random_settings, version_after }
import ./audit/journal { Move }
import ./audit/plain { PlainPipe }

// `after` has the positions of the calls that have to come before this one.
data KeptCall { task: TaskId, call: Call, reply: Reply, after: List<Int> }

// What happens to any one task keeps its order: its birth, its calls, its signals and its end. That
// decides the reply to each call between tasks, so the search only has to look at the others.
fn calls_in(moves: [Move]) -> List<KeptCall> {
  var kept = List<KeptCall>(), calls = Map<TaskId, Call>(), latest = Map<TaskId, Int>()
  for move in moves {
    match move.action {
      :step(call) => calls[move.task] = call
      :finish(reply) => {
        call = calls[move.task]
        var tasks: List<TaskId> = [move.task]
        if call is :signal(other, _) | :kill(other) | :join(other) { tasks.push(other) }
        after = tasks.filter_map(id => latest.get(id))
        for thing in move.changed {
          if thing is :task(id) { latest[id] = kept.size }
        }

        kept.push(KeptCall { task: move.task, call, reply, after })
      }
    }
  }

  kept
}

// A run without guesses, part of the way through.
data Replay {
  is_made: List<Bool>,
  pipes: Map<PipeId, PlainPipe>,
  orders: Int = 0,
  listed: Map<(TaskId, Text), Int> = Map(),
}

// Makes a call, and returns its reply, or none if it would have to wait.
fn Replay.make(edit self, kept: KeptCall) -> Reply? {
  match kept.call {
    :submit(_) => {
      @orders += 1
      :receipt(@orders)
    }
    :ask_ahead(files) => {
      for file in files { @listed[(kept.task, file)] = version_after(@orders, file) }
      :done
    }
    :check(check) => {
      listed = @listed.swap_remove((kept.task, check.file))
      version = listed else version_after(@orders, check.file)
      if version == check.version { :unchanged } else { :changed(version) }
    }
    :write(id, text) => {
      edit pipe = @pipes[id]
      if pipe.is_closed { return :closed }
      if pipe.messages.size == pipe.capacity { return none }
      pipe.messages.push(text)
      :done
    }
    :read(id) | :try_read(id) => {
      edit pipe = @pipes[id]
      if not pipe.messages.is_empty() { return :message(pipe.messages.remove(0)) }
      if pipe.is_closed { :closed } else if kept.call is :try_read(_) { :empty } else { none }
    }
    :close(id) => {
      @pipes[id].is_closed = true
      :done
    }
    :work(_) | :print(_) | :fork | :join(_) | :signal(_, _) | :pause | :kill(_) | :exit(_) =>
      kept.reply
  }
}

// A Replay, as a key.
type Position = (List<Bool>, List<PlainPipe>, List<(TaskId, Text, Int)>)

fn Replay.position(self) -> Position {
  (@is_made, @pipes.values(), @listed.map((key, version) => (key.0, key.1, version)))
}

fn Replay.can_finish(self, calls: [KeptCall], edit tried: Set<Position>) -> Bool {
  if not @is_made.has(false) { return true }
  if not tried.add(@position()) { return false }
  for at, kept in calls {
    if @is_made[at] or kept.after.any(earlier => not @is_made[earlier]) { continue }
    var next = copy self
    next.is_made[at] = true
    if next.make(kept) != kept.reply { continue }
    if next.can_finish(calls, edit tried) { return true }

    // A call that leaves the pipes and the world alone would do no better later, unless it's a
    // list.
    if next.pipes == @pipes and next.orders == @orders and kept.call is not :ask_ahead(_) { break }
  }

  false
}

// An onlooker seldom asks anything itself, but may follow the ledger's questions and lists.
type Role = desk | ledger | onlooker

fn Role.random_habits(self, edit rng: random.Rng) -> List<Habit> {
  usual: List<Habit> = match self {
    :desk => [:work, :submit, :submit, :write, :write]
    :ledger => [:check, :check, :check, :try_read, :try_read]
    :onlooker => [:work, :try_read, :try_read, [Habit.join, :signal, :kill][rng.below(3)]]
  }

  var habits = usual + usual
  for habit in Habit.all {
    if rng.chance(0.15) { habits.grow_by(2, habit) }
  }

  habits
}

// The ledger starts with a check, and then asks something that's likely to be held. It goes on with
// any call at all.
fn racing_setup(seed: Int, asking: Habit) -> Setup {
  var rng = random.new(seed)
  settings = if rng.chance(0.25) {
    Settings { ..random_settings(edit rng), time_limit: none }
  } else {
    Settings { checkpoint_time: 2us, keeps_trace: true }
  }

  var machine = Machine<Wanderer>.new(settings), tasks = List<TaskId>()
  capacity: Size = 1 + rng.below(3)
  (pipe, predictor) = (machine.add_pipe(capacity), machine.add_predictor("files"))
  for role in Role.all {
    program = Wanderer {
      memory: rng.next(),
      calls_left: 5 + rng.below(6),
      habits: Frozen.of(role.random_habits(edit rng)),
      opening: match role {
        :desk => [:work]
        :ledger => [:check, asking, Habit.all[rng.below(Habit.all.size)]]
        :onlooker => []
      },
      predictors: [predictor],
      pipes: [pipe],
      asks_ahead: true,
    }

    tasks.push(machine.spawn(program))
  }

  for task in tasks { machine.program(task).tasks = tasks }
  machine.program(tasks[Int(Role.onlooker)]).tasks = [tasks[Int(Role.ledger)]]
  world = FickleWorld { rng, change_rate: 0.0, orders: 0 }
  Setup {
    machine,
    world,
    tasks,
    capacities: Map.of_pairs([(pipe, capacity)]),
    predictors: [predictor],
  }
}

fn could_happen_without_guesses(setup: Setup) -> Bool {
  calls = calls_in(audited(setup).moves)
  pipes = Map.of_pairs(setup.capacities.map((id, capacity) => (id, PlainPipe { capacity })))
  var tried = Set<Position>()
  Replay { is_made: List.filled(calls.size, false), pipes }.can_finish(calls, edit tried)
}

test "a run's replies could all have come without guesses, though orders change files" {
  set_time_limit(120s)
  asking = each(Habit.ask_ahead, :check)
  seeds = List.filled_by(20_000, seed => seed)
  impossible = seeds.filter(seed => not could_happen_without_guesses(racing_setup(seed, asking)))
  expect (impossible.size, impossible.first()) == (0, none)
}
