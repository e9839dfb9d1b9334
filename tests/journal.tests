// What dependence means, worked out the slow way. Every move is kept with the set of open guesses
// that it rests on. After a wrong guess, the right state is what the remaining moves lead to when
// they're replayed from the start. There are no checkpoints here, and no number is ever reused.

import runahead { Call, PipeId, Reply, TaskId }
import ./plain { Plain }

pub type Thing = task(TaskId) | pipe(PipeId)
pub type Action = step(Call) | finish(Reply)

pub data Move {
  task: TaskId,
  action: Action,
  changed: List<Thing>,
  guesses: Set<Int>,
  busy_until: Duration = 0s,
}

pub data Journal { start: Plain, present: Plain, moves: List<Move> = [] }

pub fn Journal.add(edit self, take move: Move) {
  play(edit @present, move)
  @moves.push(move)
}

fn play(edit plain: Plain, move: Move) {
  match move.action {
    :step(call) => plain.step(move.task, call)
    :finish(reply) => plain.finish(move.task, reply)
  }
}

// A move rests on whatever the things that it touches rest on.
pub fn Journal.guesses_behind(self, things: [Thing]) -> Set<Int> {
  var guesses = Set<Int>()
  for move in @moves {
    if not move.guesses.is_empty() and move.changed.any(thing => things.has(thing)) {
      guesses.add_all(move.guesses)
    }
  }

  guesses
}

// The things that a task's call would change, and those that it would only look at.
pub fn Journal.touched_by(self, id: TaskId) -> (List<Thing>, List<Thing>) {
  caller = Thing.task(id)
  match @present.call_of(id) else panic("the task is in a call") {
    :read(pipe) if @present.pipe(pipe).messages.is_empty() => ([caller], [:pipe(pipe)])
    :write(pipe, _) | :close(pipe) if @present.pipe(pipe).is_closed => ([caller], [:pipe(pipe)])
    :read(pipe) | :write(pipe, _) | :close(pipe) => ([caller, :pipe(pipe)], [])
    :signal(other, _) | :kill(other) if @present.ending_of(other) is none => {
      ([caller, :task(other)], [])
    }
    :signal(other, _) | :kill(other) | :join(other) => ([caller], [:task(other)])
    else => ([caller], [])
  }
}

pub fn Journal.confirm(edit self, guess: Int) {
  for edit move in @moves { _ = move.guesses.swap_remove(guess) }
}

// Returns what the moves that were struck out had changed.
pub fn Journal.refute(edit self, guess: Int) -> Set<Thing> {
  undone = Set.of(@moves.filter(move => move.guesses.has(guess)).flat_map(move => move.changed))
  @moves.retain(move => not move.guesses.has(guess))
  @present = @start
  for move in @moves { play(edit @present, move) }
  undone
}

// Each thing needs a checkpoint for each time that it came to rest on more open guesses.
pub fn Journal.checkpoints_needed(self) -> Int {
  var needed = Set<(Thing, Int)>()
  for move in @moves {
    if move.guesses.is_empty() { continue }
    for thing in move.changed { needed.add((thing, move.guesses.size)) }
  }

  needed.size
}
