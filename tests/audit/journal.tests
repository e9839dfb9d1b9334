// What dependence means, worked out the slow way. Every move is kept with the set of open guesses
// that it rests on. After a wrong guess, the right state is what the remaining moves lead to when
// they're replayed from the start. There are no checkpoints here, and no number is ever reused.

import runahead { Call, PipeId, Reply, TaskId }
import ./plain { Plain }

pub type Thing =
  | task(TaskId)
  | reading(PipeId)    // How far the pipe has been read.
  | read(PipeId, Int)  // One read, counting from 0. It's seen by the write that takes its room.
  | closing(PipeId)
  | message(PipeId, Int)  // The number tells it from every other message.

pub type Action = step(Call) | finish(Reply)

pub data Move {
  task: TaskId,
  action: Action,
  changed: List<Thing>,
  guesses: Set<Int>,
  listed: Set<Int> = Set(),  // The answers in the register whose listing it makes or comes after.
}

pub data Journal { start: Plain, present: Plain, moves: List<Move> = [], moves_ever_made: Int = 0 }

pub fn Journal.add(edit self, take move: Move) {
  play(edit @present, move)
  @moves.push(move)
  @moves_ever_made += 1
}

fn play(edit plain: Plain, move: Move) {
  match move.action {
    :step(call) => plain.step(move.task, call)
    :finish(reply) => plain.finish(move.task, reply)
  }
}

// A move rests on whatever the things that it touches rest on.
pub fn Journal.guesses_behind(self, things: [Thing]) -> Set<Int> {
  var guesses = Set<Int>()
  for move in @moves {
    if not move.guesses.is_empty() and move.changed.any(thing => things.has(thing)) {
      guesses.add_all(move.guesses)
    }
  }

  for thing in things {
    if thing is :read(pipe, number) { guesses.add_all(@reads_of(pipe)[number].guesses) }
  }

  guesses
}

pub fn Journal.listed_before(self, things: [Thing]) -> Set<Int> {
  var listed = Set<Int>()
  for move in @moves {
    if not move.listed.is_empty() and move.changed.any(thing => things.has(thing)) {
      listed.add_all(move.listed)
    }
  }

  listed
}

// The things that a task's call would change, and those that it would only look at.
pub fn Journal.touched_by(self, id: TaskId) -> (List<Thing>, List<Thing>) {
  caller = Thing.task(id)
  match @present.call_of(id) else panic("the task is in a call") {
    :read(pipe) | :try_read(pipe) => if @next_message(pipe) is some(message) {
      ([caller, :reading(pipe)], [message])
    } else {
      ([caller], [:reading(pipe), :closing(pipe)])
    }
    :write(pipe, _) | :close(pipe) if @present.pipe(pipe).is_closed => ([caller], [:closing(pipe)])
    :close(pipe) => ([caller, :closing(pipe)], [])
    :write(pipe, _) => {
      message = Thing.message(pipe, @moves_ever_made)
      reads_needed = @messages_to(pipe).size + 1 - @present.pipe(pipe).capacity
      ([caller, message], if reads_needed > 0 { [:read(pipe, reads_needed - 1)] } else { [] })
    }
    :signal(other, _) | :kill(other) if @present.ending_of(other) is none => {
      ([caller, :task(other)], [])
    }
    :signal(other, _) | :kill(other) | :join(other) => ([caller], [:task(other)])
    else => ([caller], [])
  }
}

fn Journal.messages_to(self, pipe: PipeId) -> List<Thing> {
  @moves.flat_map(move => move.changed).filter(thing => thing is :message(to, _) and to == pipe)
}

fn Journal.reads_of(self, pipe: PipeId) -> List<Move> {
  @moves.filter(move => move.changed.has(:reading(pipe)))
}

fn Journal.next_message(self, pipe: PipeId) -> Thing? {
  @messages_to(pipe).get(@reads_of(pipe).size)
}

pub fn Journal.confirm(edit self, guess: Int) {
  for edit move in @moves { _ = move.guesses.swap_remove(guess) }
}

// Returns what the moves that were struck out had changed.
pub fn Journal.refute(edit self, guess: Int) -> Set<Thing> {
  undone = Set.of(@moves.filter(move => move.guesses.has(guess)).flat_map(move => move.changed))
  @moves.retain(move => not move.guesses.has(guess))
  @present = @start
  for move in @moves { play(edit @present, move) }
  undone
}

// Each thing needs a checkpoint for each time that it came to rest on more open guesses.
pub fn Journal.checkpoints_needed(self) -> Int {
  var needed = Set<(Thing, Int)>()
  for move in @moves {
    if move.guesses.is_empty() { continue }
    for thing in move.changed { needed.add((thing, move.guesses.size)) }
  }

  needed.size
}
