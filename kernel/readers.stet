// The queue at a pipe's reading end. Reads and tries share one order, but they're kept apart, so
// that the tries can leave an empty pipe without a search through the reads.

import ./calls { TaskId }
import ./queue { Queue, Turn }

pub type Readers { reads: Queue = Queue.new(), tries: Queue = Queue.new() }

pub fn Readers.new() -> Readers { Readers {} }
pub fn Readers.is_empty(self) -> Bool { @reads.is_empty() and @tries.is_empty() }

pub fn Readers.join(edit self, turn: Turn, task: TaskId, is_try: Bool) {
  if is_try { @tries.join(turn, task) } else { @reads.join(turn, task) }
}

pub fn Readers.leave(edit self, turn: Turn) {
  @reads.leave(turn)
  @tries.leave(turn)
}

// Takes out the task that has waited longest, whichever call it made.
pub fn Readers.pop(edit self) -> TaskId? {
  first_try = @tries.first_turn() else return @reads.pop()
  if @reads.first_turn() is some(turn) and turn < first_try { @reads.pop() } else { @tries.pop() }
}

pub fn Readers.pop_try(edit self) -> TaskId? { @tries.pop() }
