// Tasks that are waiting to go on, in the order of their turns.

import sorted { SortedMap }
import ./calls { TaskId }

// Counts up as tasks make their calls, and as they're blocked. No two tasks have the same one.
pub type Turn = Int

pub type Queue { tasks: SortedMap<Turn, TaskId> = SortedMap() }

pub fn Queue.new() -> Queue { Queue {} }
pub fn Queue.is_empty(self) -> Bool { @tasks.is_empty() }

// Each of these does nothing if it's been done already.
pub fn Queue.join(edit self, turn: Turn, task: TaskId) { _ = @tasks.put(turn, task) }
pub fn Queue.leave(edit self, turn: Turn) { _ = @tasks.remove(turn) }

pub fn Queue.first_turn(self) -> Turn? { @tasks.first()?.key }
pub fn Queue.pop(edit self) -> TaskId? { @tasks.pop_first()?.value }
