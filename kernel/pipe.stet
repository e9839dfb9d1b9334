// A bounded queue of messages between tasks.
//
// A checkpoint of a pipe copies no messages. It saves how far reading and writing had got, and the
// pipe keeps the messages that have been read for as long as a rollback could need them.

import ./calls { TaskId }
import ./history { History }
import ./mask { Mask, Slot }

// Messages are numbered from 0 as they're written.
type Position { next_read: Int = 0, next_write: Int = 0, is_closed: Bool = false }

pub type Pipe {
  capacity: Size,
  position: Position = Position {},
  history: History<Position> = History.new(),
  kept: Deque<Text> = Deque(),  // The latest messages that were written.

  // The tasks that are blocked on this pipe, longest first.
  pub readers: Deque<TaskId> = Deque(),
  pub writers: Deque<TaskId> = Deque(),
}

pub fn Pipe.new(capacity: Size) -> Pipe { Pipe { capacity } }

pub fn Pipe.size(self) -> Int { @position.next_write - @position.next_read }
pub fn Pipe.is_closed(self) -> Bool { @position.is_closed }
pub fn Pipe.blocks_readers(self) -> Bool { @size() == 0 and not @is_closed() }
pub fn Pipe.blocks_writers(self) -> Bool { @size() == @capacity and not @is_closed() }

// Returns false if the pipe is closed.
pub fn Pipe.write(edit self, take message: Text) -> Bool {
  require not @blocks_writers()

  if @is_closed() { return false }
  @kept.push_back(message)
  @position.next_write += 1
  true
}

pub fn Pipe.read(edit self) -> Text? {
  if @size() == 0 { return none }
  at = @kept.size - @size()
  @position.next_read += 1
  if @history.size() == 0 { @kept.pop_front() } else { @kept[at] }
}

pub fn Pipe.close(edit self) { @position.is_closed = true }

// Takes a task that could now go on out of its queue.
pub fn Pipe.next_unblocked(edit self) -> TaskId? {
  if not @blocks_readers() and @readers.pop_front() is some(reader) { return reader }
  if @blocks_writers() { none } else { @writers.pop_front() }
}

pub fn Pipe.mask(self) -> Mask { @history.mask }
pub fn Pipe.checkpoint_count(self) -> Size { @history.size() }

pub fn Pipe.depend(edit self, guesses: Mask) { @history.depend(guesses, @position) }

pub fn Pipe.confirm(edit self, slot: Slot) {
  @history.confirm(slot)
  first_needed = @history.oldest()?.next_read else @position.next_read
  while @kept.size > @position.next_write - first_needed { @kept.pop_front() }
}

pub fn Pipe.roll_back(edit self, slot: Slot) {
  saved = @history.roll_back(slot)
  for _ in saved.next_write..@position.next_write { @kept.pop_back() }
  @position = saved
}
