// A bounded queue of messages between tasks.

import ./calls { TaskId }

pub type Pipe {
  capacity: Size,
  messages: Deque<Text> = Deque(),
  pub readonly is_closed: Bool = false,

  // The tasks that are blocked on this pipe, longest first.
  pub readers: Deque<TaskId> = Deque(),
  pub writers: Deque<TaskId> = Deque(),
}

pub fn Pipe.new(capacity: Size) -> Pipe { Pipe { capacity } }

pub fn Pipe.blocks_readers(self) -> Bool { @messages.is_empty() and not @is_closed }
pub fn Pipe.blocks_writers(self) -> Bool { @messages.size == @capacity and not @is_closed }

// Returns false if the pipe is closed.
pub fn Pipe.write(edit self, take message: Text) -> Bool {
  require not @blocks_writers()

  if @is_closed { return false }
  @messages.push_back(message)
  true
}

pub fn Pipe.read(edit self) -> Text? { @messages.pop_front() }

pub fn Pipe.close(edit self) { @is_closed = true }

// Takes a task that could now go on out of its queue.
pub fn Pipe.next_unblocked(edit self) -> TaskId? {
  if not @blocks_readers() and @readers.pop_front() is some(reader) { return reader }
  if @blocks_writers() { none } else { @writers.pop_front() }
}
