// A bounded queue of messages between tasks.
//
// Each message has its writer's guesses, so a wrong one can be taken out from among the others, and
// writers don't come to depend on each other. Reading is undone by a checkpoint of how far it had
// got. The pipe keeps the messages that have been read for as long as a rollback could need them.

import ./calls { TaskId }
import ./history { History }
import ./mask { Mask, Slot, no_guesses }

type Message { text: Text, guesses: Mask }

pub type Pipe {
  capacity: Size,

  // The first of these have been read on a guess. `first_kept` and `next_read` count from the first
  // message that was ever written.
  kept: Deque<Message> = Deque(),
  first_kept: Int = 0,
  next_read: Int = 0,
  reads: History<Int> = History.new(),
  closed_under: Mask? = none,

  // How many messages depend on a guess, and all the guesses that they depend on.
  tentative_count: Size = 0,
  tentative_guesses: Mask = no_guesses,

  // The tasks that are blocked on this pipe, longest first.
  pub readers: Deque<TaskId> = Deque(),
  pub writers: Deque<TaskId> = Deque(),
}

pub fn Pipe.new(capacity: Size) -> Pipe { Pipe { capacity } }

pub fn Pipe.size(self) -> Int { @first_kept + @kept.size - @next_read }
pub fn Pipe.is_closed(self) -> Bool { @closed_under is not none }
pub fn Pipe.blocks_readers(self) -> Bool { @size() == 0 and not @is_closed() }
pub fn Pipe.blocks_writers(self) -> Bool { @size() == @capacity and not @is_closed() }

// Takes a task that could now go on out of its queue. With `only_if_certain`, it leaves those to
// whom the pipe would pass a guess.
pub fn Pipe.next_unblocked(edit self, only_if_certain: Bool) -> TaskId? {
  can_read = not @blocks_readers() and (not only_if_certain or @guesses_behind_read().is_empty())
  if can_read and @readers.pop_front() is some(reader) { return reader }
  can_write = not @blocks_writers() and (not only_if_certain or @guesses_behind_write().is_empty())
  if can_write { @writers.pop_front() } else { none }
}

// A read depends on the reads before it, and on the message or the closing that it finds.
pub fn Pipe.guesses_behind_read(self) -> Mask {
  @reads.mask.union(@kept.get(@next_read - @first_kept)?.guesses else @guesses_behind_close())
}

// A write depends on reads only if it would have no room without those that might be undone.
pub fn Pipe.guesses_behind_write(self) -> Mask {
  @closed_under else if @kept.size >= @capacity { @reads.mask } else { no_guesses }
}

pub fn Pipe.guesses_behind_close(self) -> Mask { @closed_under else no_guesses }

pub fn Pipe.read_needs_checkpoint(self, guesses: Mask) -> Bool { not @reads.mask.covers(guesses) }

// Every guess that any part of the pipe depends on.
pub fn Pipe.mask(self) -> Mask {
  @reads.mask.union(@tentative_guesses).union(@guesses_behind_close())
}

pub fn Pipe.space_in_use(self) -> Int {
  @reads.size() + @tentative_count + Int(not @guesses_behind_close().is_empty())
}

// Returns false if the pipe is closed.
pub fn Pipe.write(edit self, take text: Text, guesses: Mask) -> Bool {
  require not @blocks_writers(), guesses.covers(@guesses_behind_write())

  if @is_closed() { return false }
  @kept.push_back(Message { text, guesses })
  @count_if_tentative(guesses)
  true
}

pub fn Pipe.read(edit self, guesses: Mask) -> Text? {
  require guesses.covers(@guesses_behind_read())

  if @size() == 0 { return none }
  if @read_needs_checkpoint(guesses) { @reads.depend(guesses, @next_read) }
  @next_read += 1
  if not guesses.is_empty() { return @kept[@next_read - 1 - @first_kept].text }
  message = @kept.pop_front() else panic("the pipe isn't empty")
  @first_kept += 1
  take message.text
}

pub fn Pipe.close(edit self, guesses: Mask) {
  if not @is_closed() { @closed_under = guesses }
}

pub fn Pipe.confirm(edit self, slot: Slot) {
  @closed_under = @closed_under.map(guesses => guesses.without(slot))
  if @tentative_guesses.has(slot) {
    for at in @uncount_tentative()..@kept.size {
      guesses = @kept[at].guesses.without(slot)
      @kept[at].guesses = guesses
      @count_if_tentative(guesses)
    }
  }

  if @reads.mask.has(slot) { @reads.confirm(slot) }
  first_needed = @reads.oldest() else @next_read
  for _ in @first_kept..first_needed { @kept.pop_front() }
  @first_kept = first_needed
}

pub fn Pipe.roll_back(edit self, slot: Slot) {
  if @guesses_behind_close().has(slot) { @closed_under = none }
  if @reads.mask.has(slot) { @next_read = @reads.roll_back(slot) }

  // Whoever read a wrong message depended on it, so by now all such messages are unread.
  if @tentative_guesses.has(slot) {
    start = @uncount_tentative()
    var survivors = List<Message>()
    while @kept.size > start and @kept.pop_back() is some(message) {
      if not message.guesses.has(slot) { survivors.push(message) }
    }

    while survivors.pop() is some(message) {
      @count_if_tentative(message.guesses)
      @kept.push_back(message)
    }
  }
}

fn Pipe.count_if_tentative(edit self, guesses: Mask) {
  @tentative_count += Int(not guesses.is_empty())
  @tentative_guesses = @tentative_guesses.union(guesses)
}

// Returns where the tentative messages start in `kept`, and clears their totals for the caller to
// count again. It searches from the end, so an older backlog costs nothing.
fn Pipe.uncount_tentative(edit self) -> Size {
  var start = @kept.size
  while @tentative_count > 0 {
    start -= 1
    @tentative_count -= Int(not @kept[start].guesses.is_empty())
  }

  @tentative_guesses = no_guesses
  start
}
