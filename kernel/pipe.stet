// A bounded queue of messages between tasks.
//
// Each message has its writer's guesses, so a wrong one can be taken out from among the others, and
// writers don't come to depend on each other. Reading is undone by a checkpoint of how far it had
// got. The pipe keeps the messages that have been read for as long as a rollback could need them.

part lemmas/pipe

import ./backlog { Backlog, Message, is_confirmed, surviving }
import ./calls { TaskId }
import ./history { History, guesses_gained_by }
import ./mask { Mask, Slot, no_guesses, slot_count }
import ./queue { Queue }
import ./readers { Readers }

pub type End = reading | writing

pub type Pipe {
  capacity: Size,

  // The first of these have been read on a guess. `first_kept` and `next_read` count from the first
  // message that was ever written.
  kept: Backlog = Backlog.new(),
  first_kept: Int = 0,
  next_read: Int = 0,
  reads: History<Int> = History.new(),
  closed_under: Mask? = none,

  // The tasks that are blocked on this pipe.
  pub readers: Readers = Readers.new(),
  pub writers: Queue = Queue.new(),
}
  claim @first_kept <= @next_read <= @first_kept + @kept.messages.size
  // A message that's been read is kept for just as long as a rollback could go back to it.
  claim every slot in 0..slot_count {
    if @reads.saved_for(slot) is some(point) {
      @first_kept <= point < @next_read and (point == @first_kept) == @reads.is_among_oldest(slot)
    }
  }
  claim if @reads.mask.is_empty() { @first_kept == @next_read }
  claim every a in 0..slot_count {
    every b in 0..slot_count {
      if @reads.saved_for(a) is some(first) and @reads.saved_for(b) is some(second) {
        @reads.precedes(a, b) == (first < second)
      }
    }
  }
  // If a message that's been read turns out to be wrong, its read is undone too.
  claim can_be_unread(@kept.messages.items()[..@next_read - @first_kept], @first_kept, @reads)
  // It's never overfull, and no rollback can make it so.
  claim @first_kept + @kept.messages.size - @next_read <= @capacity
  claim every slot in 0..slot_count {
    if @reads.saved_for(slot) is some(point) {
      all_depend_from(@kept.messages.items(), point - @first_kept + @capacity, slot)
    }
  }

pub fn Pipe.new(capacity: Size) -> Pipe { Pipe { capacity } }

pub fn Pipe.size(self) -> Int { @first_kept + @kept.messages.size - @next_read }
pub fn Pipe.is_closed(self) -> Bool { @closed_under is not none }
pub fn Pipe.blocks_readers(self) -> Bool { @size() == 0 and not @is_closed() }
pub fn Pipe.blocks_writers(self) -> Bool { @size() == @capacity and not @is_closed() }

pub fn Pipe.blocks(self, end: End) -> Bool {
  if end == :reading { @blocks_readers() } else { @blocks_writers() }
}

// Whether a call at this end would find the pipe closed. A reader takes its messages first.
pub fn Pipe.is_closed_at(self, end: End) -> Bool {
  @is_closed() and (end == :writing or @size() == 0)
}

pub fn Pipe.has_unblocked_waiter(self) -> Bool {
  (not @readers.is_empty() and not @blocks_readers())
    or (not @writers.is_empty() and not @blocks_writers())
}

// Takes a task that could now go on out of its queue. With `only_if_certain`, it leaves those to
// whom the pipe would pass a guess, unless they're tries and there's no message left to wait for.
pub fn Pipe.next_unblocked(edit self, only_if_certain: Bool) -> TaskId? {
  if not @readers.is_empty() {
    can_read = not @blocks_readers() and (not only_if_certain or @guesses_behind_read().is_empty())
    if can_read { return @readers.pop() }
    if @size() == 0 and @readers.pop_try() is some(reader) { return reader }
  }

  if @writers.is_empty() { return none }
  can_write = not @blocks_writers() and (not only_if_certain or @guesses_behind_write().is_empty())
  if can_write { @writers.pop() } else { none }
}

// A read depends on the reads before it, and on the message or the closing that it finds. So does a
// try that finds neither, since undoing one of those reads could put a message back.
pub fn Pipe.guesses_behind_read(self) -> Mask {
  @reads.mask.union(
    @kept.messages.get(@next_read - @first_kept)?.guesses else @guesses_behind_close()
  )
}

// A write depends on the close that it finds, or else on the read that made room for it.
pub fn Pipe.guesses_behind_write(self) -> Mask {
  claim if not @is_closed() and not @blocks_writers() {
    every slot in 0..slot_count { result.has(slot) == (@unread_since(slot).size >= @capacity) }
  }

  @closed_under else guesses_gained_by(@reads, @first_kept + @kept.messages.size - @capacity)
}

pub fn Pipe.guesses_behind_close(self) -> Mask { @closed_under else no_guesses }

pub fn Pipe.read_needs_checkpoint(self, guesses: Mask) -> Bool { not @reads.mask.covers(guesses) }

// Every guess that any part of the pipe depends on.
pub fn Pipe.mask(self) -> Mask {
  claim every slot in 0..slot_count {
    result.has(slot)
      == (@reads.mask.has(slot)
        or @kept.messages.items().any(message => message.guesses.has(slot))
        or @closed_under is some(guesses) and guesses.has(slot))
  }

  @reads.mask.union(@kept.tentative.guesses).union(@guesses_behind_close())
}

pub fn Pipe.space_in_use(self) -> Int {
  @reads.size() + @kept.tentative.count + Int(not @guesses_behind_close().is_empty())
}

// Returns false if the pipe is closed.
pub fn Pipe.write(edit self, take text: Text, guesses: Mask) -> Bool {
  require not @blocks_writers(), guesses.covers(@guesses_behind_write())
  claim result == not (old self).is_closed()
  claim @is_after_write(old text, guesses, old self)

  if @is_closed() { return false }
  @kept.push(Message { text, guesses })
  true
}

pub fn Pipe.read(edit self, guesses: Mask) -> Text? {
  require guesses.covers(@guesses_behind_read())
  claim result == (old self).unread().first()?.text
  claim @is_after_read(guesses, old self)

  if @size() == 0 { return none }
  if @read_needs_checkpoint(guesses) { @reads.depend(guesses, @next_read) }
  @next_read += 1
  if not guesses.is_empty() { return @kept.messages[@next_read - 1 - @first_kept].text }
  @first_kept += 1
  @kept.pop()
}

pub fn Pipe.close(edit self, guesses: Mask) {
  claim @is_after_close(guesses, old self)

  if not @is_closed() { @closed_under = guesses }
}

pub fn Pipe.confirm(edit self, slot: Slot) {
  claim @is_freed_from(slot, old self)

  @closed_under = @closed_under.map(guesses => guesses.without(slot))
  @kept.confirm(slot)
  if @reads.mask.has(slot) { @reads.confirm(slot) }
  first_needed = @reads.oldest() else @next_read
  prove every other in 0..slot_count {
    @reads.saved_for(other) == if other == slot { none } else { (old @reads).saved_for(other) }
  }

  prove every other in 0..slot_count { first_needed <= (@reads.saved_for(other) else @next_read) }
  spec already_read = @kept.messages.items()[..@next_read - @first_kept]
  proof confirmed_can_be_unread(
    (old @kept).messages.items()[..already_read.size],
    already_read,
    @first_kept,
    old @reads,
    @reads,
    slot,
  )
  prove every i in 0..first_needed - @first_kept { already_read[i].guesses.is_empty() }
  proof rest_can_be_unread(already_read, @first_kept, @reads, first_needed - @first_kept)
  @kept.drop_first(first_needed - @first_kept)
  prove identical(
    @kept.messages.items()[..@next_read - first_needed],
    already_read[first_needed - @first_kept..],
  )
  @first_kept = first_needed
}

pub fn Pipe.roll_back(edit self, slot: Slot) {
  claim @is_back_before(slot, old self)
  claim if not (old self).mask().has(slot) { identical(self, old self) }

  if @guesses_behind_close().has(slot) { @closed_under = none }
  if @reads.mask.has(slot) { @next_read = @reads.roll_back(slot) }
  prove every other in 0..slot_count {
    @reads.saved_for(other)
      == if (old @reads).saved_for(other) is some(point) and point < @next_read {
        point
      } else {
        none
      }
  }

  prove every other in 0..slot_count {
    if @reads.mask.has(other) {
      @reads.is_among_oldest(other) == (old @reads).is_among_oldest(other)
    }
  }

  spec before = @kept.messages.items()
  spec read_count = @next_read - @first_kept

  // Whoever read a wrong message depended on it, so by now all such messages are unread.
  prove every i in 0..read_count { not before[i].guesses.has(slot) }
  @kept.discard(slot)

  // No part of the pipe has gained a guess, or still has this one.
  prove every message in @kept.messages.items() {
    before.has(message) and not message.guesses.has(slot)
  }

  prove (old @kept).tentative.guesses.without(slot).covers(@kept.tentative.guesses)
  prove (old @reads).mask.without(slot).covers(@reads.mask)
  proof keeps_start(before, read_count, slot)
  proof none_survive_from(before, read_count + @capacity, slot)
  prove every other in 0..slot_count {
    if @reads.saved_for(other) is some(point) {
      all_depend_from(@kept.messages.items(), point - @first_kept + @capacity, other)
    }
  } by {
    survivors_depend_from(
      before,
      (@reads.saved_for(other) else @next_read) - @first_kept + @capacity,
      other,
      slot,
    )
  }
}

pub spec fn Pipe.unread(self) -> [Message] { @kept.messages.items()[@next_read - @first_kept..] }

// The messages that would be unread if the reads that depend on this guess were undone.
pub spec fn Pipe.unread_since(self, slot: Slot) -> [Message] {
  @kept.messages.items()[(@reads.saved_for(slot) else @next_read) - @first_kept..]
}

// Whether a rollback of any guess of these messages, which start at `first`, goes back before it.
spec fn can_be_unread(messages: [Message], first: Int, reads: History<Int>) -> Bool {
  every i in 0..messages.size {
    every slot in 0..slot_count {
      if messages[i].guesses.has(slot) {
        reads.saved_for(slot) is some(point) and point <= first + i
      }
    }
  }
}

spec fn all_depend_from(messages: [Message], start: Int, slot: Slot) -> Bool {
  every i in 0..messages.size { i < start or messages[i].guesses.has(slot) }
}

// A write adds its message at the end, whichever reads are undone, unless it finds the pipe closed.
pub spec fn Pipe.is_after_write(self, text: Text, guesses: Mask, was: Pipe) -> Bool {
  if was.closed_under is some(closers) { return guesses.covers(closers) and identical(self, was) }
  message = Message { text, guesses }
  @unread() == was.unread() + [message]
    and identical(self, Pipe { ..was, kept: @kept })
    and every slot in 0..slot_count { @unread_since(slot) == was.unread_since(slot) + [message] }
}

// A read depends on the message or the close that it finds. It's undone by any of its own guesses,
// and by no other. If it finds no message, it depends on each guess that could put one back.
pub spec fn Pipe.is_after_read(self, guesses: Mask, was: Pipe) -> Bool {
  message = was.unread().first()
    else return guesses.covers(was.closed_under else no_guesses)
      and identical(self, was)
      and every slot in 0..slot_count { guesses.has(slot) or was.unread_since(slot).is_empty() }

  guesses.covers(message.guesses)
    and @unread() == was.unread()[1..]
    and @closed_under == was.closed_under
    and every slot in 0..slot_count {
      @unread_since(slot) == if guesses.has(slot) { was.unread_since(slot) } else { @unread() }
    }
}

pub spec fn Pipe.is_after_close(self, guesses: Mask, was: Pipe) -> Bool {
  identical(self, Pipe { ..was, closed_under: was.closed_under else guesses })
}

// Whether this is the pipe `was`, apart from who's waiting for it.
pub spec fn Pipe.is_untouched_since(self, was: Pipe) -> Bool {
  identical(self, Pipe { ..was, readers: @readers, writers: @writers })
}

// Whether this is the pipe `was`, which has lost nothing but its dependence on a guess.
pub spec fn Pipe.is_freed_from(self, slot: Slot, was: Pipe) -> Bool {
  is_confirmed(was.unread(), @unread(), slot)
    and @closed_under == was.closed_under.map(guesses => guesses.without(slot))
    and was.mask().without(slot).covers(@mask())
    and every other in 0..slot_count {
      if other != slot {
        is_confirmed(was.unread_since(other), @unread_since(other), slot)
      }
    }
}

// Whether this is the pipe `was`, without the writes, reads and close that depended on a guess.
pub spec fn Pipe.is_back_before(self, slot: Slot, was: Pipe) -> Bool {
  @unread() == surviving(was.unread_since(slot), slot)
    and @closed_under
      == (if was.guesses_behind_close().has(slot) { none } else { was.closed_under })
    and was.mask().without(slot).covers(@mask())
    and every other in 0..slot_count {
      @unread_since(other)
        == if was.reads.precedes(other, slot) {
          surviving(was.unread_since(other), slot)
        } else {
          @unread()
        }
    }
}
