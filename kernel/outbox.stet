// Output that's waiting for its guesses to be confirmed.

import ./calls { TaskId }
import ./listings { AnswerId }
import ./mask { Mask, Slot, no_guesses, slot_count }

pub type Output =
  | line(Text)
  | question(Slot, Text)                // The file to ask about, to settle the guess in this slot.
  | list(TaskId, AnswerId, List<Text>)  // Who asked, the first file's answer, and the files.

pub data Held { awaits: Mask, output: Output }

pub type Outbox {
  pub readonly held: List<Held> = [],  // Oldest first.

  // For each item, all that it and those before it await. With this, settling a guess needn't look
  // at what was held before the guess was made.
  awaited: List<Mask> = [],
}
  // Nothing is held without a guess that will release or discard it.
  claim every item in @held { not item.awaits.is_empty() }
  claim @awaited.size == @held.size
  claim every i in 0..@held.size {
    every j in 0..=i { @awaited[i].covers(@held[j].awaits) }
  }

pub fn Outbox.new() -> Outbox { Outbox {} }

// Returns the output if it depends on no guess, and otherwise holds it.
pub fn Outbox.pass(edit self, take output: Output, awaits: Mask) -> Output? {
  claim if every slot in 0..slot_count { not awaits.has(slot) } {
    result == some(old output) and @held == old @held
  } else {
    result is none and @held == old @held + [Held { awaits, output: old output }]
  }

  if awaits.is_empty() { return output }
  @hold(Held { awaits, output })
  none
}

// Returns the output that was waiting for this guess alone, oldest first.
pub fn Outbox.confirm(edit self, slot: Slot) -> List<Output> {
  claim result == (old self).released_by(slot)
  claim @held == (old self).still_held_after(slot)

  var released = List<Output>()
  later = @take_from_first(Mask.only(slot))
  spec earlier = @held
  spec taken = later
  proof passes_over(earlier, taken, slot)
  for at, item in take later {
    invariant released == released_from(taken[..at], slot)
    invariant @held == earlier + left_of(taken[..at], slot)

    awaits = item.awaits.without(slot)
    if awaits.is_empty() {
      released.push(item.output)
    } else {
      @hold(Held { awaits, output: item.output })
    }
  }

  released
}

// Drops the output that depends on any of these guesses, which will never be confirmed.
pub fn Outbox.discard(edit self, guesses: Mask) {
  claim @held == (old self).kept_despite(guesses)

  for item in take @take_from_first(guesses) {
    if not item.awaits.overlaps(guesses) { @hold(item) }
  }
}

fn Outbox.hold(edit self, take item: Held) {
  proved require not item.awaits.is_empty()
  claim @held == old @held + [old item]

  @awaited.push(item.awaits.union(@awaited.last() else no_guesses))
  @held.push(item)
}

// Takes out the first item that awaits any of these guesses, and all that follow it.
fn Outbox.take_from_first(edit self, guesses: Mask) -> List<Held> {
  claim @held + result == old @held
  claim every item in @held { not item.awaits.overlaps(guesses) }

  while @awaited.last() is some(awaited) and awaited.overlaps(guesses) { _ = @awaited.pop() }
  @held.split_off(@awaited.size)
}

pub spec fn Outbox.still_held_after(self, slot: Slot) -> [Held] { left_of(@held, slot) }

spec fn left_of(held: [Held], slot: Slot) -> [Held] {
  held
    .filter(item => not item.awaits_only(slot))
    .map(item => Held { awaits: item.awaits.without(slot), output: item.output })
}

pub spec fn Outbox.kept_despite(self, guesses: Mask) -> [Held] {
  @held.filter(item => not item.awaits.overlaps(guesses))
}

pub spec fn Held.awaits_only(self, slot: Slot) -> Bool {
  every other in 0..slot_count { other == slot or not @awaits.has(other) }
}

pub spec fn Outbox.released_by(self, slot: Slot) -> [Output] { released_from(@held, slot) }

spec fn released_from(held: [Held], slot: Slot) -> [Output] {
  held.filter(item => item.awaits_only(slot)).map(item => item.output)
}

// A right guess does nothing to the items that come before the first that awaits it.
proof fn passes_over(earlier: [Held], later: [Held], slot: Slot) {
  require every item in earlier { not item.awaits.is_empty() and not item.awaits.has(slot) }
  claim released_from(earlier + later, slot) == released_from(later, slot)
  claim left_of(earlier + later, slot) == earlier + left_of(later, slot)

  prove earlier.filter(item => not item.awaits_only(slot)) == earlier
  prove every item in earlier { item.awaits.without(slot) == item.awaits }
}
