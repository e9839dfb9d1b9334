// Output that's waiting for its guesses to be confirmed.

import ./mask { Mask, Slot, slot_count }

pub type Output =
  | line(Text)
  | question(Slot, Text)  // The file to ask about, to settle the guess in this slot.

pub data Held { awaits: Mask, output: Output }

// The held output is oldest first.
pub type Outbox { pub readonly held: List<Held> }
  // Nothing is held without a guess that will release or discard it.
  claim every item in @held { not item.awaits.is_empty() }

pub fn Outbox.new() -> Outbox { Outbox { held: [] } }

// Returns the output if it depends on no guess, and otherwise holds it.
pub fn Outbox.pass(edit self, take output: Output, awaits: Mask) -> Output? {
  claim if every slot in 0..slot_count { not awaits.has(slot) } {
    result == some(old output) and @held == old @held
  } else {
    result is none and @held == old @held + [Held { awaits, output: old output }]
  }

  if awaits.is_empty() { return output }
  @held.push(Held { awaits, output })
  none
}

// Returns the output that was waiting for this guess alone, oldest first.
pub fn Outbox.confirm(edit self, slot: Slot) -> List<Output> {
  claim result == (old self).released_by(slot)
  claim @held == (old self).still_held_after(slot)

  var released = List<Output>(), kept = List<Held>()
  kept.reserve(@held.size)
  for item in take @held.take() {
    awaits = item.awaits.without(slot)
    if awaits.is_empty() {
      released.push(item.output)
    } else {
      kept.push(Held { awaits, output: item.output })
    }
  }

  @held = kept
  released
}

// Drops the output that depends on any of these guesses, which will never be confirmed.
pub fn Outbox.discard(edit self, guesses: Mask) {
  claim @held == (old self).kept_despite(guesses)

  @held.retain(item => not item.awaits.overlaps(guesses))
}

pub spec fn Outbox.still_held_after(self, slot: Slot) -> [Held] {
  @held
    .filter(item => not item.awaits_only(slot))
    .map(item => Held { awaits: item.awaits.without(slot), output: item.output })
}

pub spec fn Outbox.kept_despite(self, guesses: Mask) -> [Held] {
  @held.filter(item => not item.awaits.overlaps(guesses))
}

pub spec fn Held.awaits_only(self, slot: Slot) -> Bool {
  every other in 0..slot_count { other == slot or not @awaits.has(other) }
}

pub spec fn Outbox.released_by(self, slot: Slot) -> [Output] {
  @held.filter(item => item.awaits_only(slot)).map(item => item.output)
}
