// The guesses that one task or pipe depends on, and the checkpoints that can undo them.

import ./mask { Mask, Slot, no_guesses, slot_count }

// The state as it was just before it came to depend on the guesses in `gained`.
type Checkpoint<S: Owned> { gained: Mask, saved: S }

// The checkpoints are oldest first.
pub type History<S: Owned> { pub readonly mask: Mask, checkpoints: Deque<Checkpoint<S>> }
  // Each guess in the mask has a checkpoint, and no other guess does.
  claim every slot in 0..slot_count {
    @mask.has(slot) == (place_of(@checkpoints.items(), slot) < @checkpoints.size)
  }
  claim are_tidy(@checkpoints.items())

pub fn History.new() -> History<S> {
  claim result.mask.is_empty()

  History { mask: no_guesses, checkpoints: Deque() }
}

pub fn History.size(self) -> Size { @checkpoints.size }

pub fn History.oldest(self) -> read S? {
  claim (result is none) == @mask.is_empty()
  claim if result is some(state) {
    any slot in 0..slot_count {
      @is_among_oldest(slot) and identical(@saved_for(slot), some(state))
    }
  }

  spec witness = @checkpoints.first()?.gained.first() else 0
  prove @checkpoints.is_empty() or place_of(@checkpoints.items(), witness) == 0
  (try @checkpoints.first()).saved
}

// Saves the state from just before it comes to depend on `guesses`.
pub fn History.depend(edit self, guesses: Mask, take saved: S) {
  require not @mask.covers(guesses)
  claim @mask == (old @mask).union(guesses)
  claim every slot in 0..slot_count {
    if (old @mask).has(slot) {
      identical(@saved_for(slot), (old self).saved_for(slot))
    } else if guesses.has(slot) {
      identical(@saved_for(slot), some(old saved))
    }
  }

  // The new guesses come after all of the others, and none of them comes before another.
  claim every a in 0..slot_count {
    every b in 0..slot_count {
      if @mask.has(b) { @precedes(a, b) == (old self).precedes(a, b) }
    }
  }

  @checkpoints.push_back(Checkpoint { gained: guesses.minus(@mask), saved })
  @mask = @mask.union(guesses)
}

// Forgets a guess that was right, and drops its checkpoint unless another guess needs it.
pub fn History.confirm(edit self, slot: Slot) {
  require @mask.has(slot)
  claim @mask == (old @mask).without(slot)
  claim every other in 0..slot_count {
    if other != slot { identical(@saved_for(other), (old self).saved_for(other)) }
  }

  claim every a in 0..slot_count {
    every b in 0..slot_count {
      if @mask.has(a) and @mask.has(b) { @precedes(a, b) == (old self).precedes(a, b) }
    }
  }

  spec before = @checkpoints.items()
  at = @position_of(slot)
  @mask = @mask.without(slot)
  @checkpoints[at].gained = @checkpoints[at].gained.without(slot)
  spec cleared = @checkpoints.items()
  prove every other in 0..slot_count {
    place_of(cleared, other) == if other == slot { before.size } else { place_of(before, other) }
  }

  if @checkpoints[at].gained.is_empty() {
    _ = @checkpoints.remove(at)
    proof closes_gap(cleared, at)
  }
}

// Returns the state from just before a wrong guess, and forgets all that was guessed since.
pub fn History.roll_back(edit self, slot: Slot) -> S {
  require @mask.has(slot)
  claim identical(some(result), (old self).saved_for(slot))
  claim every other in 0..slot_count { @mask.has(other) == (old self).precedes(other, slot) }
  claim every other in 0..slot_count {
    if @mask.has(other) { identical(@saved_for(other), (old self).saved_for(other)) }
  }

  claim every a in 0..slot_count {
    every b in 0..slot_count {
      if @mask.has(a) and @mask.has(b) { @precedes(a, b) == (old self).precedes(a, b) }
    }
  }

  at = @position_of(slot)
  while @checkpoints.size > at + 1 {
    invariant at < @checkpoints.size <= old @checkpoints.size

    _ = @pop()
  }

  saved = @pop()
  prove every other in 0..slot_count {
    place_of(@checkpoints.items(), other) == min(place_of((old @checkpoints).items(), other), at)
  }

  saved
}

// The guesses whose rollback would take a position back to `point`, or to before it.
pub fn guesses_gained_by(history: History<Int>, point: Int) -> Mask {
  proved require every a in 0..slot_count {
    every b in 0..slot_count {
      if history.saved_for(a) is some(first) and history.saved_for(b) is some(second) {
        history.precedes(a, b) == (first < second)
      }
    }
  }

  claim every slot in 0..slot_count {
    result.has(slot) == (history.saved_for(slot) is some(saved) and saved <= point)
  }

  var guesses = no_guesses
  for at, checkpoint in history.checkpoints {
    invariant every slot in 0..slot_count {
      guesses.has(slot)
        == (place_of(history.checkpoints.items(), slot) < at
          and history.saved_for(slot) is some(saved)
          and saved <= point)
    }

    spec witness = checkpoint.gained.first() else 0
    prove place_of(history.checkpoints.items(), witness) == at
    if checkpoint.saved > point { break }
    guesses = guesses.union(checkpoint.gained)
  }

  guesses
}

fn History.pop(edit self) -> S {
  checkpoint = @checkpoints.pop_back() else panic("there's a checkpoint left")
  @mask = @mask.minus(checkpoint.gained)
  prove every slot in 0..slot_count {
    place_of(@checkpoints.items(), slot)
      == min(place_of((old @checkpoints).items(), slot), @checkpoints.size)
  }

  take checkpoint.saved
}

fn History.position_of(self, slot: Slot) -> Size {
  proved require @mask.has(slot)
  claim never panics
  claim result == place_of(@checkpoints.items(), slot)

  for at, checkpoint in @checkpoints {
    if checkpoint.gained.has(slot) { return at }
  }

  panic("every guess in the mask has a checkpoint")
}

// The state from just before this guess came to be depended on.
pub spec fn History.saved_for(self, slot: Slot) -> S? {
  claim (result is not none) == @mask.has(slot)

  @checkpoints.get(place_of(@checkpoints.items(), slot))?.saved
}

// Whether `first` is depended on, and already was before `second` came to be, if it has.
pub spec fn History.precedes(self, first: Slot, second: Slot) -> Bool {
  place_of(@checkpoints.items(), first) < place_of(@checkpoints.items(), second)
}

pub spec fn History.is_among_oldest(self, slot: Slot) -> Bool {
  every other in 0..slot_count { not @precedes(other, slot) }
}

// Where a guess's checkpoint is, or the end if it has none.
spec fn place_of<S: Owned>(checkpoints: [Checkpoint<S>], slot: Slot) -> Int {
  opaque

  claim 0 <= result <= checkpoints.size
  claim result == checkpoints.size or checkpoints[result].gained.has(slot)
  claim every i in 0..result { not checkpoints[i].gained.has(slot) }

  checkpoints.find_where(checkpoint => checkpoint.gained.has(slot)) else checkpoints.size
}

// No guess has two checkpoints, and each is kept for some guess.
spec fn are_tidy<S: Owned>(checkpoints: [Checkpoint<S>]) -> Bool {
  every i in 0..checkpoints.size {
    checkpoints[i].gained != no_guesses and holds_its_own(checkpoints, i)
  }
}

spec fn holds_its_own<S: Owned>(checkpoints: [Checkpoint<S>], at: Int) -> Bool {
  require 0 <= at < checkpoints.size

  every slot in 0..slot_count {
    if checkpoints[at].gained.has(slot) { place_of(checkpoints, slot) == at }
  }
}

// Taking out a checkpoint that no guess needs moves the later ones up.
proof fn closes_gap<S: Owned>(checkpoints: [Checkpoint<S>], at: Int) {
  require 0 <= at < checkpoints.size, checkpoints[at].gained.is_empty()
  require every i in 0..checkpoints.size {
    i == at or (checkpoints[i].gained != no_guesses and holds_its_own(checkpoints, i))
  }

  claim every slot in 0..slot_count {
    place_of(checkpoints.without(at), slot)
      == place_of(checkpoints, slot) - Int(place_of(checkpoints, slot) > at)
  }

  claim are_tidy(checkpoints.without(at))
}
