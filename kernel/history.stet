// The guesses that one task or pipe depends on, and the checkpoints that can undo them.

import ./mask { Mask, Slot, no_guesses, slot_count }

// The state as it was just before it came to depend on the guesses in `gained`.
type Checkpoint<S: Owned> { gained: Mask, saved: S }

// The checkpoints are oldest first.
pub type History<S: Owned> { pub readonly mask: Mask, checkpoints: Deque<Checkpoint<S>> }
  // The mask has each guess that has a checkpoint, and no guess has two.
  claim every slot in 0..slot_count {
    every i in 0..@checkpoints.size {
      if @checkpoints[i].gained.has(slot) { @mask.has(slot) }
    }
  }
  claim every slot in 0..slot_count {
    every i in 0..@checkpoints.size {
      every j in 0..i {
        not (@checkpoints[i].gained.has(slot) and @checkpoints[j].gained.has(slot))
      }
    }
  }

pub fn History.new() -> History<S> { History { mask: no_guesses, checkpoints: Deque() } }

pub fn History.size(self) -> Size { @checkpoints.size }

pub fn History.oldest(self) -> read S? { (try @checkpoints.first()).saved }

// Saves the state from just before it comes to depend on `guesses`.
pub fn History.depend(edit self, guesses: Mask, take saved: S) {
  require not @mask.covers(guesses)
  claim @mask == (old @mask).union(guesses)
  claim every slot in 0..slot_count {
    if (old @mask).has(slot) {
      every state: S {
        if (old self).returns_to(slot, state) { @returns_to(slot, state) }
      }
    } else if guesses.has(slot) {
      @returns_to(slot, old saved)
    }
  }

  @checkpoints.push_back(Checkpoint { gained: guesses.minus(@mask), saved })
  @mask = @mask.union(guesses)
}

// Forgets a guess that was right, and drops its checkpoint unless another guess needs it.
pub fn History.confirm(edit self, slot: Slot) {
  require @mask.has(slot)
  claim @mask == (old @mask).without(slot)
  claim every other in 0..slot_count {
    every state: S {
      if other != slot and (old self).returns_to(other, state) { @returns_to(other, state) }
    }
  }

  at = @position_of(slot)
  @mask = @mask.without(slot)
  edit checkpoint = @checkpoints[at]
  checkpoint.gained = checkpoint.gained.without(slot)
  if checkpoint.gained.is_empty() { @drop(at) }
}

fn History.drop(edit self, at: Size) {
  require at < @checkpoints.size
  claim @mask == old @mask
  claim every slot in 0..slot_count {
    every state: S {
      if (old self).returns_to(slot, state) { @returns_to(slot, state) }
    }
  }

  _ = @checkpoints.remove(at)
  prove every i in 0..@checkpoints.size {
    identical(@checkpoints[i], (old @checkpoints)[if i < at { i } else { i + 1 }])
  }
}

// Returns the state from just before a wrong guess, and forgets all that was guessed since.
pub fn History.roll_back(edit self, slot: Slot) -> S {
  require @mask.has(slot)
  claim every state: S {
    if (old self).returns_to(slot, state) { identical(result, state) }
  }

  claim not @mask.has(slot)
  claim every other in 0..slot_count {
    every state: S {
      if (old self).returns_to(other, state) { @returns_to(other, state) }
    }
  }

  at = @position_of(slot)
  while @checkpoints.size > at + 1 {
    invariant at < @checkpoints.size <= old @checkpoints.size
    invariant every i in 0..@checkpoints.size { identical(@checkpoints[i], (old @checkpoints)[i]) }

    _ = @pop()
  }

  @pop()
}

fn History.pop(edit self) -> S {
  checkpoint = @checkpoints.pop_back() else panic("there's a checkpoint left")
  @mask = @mask.minus(checkpoint.gained)
  take checkpoint.saved
}

fn History.position_of(self, slot: Slot) -> Size {
  claim result < @checkpoints.size and @checkpoints[result].gained.has(slot)

  for at, checkpoint in @checkpoints {
    if checkpoint.gained.has(slot) { return at }
  }

  panic("every guess in the mask has a checkpoint")
}

// Whether a rollback of the guess in `slot` could find nothing but `state`.
pub spec fn History.returns_to(self, slot: Slot, state: S) -> Bool {
  every i in 0..@checkpoints.size {
    if @checkpoints[i].gained.has(slot) { identical(@checkpoints[i].saved, state) }
  }
}
