// Sets of guesses, in one word.

pub const slot_count = 64

// An open guess's bit in a Mask. It's reused once the guess is settled.
pub type Slot = Int where 0 <= it < slot_count

pub type Mask is Equal { bits: u64 }

pub const no_guesses = Mask { bits: 0 }

pub fn Mask.only(slot: Slot) -> Mask {
  claim every other in 0..slot_count { result.has(other) == (other == slot) }

  Mask { bits: u64(1) << slot }
}

pub fn Mask.has(self, slot: Slot) -> Bool { (@bits >> slot) & 1 == 1 }

pub fn Mask.is_empty(self) -> Bool {
  claim result == every slot in 0..slot_count { not @has(slot) }

  @bits == 0
}

pub fn Mask.size(self) -> Int { @bits.count_ones() }

pub fn Mask.union(self, other: Mask) -> Mask {
  claim every slot in 0..slot_count { result.has(slot) == (@has(slot) or other.has(slot)) }

  Mask { bits: @bits | other.bits }
}

pub fn Mask.minus(self, other: Mask) -> Mask {
  claim every slot in 0..slot_count { result.has(slot) == (@has(slot) and not other.has(slot)) }

  Mask { bits: @bits & ~other.bits }
}

pub fn Mask.without(self, slot: Slot) -> Mask {
  claim every other in 0..slot_count { result.has(other) == (@has(other) and other != slot) }

  @minus(Mask.only(slot))
}

pub fn Mask.covers(self, other: Mask) -> Bool { other.minus(self).is_empty() }

pub fn Mask.overlaps(self, other: Mask) -> Bool {
  claim result == any slot in 0..slot_count { @has(slot) and other.has(slot) }

  @bits & other.bits != 0
}

pub fn Mask.first(self) -> Slot? {
  claim if result is some(slot) { @has(slot) } else { @is_empty() }

  Slot.of(@bits.trailing_zeros())
}

pub fn Mask.first_free(self) -> Slot? {
  claim if result is some(slot) {
    not @has(slot)
  } else {
    every slot in 0..slot_count { @has(slot) }
  }

  Slot.of((~@bits).trailing_zeros())
}

test "a mask fills up from its lowest slot, and reuses one that's been freed" {
  var mask = no_guesses
  for slot in 0..slot_count {
    expect mask.first_free() == slot and mask.size() == slot
    mask = mask.union(Mask.only(slot))
  }

  expect mask.first_free() is none and mask.without(63).first_free() == 63
  expect mask.covers(mask.without(5)) and not mask.without(5).covers(mask)
}
