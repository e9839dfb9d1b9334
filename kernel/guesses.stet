// The guesses that are open, and whether the server has been asked about each.

import ./agenda { Ticket }
import ./calls { PredictorId, TaskId }
import ./listings { AnswerId }
import ./mask { Mask, Slot, no_guesses, slot_count }

pub data Guess {
  number: Int,  // How many guesses were made before it.
  owner: TaskId,
  predictor: PredictorId,
  version: Int,
  listed: AnswerId? = none,  // The listed answer that its check used up, in place of asking.
  answer: Ticket? = none,    // The event that will settle it. It's none until the server is asked.
}

// `slots` is the truth. The masks are there for speed, and the claim says what each one means.
pub type Guesses {
  slots: List<Guess?> = List.filled(slot_count, none),
  pub readonly open: Mask = no_guesses,
  pub readonly asked: Mask = no_guesses,
  pub readonly on_held_lists: Mask = no_guesses,
} where slots.size == slot_count
  claim every slot in 0..slot_count {
    @open.has(slot) == (@slots[slot] is not none)
      and @asked.has(slot) == (@slots[slot]?.answer is not none)
      and @on_held_lists.has(slot) == (@slots[slot]?.listed is not none and not @asked.has(slot))
  }

pub fn Guesses.new() -> Guesses { Guesses {} }

pub fn Guesses.get(self, slot: Slot) -> Guess? { @slots[slot] }
pub fn Guesses.at(self, slot: Slot) -> Guess { @slots[slot] else panic("the slot's guess is open") }

pub fn Guesses.add(edit self, slot: Slot, guess: Guess) {
  require not @open.has(slot), guess.listed is none, guess.answer is none

  @slots[slot] = guess
  @open = @open.union(Mask.only(slot))
}

// The guess is on a held list until it's noted as asked.
pub fn Guesses.note_listed(edit self, slot: Slot, answer: AnswerId) {
  require not @asked.has(slot)

  @slots[slot] = Guess { ..@at(slot), listed: answer }
  @on_held_lists = @on_held_lists.union(Mask.only(slot))
}

pub fn Guesses.note_asked(edit self, slot: Slot, answer: Ticket) {
  @slots[slot] = Guess { ..@at(slot), answer }
  @asked = @asked.union(Mask.only(slot))
  @on_held_lists = @on_held_lists.without(slot)
}

pub fn Guesses.remove(edit self, slot: Slot) {
  @slots[slot] = none
  @open = @open.without(slot)
  @asked = @asked.without(slot)
  @on_held_lists = @on_held_lists.without(slot)
}
