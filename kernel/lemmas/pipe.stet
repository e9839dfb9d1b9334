// Facts about lists of messages, for the proofs of a pipe's claims.

part of pipe

proof fn keeps_start(messages: [Message], count: Int, wrong: Slot) {
  require 0 <= count <= messages.size, every i in 0..count { not messages[i].guesses.has(wrong) }
  claim surviving(messages, wrong) == messages[..count] + surviving(messages[count..], wrong)
}

proof fn rest_can_be_unread(messages: [Message], first: Int, reads: History<Int>, count: Int) {
  require 0 <= count <= messages.size, can_be_unread(messages, first, reads)
  claim can_be_unread(messages[count..], first + count, reads)
}

proof fn confirmed_can_be_unread(
  before: [Message],
  after: [Message],
  first: Int,
  old_reads: History<Int>,
  reads: History<Int>,
  slot: Slot,
) {
  require can_be_unread(before, first, old_reads), is_confirmed(before, after, slot)
  require every other in 0..slot_count {
    other == slot or reads.saved_for(other) == old_reads.saved_for(other)
  }

  claim can_be_unread(after, first, reads)
}

proof fn none_survive_from(messages: [Message], start: Int, wrong: Slot) {
  require start >= 0
  claim if all_depend_from(messages, start, wrong) { surviving(messages, wrong).size <= start }
}

proof fn survivors_depend_from(messages: [Message], start: Int, slot: Slot, wrong: Slot) {
  require start >= 0
  claim if all_depend_from(messages, start, slot) {
    all_depend_from(surviving(messages, wrong), start, slot)
  }
}
