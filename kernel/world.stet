// Everything outside the kernel. Nothing that it's told can be taken back.

import ./calls { Span }

// A value from the outside, and how long it takes to arrive.
pub data Answer { value: Int, delay: Span }

// In each member, `now` is the time since the run began. It never goes back.
// Members can't use ports, since a Machine also makes a trial run in a copy of the world.
pub trait World: Copy + Owned {
  version_of(edit self, file: Str, now: Duration) -> Answer uses nothing

  // A held line holds up no call, so a line mustn't affect the server's answers.
  show(edit self, line: Str, now: Duration) uses nothing

  // Carries out an order, and answers with the number of its receipt.
  submit(edit self, order: Str, now: Duration) -> Answer uses nothing
}
