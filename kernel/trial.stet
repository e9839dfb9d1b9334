// Runs a program on a guess, which may have told it something that reality never would.
//
// It's stopped if it panics, runs out of memory or takes too long, since a wrong guess can cause
// any of those. The result is then none, and nothing has changed, because it works on a copy.

import tasks { Limits, StopReport }
import ./calls { Call, Program, Reply }

const limits = Limits { cpu: :total(1s) }

// Returns the program as it is after a step, and the call that it makes.
pub fn step<P: Program>(program: P, reply: Reply) -> (P, Call)? {
  tasks.isolated(limits, () => {
    var draft = copy program
    call = draft.step(reply)
    (draft, call)
  }) catch StopReport(_) {
    none
  }
}

// Returns the program as it is after it has handled a signal.
pub fn on_signal<P: Program>(program: P, number: Int) -> P? {
  tasks.isolated(limits, () => {
    var draft = copy program
    draft.on_signal(number)
    draft
  }) catch StopReport(_) {
    none
  }
}
