// A panic that's taken back leaves nothing in the trace, so this keeps all that may have happened.

import runahead { TaskId }
import ./journal { Journal }
import ./timetable { Timetable }

// A signal whose handler may have panicked, and the guesses that are left of those behind it.
data FailedSignal { sender: TaskId, guesses: Set<Int> }

pub type Panics { steps: Set<TaskId> = Set(), signals: List<FailedSignal> = [] }

pub fn Panics.new() -> Panics { Panics {} }

// Notes the panics that may happen from `now` until `time`, if nothing else does.
pub fn Panics.note(
  edit self,
  journal: Journal,
  timetable: Timetable,
  now: Duration,
  time: Duration,
) {
  for id, _ in journal.present.tasks {
    if journal.present.step_would_panic(id) and now <= timetable.ready_at(id) <= time {
      @steps.add(id)
    }

    if journal.present.handler_would_panic(id) {
      guesses = journal.guesses_behind(journal.touched_by(id).0)
      @signals.push_unique(FailedSignal { sender: id, guesses })
    }
  }
}

pub fn Panics.has_step(self, id: TaskId) -> Bool { @steps.has(id) }

// Whether this task's signal may still be waiting for the guesses on which its handler panicked.
pub fn Panics.may_hold_signal(self, sender: TaskId) -> Bool {
  @signals.any(signal => signal.sender == sender and not signal.guesses.is_empty())
}

pub fn Panics.forget_step(edit self, id: TaskId) { _ = @steps.swap_remove(id) }

pub fn Panics.forget_signal(edit self, sender: TaskId) {
  @signals.retain(signal => signal.sender != sender)
}

pub fn Panics.confirm(edit self, guess: Int) {
  for edit signal in @signals { _ = signal.guesses.swap_remove(guess) }
}

pub fn Panics.refute(edit self, guess: Int) {
  @signals.retain(signal => not signal.guesses.has(guess))
}
