// Who's waiting and where, and the order in which they may go on. The trace says only when a call
// is made and when it's finished, so this works out as much as it can be sure of.

import runahead { TaskId }
import ./journal { Move }
import ./model { Model }
import ./register { Stamp }

// The waiting calls that a later one may pass, in the tie that NOTES.md calls a race.
pub type Tie = signal | kill

type Place =
  | queued(Set<TaskId>)  // It's surely in a pipe's queue, and these tasks came after it.
  | aside                // A held question or list keeps it from a pipe, and out of the queue.
  | stalled              // It could finish its call, so it may be waiting on account of a guess.
  | elsewhere

data Waiter {
  place: Place = :elsewhere,

  // When it made its latest call, or made it again, or was blocked after a stall.
  turn: Stamp? = none,

  // The turn that it had, if it was stalled until its message or its room went just now.
  tied_turn: Stamp? = none,

  // Since it made its call, it has been unable to finish, or has had such a task at its end of a
  // pipe. No other task can be in a queue.
  was_blocked: Bool = false,
}

pub type Waiters { tasks: Map<TaskId, Waiter> = Map(), pub readonly ties: Set<Tie> = Set() }

pub fn Waiters.new() -> Waiters { Waiters {} }

pub fn Waiters.note_call(edit self, id: TaskId, turn: Stamp) {
  edit waiter = @tasks.get_or_insert(id, Waiter {})
  waiter.turn = turn
  waiter.was_blocked = false
}

pub fn Waiters.forget_turn(edit self, id: TaskId) { @tasks[id].turn = none }

// A tie lasts until time passes, or another answer comes.
pub fn Waiters.end_ties(edit self) {
  for _, edit waiter in @tasks { waiter.tied_turn = none }
}

// Catches up with an entry of the trace. If that was a call, `caller` is the task that made it.
pub fn Waiters.update(edit self, model: Model, caller: TaskId?, stamp: Stamp) {
  plain = model.journal.present
  ids = plain.tasks.keys()
  @tasks.retain((id, _) => plain.tasks.has(id))
  for id in ids { _ = @tasks.get_or_insert(id, Waiter {}) }

  aside = ids.filter(id => model.is_kept_from_pipe(id))
  for id in ids {
    if @tasks[id].place is :aside and not aside.has(id) { _ = @follow_queue(model, id) }
  }

  if caller is some(id) and (@follow_queue(model, id) or not plain.can_finish(id)) {
    @note_queued(model, id)
  }

  @note_blocked(model, ids.filter(id => not aside.has(id)))
  for id, edit waiter in @tasks { waiter.move_on(model, id, aside.has(id), stamp) }
}

// A call comes after all of those that are in the queue at its end of the pipe. Returns whether
// there are any.
fn Waiters.follow_queue(edit self, model: Model, id: TaskId) -> Bool {
  var has_queue = false
  for other, edit waiter in @tasks {
    if edit waiter.place is :queued(followers)
        and model.journal.present.are_at_same_end(id, other) {
      followers.add(id)
      has_queue = true
    }
  }

  has_queue
}

fn Waiters.note_queued(edit self, model: Model, id: TaskId) {
  if @tasks[id].place is :queued(_) or not model.journal.present.may_queue(id) { return }
  if not model.is_kept_from_pipe(id) { @tasks[id].place = :queued(Set()) }
}

fn Waiters.note_blocked(edit self, model: Model, not_aside: [TaskId]) {
  plain = model.journal.present
  for id in not_aside {
    if not plain.can_finish(id) { @tasks[id].was_blocked = true }
  }

  at_pipes = plain.tasks.keys().filter(id => plain.may_queue(id))
  for id in at_pipes {
    if not_aside.has(id)
        and at_pipes.any(other => @tasks[other].was_blocked and plain.are_at_same_end(id, other)) {
      @tasks[id].was_blocked = true
    }
  }
}

fn Waiter.move_on(edit self, model: Model, id: TaskId, is_aside: Bool, stamp: Stamp) {
  if @place is :queued(_) and stays_in_queue(model, id) { return }

  // A stalled task that's now blocked goes to the back of a queue, with a new turn.
  plain = model.journal.present
  if @place is :stalled
      and not model.recovering.has(id)
      and plain.call_of(id) is not none
      and not plain.can_finish(id) {
    @tied_turn = @turn else stamp
    if not is_aside { @turn = stamp }
  }

  @place = if is_aside { :aside } else if model.is_held_up(id) { :stalled } else { :elsewhere }
}

// A task whose turn has come leaves the queue, if it has to wait on account of a guess.
fn stays_in_queue(model: Model, id: TaskId) -> Bool {
  plain = model.journal.present
  if not plain.may_queue(id) or model.recovering.has(id) { return false }
  not plain.can_finish(id) or model.is_left_in_queue(id) or not model.has_reason_to_stall(id)
}

// Before time passes, each call has either been blocked, or has a reason to wait that NOTES.md
// gives.
pub fn Waiters.expect_all_at_rest(edit self, model: Model) {
  for id in model.journal.present.live_tasks() {
    if model.is_held_up(id) {
      expect @has_reason_to_wait(model, id)
    } else if not model.recovering.has(id) {
      @note_queued(model, id)
    }
  }
}

fn Waiters.has_reason_to_wait(self, model: Model, id: TaskId) -> Bool {
  (@tasks[id].was_blocked and model.is_left_in_queue(id)) or model.has_reason_to_stall(id)
}

// Of the tasks that have waited only on account of guesses, none is passed by one that came later.
pub fn Waiters.expect_its_turn(edit self, model: Model, id: TaskId) {
  if @tasks[id].was_blocked { return }
  own_turn = @tasks[id].turn else return
  for other, waiter in @tasks {
    is_passed = waiter.turn is some(turn) and turn < own_turn and not waiter.was_blocked
    if is_passed and model.is_held_up(other) and not @has_reason_to_wait(model, other) {
      tie = @tie_of(model, other, own_turn) else panic("a call was passed, and not in a tie")
      @ties.add(tie)
    }
  }
}

// In a tie, the call would give a new guess to a target that was stalled until just now, and whose
// own turn is after `passing_turn`.
fn Waiters.tie_of(self, model: Model, sender: TaskId, passing_turn: Stamp) -> Tie? {
  (tie, target) = match try model.journal.present.call_of(sender) {
    :signal(other, _) => (Tie.signal, other)
    :kill(other) => (Tie.kill, other)
    else => return none
  }

  is_new_guess = not model.guesses_of(target).has_all(model.guesses_of(sender))
  if is_new_guess and (try @tasks[target].tied_turn) > passing_turn { tie } else { none }
}

// No read or write passes a task that was in the queue at its end of the pipe when it came, and nor
// does a try that takes a message.
pub fn Waiters.expect_no_queue_jumped(self, model: Model, id: TaskId) {
  if not model.journal.present.may_queue(id) { return }
  for other, waiter in @tasks {
    if waiter.place is :queued(followers) {
      expect not (followers.has(id) and model.journal.present.are_at_same_end(id, other))
    }
  }
}

// A task that's waiting for its guesses is given no new ones. One that has been blocked may be
// waiting for something else.
pub fn Waiters.expect_no_stall_prolonged(self, model: Model, move: Move) {
  for thing in move.changed {
    if thing is :task(target) and target != move.task and model.guesses_of(target) != move.guesses {
      expect not model.is_held_up(target) or @tasks[target].was_blocked
      expect not model.panics.has_step(target) or model.timetable.ready_at(target) == model.now
    }
  }
}
