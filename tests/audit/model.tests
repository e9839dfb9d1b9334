// All that the audit knows at one moment of a run, and what NOTES.md then allows.

import runahead { Check, Settings, TaskId }
import ../chaos { Setup }
import ./answers { Answers }
import ./journal { Journal, Move, Thing }
import ./output { Output }
import ./panics { Panics }
import ./plain { Plain, PlainPipe, PlainTask }
import ./scoreboard { Record, Scoreboard }
import ./timetable { Booking, Timetable }

pub data Model {
  settings: Settings,
  now: Duration = 0s,
  journal: Journal,
  timetable: Timetable = Timetable {},
  answers: Answers,
  output: Output,
  panics: Panics = Panics.new(),
  recovering: Set<TaskId> = Set(),  // They've been rolled back, and haven't been heard from since.
}

pub fn Model.new(setup: Setup) -> Model {
  var plain = Plain { tasks: Map(), pipes: Map() }
  for id in setup.tasks {
    plain.tasks[id] = PlainTask { program: setup.machine.program(id) }
  }

  for id, capacity in setup.capacities { plain.pipes[id] = PlainPipe { capacity } }
  Model {
    settings: setup.machine.settings,
    journal: Journal { start: plain, present: plain },
    output: Output.new(setup.world.contacts),
    answers: Answers.new(Scoreboard {
      tolerated_misses: setup.machine.settings.tolerated_misses,
      records: Map.of(setup.predictors, id => (id, Record {})),
    }),
  }
}

pub fn Model.confirm(edit self, guess: Int) {
  @journal.confirm(guess)
  @timetable.confirm(guess)
  @answers.confirm(guess)
  @output.confirm(guess)
  @panics.confirm(guess)
}

// Returns what the moves that were struck out had changed.
pub fn Model.refute(edit self, guess: Int) -> Set<Thing> {
  undone = @journal.refute(guess)
  @timetable.refute(guess)
  @answers.refute(guess, @journal)
  @output.refute(guess)
  @panics.refute(guess)
  for thing in undone {
    if thing is :task(id) { @recovering.add(id) }
  }

  @recovering.retain(id => @journal.present.tasks.has(id))
  undone
}

// Lets the tasks work until `time`, when the next thing is due.
pub fn Model.work_until(edit self, time: Duration) {
  expect @times_due().all(due => due >= time)
  for id in @journal.present.live_tasks() {
    work_done = @timetable.work_by(id, time)
    if work_done > 0s {
      @timetable.book(id, Booking { guesses: @guesses_of(id), work_done })
    }
  }

  @now = time
}

pub fn Model.guesses_of(self, id: TaskId) -> Set<Int> { @journal.guesses_behind([:task(id)]) }

pub fn Model.note_panics(edit self, time: Duration) {
  @panics.note(@journal, @timetable, @now, time)
}

// A step that has panicked waits for just as long as its task depends on a guess.
pub fn Model.is_step_held(self, id: TaskId) -> Bool {
  @panics.has_step(id) and not @guesses_of(id).is_empty()
}

// When each busy task will be ready, and when each answer to a guess will arrive.
pub fn Model.times_due(self) -> List<Duration> {
  plain = @journal.present
  busy = plain.live_tasks().filter(id => plain.call_of(id) is none or @recovering.has(id))
  busy.filter(id => not @is_step_held(id)).map(id => @timetable.ready_at(id))
    + @answers.open.filter_map((_, guess) => guess.question?.due)
}

// A call costs its own time even if it's undone. Its caller also pays for a checkpoint of each task
// that it gives a new guess to, and a child starts when its parent goes on.
pub fn Model.charge_for_call(edit self, move: Move, delay: Duration) {
  var busy_until = @now + @settings.call_time
  @timetable.book(move.task, Booking { guesses: @guesses_of(move.task), busy_until })
  checkpoints = move.changed.count(thing => thing is :task(id) and @guesses_of(id) != move.guesses)
  busy_until += @settings.checkpoint_time * checkpoints + delay
  booking = Booking { guesses: move.guesses, busy_until }
  @timetable.book(move.task, booking)
  if move.action is :finish(:parent_of(child)) { @timetable.book(child, booking) }
}

pub fn Model.charge_for_rollback(edit self, id: TaskId) {
  busy_until = @now + @settings.rollback_time + @timetable.work_left(id)
  @timetable.book(id, Booking { guesses: @guesses_of(id), busy_until })
}

pub fn Model.space_in_use(self) -> Int {
  @journal.checkpoints_needed() + @output.places_needed() + @answers.places_needed()
}

pub fn Model.free_space(self) -> Int { @settings.checkpoint_space - @space_in_use() }

pub fn Model.may_guess(self, id: TaskId, check: Check) -> Bool {
  @answers.scoreboard.record(check.predictor).is_on
    and @answers.open.count((_, guess) => guess.owner == id) < @settings.guesses_per_task
    and @answers.open.size < 64
    and @free_space() >= 1 + Int(@is_question_held(id, check))
    and not @answers.has_arrived(id, check)
}

pub fn Model.is_question_held(self, id: TaskId, check: Check) -> Bool {
  if @answers.register.unused_for(id, check.file) is some(number) {
    @answers.register.answers[number].question is none
  } else {
    not @settings.questions_are_harmless and not @guesses_of(id).is_empty()
  }
}

pub fn Model.follows_held_asking(self, id: TaskId) -> Bool {
  guesses = @guesses_of(id)
  @answers.open.any((number, guess) => guesses.has(number) and guess.question is none)
    or not @held_listings_before([:task(id)]).is_empty()
}

pub fn Model.is_kept_from_pipe(self, id: TaskId) -> Bool {
  @journal.present.needs_open_pipe(id) and @follows_held_asking(id)
}

pub fn Model.held_listings_before(self, things: [Thing]) -> Set<Int> {
  var listed = @journal.listed_before(things)
  listed.retain(number => @answers.register.answers[number].question is none)
  listed
}

// Whether a task is waiting, though it could finish its call.
pub fn Model.is_held_up(self, id: TaskId) -> Bool {
  @journal.present.can_finish(id) and not @recovering.has(id)
}

// Whether a task would have to stay in its pipe's queue, though it could finish its call.
pub fn Model.is_left_in_queue(self, id: TaskId) -> Bool {
  (changed, seen) = @journal.touched_by(id)
  @journal.present.may_queue(id)
    and not @journal.guesses_behind((changed + seen).filter(thing => thing != :task(id))).is_empty()
    and @free_space() < 2
}

// Whether NOTES.md gives a task a reason to wait on account of a guess, outside any queue.
pub fn Model.has_reason_to_stall(self, id: TaskId) -> Bool {
  (changed, seen) = @journal.touched_by(id)
  guesses = @journal.guesses_behind(changed + seen)
  if guesses.is_empty() { return false }
  call = @journal.present.call_of(id) else panic("the task is in a call")
  if call is :submit(_) { return true }
  if call is :check(check) {
    return not @may_guess(id, check) and @is_question_held(id, check)
  }

  if call is :ask_ahead(files) {
    return not files.is_empty() and not @settings.questions_are_harmless and @free_space() < 1
  }

  gainers = changed.filter(thing => @journal.guesses_behind([thing]) != guesses)
  gainers.size + Int(call is :print(_) | :fork) > @free_space()
    or (changed.size > 1 and @follows_held_asking(id))
    or @is_kept_from_pipe(id)
    or gainers.any(thing => {
      thing is :task(target) and target != id and (@is_held_up(target) or @is_step_held(target))
    })
    or (changed.size > 1 and @panics.may_hold_signal(id))
}
