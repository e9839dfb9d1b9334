// Follows the trace of a random run on the plain kernel, and checks each thing that happened. This
// file checks calls, replies and totals, and waiters.tests checks who waits. model.tests gathers
// the slow models in the rest of this folder. None of them uses the real kernel's code.

import runahead { Call, Check, PipeId, Reply, Report, Run, TaskId, TraceEntry }
import ../chaos { Setup }
import ./answers { ComingAnswer, OpenGuess, Verdict }
import ./journal { Move }
import ./model { Model }
import ./output { Owed }
import ./register { Stamp }
import ./scoreboard { Score }
import ./timetable { Booking }
import ./waiters { Tie, Waiters }

type Audit {
  model: Model,
  waiters: Waiters = Waiters.new(),
  stamp: Stamp = 0,                         // The latest that has been given out.
  wake_stamps: Map<TaskId, Stamp> = Map(),  // When it was arranged that each task will go on.
  totals: Run = Run {},

  // What the trace has to say next, after a guess or a wrong answer.
  new_guess_bit: Int? = none,
  to_roll_back: Set<TaskId> = Set(),
  true_version: Int? = none,
}

fn Audit.follow(edit self, entry: TraceEntry) {
  expect @model.now <= entry.at <= (@model.settings.time_limit else entry.at)
  if entry.at > @model.now or entry.activity is :confirmed(_) | :refuted(_) { @waiters.end_ties() }

  if entry.at > @model.now { @pass_time(entry.at) }
  id = entry.task
  expect @to_roll_back.is_empty() or entry.activity is :rolled_back
  @stamp += 1
  is_call = entry.activity is :called(_) | :retried
  if is_call {
    @model.answers.hear_until(@model.now, @wake_stamps.get(id) else 0, @model.journal.present)
    @model.answers.reach(@model.timetable.ready_at(id), @wake_stamps.get(id) else 0)
    @waiters.note_call(id, @stamp)
    @model.panics.forget_signal(id)
  }

  match entry.activity {
    :called(call) => @step(id, call)
    :replied(:child_of(parent)) =>
      expect @model.journal.present.task(id).status == :ready(:child_of(parent))
    :replied(reply) => @finish(id, reply)
    :exited => @finish(id, :done)
    :guessed(bit) => @new_guess_bit = bit
    :confirmed(bit) => @confirm(@model.answers.settle(id, bit, @model.now, @model.journal.present))
    :refuted(bit) => @refute(@model.answers.settle(id, bit, @model.now, @model.journal.present))
    :switched_off(_) | :switched_on(_) =>
      @model.answers.hear_until_switch(@model.now, @stamp, @model.journal.present)
    :retried => {
      expect @model.recovering.has(id) and @model.journal.present.call_of(id) is not none
      expect @model.timetable.ready_at(id) == @model.now
      _ = @model.recovering.swap_remove(id)
    }
    :rolled_back => {
      expect @to_roll_back.has(id)
      _ = @to_roll_back.swap_remove(id)
      @model.panics.forget_step(id)
      if @model.recovering.has(id) { @model.charge_for_rollback(id) }
    }
  }

  @expect_owed_output()
  if entry.activity is :replied(_) | :rolled_back { @wake_stamps[id] = @next_stamp() }
  @waiters.update(@model, if is_call { id } else { none }, @stamp)
  @model.note_panics(@model.now)
}

fn Audit.next_stamp(edit self) -> Stamp {
  @stamp += 1
  @stamp
}

// Nothing happens from now until `time`, apart from work and the answers that tasks are waiting
// for.
fn Audit.pass_time(edit self, time: Duration) {
  @model.answers.hear_until(time, 0, @model.journal.present)
  @waiters.expect_all_at_rest(@model)
  @model.note_panics(time)
  @model.work_until(time)
}

fn Audit.step(edit self, id: TaskId, call: Call) {
  expect @model.timetable.ready_at(id) == @model.now
    or (@model.panics.has_step(id) and not @model.is_step_held(id))
  expect @model.timetable.work_left(id) == 0s

  // A step that's tried again has its turn from when it panicked, which the trace doesn't show.
  if @model.panics.has_step(id) { @waiters.forget_turn(id) }
  @model.panics.forget_step(id)
  _ = @model.recovering.swap_remove(id)
  @totals.calls += 1
  @model.journal.add(Move {
    task: id,
    action: :step(call),
    changed: [:task(id)],
    guesses: @model.guesses_of(id),
  })
}

fn Audit.finish(edit self, id: TaskId, reply: Reply) {
  (changed, seen) = @model.journal.touched_by(id)
  guesses = @model.journal.guesses_behind(changed + seen)
  if @true_version is none { @waiters.expect_its_turn(@model, id) }
  @waiters.expect_no_queue_jumped(@model, id)
  expect (changed.size == 1 and reply != :empty) or not @model.follows_held_asking(id)
  listed = @model.held_listings_before(changed + seen)
  var move = Move { task: id, action: :finish(reply), changed, guesses, listed }
  @waiters.expect_no_stall_prolonged(@model, move)
  if reply is :parent_of(child) { move.changed.push(:task(child)) }
  is_correction = @true_version is not none
  var delay = 0s
  match @model.journal.present.call_of(id) else panic("a task got a reply without a call") {
    :work(span) => {
      @model.timetable.book(id, Booking { guesses, work_ordered: span })
      delay = span
    }
    :print(line) => @model.output.owe(Owed { what: "show {line}", guesses })
    :submit(order) => {
      receipt = @model.output.expect_contact("submit {order}", @model.now)
      expect guesses.is_empty() and reply == :receipt(receipt.value)
      delay = receipt.due - @model.now
    }
    :ask_ahead(files) => @finish_list(edit move, files)
    :check(check) => delay = @finish_check(edit move, check, reply)
    else => {}
  }

  if not is_correction { @model.charge_for_call(move, delay) }
  @model.journal.add(move)
  _ = @model.recovering.swap_remove(id)
  expect @model.free_space() >= 0
  @totals.peak_space = max(@totals.peak_space, @model.space_in_use())
}

fn Audit.finish_list(edit self, edit move: Move, files: [Text]) {
  guesses = if @model.settings.questions_are_harmless { Set<Int>() } else { move.guesses }
  for at, file in files {
    if files[..at].has(file) { continue }
    listed = @model.answers.register.list(move.task, file, move.guesses)
    move.listed.add(listed)
    @model.output.owe(Owed { what: "ask {file}", guesses, listed, takes_place: at == 0 })
  }
}

// Returns how long the caller waits for the server.
fn Audit.finish_check(edit self, edit move: Move, check: Check, reply: Reply) -> Duration {
  listed = @model.answers.register.unused_for(move.task, check.file)
  var delay = 0s
  if @true_version.take() is some(version) {
    expect reply == :changed(version)
  } else if @new_guess_bit.take() is some(bit) {
    expect reply == :unchanged and @model.answers.open.all((_, guess) => guess.bit != bit)
    expect @model.may_guess(move.task, check)
    number = @totals.guesses
    @totals.guesses += 1
    @model.answers.open[number] = OpenGuess { owner: move.task, bit, check, listed }
    if listed is none {
      guesses = if @model.settings.questions_are_harmless { Set<Int>() } else { move.guesses }
      @model.output.owe(Owed { what: "ask {check.file}", guesses, settles: number })
    }

    move.guesses.add(number)
  } else {
    delay = @finish_unguessed(move, check, reply, listed)
  }

  if listed is not none {
    @model.answers.register.use_up(move.task, check.file, move.guesses)
  }

  delay
}

fn Audit.finish_unguessed(
  edit self,
  move: Move,
  check: Check,
  reply: Reply,
  listed: Int?,
) -> Duration {
  expect not @model.may_guess(move.task, check) and not @model.is_question_held(move.task, check)
  (answer, stamp) = if listed is some(number) {
    from_list = @model.answers.register.answers[number]
    (from_list.question else panic("its list isn't held"), from_list.stamp)
  } else {
    (@model.output.expect_contact("ask {check.file}", @model.now), @stamp)
  }

  expect answer.what == "ask {check.file}"
  expect reply == if answer.value == check.version { :unchanged } else { :changed(answer.value) }
  at = max(answer.due, @model.now)
  score = Score { at, asker: move.task, predictor: check.predictor, was_hit: reply == :unchanged }
  if @model.answers.has_arrived(move.task, check) {
    @model.answers.score(score, listed)
  } else {
    @model.answers.coming.push(ComingAnswer { score, stamp, guesses: move.guesses, listed })
  }

  at - @model.now
}

fn Audit.confirm(edit self, verdict: Verdict) {
  expect verdict.actual == verdict.expected
  @totals.right_guesses += 1
  @model.confirm(verdict.guess)
}

fn Audit.refute(edit self, verdict: Verdict) {
  expect verdict.actual != verdict.expected
  @totals.wrong_guesses += 1
  @true_version = verdict.actual
  var pipes = Set<PipeId>()
  for thing in @model.refute(verdict.guess) {
    match thing {
      :task(id) => @to_roll_back.add(id)
      :reading(pipe) | :read(pipe, _) | :closing(pipe) | :message(pipe, _) => pipes.add(pipe)
    }
  }

  @totals.pipes_restored += pipes.size
  @totals.tasks_restored += @to_roll_back.size
}

fn Audit.expect_owed_output(edit self) {
  while @model.output.take_due() is some(owed) {
    (contact, stamp) = (@model.output.expect_contact(owed.what, @model.now), @next_stamp())
    @model.answers.note_asked(owed, contact, stamp)
  }

  @model.answers.link_listed_guesses()
}

fn Audit.expect_end(edit self, run: Run) {
  expect @model.output.is_accounted_for() and @to_roll_back.is_empty() and @true_version is none
  if run.outcome == :out_of_time { return @expect_end_at_limit() }
  plain = @model.journal.present
  expect @model.output.owed.is_empty()
    and @model.answers.open.is_empty()
    and @model.times_due().is_empty()
  live = plain.live_tasks()
  expect live.all(id => not plain.can_finish(id))
  if run.outcome is :stuck(stuck) {
    expect not live.is_empty() and Set.of(stuck) == Set.of(live)
  } else {
    expect live.is_empty()
  }
}

// All that was due by the limit has happened, and something else was still to come.
fn Audit.expect_end_at_limit(edit self) {
  limit = @model.settings.time_limit else panic("a run with no limit ran out of time")
  @model.note_panics(limit)
  expect not @model.times_due().is_empty() and @model.times_due().all(due => due > limit)
  @pass_time(limit)
  @model.answers.hear_until(limit, @stamp + 1, @model.journal.present)
}

fn Audit.expect_totals(self, run: Run) {
  expect run.calls == @totals.calls and run.guesses == @totals.guesses
  expect run.right_guesses == @totals.right_guesses and run.wrong_guesses == @totals.wrong_guesses
  expect run.tasks_restored == @totals.tasks_restored and run.peak_space == @totals.peak_space
  expect run.pipes_restored == @totals.pipes_restored and run.elapsed == @model.now
  expect run.work_done == @model.timetable.work_kept()
    and run.work_repeated == @model.timetable.work_lost
  @model.answers.register.expect_reported(run.asked_ahead, run.unused_answers)
  @model.answers.scoreboard.expect_reported(run.predictors)
  expect run.trace.filter(entry => entry.activity is :switched_off(_) | :switched_on(_))
    == @model.answers.scoreboard.switches
}

// `moves` are those that the run kept.
pub data Audited { report: Report, moves: List<Move>, ties: Set<Tie> }

// Audits a machine's run with guesses.
pub fn audited(take setup: Setup) -> Audited {
  report = setup.machine.run(edit setup.world)
  var auditor = Audit { model: Model.new(setup) }
  for entry in report.with_guesses.trace { auditor.follow(entry) }
  auditor.expect_end(report.with_guesses)
  auditor.expect_totals(report.with_guesses)
  Audited { report, moves: auditor.model.journal.moves, ties: auditor.waiters.ties }
}
