// Follows the trace of a random run on the plain kernel, and checks each thing that happened.

import runahead {
  Call, Check, PipeId, PredictorId, Reply, Report, Run, Settings, TaskId, TraceEntry,
}
import ../chaos { Contact, Setup }
import ./answers { Answers, ComingAnswer, OpenGuess, Verdict }
import ./journal { Journal, Move, Thing }
import ./output { Output, Owed }
import ./panics { Panics }
import ./plain { Plain, PlainPipe, PlainTask }
import ./register { Stamp }
import ./scoreboard { Record, Score, Scoreboard }
import ./timetable { Booking, Timetable }

// The waiting calls that a later one may pass, in the ties that NOTES.md calls races.
pub type Tie = signal | kill

type Audit {
  settings: Settings,
  journal: Journal,
  timetable: Timetable = Timetable {},
  output: Output,
  panics: Panics = Panics.new(),
  now: Duration = 0s,
  answers: Answers,
  stamp: Stamp = 0,  // The latest that has been given out.
  wake_stamps: Map<TaskId, Stamp> = Map(),  // When it was arranged that each task will go on.
  call_turns: Map<TaskId, Int> = Map(),  // When each task made its latest call, or made it again.
  totals: Run = Run {},

  // What the trace has to say next, after a guess or a wrong answer.
  new_guess_bit: Int? = none,
  to_roll_back: Set<TaskId> = Set(),
  true_version: Int? = none,

  // Tasks that have been rolled back, and haven't been heard from since.
  recovering: Set<TaskId> = Set(),

  // Tasks that have been unable to finish their calls at some time since they made them, or have
  // had such a task at their end of a pipe. Only these may be in a queue.
  were_blocked: Set<TaskId> = Set(),

  // Those that are surely in a pipe's queue, and for each the tasks that came after it.
  queued: Map<TaskId, Set<TaskId>> = Map(),

  // Those that a held question or list keeps from a pipe. They come to its queue when that's sent.
  aside: List<TaskId> = [],

  // Others that may be waiting on account of a guess, and not in a queue. One whose message or room
  // goes is `just_blocked`, with the turn that it had, until time passes or another answer comes.
  stalled: List<TaskId> = [],
  just_blocked: Map<TaskId, Int> = Map(),
  ties: Set<Tie> = Set(),
}

fn Audit.new(setup: Setup) -> Audit {
  var plain = Plain { tasks: Map(), pipes: Map() }
  for id in setup.tasks {
    plain.tasks[id] = PlainTask { program: setup.machine.program(id) }
  }

  for id, capacity in setup.capacities { plain.pipes[id] = PlainPipe { capacity } }
  Audit {
    settings: setup.machine.settings,
    journal: Journal { start: plain, present: plain },
    output: Output.new(setup.world.contacts),
    answers: Answers.new(Scoreboard {
      tolerated_misses: setup.machine.settings.tolerated_misses,
      records: Map.of(setup.predictors, id => (id, Record {})),
    }),
  }
}

fn Audit.follow(edit self, entry: TraceEntry) {
  expect @now <= entry.at <= (@settings.time_limit else entry.at)
  if entry.at > @now or entry.activity is :confirmed(_) | :refuted(_) { @just_blocked.clear() }
  if entry.at > @now { @pass_time(entry.at) }
  id = entry.task
  expect @to_roll_back.is_empty() or entry.activity is :rolled_back
  @stamp += 1
  if entry.activity is :called(_) | :retried {
    @answers.hear_until(@now, @wake_stamps.get(id) else 0, @journal.present)
    @answers.reach(@timetable.ready_at(id), @wake_stamps.get(id) else 0)
    @call_turns[id] = @stamp
    _ = @were_blocked.swap_remove(id)
    @panics.forget_signal(id)
  }

  match entry.activity {
    :called(call) => @step(id, call)
    :replied(:child_of(parent)) =>
      expect @journal.present.task(id).status == :ready(:child_of(parent))
    :replied(reply) => @finish(id, reply)
    :exited => @finish(id, :done)
    :guessed(bit) => @new_guess_bit = bit
    :confirmed(bit) => @confirm(@answers.settle(id, bit, @now, @journal.present))
    :refuted(bit) => @refute(@answers.settle(id, bit, @now, @journal.present))
    :switched_off(_) | :switched_on(_) => @answers.hear_until_switch(@now, @stamp, @journal.present)
    :retried => {
      expect @recovering.has(id) and @journal.present.call_of(id) is not none
      expect @timetable.ready_at(id) == @now
      _ = @recovering.swap_remove(id)
    }
    :rolled_back => {
      expect @to_roll_back.has(id)
      _ = @to_roll_back.swap_remove(id)
      @panics.forget_step(id)
      if @recovering.has(id) { @charge_for_rollback(id) }
    }
  }

  @expect_owed_output()
  if entry.activity is :replied(_) | :rolled_back { @wake_stamps[id] = @next_stamp() }
  @note_aside()
  if entry.activity is :called(_) | :retried { @note_arrival(id) }
  @note_queues()
  @note_stalls()
  @note_panics(@now)
}

fn Audit.next_stamp(edit self) -> Stamp {
  @stamp += 1
  @stamp
}

fn Audit.note_aside(edit self) {
  plain = @journal.present
  aside = plain.tasks.keys().filter(id => plain.needs_open_pipe(id) and @follows_held_asking(id))
  for id in take replace(edit @aside, aside) {
    if plain.tasks.has(id) and not @aside.has(id) and not @queued.has(id) { _ = @follow_queue(id) }
  }
}

fn Audit.note_arrival(edit self, id: TaskId) {
  if @follow_queue(id) or not @journal.present.can_finish(id) { @note_queued(id) }
}

// A call comes after all of those that are in the queue at its end of the pipe. Returns whether
// there are any.
fn Audit.follow_queue(edit self, id: TaskId) -> Bool {
  var has_queue = false
  for other, edit followers in @queued {
    if @journal.present.tasks.has(other) and @journal.present.are_at_same_end(id, other) {
      followers.add(id)
      has_queue = true
    }
  }

  has_queue
}

fn Audit.note_queued(edit self, id: TaskId) {
  if @journal.present.may_queue(id) and not @aside.has(id) and not @queued.has(id) {
    @queued[id] = Set()
  }
}

fn Audit.note_queues(edit self) {
  plain = @journal.present
  for id, _ in plain.tasks {
    if not plain.can_finish(id) and not @aside.has(id) { @were_blocked.add(id) }
  }

  at_pipes = plain.tasks.keys().filter(id => plain.may_queue(id))
  for id in at_pipes {
    if not @aside.has(id)
        and at_pipes.any(other => @were_blocked.has(other) and plain.are_at_same_end(id, other)) {
      @were_blocked.add(id)
    }
  }

  // A task whose turn has come leaves the queue, if it has to wait on account of a guess.
  for id in @queued.keys() {
    if not at_pipes.has(id)
        or @recovering.has(id)
        or (plain.can_finish(id) and not @is_left_in_queue(id) and @has_reason_to_stall(id)) {
      _ = @queued.swap_remove(id)
    }
  }
}

// A stalled task that's now blocked goes to the back of a queue, with a new turn.
fn Audit.note_stalls(edit self) {
  plain = @journal.present
  for id in @stalled {
    if not plain.tasks.has(id) or @recovering.has(id) { continue }
    if plain.call_of(id) is not none and not plain.can_finish(id) {
      @just_blocked[id] = @call_turns.get(id) else @stamp
      if not @aside.has(id) { @call_turns[id] = @stamp }
    }
  }

  @stalled =
    plain.tasks.keys().filter(id => @is_held_up(id) and not @queued.has(id) and not @aside.has(id))
}

fn Audit.note_panics(edit self, time: Duration) { @panics.note(@journal, @timetable, @now, time) }

// A step that has panicked waits for just as long as its task depends on a guess.
fn Audit.is_step_held(self, id: TaskId) -> Bool {
  @panics.has_step(id) and not @guesses_of(id).is_empty()
}

// Nothing happens from now until `time`, apart from work and the answers that tasks are waiting
// for.
fn Audit.pass_time(edit self, time: Duration) {
  @answers.hear_until(time, 0, @journal.present)
  @expect_no_needless_waits()
  @note_panics(time)
  for id in @journal.present.live_tasks() {
    if not @journal.present.can_finish(id) and not @recovering.has(id) { @note_queued(id) }
  }

  expect @times_due().all(due => due >= time)
  for id in @journal.present.live_tasks() {
    work_done = @timetable.work_by(id, time)
    if work_done > 0s {
      @timetable.book(id, Booking { guesses: @guesses_of(id), work_done })
    }
  }

  @now = time
}

// When each busy task will be ready, and when each answer to a guess will arrive.
fn Audit.times_due(self) -> List<Duration> {
  plain = @journal.present
  busy = plain.live_tasks().filter(id => plain.call_of(id) is none or @recovering.has(id))
  busy.filter(id => not @is_step_held(id)).map(id => @timetable.ready_at(id))
    + @answers.open.filter_map((_, guess) => guess.question?.due)
}

fn Audit.guesses_of(self, id: TaskId) -> Set<Int> { @journal.guesses_behind([:task(id)]) }

fn Audit.step(edit self, id: TaskId, call: Call) {
  expect @timetable.ready_at(id) == @now or (@panics.has_step(id) and not @is_step_held(id))
  expect @timetable.work_left(id) == 0s

  // A step that's tried again has its turn from when it panicked, which the trace doesn't show.
  if @panics.has_step(id) { _ = @call_turns.swap_remove(id) }
  @panics.forget_step(id)
  _ = @recovering.swap_remove(id)
  @totals.calls += 1
  @journal.add(Move {
    task: id,
    action: :step(call),
    changed: [:task(id)],
    guesses: @guesses_of(id),
  })
}

fn Audit.finish(edit self, id: TaskId, reply: Reply) {
  (changed, seen) = @journal.touched_by(id)
  guesses = @journal.guesses_behind(changed + seen)
  if @true_version is none { @expect_its_turn(id) }
  @expect_no_queue_jumped(id)
  expect (changed.size == 1 and reply != :empty) or not @follows_held_asking(id)
  listed = @held_listings_before(changed + seen)
  var move = Move { task: id, action: :finish(reply), changed, guesses, listed }
  @expect_no_stall_prolonged(move)
  if reply is :parent_of(child) { move.changed.push(:task(child)) }
  is_correction = @true_version is not none
  var delay = 0s
  match @journal.present.call_of(id) else panic("a task got a reply without a call") {
    :work(span) => {
      @timetable.book(id, Booking { guesses, work_ordered: span })
      delay = span
    }
    :print(line) => @output.owe(Owed { what: "show {line}", guesses })
    :submit(order) => {
      receipt = @output.expect_contact("submit {order}", @now)
      expect guesses.is_empty() and reply == :receipt(receipt.value)
      delay = receipt.due - @now
    }
    :ask_ahead(files) => @finish_list(edit move, files)
    :check(check) => delay = @finish_check(edit move, check, reply)
    else => {}
  }

  if not is_correction { @charge_for_call(move, delay) }
  @journal.add(move)
  _ = @recovering.swap_remove(id)
  expect @free_space() >= 0
  @totals.peak_space = max(@totals.peak_space, @space_in_use())
}

// A call costs its own time even if it's undone. Its caller also pays for a checkpoint of each task
// that it gives a new guess to, and a child starts when its parent goes on.
fn Audit.charge_for_call(edit self, move: Move, delay: Duration) {
  var busy_until = @now + @settings.call_time
  @timetable.book(move.task, Booking { guesses: @guesses_of(move.task), busy_until })
  checkpoints = move.changed.count(thing => thing is :task(id) and @guesses_of(id) != move.guesses)
  busy_until += @settings.checkpoint_time * checkpoints + delay
  booking = Booking { guesses: move.guesses, busy_until }
  @timetable.book(move.task, booking)
  if move.action is :finish(:parent_of(child)) { @timetable.book(child, booking) }
}

fn Audit.charge_for_rollback(edit self, id: TaskId) {
  busy_until = @now + @settings.rollback_time + @timetable.work_left(id)
  @timetable.book(id, Booking { guesses: @guesses_of(id), busy_until })
}

fn Audit.finish_list(edit self, edit move: Move, files: [Text]) {
  guesses = if @settings.questions_are_harmless { Set<Int>() } else { move.guesses }
  for at, file in files {
    if files[..at].has(file) { continue }
    listed = @answers.register.list(move.task, file, move.guesses)
    move.listed.add(listed)
    @output.owe(Owed { what: "ask {file}", guesses, listed, takes_place: at == 0 })
  }
}

// Returns how long the caller waits for the server.
fn Audit.finish_check(edit self, edit move: Move, check: Check, reply: Reply) -> Duration {
  listed = @answers.register.unused_for(move.task, check.file)
  var delay = 0s
  if @true_version.take() is some(version) {
    expect reply == :changed(version)
  } else if @new_guess_bit.take() is some(bit) {
    expect reply == :unchanged and @answers.open.all((_, guess) => guess.bit != bit)
    expect @may_guess(move.task, check)
    number = @totals.guesses
    @totals.guesses += 1
    @answers.open[number] = OpenGuess { owner: move.task, bit, check, listed }
    if listed is none {
      guesses = if @settings.questions_are_harmless { Set<Int>() } else { move.guesses }
      @output.owe(Owed { what: "ask {check.file}", guesses, settles: number })
    }

    move.guesses.add(number)
  } else {
    delay = @finish_unguessed(move, check, reply, listed)
  }

  if listed is not none {
    @answers.register.use_up(move.task, check.file, move.guesses)
  }

  delay
}

fn Audit.finish_unguessed(
  edit self,
  move: Move,
  check: Check,
  reply: Reply,
  listed: Int?,
) -> Duration {
  expect not @may_guess(move.task, check) and not @is_question_held(move.task, check)
  (answer, stamp) = if listed is some(number) {
    from_list = @answers.register.answers[number]
    (from_list.question else panic("its list isn't held"), from_list.stamp)
  } else {
    (@output.expect_contact("ask {check.file}", @now), @stamp)
  }

  expect answer.what == "ask {check.file}"
  expect reply == if answer.value == check.version { :unchanged } else { :changed(answer.value) }
  at = max(answer.due, @now)
  score = Score { at, asker: move.task, predictor: check.predictor, was_hit: reply == :unchanged }
  if @answers.has_arrived(move.task, check) {
    @answers.score(score, listed)
  } else {
    @answers.coming.push(ComingAnswer { score, stamp, guesses: move.guesses, listed })
  }

  at - @now
}

fn Audit.is_question_held(self, id: TaskId, check: Check) -> Bool {
  if @answers.register.unused_for(id, check.file) is some(number) {
    @answers.register.answers[number].question is none
  } else {
    not @settings.questions_are_harmless and not @guesses_of(id).is_empty()
  }
}

fn Audit.confirm(edit self, verdict: Verdict) {
  expect verdict.actual == verdict.expected
  @totals.right_guesses += 1
  @journal.confirm(verdict.guess)
  @timetable.confirm(verdict.guess)
  @answers.confirm(verdict.guess)
  @output.confirm(verdict.guess)
  @panics.confirm(verdict.guess)
}

fn Audit.refute(edit self, verdict: Verdict) {
  expect verdict.actual != verdict.expected
  @totals.wrong_guesses += 1
  @true_version = verdict.actual
  @timetable.refute(verdict.guess)
  var pipes = Set<PipeId>()
  for thing in @journal.refute(verdict.guess) {
    match thing {
      :task(id) => @to_roll_back.add(id)
      :reading(pipe) | :read(pipe, _) | :closing(pipe) | :message(pipe, _) => pipes.add(pipe)
    }
  }

  @totals.pipes_restored += pipes.size
  @totals.tasks_restored += @to_roll_back.size
  @recovering.add_all(@to_roll_back)
  @recovering.retain(id => @journal.present.tasks.has(id))
  @output.refute(verdict.guess)
  @panics.refute(verdict.guess)
  @answers.refute(verdict.guess, @journal)
}

fn Audit.expect_owed_output(edit self) {
  while @output.take_due() is some(owed) {
    (contact, stamp) = (@output.expect_contact(owed.what, @now), @next_stamp())
    @answers.note_asked(owed, contact, stamp)
  }

  @answers.link_listed_guesses()
}

fn Audit.space_in_use(self) -> Int {
  @journal.checkpoints_needed() + @output.places_needed() + @answers.places_needed()
}

fn Audit.free_space(self) -> Int { @settings.checkpoint_space - @space_in_use() }

// A call that could finish may be left waiting only for a reason that NOTES.md gives.
fn Audit.expect_no_needless_waits(self) {
  for id, _ in @journal.present.tasks {
    if @is_held_up(id) { expect @has_reason_to_wait(id) }
  }
}

// Of the tasks that have waited only on account of guesses, none is passed by one that came later.
fn Audit.expect_its_turn(edit self, id: TaskId) {
  if @were_blocked.has(id) { return }
  own_turn = @call_turns.get(id) else return
  for other, turn in copy @call_turns {
    if turn >= own_turn or not @journal.present.tasks.has(other) { continue }
    if @is_held_up(other) and not @were_blocked.has(other) and not @has_reason_to_wait(other) {
      @ties.add(@tie_of(other, own_turn) else panic("a call was passed, and not in a tie"))
    }
  }
}

// In a tie, the call would give a new guess to a target that was stalled until just now, and whose
// own turn is after `passing_turn`.
fn Audit.tie_of(self, sender: TaskId, passing_turn: Int) -> Tie? {
  (tie, target) = match try @journal.present.call_of(sender) {
    :signal(other, _) => (Tie.signal, other)
    :kill(other) => (Tie.kill, other)
    else => return none
  }

  is_new_guess = not @guesses_of(target).has_all(@guesses_of(sender))
  if is_new_guess and (try @just_blocked.get(target)) > passing_turn { tie } else { none }
}

// No read or write passes a task that was in the queue at its end of the pipe when it came, and nor
// does a try that takes a message.
fn Audit.expect_no_queue_jumped(self, id: TaskId) {
  if not @journal.present.may_queue(id) { return }
  for other, followers in @queued {
    expect not (followers.has(id) and @journal.present.are_at_same_end(id, other))
  }
}

fn Audit.is_held_up(self, id: TaskId) -> Bool {
  @journal.present.can_finish(id) and not @recovering.has(id)
}

fn Audit.has_reason_to_wait(self, id: TaskId) -> Bool {
  (@were_blocked.has(id) and @is_left_in_queue(id)) or @has_reason_to_stall(id)
}

// Whether a task would have to stay in its pipe's queue, though it could finish its call.
fn Audit.is_left_in_queue(self, id: TaskId) -> Bool {
  (changed, seen) = @journal.touched_by(id)
  @journal.present.may_queue(id)
    and not @journal.guesses_behind((changed + seen).filter(thing => thing != :task(id))).is_empty()
    and @free_space() < 2
}

fn Audit.has_reason_to_stall(self, id: TaskId) -> Bool {
  (changed, seen) = @journal.touched_by(id)
  guesses = @journal.guesses_behind(changed + seen)
  if guesses.is_empty() { return false }
  call = @journal.present.call_of(id) else panic("the task is in a call")
  if call is :submit(_) { return true }
  if call is :check(check) {
    return not @may_guess(id, check) and @is_question_held(id, check)
  }

  if call is :ask_ahead(files) {
    return not files.is_empty() and not @settings.questions_are_harmless and @free_space() < 1
  }

  gainers = changed.filter(thing => @journal.guesses_behind([thing]) != guesses)
  gainers.size + Int(call is :print(_) | :fork) > @free_space()
    or (changed.size > 1 and @follows_held_asking(id))
    or @aside.has(id)
    or gainers.any(thing => {
      thing is :task(target) and target != id and (@is_held_up(target) or @is_step_held(target))
    })
    or (changed.size > 1 and @panics.may_hold_signal(id))
}

fn Audit.may_guess(self, id: TaskId, check: Check) -> Bool {
  @answers.scoreboard.record(check.predictor).is_on
    and @answers.open.count((_, guess) => guess.owner == id) < @settings.guesses_per_task
    and @answers.open.size < 64
    and @free_space() >= 1 + Int(@is_question_held(id, check))
    and not @answers.has_arrived(id, check)
}

// A task that's waiting for its guesses is given no new ones. One that has been blocked may be
// waiting for something else.
fn Audit.expect_no_stall_prolonged(self, move: Move) {
  for thing in move.changed {
    if thing is :task(target) and target != move.task and @guesses_of(target) != move.guesses {
      expect not @is_held_up(target) or @were_blocked.has(target)
      expect not @panics.has_step(target) or @timetable.ready_at(target) == @now
    }
  }
}

fn Audit.follows_held_asking(self, id: TaskId) -> Bool {
  guesses = @guesses_of(id)
  @answers.open.any((number, guess) => guesses.has(number) and guess.question is none)
    or not @held_listings_before([:task(id)]).is_empty()
}

fn Audit.held_listings_before(self, things: [Thing]) -> Set<Int> {
  var listed = @journal.listed_before(things)
  listed.retain(number => @answers.register.answers[number].question is none)
  listed
}

fn Audit.expect_end(edit self, run: Run) {
  expect @output.is_accounted_for() and @to_roll_back.is_empty() and @true_version is none
  if run.outcome == :out_of_time { return @expect_end_at_limit() }
  plain = @journal.present
  expect @output.owed.is_empty() and @answers.open.is_empty() and @times_due().is_empty()
  live = plain.live_tasks()
  expect live.all(id => not plain.can_finish(id))
  if run.outcome is :stuck(stuck) {
    expect not live.is_empty() and Set.of(stuck) == Set.of(live)
  } else {
    expect live.is_empty()
  }
}

// All that was due by the limit has happened, and something else was still to come.
fn Audit.expect_end_at_limit(edit self) {
  limit = @settings.time_limit else panic("a run with no limit ran out of time")
  @note_panics(limit)
  expect not @times_due().is_empty() and @times_due().all(due => due > limit)
  @pass_time(limit)
  @answers.hear_until(limit, @stamp + 1, @journal.present)
}

fn Audit.expect_totals(self, run: Run) {
  expect run.calls == @totals.calls and run.guesses == @totals.guesses
  expect run.right_guesses == @totals.right_guesses and run.wrong_guesses == @totals.wrong_guesses
  expect run.tasks_restored == @totals.tasks_restored and run.peak_space == @totals.peak_space
  expect run.pipes_restored == @totals.pipes_restored and run.elapsed == @now
  expect run.work_done == @timetable.work_kept() and run.work_repeated == @timetable.work_lost
  @answers.register.expect_reported(run.asked_ahead, run.unused_answers)
  @answers.scoreboard.expect_reported(run.predictors)
  expect run.trace.filter(entry => entry.activity is :switched_off(_) | :switched_on(_))
    == @answers.scoreboard.switches
}

// `moves` are those that the run kept.
pub data Audited { report: Report, moves: List<Move>, ties: Set<Tie> }

// Audits a machine's run with guesses.
pub fn audited(take setup: Setup) -> Audited {
  report = setup.machine.run(edit setup.world)
  var auditor = Audit.new(setup)
  for entry in report.with_guesses.trace { auditor.follow(entry) }
  auditor.expect_end(report.with_guesses)
  auditor.expect_totals(report.with_guesses)
  Audited { report, moves: auditor.journal.moves, ties: auditor.ties }
}
