// The kernel's state and its event loop. Each task has a processor to itself.

part ahead, dependence, guessing, retries, rules, syscalls, waiting, lemmas/kernel

import ./agenda { Agenda, Entry, Ticket }
import ./calls { Call, Check, Ending, PipeId, PredictorId, Program, Reply, TaskId }
import ./dependents { Dependents, Object }
import ./guesses { Guess, Guesses }
import ./history { History }
import ./layout { Layout }
import ./listings { AnswerId, Arrival, ListedScore }
import ./mask { Mask, Slot, no_guesses, slot_count }
import ./outbox { Held, Outbox, Output }
import ./outside { Contact, Outside }
import ./pipe { End, Pipe }
import ./predictor { Predictor }
import ./queue { Queue, Turn }
import ./report { Activity, Run, TraceEntry }
import ./settings { Settings }
import ./task { Awaited, Phase, State, Task, Wait }
import ./trial
import ./world { Answer, World }

// Sums of times are clamped, so what's due after this moment is never really due.
const last_moment = Duration.from_seconds(Int.max_value()) - 1us

type Event =
  | wake(TaskId)
  | answer(Slot, Int)  // The server's version of the file that a guess was about.
  // Whether a question that wasn't guessed at would have been a hit.
  | score(TaskId, PredictorId, Bool)
  | listed_score(TaskId)  // The same, for a listed answer that this task is waiting for.

type Kernel<P: Program, W: World> {
  settings: Settings,
  outside: Outside<W>,
  tasks: List<Task<P>>,
  unborn: List<TaskId> = [],  // Places in `tasks` that undone forks have left free.
  pipes: List<Pipe>,
  predictors: List<Predictor>,
  agenda: Agenda<Event> = Agenda.new(),
  now: Duration = 0s,
  last_turn: Turn = 0,
  totals: Run = Run {},
  // How many listed answers were used by the tasks whose listings are closed.
  used_answers: Int = 0,

  guesses: Guesses = Guesses.new(),
  dependents: Dependents = Dependents.new(),
  space_in_objects: Size = 0,
  outbox: Outbox = Outbox.new(),

  // The tasks to try again at each trigger. Some may have gone on since, for another reason.
  watchers: Map<Trigger, Set<TaskId>> = Map(),
  short_of_space: List<TaskId> = [],   // Likewise, after any guess is settled.
  stalled_pipes: Set<PipeId> = Set(),  // Their queues weren't served in full, for lack of space.

  // The tasks that the current event may have unblocked, and the pipes that it has changed.
  retries: Queue = Queue.new(),
  changed_pipes: List<PipeId> = [],

  // The tasks that the current event has ended for good.
  finished: List<TaskId> = [],
  ends_until_sweep: Int = 0,  // It counts down as they're retired.
}
  // Whatever depends on a guess will be found when it's settled.
  claim every index in 0..@tasks.size {
    every slot in 0..slot_count {
      if @tasks[index].history.mask.has(slot) { @dependents.has(slot, :task(TaskId { index })) }
    }
  }
  claim every index in 0..@pipes.size {
    every slot in 0..slot_count {
      if @pipes[index].mask().has(slot) { @dependents.has(slot, :pipe(PipeId { index })) }
    }
  }

// Runs the programs until none can go on, or the time is up.
pub fn run<P: Program, W: World>(settings: Settings, layout: Layout<P>, edit world: W) -> Run {
  // Only a call or an answer reaches the outside or the outbox, and each has claims about when.
  claim never uses Outside.show except [Kernel.attempt, Kernel.settle]
  claim never uses Outside.ask except [Kernel.attempt, Kernel.settle]
  claim never uses Outside.submit except [Kernel.attempt]
  claim never uses Outbox.pass except [Kernel.attempt]
  claim never uses Outbox.confirm except [Kernel.settle]
  claim never uses Outbox.discard except [Kernel.settle]

  var kernel = Kernel.new(settings, layout, world)
  kernel.handle_events()
  kernel.close_totals()
  world = (take kernel.outside).into_world()
  take kernel.totals
}

fn Kernel.new(settings: Settings, layout: Layout<P>, take world: W) -> Kernel<P, W> {
  var kernel = Kernel {
    settings,
    outside: Outside.new(world),
    tasks: layout.programs.map(program => Task.new(program)),
    pipes: layout.pipe_capacities.map(capacity => Pipe.new(capacity)),
    predictors: layout.predictor_names.map(name => Predictor.new(name, settings.tolerated_misses)),
  }

  for index in 0..layout.programs.size { kernel.schedule(TaskId { index }) }

  kernel
}

fn Kernel.handle_events(edit self) {
  limit = min(@settings.time_limit else last_moment, last_moment)
  while @agenda.pop() is some(entry) {
    if @is_called_off(entry) { continue }
    if entry.at > limit {
      @now = limit
      @totals.outcome = :out_of_time
      return
    }

    @now = entry.at
    match entry.event {
      :wake(id) => @wake(id)
      :answer(slot, version) => @settle(slot, version)
      :score(asker, predictor, was_hit) => @score(asker, predictor, was_hit)
      :listed_score(asker) => @score_awaited(asker)
    }

    @retry_waiters()
    while @finished.pop() is some(id) { @retire(id) }
  }

  stuck = @live_tasks()
  if not stuck.is_empty() { @totals.outcome = :stuck(stuck) }
}

// A finished task is retired only after the current event, which may still send a list that it
// made.
fn Kernel.note_if_finished(edit self, id: TaskId) {
  if @tasks[id.index].is_finished() { @finished.push(id) }
}

// Frees all that a finished task has, apart from its place in `tasks`, which says how it ended.
fn Kernel.retire(edit self, id: TaskId) {
  @close_listings(id)
  @tasks[id.index].history = History.new()
  @tasks[id.index].joiners = Queue.new()
  @ends_until_sweep -= 1
  if @ends_until_sweep <= 0 { @sweep() }
}

// Drops the alarms that were called off, and the watchers that have finished. The next sweep is put
// off for as many ends as this one leaves entries, so sweeping adds only a constant to each end.
fn Kernel.sweep(edit self) {
  // Other events stay, since a rollback may bring back the task that was waiting for an answer.
  @agenda.retain(
    entry => entry.event is not :wake(id) or @tasks[id.index].is_woken_by(entry.ticket)
  )
  @ends_until_sweep = @agenda.size()
  for _, edit watchers in @watchers {
    watchers.retain(id => not @tasks[id.index].is_finished())
    @ends_until_sweep += watchers.size
  }

  @watchers.retain((_, watchers) => not watchers.is_empty())
}

fn Kernel.is_called_off(self, entry: Entry<Event>) -> Bool {
  match entry.event {
    :wake(id) => not @tasks[id.index].is_woken_by(entry.ticket)
    :answer(slot, _) => @guesses.get(slot)?.answer != entry.ticket

    // An answer that nobody's waiting for any more isn't scored, and doesn't prolong the run.
    :score(asker, _, _) | :listed_score(asker) => not @tasks[asker.index].state.awaits(entry.ticket)
  }
}

fn Kernel.live_tasks(self) -> List<TaskId> {
  var live = List<TaskId>()
  for index, task in @tasks {
    if task.state.is_alive() { live.push(TaskId { index }) }
  }

  live
}

fn Kernel.close_totals(edit self) {
  @totals.elapsed = @now
  @totals.predictors = @predictors
  for index in 0..@tasks.size { @close_listings(TaskId { index }) }

  // A guess on a list that's still held has used an answer that the server was never asked for.
  @totals.unused_answers = @totals.asked_ahead - (@used_answers - @guesses.on_held_lists.size())
  for edit task in @tasks {
    task.state.count_work(@now)
    @totals.work_done += task.state.work_done
  }
}

// Has a task go on when it's next ready.
fn Kernel.schedule(edit self, id: TaskId) {
  edit task = @tasks[id.index]
  task.alarm = @agenda.add(task.state.ready_at(), :wake(id))
}

fn Kernel.wake(edit self, id: TaskId) {
  @tasks[id.index].state.count_work(@now)
  @give_turn(id)
  if @tasks[id.index].state.phase is :resuming(_) { return @step(id) }
  @record(id, :retried)
  @attempt(id)
}

// Runs a task's program up to its next call, and attempts that. If it's stopped on a guess, the
// task is stalled with its reply still due.
fn Kernel.step(edit self, id: TaskId) {
  if not @tasks[id.index].step() {
    @tasks[id.index].wait = :for_guesses
    return
  }

  @totals.calls += 1
  if @settings.keeps_trace { @record(id, :called(@tasks[id.index].state.call())) }
  @attempt(id)
}

// A caller whose activity would copy text tests `keeps_trace` first, to save the copy.
fn Kernel.record(edit self, task: TaskId, activity: Activity) {
  if @settings.keeps_trace { @totals.trace.push(TraceEntry { at: @now, task, activity }) }
}
