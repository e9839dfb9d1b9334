// One task, as the kernel sees it.

import ./agenda { Ticket }
import ./calls { Call, Ending, PipeId, Program, Reply, TaskId }
import ./history { History }
import ./listings { AnswerId, Listed, Listings, Log, Mark, empty_log }
import ./mask { Mask, Slot, no_guesses, slot_count }
import ./queue { Queue, Turn }
import ./trial

pub type Phase =
  | unborn           // What a child goes back to if its fork is undone.
  | resuming(Reply)  // The program is due this reply.
  | calling(Call)    // The program has made this call, which hasn't been carried out yet.
  | ended(Ending)

// All that a checkpoint saves.
pub data State<P: Program> {
  program: P?,  // An ended task gives up its memory.
  phase: Phase,
  saved_signals: Size = 0,  // Each found no pause, and will end a later one.

  // The task is held up until `busy_until`, and then computes for `work_left`. They're kept apart,
  // since their sum is clamped if the work is endless.
  busy_until: Duration = 0s,
  work_left: Duration = 0s,
  work_done: Duration = 0s,

  // The event that brings the answer to the task's latest check that wasn't guessed at.
  answer: Ticket? = none,

  // How far the task's listings had got. It's brought up to date just before each checkpoint.
  listings_mark: Mark = 0,

  // The guesses that have to be confirmed before the lists that the task comes after are sent. It's
  // the only record of which lists those are, and they needn't be its own.
  lists_await: Awaited = Awaited {},
}

// Those of these guesses that are still open. Slots are reused, and a checkpoint never changes, so
// `made` has how many guesses had been made by then, to tell them from later ones.
pub data Awaited { guesses: Mask = no_guesses, made: Int = 0 }

// Why a call can't be carried out yet.
pub type Wait =
  | for_message(PipeId)
  | for_room(PipeId)
  | for_exit(TaskId)
  | for_signal
  | for_guesses
  | for_sending  // It comes after a held question or list.

pub fn Wait.is_stall(self) -> Bool { self is :for_guesses | :for_sending }

pub data Task<P: Program> {
  state: State<P>,
  history: History<State<P>> = History.new(),
  listings: Box<Listings>? = none,  // A task that never asks ahead doesn't pay for them.
  own_guesses: Size = 0,
  wait: Wait? = none,
  turn: Turn = 0,
  alarm: Ticket? = none,  // The event that will wake the task. Any earlier one has been called off.
  joiners: Queue = Queue.new(),

  // If a handler was stopped at this task's signal, the guesses behind that which are still open.
  handler_stopped_on: Mask = no_guesses,
}

pub fn Task.new(take program: P) -> Task<P> {
  Task { state: State { program, phase: :resuming(:started) } }
}

pub fn Task.unborn() -> Task<P> { Task { state: State { program: none, phase: :unborn } } }

// Gives the program its reply, and keeps the call that it makes next. Returns false if it's on a
// guess and is stopped.
pub fn Task.step(edit self) -> Bool {
  claim result or (identical(self, old self) and not @history.mask.is_empty())
  claim @state.saved_signals == old @state.saved_signals

  :resuming(reply) = @state.phase else panic("only a task that has a reply is stepped")
  if @history.mask.is_empty() {
    edit program = @state.program else panic("a task has its program until it ends")
    @state.phase = :calling(program.step(reply))
  } else {
    (program, call) = trial.step(@state.live_program(), reply) else return false
    @state.program = program
    @state.phase = :calling(call)
  }

  true
}

pub fn Task.depend(edit self, guesses: Mask, now: Duration) {
  @state.count_work(now)
  @state.listings_mark = @listings?.mark() else 0
  @history.depend(guesses, @state)
}

// Goes back to just before a wrong guess, and returns the work that's lost. Work that was under way
// at the checkpoint starts again from that point, once `delay` has passed.
pub fn Task.roll_back(edit self, slot: Slot, now: Duration, delay: Duration) -> Duration {
  claim @log().is_back_at(@state.listings_mark, (old self).log())

  @state.count_work(now)
  work_done = @state.work_done
  @state = @history.roll_back(slot)
  if edit @listings is some(listings) { listings.roll_back(@state.listings_mark) }
  @state.busy_until = max(@state.busy_until, now + delay)
  work_done - @state.work_done
}

// Lists these files, and returns the first one's answer. The others' follow it in order.
pub fn Task.list(edit self, files: [Text]) -> AnswerId {
  claim @log().is_after_list(files, (old self).log())

  if @listings is none { @listings = Box.of(Listings.new()) }
  edit listings = @made_listings()
  first = listings.mark()
  listings.add_all(files)
  @forget_certain_listings()
  first
}

pub fn Task.made_listings(self) -> edit Listings {
  (@listings else panic("the task has asked ahead")).value
}

pub fn Task.unused_answer(self, file: Str) -> Listed? { (try @listings).unused_answer(file) }

pub fn Task.use_answer(edit self, file: Str) -> (AnswerId, Listed) {
  claim @log().is_after_use(file, (old self).log())

  used = @made_listings().use_up(file)
  @forget_certain_listings()
  used
}

fn Task.forget_certain_listings(edit self) {
  mark = @history.oldest()?.listings_mark else @made_listings().mark()
  @made_listings().forget_before(mark)
}

pub fn Task.is_woken_by(self, alarm: Ticket) -> Bool { @alarm == alarm }

// Whether the task has ended, and no rollback can bring it back.
pub fn Task.is_finished(self) -> Bool { @state.phase is :ended(_) and @history.mask.is_empty() }

pub fn State.is_alive(self) -> Bool { @program is not none }

pub fn State.ready_at(self) -> Duration { @busy_until + @work_left }

pub fn State.awaits(self, answer: Ticket) -> Bool { @is_alive() and @answer == answer }

pub fn State.ending(self) -> Ending? {
  if @phase is :ended(ending) { ending } else { none }
}

// Counts the work that the task has got through by now.
pub fn State.count_work(edit self, now: Duration) {
  done = min(@work_left, max(now - @busy_until, 0s))
  @work_done += done
  @work_left -= done
  @busy_until += done
}

// The call that the task is in the middle of.
pub fn State.call(self) -> read Call {
  :calling(call) = @phase else panic("the task has made a call")
  call
}

// Hands over the call that's being carried out. The reply is `:done` unless it's replaced.
pub fn State.take_call(edit self) -> Call {
  :calling(call) = replace(edit @phase, :resuming(:done)) else panic("the task has made a call")
  call
}

pub fn State.live_program(self) -> edit P {
  @program else panic("only a live task is stepped or signaled")
}

pub fn State.end(edit self, ending: Ending, now: Duration) {
  @count_work(now)
  @work_left = 0s
  @program = none
  @phase = :ended(ending)
}

pub spec fn Task.log(self) -> Log { @listings?.log() else empty_log() }

pub spec fn Task.has_log_of(self, was: Task<P>) -> Bool { identical(@log(), was.log()) }

// Whether this is the task `was`, with the same memory, guesses, checkpoints and listed answers.
pub spec fn Task.is_untouched_since(self, was: Task<P>) -> Bool {
  identical(@state, was.state) and identical(@history, was.history) and @has_log_of(was)
}

// Whether this task can go back to how it `was` for each guess that it has gained since, and can
// still go back as far for the others. A guess's own checkpoint has no call, since it gets a reply,
// and has used up any listed answer.
pub spec fn Task.is_checkpointed_since(self, was: Task<P>, is_guessing: Bool) -> Bool {
  every slot in 0..slot_count {
    if was.history.mask.has(slot) {
      identical(@history.saved_for(slot), was.history.saved_for(slot))
    } else if @history.saved_for(slot) is some(saved) {
      identical(saved.program, was.state.program)
        and saved.saved_signals == was.state.saved_signals
        and (is_guessing or saved.phase == was.state.phase)
        and saved.listings_mark == if is_guessing { @log().mark() } else { was.log().mark() }
    }
  }
}

pub spec fn Task.has_memory_of(self, was: Task<P>) -> Bool {
  identical(@state.program, was.state.program)
    and @state.phase == was.state.phase
    and @state.saved_signals == was.state.saved_signals
    and @has_log_of(was)
}

// Whether this is the task `was`, which has lost nothing but its dependence on a guess.
pub spec fn Task.is_freed_from(self, slot: Slot, was: Task<P>) -> Bool {
  identical(@state, was.state)
    and @has_log_of(was)
    and @history.mask == was.history.mask.without(slot)
    and @has_kept_checkpoints_of(was)
}

// Whether each guess that this task still depends on would take it back to where it would have.
spec fn Task.has_kept_checkpoints_of(self, was: Task<P>) -> Bool {
  every slot in 0..slot_count {
    if @history.mask.has(slot) {
      identical(@history.saved_for(slot), was.history.saved_for(slot))
    }
  }
}

// Whether this is the task `was`, as it was just before it came to depend on a guess. It goes on
// later than it would have, and if it made the guess then it's given another reply.
pub spec fn Task.is_back_before(self, slot: Slot, was: Task<P>, new_phase: Phase?) -> Bool {
  was.history.saved_for(slot) is some(saved)
    and identical(@state, State {
      ..saved,
      phase: new_phase else saved.phase,
      busy_until: @state.busy_until,
    })
    and @log().is_back_at(saved.listings_mark, was.log())
    and @has_kept_checkpoints_of(was)
    and every other in 0..slot_count {
      @history.mask.has(other) == was.history.precedes(other, slot)
    }
}
