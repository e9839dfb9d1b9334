// When a call has to wait, and what it waits for. retries.stet has it tried again.

part of kernel

// How long a call has to wait on account of guesses.
type Stall =
  | for_own_guesses
  | for_space  // Or for a bit. Any guess may free some when it's settled, and nothing else does.
  | until(Trigger)
  | until_either(Trigger, Trigger)
  // Until one of the call's guesses proves wrong, or all of them prove right.
  | after_stopped_handler

// Carries out a task's call, or else has the task wait for what's in the way.
fn Kernel.attempt(edit self, id: TaskId, is_first_in_queue: Bool = false) {
  claim if @tasks[id.index].state.phase is :calling(_) {
    @is_untouched_since(old self) and @is_silent_since(old self)
  } else {
    @has_made_call(id, old self)
  }

  claim if (old self).finds_a_queue(id) and not is_first_in_queue {
    @tasks[id.index].state.phase is :calling(_)
  }

  claim if @call_of(id) is some(:try_read(_)) { @has_excuse_for_try(id, old self) }

  if @held_until(id) is some(trigger) { return @start_hold(id, trigger) }
  if @blocker(id, is_first_in_queue) is some(wait) { return @start_waiting(id, wait) }
  footprint = @footprint(id)
  if @stall_for(id, footprint) is some(stall) { return @start_stall(id, stall, footprint) }
  handled = @try_handler(id, footprint) catch HandlerStopped(_) {
    return @start_stall(id, :after_stopped_handler, footprint)
  }

  @begin_call(id, footprint)
  spec ready = self
  @carry_out(id, handled)

  // The claims of `carry_out` start from after the guesses have spread. This extends them back.
  proof joins_halves_of_call(id, old self, ready, self)
}

// Charges a task for its call, and spreads that call's guesses.
fn Kernel.begin_call(edit self, id: TaskId, footprint: Footprint) {
  proved require @has_footprint(id, footprint)
  claim @has_spread_guesses(id, old self)

  @tasks[id.index].state.busy_until = @now + @settings.call_time
  @spread(id, footprint)
}

// The server's answer to a held question or list will show the world as it is when that's sent.
// Until then, a task that comes after it may only find what will still be true: that a pipe is
// closed, or a task has ended. If its call would do more, this returns what else would free it.
fn Kernel.held_until(self, id: TaskId) -> Trigger? {
  trigger: Trigger = match @tasks[id.index].state.call() {
    :read(pipe) | :try_read(pipe) if not @pipes[pipe.index].is_closed_at(:reading) =>
      :closed(pipe, :reading)
    :write(pipe, _) | :close(pipe) if not @pipes[pipe.index].is_closed_at(:writing) =>
      :closed(pipe, :writing)
    :signal(target, _) | :kill(target) if @tasks[target.index].state.is_alive() => :ended(target)
    else => return none
  }

  if @follows_held_asking(id) { trigger } else { none }
}

// While space is short, a pipe may have a queue though it has a message, or room for one.
fn Kernel.blocker(self, id: TaskId, is_first_in_queue: Bool) -> Wait? {
  match @tasks[id.index].state.call() {
    :read(pipe) if @pipes[pipe.index].blocks_readers() => :for_message(pipe)
    :try_read(pipe) if @pipes[pipe.index].size() == 0 => none
    :read(pipe) | :try_read(pipe)
      if not is_first_in_queue and not @pipes[pipe.index].readers.is_empty() => :for_message(pipe)
    :write(pipe, _) if @pipes[pipe.index].blocks_writers() => :for_room(pipe)
    :write(pipe, _) if not is_first_in_queue and not @pipes[pipe.index].writers.is_empty() =>
      :for_room(pipe)
    :join(other) if @tasks[other.index].state.is_alive() => :for_exit(other)
    :pause if @tasks[id.index].state.saved_signals == 0 => :for_signal
    else => none
  }
}

// Says why a call that isn't blocked has to wait, if it does. Of several reasons, any one will do.
fn Kernel.stall_for(self, id: TaskId, footprint: Footprint) -> Stall? {
  if footprint.guesses.is_empty() { return none }
  match @tasks[id.index].state.call() {
    :submit(_) => :for_own_guesses
    :check(check) if @can_guess(id, check) or @can_reach_server(id, check) => none
    :check(check) if not @predictors[check.predictor.index].is_on =>
      :until(:switched_on(check.predictor))
    :check(_) if @has_its_share_of_guesses(id) => :for_own_guesses
    :check(_) => :for_space
    :signal(target, _) | :kill(target) if @stall_for_target(target, footprint) is some(stall) =>
      stall
    _ if not @has_space(@space_needed(id, footprint)) => :for_space
    else => none
  }
}

// A stalled task is given no new guesses, or a stream of signals could keep it waiting forever. A
// held read or write doesn't count while its pipe would block it anyway.
fn Kernel.stall_for_target(self, target: TaskId, footprint: Footprint) -> Stall? {
  wait = try @tasks[target.index].wait
  if not wait.is_stall() or @mask_of(target).covers(footprint.guesses) { return none }
  (pipe, end) = match @tasks[target.index].state.phase {
    :calling(:read(pipe)) if wait == :for_sending => (pipe, End.reading)
    :calling(:write(pipe, _)) if wait == :for_sending => (pipe, End.writing)
    else => return :until(:went_on(target))
  }

  if @pipes[pipe.index].blocks(end) { return none }
  :until_either(:went_on(target), :left_blocked(pipe, end))
}

// It panicked or took too long, on a guess.
type HandlerStopped {}

// For a signal on a guess, returns the target's program as its handler leaves it. That's worked out
// before anything changes, so that one that's stopped leaves no mark.
fn Kernel.try_handler(self, id: TaskId, footprint: Footprint) -> P? {
  claim if fails { @call_of(id) is some(:signal(_, _)) }
  claim if succeeds and result is none and @call_of(id) is some(:signal(_, _)) {
    footprint.guesses.is_empty() or @target_of_call(id) is none
  }

  :signal(target, number) = @tasks[id.index].state.call() else return none
  if footprint.guesses.is_empty() { return none }
  program = try @tasks[target.index].state.program
  handled = trial.on_signal(program, number) else fail HandlerStopped {}
  handled
}

fn Kernel.give_turn(edit self, id: TaskId) {
  @last_turn += 1
  @tasks[id.index].turn = @last_turn
}

// A task goes to the back of its queue, even if it was there before it stalled.
fn Kernel.start_waiting(edit self, id: TaskId, wait: Wait) {
  @give_turn(id)
  @tasks[id.index].wait = wait
  turn = @tasks[id.index].turn
  match wait {
    :for_message(pipe) => {
      is_try = @tasks[id.index].state.call() is :try_read(_)
      @pipes[pipe.index].readers.join(turn, id, is_try)
    }
    :for_room(pipe) => @pipes[pipe.index].writers.join(turn, id)
    :for_exit(other) => @tasks[other.index].joiners.join(turn, id)
    :for_signal => {}
    :for_guesses | :for_sending => panic("a stall has its own way to start, and keeps its turn")
  }
}

// A held task stays out of its pipe's queue, so messages come and go without waking it.
fn Kernel.start_hold(edit self, id: TaskId, trigger: Trigger) {
  @tasks[id.index].wait = :for_sending
  @watch(trigger, id)
}

fn Kernel.start_stall(edit self, id: TaskId, stall: Stall, footprint: Footprint) {
  @tasks[id.index].wait = :for_guesses
  match stall {
    :for_own_guesses => {}
    :for_space => @short_of_space.push(id)
    :until(trigger) => @watch(trigger, id)
    :until_either(first, second) => {
      @watch(first, id)
      @watch(second, id)
    }
    :after_stopped_handler => {
      @tasks[id.index].handler_stopped_on = footprint.guesses
      for slot in 0..slot_count {
        if footprint.guesses.has(slot) { @watch(:settled(slot), id) }
      }
    }
  }

  // Whatever its reason, a stall is over once the call is blocked or has nothing left to change.
  if footprint.changes is not none {
    @watch(trigger_that_forestalls(@tasks[id.index].state.call()), id)
  }
}

fn trigger_that_forestalls(call: Call) -> Trigger {
  match call {
    :read(pipe) | :try_read(pipe) => :unusable(pipe, :reading)
    :write(pipe, _) => :unusable(pipe, :writing)
    :close(pipe) => :closed(pipe, :writing)
    :signal(target, _) | :kill(target) => :ended(target)
    else => panic("no other call changes a pipe or a task that's already there")
  }
}

// Takes a task out of its queue, or calls off its alarm, so that nothing will wake it.
fn Kernel.unschedule(edit self, id: TaskId) {
  claim @is_untouched_since(old self)

  @tasks[id.index].alarm = none
  wait = @tasks[id.index].wait.take() else return
  turn = @tasks[id.index].turn
  match wait {
    :for_message(pipe) => @pipes[pipe.index].readers.leave(turn)
    :for_room(pipe) => @pipes[pipe.index].writers.leave(turn)
    :for_exit(other) => @tasks[other.index].joiners.leave(turn)
    :for_signal => {}
    :for_guesses | :for_sending => @announce(:went_on(id))
  }
}
