// When a call has to wait, and when it's tried again.

part of kernel

// What another task can do to end a stall. Any stall can also end when a guess is settled, a pipe
// is closed or a predictor is switched on, and all of them are tried again then.
type Change =
  | emptied(PipeId)
  | filled(PipeId)
  | freed(TaskId)  // The task has ended, or has stopped waiting for guesses.

// Each change has a flag of its own, since a hash for every stall would slow a busy run.
fn Change.flag(self) -> Size {
  match self {
    :emptied(pipe) => 3 * pipe.index
    :filled(pipe) => 3 * pipe.index + 1
    :freed(task) => 3 * task.index + 2
  }
}

// Carries out a task's call, or else has the task wait for what's in the way.
fn Kernel.attempt(edit self, id: TaskId) {
  claim if @tasks[id.index].state.phase is :calling(_) {
    @is_untouched_since(old self) and @is_silent_since(old self)
  } else {
    @has_made_call(id, old self)
  }

  if @blocker(@tasks[id.index].state.call()) is some(wait) { return @start_waiting(id, wait) }
  footprint = @footprint(id)
  if @must_stall(id, footprint) { return @start_waiting(id, :for_guesses) }
  prove if footprint.changes is some(:task(other)) { @target_of_call(id) == other.index }
  @tasks[id.index].state.busy_until = @now + @settings.call_time
  @spread(id, footprint)
  prove @call_of(id) == (old self).call_of(id)
  prove @target_of_call(id) == (old self).target_of_call(id)
  prove @child_of_call(id) == (old self).child_of_call(id)
  prove @tasks[id.index].history.mask == footprint.guesses
  prove every i, was in old @tasks {
    i == id.index or @target_of_call(id) == i or identical(@tasks[i], was)
  }

  @carry_out(id)
  prove @tasks[id.index].history.mask == footprint.guesses.union(@guesses_made_since(old self))
  prove @has_guarded_output(id, old self)
  prove @has_passed_on_guesses(id, old self)
  prove @has_checkpointed_tasks(id, old self)
  prove @has_changed_only_involved(id, old self)
  prove @has_marked_pipes(id, old self)
}

fn Kernel.blocker(self, call: Call) -> Wait? {
  match call {
    :read(pipe) if @pipes[pipe.index].blocks_readers() => :for_message(pipe)
    :write(pipe, _) if @pipes[pipe.index].blocks_writers() => :for_room(pipe)
    :join(other) if @tasks[other.index].state.is_alive() => :for_exit(other)
    :pause => :for_signal
    else => none
  }
}

// Whether a call that isn't blocked has to wait for guesses to be settled.
fn Kernel.must_stall(self, id: TaskId, footprint: Footprint) -> Bool {
  if footprint.guesses.is_empty() { return false }
  match @tasks[id.index].state.call() {
    :submit(_) => true
    :check(check) => not @can_guess(id, check) and not @question_awaits(id).is_empty()
    else => {
      not @has_space(@space_needed(id, footprint))
        or @would_spread_a_held_question(id, footprint)
        or @would_prolong_a_stall(footprint)
    }
  }
}

// Held questions go out one round trip after another. If their guesses spread, other tasks'
// questions would join the same line, and tasks that share a pipe would be far slower than without
// guessing.
fn Kernel.would_spread_a_held_question(self, id: TaskId, footprint: Footprint) -> Bool {
  footprint.changes is not none and not @asked_guesses.covers(@mask_of(id))
}

// A stalled task is given no new guesses, or a stream of signals could keep it waiting forever.
fn Kernel.would_prolong_a_stall(self, footprint: Footprint) -> Bool {
  footprint.changes is some(:task(target))
    and @tasks[target.index].wait == :for_guesses
    and not @mask_of(target).covers(footprint.guesses)
}

fn Kernel.give_turn(edit self, id: TaskId) {
  @last_turn += 1
  @tasks[id.index].turn = @last_turn
}

fn Kernel.start_waiting(edit self, id: TaskId, wait: Wait) {
  @tasks[id.index].wait = wait
  match wait {
    :for_message(pipe) => @pipes[pipe.index].readers.push_back(id)
    :for_room(pipe) => @pipes[pipe.index].writers.push_back(id)
    :for_exit(other) => @tasks[other.index].joiners.push_back(id)
    :for_signal => {}
    :for_guesses => {
      @stalled.push(id)
      if change_that_bears_on(@tasks[id.index].state) is some(change) {
        if change.flag() >= @may_be_awaited.size {
          @may_be_awaited.grow_to(change.flag() + 1, false)
        }

        @may_be_awaited[change.flag()] = true
      }
    }
  }
}

// Only a settled guess frees space, and a stalled task is given no new guesses. So a stall lasts
// until the call has nothing left to change, or is blocked, or its target stops waiting.
fn change_that_bears_on<P: Program>(state: State<P>) -> Change? {
  match state.phase {
    :calling(:read(pipe)) => :emptied(pipe)
    :calling(:write(pipe, _)) => :filled(pipe)
    :calling(:signal(target, _) | :kill(target)) => :freed(target)
    else => none
  }
}

// Takes a task out of its queue, or calls off its alarm, so that nothing will wake it.
fn Kernel.unschedule(edit self, id: TaskId) {
  claim @is_untouched_since(old self)

  @tasks[id.index].alarm = none
  wait = @tasks[id.index].wait.take() else return
  match wait {
    :for_message(pipe) => leave(edit @pipes[pipe.index].readers, id)
    :for_room(pipe) => leave(edit @pipes[pipe.index].writers, id)
    :for_exit(other) => leave(edit @tasks[other.index].joiners, id)
    :for_signal | :for_guesses => {}  // A stalled task that's no longer waiting is passed over.
  }
}

// It searches from the back, where a task that's being rolled back usually is.
fn leave(edit queue: Deque<TaskId>, id: TaskId) {
  for at in reverse 0..queue.size {
    if queue[at] == id {
      queue.remove(at)
      return
    }
  }
}

fn Kernel.retry(edit self, id: TaskId) { _ = @retries.put(@tasks[id.index].turn, id) }

fn Kernel.retry_stalled(edit self) {
  while @stalled.pop() is some(id) { @retry(id) }
  for pipe in @stalled_pipes { @changed_pipes.push(pipe) }
  @stalled_pipes.clear()
}

fn Kernel.retry_stalled_after(edit self, change: Change) {
  if @may_be_awaited.get(change.flag()) != true { return }
  @may_be_awaited[change.flag()] = false
  for id in take @stalled.take() {
    if change_that_bears_on(@tasks[id.index].state) == change {
      @retry(id)
    } else {
      @stalled.push(id)
    }
  }
}

// Finishes the calls that the current event has unblocked. A pipe's waiters are served one at a
// time, so a message costs the same however many tasks are waiting for it.
fn Kernel.retry_waiters(edit self) {
  while @next_retry() is some(id) {
    // One that has been killed or rolled back in the meantime is no longer waiting.
    wait = @tasks[id.index].wait.take() else continue
    @attempt(id)
    if wait == :for_guesses and @tasks[id.index].wait != :for_guesses {
      @retry_stalled_after(:freed(id))
    }
  }
}

fn Kernel.next_retry(edit self) -> TaskId? {
  while @changed_pipes.last() is some(pipe) {
    // A call needs up to two places. Without them, a long queue would only stall task by task, and
    // then be tried all over again for each guess that's settled.
    is_space_short = not @has_space(2)
    if @pipes[pipe.index].next_unblocked(is_space_short) is some(id) { return id }
    if is_space_short { @stalled_pipes.add(pipe) }
    @changed_pipes.pop()
  }

  @retries.pop_first()?.value
}
