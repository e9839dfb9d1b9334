// Tries waiting calls again, when something happens that may let them go on.

part of kernel

// Something that may end a stall. A stalled task is also tried again whenever one of its own
// guesses is confirmed.
type Trigger =
  | switched_on(PredictorId)
  | settled(Slot)
  | ended(TaskId)
  | went_on(TaskId)        // The task has left its stall.
  | closed(PipeId, End)    // A call at that end would find the pipe closed.
  | unusable(PipeId, End)  // It would find it closed or be blocked, if only for an instant.
  // It would be blocked, even after the pipe's queues have been served.
  | left_blocked(PipeId, End)

fn Kernel.watch(edit self, trigger: Trigger, id: TaskId) {
  @watchers.get_or_insert_by(trigger, () => Set()).add(id)
}

fn Kernel.retry(edit self, id: TaskId) { @retries.join(@tasks[id.index].turn, id) }

fn Kernel.retry_if_stalled(edit self, id: TaskId) {
  if @tasks[id.index].wait is some(wait) and wait.is_stall() { @retry(id) }
}

fn Kernel.announce(edit self, trigger: Trigger) {
  for id in take (@watchers.swap_remove(trigger) else return) { @retry_if_stalled(id) }
}

// Has a pipe's queues served, and tells the tasks that are stalled on it what's become of it.
fn Kernel.announce_pipe(edit self, id: PipeId) {
  @changed_pipes.push(id)
  if @watchers.is_empty() { return }
  for end in End.all {
    is_closed = @pipes[id.index].is_closed_at(end)
    if is_closed { @announce(:closed(id, end)) }
    if is_closed or @pipes[id.index].blocks(end) { @announce(:unusable(id, end)) }
  }
}

fn Kernel.announce_settled(edit self, slot: Slot, was_right: Bool) {
  claim @is_untouched_since(old self)

  for id in take @short_of_space.take() { @retry_if_stalled(id) }
  for pipe in @stalled_pipes { @changed_pipes.push(pipe) }
  @stalled_pipes.clear()
  for id in take (@watchers.swap_remove(:settled(slot)) else return) {
    edit guesses = @tasks[id.index].handler_stopped_on
    guesses = if was_right { guesses.without(slot) } else { no_guesses }
    if guesses.is_empty() { @retry_if_stalled(id) }
  }
}

// Finishes the calls that the current event has unblocked. A pipe's waiters are served one at a
// time, so a message costs the same however many tasks are waiting for it.
fn Kernel.retry_waiters(edit self) {
  while @next_retry() is some(id) {
    // A step that was stopped isn't tried again on a guess.
    is_step_due = @tasks[id.index].state.phase is :resuming(_)
    if is_step_due and not @mask_of(id).is_empty() { continue }

    // One that has been killed or rolled back in the meantime is no longer waiting.
    wait = @tasks[id.index].wait.take() else continue
    is_first_in_queue = wait is :for_message(_) | :for_room(_)
    if is_step_due { @step(id) } else { @attempt(id, is_first_in_queue) }
    if wait.is_stall() and @has_left_stall(id, wait) { @announce(:went_on(id)) }
  }
}

// A call at the end of a pipe also counts as going on if it's no longer held, or is held again,
// since a signal that waits for its task then has something else to watch.
fn Kernel.has_left_stall(self, id: TaskId, before: Wait) -> Bool {
  wait = @tasks[id.index].wait else return true
  if wait == before { return false }
  not wait.is_stall() or @tasks[id.index].state.call() is :read(_) | :try_read(_) | :write(_, _)
}

fn Kernel.next_retry(edit self) -> TaskId? {
  while @changed_pipes.last() is some(pipe) {
    // A call needs up to two places. Without them, a long queue would only stall task by task, and
    // then be tried all over again for each guess that's settled.
    is_space_short = not @has_space(2)
    if @pipes[pipe.index].next_unblocked(is_space_short) is some(id) { return id }
    if @pipes[pipe.index].has_unblocked_waiter() { @stalled_pipes.add(pipe) }
    if @pipes[pipe.index].blocks_readers() { @announce(:left_blocked(pipe, :reading)) }
    if @pipes[pipe.index].blocks_writers() { @announce(:left_blocked(pipe, :writing)) }
    @changed_pipes.pop()
  }

  @retries.pop()
}
