// What each call does.

part of kernel

// `handled` is the program of a signal's target, if its handler has already been run on a copy.
fn Kernel.carry_out(edit self, id: TaskId, take handled: P?) {
  proved require id.index < @tasks.size and @may_reach_outside(id)
  proved require handled is not none or @may_run_handler(id)
  proved require not @would_read_nothing(id)
  claim @tasks[id.index].state.phase is not :calling(_)
  claim @has_guarded_output(id, old self)
  claim @has_changed_only_involved(id, old self)
  claim @has_checkpointed_tasks(id, old self)
  claim @has_marked_pipes(id, old self)
  claim @has_answered_reader(id, old self)
  claim @has_kept_guesses(id, old self)
  claim @tasks[id.index].history.mask
    == (old @tasks)[id.index].history.mask.union(@guesses_made_since(old self))
  claim @has_counted_signals(id, old self)
  claim @has_tracked_answers(id, old self)

  match take @tasks[id.index].state.take_call() {
    :work(span) => {
      @tasks[id.index].state.work_left = span
      @reply(id, :done)
    }
    :check(check) => if @can_guess(id, check) {
      @guess(id, check)
    } else if @is_listed(id, check) {
      @check_listed(id, check)
    } else {
      @ask_and_wait(id, check)
    }
    :ask_ahead(files) => @ask_ahead(id, files)
    :print(line) => {
      @emit(:line(line), @mask_of(id))
      @reply(id, :done)
    }
    :submit(order) => @submit(id, order)
    :write(pipe, text) => @write(id, pipe, text)
    :read(pipe) | :try_read(pipe) => @read(id, pipe)
    :close(pipe) => @close(id, pipe)
    :fork => @fork(id)
    :join(other) => {
      @follow_lists(id, @awaited_by_lists(other))
      @reply(id, :ended(@ending_of(other)))
    }
    :signal(target, number) => if @reply_to_sender(id, target) {
      @deliver_signal(target, number, handled)
    }
    :pause => {
      @tasks[id.index].state.saved_signals -= 1
      @reply(id, :done)
    }
    :kill(target) => if @reply_to_sender(id, target) { @end_task(target, :killed) }
    :exit(code) => {
      @record(id, :exited)
      @end_task(id, :exited(code))
    }
  }
}

// This and `submit` go to the world directly, and that can't be taken back. So the `proved require`
// stops a release that could do it on a guess, and the `require` stops a build that skipped proofs.
fn Kernel.ask_and_wait(edit self, id: TaskId, check: Check) {
  require @question_awaits(id).is_empty()
  proved require @question_awaits(id).is_empty()
  claim @has_left_call(id, old self) and @has_changed_only_state_of(id, old self)

  answer = @outside.ask(check.file, @now)
  is_unchanged = answer.value == check.version
  ticket = @agenda.add(@now + answer.delay, :score(id, check.predictor, is_unchanged))
  @tasks[id.index].state.answer = ticket
  @reply(id, if is_unchanged { :unchanged } else { :changed(answer.value) }, answer.delay)
}

// Its requirement is both proved and checked, for the reason that `ask_and_wait` gives.
fn Kernel.submit(edit self, id: TaskId, order: Str) {
  require @mask_of(id).is_empty()
  proved require @mask_of(id).is_empty()
  claim @has_left_call(id, old self) and @has_changed_only_state_of(id, old self)

  answer = @outside.submit(order, @now)
  @reply(id, :receipt(answer.value), answer.delay)
}

fn Kernel.write(edit self, id: TaskId, pipe: PipeId, take text: Text) {
  claim @has_left_call(id, old self) and @has_changed_only_state_of(id, old self)
  claim identical(@pipes, (old @pipes).with_item_at(pipe.index, @pipes[pipe.index]))
  claim @pipes[pipe.index].is_after_write(
    old text,
    (old @tasks)[id.index].history.mask,
    (old @pipes)[pipe.index],
  )

  (before, guesses) = (@stake_of(:pipe(pipe)), @mask_of(id))

  // allow(slow-guard): it goes through a pipe's checkpoints, and there's at most one for each bit.
  was_open = @pipes[pipe.index].write(text, guesses)
  @dependents.add(:pipe(pipe), @pipes[pipe.index].mask().minus(before.guesses))
  @note_pipe_change(pipe, before)
  @reply(id, if was_open { :done } else { :closed })
}

// A read is blocked at an open pipe that has no message, so only a try finds one `:empty`.
fn Kernel.read(edit self, id: TaskId, pipe: PipeId) {
  claim @has_left_call(id, old self) and @has_changed_only_state_of(id, old self)
  claim @tasks[id.index].state.phase == :resuming(reply_due_from((old @pipes)[pipe.index]))
  claim identical(@pipes, (old @pipes).with_item_at(pipe.index, @pipes[pipe.index]))
  claim @pipes[pipe.index].is_after_read(
    (old @tasks)[id.index].history.mask,
    (old @pipes)[pipe.index],
  )

  (before, guesses) = (@stake_of(:pipe(pipe)), @mask_of(id))
  message = @pipes[pipe.index].read(guesses)
  @dependents.add(:pipe(pipe), @pipes[pipe.index].mask().minus(before.guesses))
  @note_pipe_change(pipe, before)
  @reply(id, match take message {
    some(text) => :message(text)
    none => if @pipes[pipe.index].is_closed() { :closed } else { :empty }
  })
}

fn Kernel.close(edit self, id: TaskId, pipe: PipeId) {
  claim @has_left_call(id, old self) and @has_changed_only_state_of(id, old self)
  claim identical(@pipes, (old @pipes).with_item_at(pipe.index, @pipes[pipe.index]))
  claim @pipes[pipe.index].is_after_close(
    (old @tasks)[id.index].history.mask,
    (old @pipes)[pipe.index],
  )

  (before, guesses) = (@stake_of(:pipe(pipe)), @mask_of(id))
  @pipes[pipe.index].close(guesses)
  @dependents.add(:pipe(pipe), @pipes[pipe.index].mask().minus(before.guesses))
  @note_pipe_change(pipe, before)
  @reply(id, :done)
}

fn Kernel.note_pipe_change(edit self, pipe: PipeId, before: Stake) {
  @account_for(:pipe(pipe), before)
  @announce_pipe(pipe)
}

fn Kernel.fork(edit self, parent: TaskId) {
  spec newborn = (old @unborn).last()?.index else old @tasks.size
  proved require parent.index < @tasks.size
  claim @tasks.size == max(old @tasks.size, newborn + 1)
  claim @tasks[parent.index].state.phase is not :calling(_)
    and identical(@tasks[parent.index].history.mask, (old @tasks)[parent.index].history.mask)
  claim @tasks[newborn].history.mask.covers(@tasks[parent.index].history.mask)
  claim @tasks[newborn].state.saved_signals == 0
  claim newborn == parent.index
    or @tasks[parent.index].state.saved_signals == (old @tasks)[parent.index].state.saved_signals
  claim newborn == parent.index
    or @tasks[newborn].is_checkpointed_since((old @tasks).get(newborn) else Task.unborn(), false)
  claim every i, task in old @tasks { @tasks[i].has_log_of(task) }
  claim every i, task in old @tasks {
    (i == newborn and i != parent.index)
      or (identical(@tasks[i].history, task.history)
        and (i == parent.index or identical(@tasks[i].state, task.state)))
  }

  child = @unborn.pop() else @add_unborn_task()
  cost = @depend(child, @mask_of(parent))
  @tasks[child.index].state = State {
    ..@tasks[parent.index].state,
    saved_signals: 0,
    work_done: 0s,
  }

  @reply(parent, :parent_of(child), cost)
  @reply(child, :child_of(parent), cost)
}

fn Kernel.add_unborn_task(edit self) -> TaskId {
  @tasks.push(Task.unborn())
  TaskId { index: @tasks.size - 1 }
}

// Finishes a `:signal` or a `:kill`, and returns whether its target is alive to receive it.
fn Kernel.reply_to_sender(edit self, sender: TaskId, target: TaskId) -> Bool {
  claim @has_left_call(sender, old self) and @has_changed_only_state_of(sender, old self)
  claim result == (old @tasks)[target.index].state.is_alive()

  @follow_lists(sender, @awaited_by_lists(target))
  is_alive = @tasks[target.index].state.is_alive()
  @reply(sender, if is_alive { :done } else { :ended(@ending_of(target)) })
  is_alive
}

fn Kernel.ending_of(self, id: TaskId) -> Ending {
  @tasks[id.index].state.ending() else panic("a task that can be named is alive or has ended")
}

fn Kernel.deliver_signal(edit self, target: TaskId, number: Int, take handled: P?) {
  // Nothing would catch a panic here, so a handler is never run here on a guess.
  proved require handled is not none or (target.index < @tasks.size and @mask_of(target).is_empty())
  claim @has_changed_only_state_of(target, old self) and @has_pipes_of(old self)
  claim (old @tasks)[target.index].state.phase is :calling(_)
    or @tasks[target.index].state.phase is not :calling(_)
  claim if (old @tasks)[target.index].state.phase is :calling(:pause) {
    @has_left_call(target, old self)
      and @has_changed_only_state_of(target, old self)
      and @tasks[target.index].state.phase == :resuming(:done)
  } else {
    @tasks[target.index].state.saved_signals == (old @tasks)[target.index].state.saved_signals + 1
  }

  edit program = @tasks[target.index].state.live_program()
  if take handled is some(after) { program = after } else { program.on_signal(number) }
  if @tasks[target.index].state.phase is :calling(:pause) {
    @unschedule(target)
    edit state = @tasks[target.index].state
    state.busy_until = max(state.busy_until, @now + @settings.call_time)
    @reply(target, :done)
  } else {
    @tasks[target.index].state.saved_signals += 1
  }
}

fn Kernel.end_task(edit self, id: TaskId, ending: Ending) {
  claim @has_left_call(id, old self)
    and @has_changed_only_state_of(id, old self)
    and @has_pipes_of(old self)

  @unschedule(id)
  @tasks[id.index].state.end(ending, @now)
  @note_if_finished(id)
  while @tasks[id.index].joiners.pop() is some(joiner) { @retry(joiner) }
  @announce(:ended(id))
}

// Finishes a task's call. The task sees the reply after the call's own cost and `delay`.
fn Kernel.reply(edit self, id: TaskId, take reply: Reply, delay: Duration = 0s) {
  claim @has_left_call(id, old self)
    and @has_changed_only_state_of(id, old self)
    and @tasks[id.index].state.phase == :resuming(old reply)

  if @settings.keeps_trace { @record(id, :replied(reply)) }
  edit state = @tasks[id.index].state
  state.phase = :resuming(reply)
  state.busy_until += delay
  @schedule(id)
}
