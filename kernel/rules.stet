// Rules 1 to 3, 8 and 10 to 14 of NOTES.md, as they're claimed of `attempt` and `settle`. Most
// compare the kernel after one call, or one answer, with how it `was` before.

part of kernel

// What a call does, unless it has to wait.
spec fn Kernel.has_made_call(self, id: TaskId, was: Kernel<P, W>) -> Bool {
  opaque

  @has_guarded_output(id, was)
    and @has_passed_on_guesses(id, was)
    and @has_checkpointed_tasks(id, was)
    and @has_changed_only_involved(id, was)
    and @has_marked_pipes(id, was)
    and @has_answered_reader(id, was)
    and @has_counted_signals(id, was)
    and @has_tracked_answers(id, was)
}

// What a right guess does. It lets out just the output that awaited no other guess, oldest first.
spec fn Kernel.has_confirmed(self, slot: Slot, was: Kernel<P, W>) -> Bool {
  @outside.told == was.outside.told + was.outbox.released_by(slot).flat_map(contacts_for)
    and @outbox.held == was.outbox.still_held_after(slot)
    and @guesses.open == was.guesses.open.without(slot)
    and @is_freed_from(slot, was)
}

// What a wrong guess does. It lets nothing out, and drops the output that awaits any guess that
// ends with it, so the next guess in that slot can't release it.
spec fn Kernel.has_refuted(
  self,
  slot: Slot,
  owner: TaskId,
  version: Int,
  was: Kernel<P, W>,
) -> Bool {
  @outside.told == was.outside.told
    and @outbox.held
      == was.outbox.kept_despite(was.guesses.open.minus(@guesses.open).union(Mask.only(slot)))
    and @is_back_before(slot, was, owner)
    and @tasks.get(owner.index)?.state.phase == :resuming(:changed(version))
    and @has_forgotten_ended_guesses(was)
}

// What a call sends out. The outside hears it at once if the caller depends on no guess. Otherwise
// it's held, and awaits all of the caller's guesses.
spec fn Kernel.has_guarded_output(self, id: TaskId, was: Kernel<P, W>) -> Bool {
  caller = was.tasks.get(id.index) else return false
  awaits = caller.history.mask
  match caller.state.phase {
    :calling(:print(line)) if awaits.is_empty() => @has_told([:shown(line)], was)
    :calling(:print(line)) => @has_held(Held { awaits, output: :line(line) }, was)
    :calling(:submit(order)) => awaits.is_empty() and @has_told([:submitted(order)], was)
    :calling(:ask_ahead(files)) => @has_guarded_list(id, files, was)
    :calling(:check(check)) if was.has_listed(id, check.file) => @is_silent_since(was)
    :calling(:check(check)) if awaits.is_empty() or was.settings.questions_are_harmless =>
      @has_told([:asked(check.file)], was)
    :calling(:check(check)) => was.guesses.open.first_free() is some(slot)
      and @has_held(Held { awaits, output: :question(slot, check.file) }, was)
    else => @is_silent_since(was)
  }
}

// A list is sent or held as a question is, with each of its files once.
spec fn Kernel.has_guarded_list(self, id: TaskId, files: [Text], was: Kernel<P, W>) -> Bool {
  caller = was.tasks.get(id.index) else return false
  awaits = caller.history.mask
  if files.is_empty() { return @is_silent_since(was) }
  if awaits.is_empty() or was.settings.questions_are_harmless {
    return @has_told(questions_about(once_each(files)), was)
  }

  @outbox.held.last() is some(item)
    and @has_held(item, was)
    and item.awaits == awaits
    and item.output is :list(asker, _, listed)
    and asker == id
    and listed == once_each(files)
}

// The files in order, without their repeats.
spec fn once_each(files: [Text]) -> [Text] {
  claim every file: Text { result.count(other => other == file) == Int(files.has(file)) }

  last = files.last() else return []
  earlier = files[..files.size - 1]
  if earlier.has(last) { once_each(earlier) } else { once_each(earlier) + [last] }
}

// A list gives its task a new answer for each of its files, and a check of one uses that up. No
// other call changes which answers a task has.
spec fn Kernel.has_tracked_answers(self, id: TaskId, was: Kernel<P, W>) -> Bool {
  every i, task in was.tasks {
    i < @tasks.size and match was.call_of(id) {
      some(:ask_ahead(files)) if i == id.index and not files.is_empty() =>
        @tasks[i].log().is_after_list(once_each(files), task.log())
      some(:check(check)) if i == id.index and was.has_listed(id, check.file) =>
        @tasks[i].log().is_after_use(check.file, task.log())
      else => @tasks[i].has_log_of(task)
    }
  }
}

// The caller comes to depend on just the guesses behind what it finds, and on any that it makes.
// Each task that it changes comes to depend on all of the caller's.
spec fn Kernel.has_passed_on_guesses(self, id: TaskId, was: Kernel<P, W>) -> Bool {
  before = was.tasks.get(id.index) else return false
  after = @tasks.get(id.index) else return false
  guesses = after.history.mask
  guesses == before.history.mask.union(was.guesses_found_by(id)).union(@guesses_made_since(was))
    and every i, task in @tasks {
      if was.target_of_call(id) == i or was.child_of_call(id) == i {
        task.history.mask.covers(guesses)
      }
    }
}

// A task that gains a guess can go back to how it was before the call.
spec fn Kernel.has_checkpointed_tasks(self, id: TaskId, was: Kernel<P, W>) -> Bool {
  every i, task in @tasks {
    task.is_checkpointed_since(
      was.tasks.get(i) else Task.unborn(),
      i == id.index and was.call_of(id) is some(:check(_)),
    )
  }
}

// A call changes no task but its caller, its target and its child.
spec fn Kernel.has_changed_only_involved(self, id: TaskId, was: Kernel<P, W>) -> Bool {
  @tasks.size == max(was.tasks.size, (was.child_of_call(id) else 0) + 1)
    and every i, task in was.tasks {
      i == id.index
        or was.target_of_call(id) == i
        or was.child_of_call(id) == i
        or @tasks[i].is_untouched_since(task)
    }
}

// A call changes no pipe but its own, and does that on all of the caller's guesses.
spec fn Kernel.has_marked_pipes(self, id: TaskId, was: Kernel<P, W>) -> Bool {
  caller = @tasks.get(id.index) else return false
  guesses = caller.history.mask
  @pipes.size == was.pipes.size and every i, before in was.pipes {
    match was.call_of(id) {
      some(:write(pipe, text)) if pipe.index == i => @pipes[i].is_after_write(text, guesses, before)
      some(:read(pipe) | :try_read(pipe)) if pipe.index == i =>
        @pipes[i].is_after_read(guesses, before)
      some(:close(pipe)) if pipe.index == i => @pipes[i].is_after_close(guesses, before)
      else => @pipes[i].is_untouched_since(before)
    }
  }
}

// A read or a try gets the oldest message. If there's none, it's told whether the pipe is closed,
// and only a try can find that it isn't.
spec fn Kernel.has_answered_reader(self, id: TaskId, was: Kernel<P, W>) -> Bool {
  phase = @tasks.get(id.index)?.state.phase
  match was.call_of(id) {
    some(:read(pipe)) => was.pipes.get(pipe.index) is some(found)
      and phase == :resuming(reply_due_from(found))
      and phase != :resuming(:empty)
    some(:try_read(pipe)) =>
      was.pipes.get(pipe.index) is some(found) and phase == :resuming(reply_due_from(found))
    else => true
  }
}

spec fn reply_due_from(pipe: Pipe) -> Reply {
  if pipe.unread().first() is some(message) { return :message(message.text) }
  if pipe.is_closed() { :closed } else { :empty }
}

// Whether a try that hasn't been carried out has one of its two excuses. Either there's a message
// already, and a queue for it, or the try depends on a guess and is waiting on that account.
spec fn Kernel.has_excuse_for_try(self, id: TaskId, was: Kernel<P, W>) -> Bool {
  caller = was.tasks.get(id.index) else return false
  was.finds_a_queue(id)
    or (@tasks.get(id.index)?.wait is some(:for_guesses | :for_sending)
      and not caller.history.mask.union(was.guesses_found_by(id)).is_empty())
}

// A signal ends its target's pause, or else is saved. Any other pause that ends uses up a saved
// one. A child starts with none, and nothing else changes how many a task has.
spec fn Kernel.has_counted_signals(self, id: TaskId, was: Kernel<P, W>) -> Bool {
  every i, task in @tasks {
    saved = was.tasks.get(i)?.state.saved_signals else 0
    if was.child_of_call(id) == i {
      task.state.saved_signals == 0
    } else if was.call_of(id) is some(:signal(_, _)) and was.target_of_call(id) == i {
      if was.tasks.get(i)?.state.phase is some(:calling(:pause)) {
        task.state.saved_signals == saved and task.state.phase == :resuming(:done)
      } else {
        task.state.saved_signals == saved + 1
      }
    } else if was.call_of(id) is some(:pause) and i == id.index {
      task.state.saved_signals == saved - 1 and task.state.phase == :resuming(:done)
    } else {
      task.state.saved_signals == saved
    }
  }
}

// Whether this task is reading, writing or trying a pipe that has a message, and the queue at that
// end of the pipe has a task in it.
spec fn Kernel.finds_a_queue(self, id: TaskId) -> Bool {
  match @call_of(id) {
    some(:read(pipe)) => @pipes.get(pipe.index)?.readers.is_empty() == false
    some(:try_read(pipe)) => @pipes.get(pipe.index) is some(tried)
      and not tried.unread().is_empty()
      and not tried.readers.is_empty()
    some(:write(pipe, _)) => @pipes.get(pipe.index)?.writers.is_empty() == false
    else => false
  }
}

// Whether no task or pipe has changed, except that none depends on this guess any more.
spec fn Kernel.is_freed_from(self, slot: Slot, was: Kernel<P, W>) -> Bool {
  @has_objects_of(was)
    and (every i, task in was.tasks {
      if task.history.mask.has(slot) {
        @tasks[i].is_freed_from(slot, task)
      } else {
        @tasks[i].is_untouched_since(task)
      }
    })
    and every i, pipe in was.pipes {
      if pipe.mask().has(slot) {
        @pipes[i].is_freed_from(slot, pipe)
      } else {
        @pipes[i].is_untouched_since(pipe)
      }
    }
}

// Whether every task and pipe that depended on this guess has gone back to just before it did, and
// every other is as it was. The task that made the guess has been `corrected` by a new reply.
spec fn Kernel.is_back_before(self, slot: Slot, was: Kernel<P, W>, corrected: TaskId?) -> Bool {
  @has_objects_of(was)
    and (every i, task in was.tasks {
      new_phase: Phase? = if corrected?.index == i { @tasks[i].state.phase } else { none }
      if task.history.mask.has(slot) {
        @tasks[i].is_back_before(slot, task, new_phase)
      } else {
        new_phase is not none or @tasks[i].is_untouched_since(task)
      }
    })
    and every i, pipe in was.pipes {
      if pipe.mask().has(slot) {
        @pipes[i].is_back_before(slot, pipe)
      } else {
        @pipes[i].is_untouched_since(pipe)
      }
    }
}

// Whether nothing depends on a guess that has ended since, so that its slot is safe to use again.
spec fn Kernel.has_forgotten_ended_guesses(self, was: Kernel<P, W>) -> Bool {
  every slot in 0..slot_count {
    if was.guesses.open.has(slot) and not @guesses.open.has(slot) { @has_no_dependents(slot) }
  }
}

spec fn Kernel.has_no_dependents(self, slot: Slot) -> Bool {
  (every task in @tasks { not task.history.mask.has(slot) })
    and every pipe in @pipes { not pipe.mask().has(slot) }
}

spec fn Kernel.is_untouched_since(self, was: Kernel<P, W>) -> Bool {
  @has_objects_of(was)
    and (every i, task in was.tasks { @tasks[i].is_untouched_since(task) })
    and every i, pipe in was.pipes { @pipes[i].is_untouched_since(pipe) }
}

spec fn Kernel.has_objects_of(self, was: Kernel<P, W>) -> Bool {
  @tasks.size == was.tasks.size and @pipes.size == was.pipes.size
}

spec fn Kernel.has_told(self, contacts: [Contact], was: Kernel<P, W>) -> Bool {
  @outside.told == was.outside.told + contacts and @outbox.held == was.outbox.held
}

spec fn Kernel.has_held(self, item: Held, was: Kernel<P, W>) -> Bool {
  @outside.told == was.outside.told and @outbox.held == was.outbox.held + [item]
}

spec fn Kernel.is_silent_since(self, was: Kernel<P, W>) -> Bool {
  @outside.told == was.outside.told and @outbox.held == was.outbox.held
}

spec fn contacts_for(output: Output) -> [Contact] {
  match output {
    :line(line) => [:shown(line)]
    :question(_, file) => [:asked(file)]
    :list(_, _, files) => questions_about(files)
  }
}

spec fn questions_about(files: [Text]) -> [Contact] { files.map(file => Contact.asked(file)) }

spec fn Kernel.has_listed(self, id: TaskId, file: Str) -> Bool {
  @tasks.get(id.index) is some(task) and task.log().answer_for(file) is not none
}

spec fn Kernel.call_of(self, id: TaskId) -> Call? {
  if @tasks.get(id.index)?.state.phase is some(:calling(call)) { call } else { none }
}

// The position of the live task that this one is about to signal or kill.
spec fn Kernel.target_of_call(self, id: TaskId) -> Int? {
  if @call_of(id) is some(:signal(target, _) | :kill(target))
      and @tasks.get(target.index) is some(task)
      and task.state.is_alive() {
    target.index
  } else {
    none
  }
}

// The position of the child that this task is about to fork.
spec fn Kernel.child_of_call(self, id: TaskId) -> Int? {
  if @call_of(id) is some(:fork) { @unborn.last()?.index else @tasks.size } else { none }
}

spec fn Kernel.guesses_found_by(self, id: TaskId) -> Mask {
  call = @call_of(id) else return no_guesses
  found = match call {
    :read(pipe) | :try_read(pipe) => @pipes.get(pipe.index)?.guesses_behind_read()
    :write(pipe, _) => @pipes.get(pipe.index)?.guesses_behind_write()
    :close(pipe) => @pipes.get(pipe.index)?.guesses_behind_close()
    :signal(other, _) | :kill(other) | :join(other) => @tasks.get(other.index)?.history.mask
    else => none
  }

  found else no_guesses
}

spec fn Kernel.guesses_made_since(self, was: Kernel<P, W>) -> Mask {
  @guesses.open.minus(was.guesses.open)
}
