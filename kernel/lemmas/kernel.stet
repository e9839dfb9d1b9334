// Terms and a lemma for the claims of the kernel's helpers, which are steps on the way to those in
// rules.stet.

part of kernel

// Whether a call that would go straight to the outside is free to.
spec fn Kernel.may_reach_outside(self, id: TaskId) -> Bool {
  require id.index < @tasks.size

  @mask_of(id).is_empty() or match @tasks[id.index].state.phase {
    :calling(:submit(_)) => false
    :calling(:check(check)) => @settings.questions_are_harmless
      or @has_listed(id, check.file)
      or check.predictor.index < @predictors.size and @can_guess(id, check)
    else => true
  }
}

// Whether a call that would run a signal's handler is free to, with nothing to catch a panic.
spec fn Kernel.may_run_handler(self, id: TaskId) -> Bool {
  if @call_of(id) is some(:signal(target, _)) and @tasks.get(target.index) is some(task) {
    not task.state.is_alive() or task.history.mask.is_empty()
  } else {
    true
  }
}

// Whether this is an ordinary read, of an open pipe that has no message.
spec fn Kernel.would_read_nothing(self, id: TaskId) -> Bool {
  @call_of(id) is some(:read(pipe)) and @pipes.get(pipe.index)?.blocks_readers() == true
}

// A call has two halves. First its guesses spread, and then it's carried out. Between them, they
// keep the rules for a whole call.
proof fn joins_halves_of_call<P: Program, W: World>(
  id: TaskId,
  was: Kernel<P, W>,
  ready: Kernel<P, W>,
  done: Kernel<P, W>,
) {
  require id.index < was.tasks.size,
    ready.has_spread_guesses(id, was),
    done.has_carried_out(id, ready)
  claim done.has_made_call(id, was)

  prove ready.call_of(id) == was.call_of(id)
  prove ready.target_of_call(id) == was.target_of_call(id)
  prove ready.child_of_call(id) == was.child_of_call(id)
  prove if was.target_of_call(id) is some(index) {
    ready.tasks[id.index].history.mask.covers(ready.tasks[index].history.mask)
  }

  prove if was.call_of(id) is some(:check(_) | :ask_ahead(_) | :print(_) | :submit(_)) {
    ready.tasks[id.index].history.mask == was.tasks[id.index].history.mask
  }

  prove done.has_guarded_output(id, was)
  prove done.has_passed_on_guesses(id, was)
  prove done.has_checkpointed_tasks(id, was)
  prove done.has_changed_only_involved(id, was)
  prove done.has_marked_pipes(id, was)
  prove done.has_answered_reader(id, was)
  prove done.has_counted_signals(id, was)
  prove done.has_tracked_answers(id, was)
}

// Whether this footprint has the guesses behind a task's call, and changes no task but its target.
spec fn Kernel.has_footprint(self, id: TaskId, footprint: Footprint) -> Bool {
  caller = @tasks.get(id.index) else return false
  target: Int? = if footprint.changes is some(:task(other)) { other.index } else { none }
  footprint.guesses == caller.history.mask.union(@guesses_found_by(id))
    and target == @target_of_call(id)
}

// The first half gives the call's guesses to its caller and its target, and does nothing else.
spec fn Kernel.has_spread_guesses(self, id: TaskId, was: Kernel<P, W>) -> Bool {
  caller = was.tasks.get(id.index) else return false
  guesses = caller.history.mask.union(was.guesses_found_by(id))
  @tasks.size == was.tasks.size
    and @is_silent_since(was)
    and identical(@pipes, was.pipes)
    and @unborn == was.unborn
    and @guesses.open == was.guesses.open
    and @settings.questions_are_harmless == was.settings.questions_are_harmless
    and (was.call_of(id) is not some(:check(_))
      or identical(@tasks[id.index].history, caller.history))
    and every i, task in was.tasks {
      if i == id.index or was.target_of_call(id) == i {
        @tasks[i].history.mask == task.history.mask.union(guesses)
          and @tasks[i].has_memory_of(task)
          and @tasks[i].is_checkpointed_since(task, false)
      } else {
        identical(@tasks[i], task)
      }
    }
}

// The second half keeps each rule in `has_made_call`, except that it has few guesses left to pass
// on.
spec fn Kernel.has_carried_out(self, id: TaskId, was: Kernel<P, W>) -> Bool {
  id.index < was.tasks.size <= @tasks.size
    and @has_guarded_output(id, was)
    and @has_kept_guesses(id, was)
    and @tasks[id.index].history.mask
      == was.tasks[id.index].history.mask.union(@guesses_made_since(was))
    and @has_checkpointed_tasks(id, was)
    and @has_changed_only_involved(id, was)
    and @has_marked_pipes(id, was)
    and @has_answered_reader(id, was)
    and @has_counted_signals(id, was)
    and @has_tracked_answers(id, was)
}

// Once guesses have spread to a call's tasks, only a new guess or a new child adds to them.
spec fn Kernel.has_kept_guesses(self, id: TaskId, was: Kernel<P, W>) -> Bool {
  caller = was.tasks.get(id.index) else return false
  every i, task in @tasks {
    if i == id.index {
      task.history.mask
        == if @guesses.open == was.guesses.open {
          caller.history.mask
        } else {
          caller.history.mask.union(@guesses_made_since(was))
        }
    } else if was.child_of_call(id) == i {
      task.history.mask.covers(caller.history.mask)
    } else {
      i < was.tasks.size and identical(task.history, was.tasks[i].history)
    }
  } and (was.call_of(id) is some(:check(_)) or @guesses.open == was.guesses.open)
}

// Whether this task has been given a reply or has ended, with the saved signals that it had.
spec fn Kernel.has_left_call(self, id: TaskId, was: Kernel<P, W>) -> Bool {
  id.index < @tasks.size == was.tasks.size
    and @tasks[id.index].state.phase is not :calling(_)
    and @tasks[id.index].state.saved_signals == was.tasks[id.index].state.saved_signals
}

// Each of these two names all that may have changed among the tasks.
spec fn Kernel.has_changed_only_state_of(self, id: TaskId, was: Kernel<P, W>) -> Bool {
  @has_changed_only_state_and_listings_of(id, was)
    and @tasks[id.index].has_log_of(was.tasks[id.index])
}

spec fn Kernel.has_changed_only_state_and_listings_of(self, id: TaskId, was: Kernel<P, W>) -> Bool {
  id.index < @tasks.size == was.tasks.size
    and identical(@tasks[id.index].history, was.tasks[id.index].history)
    and every i, task in was.tasks { i == id.index or @tasks[i].is_untouched_since(task) }
}

spec fn Kernel.has_pipes_of(self, was: Kernel<P, W>) -> Bool {
  @pipes.size == was.pipes.size
    and every i, pipe in was.pipes { @pipes[i].is_untouched_since(pipe) }
}

spec fn Kernel.depends_on(self, object: Object, slot: Slot) -> Bool {
  match object {
    :task(id) => id.index < @tasks.size and @tasks[id.index].history.mask.has(slot)
    :pipe(id) => id.index < @pipes.size and @pipes[id.index].mask().has(slot)
  }
}
