// The terms in which the kernel's claims compare it with how it `was`.

part of kernel

// What a call sends out. The outside hears it at once if the caller depends on no guess. Otherwise
// it's held, and awaits all of the caller's guesses.
spec fn Kernel.has_guarded_output(self, id: TaskId, was: Kernel<P, W>) -> Bool {
  caller = was.tasks.get(id.index) else return false
  awaits = caller.history.mask
  match caller.state.phase {
    :calling(:print(line)) if awaits.is_empty() => @has_told(:shown(line), was)
    :calling(:print(line)) => @has_held(Held { awaits, output: :line(line) }, was)
    :calling(:submit(order)) => awaits.is_empty() and @has_told(:submitted(order), was)
    :calling(:check(check)) if awaits.is_empty() or was.settings.questions_are_harmless =>
      @has_told(:asked(check.file), was)
    :calling(:check(check)) => was.open_guesses.first_free() is some(slot)
      and @has_held(Held { awaits, output: :question(slot, check.file) }, was)
    else => @is_silent_since(was)
  }
}

spec fn Kernel.has_told(self, contact: Contact, was: Kernel<P, W>) -> Bool {
  @outside.told == was.outside.told + [contact] and @outbox.held == was.outbox.held
}

spec fn Kernel.has_held(self, item: Held, was: Kernel<P, W>) -> Bool {
  @outside.told == was.outside.told and @outbox.held == was.outbox.held + [item]
}

spec fn Kernel.is_silent_since(self, was: Kernel<P, W>) -> Bool {
  @outside.told == was.outside.told and @outbox.held == was.outbox.held
}

// What a right guess does. It lets out just the output that awaited no other guess, oldest first.
spec fn Kernel.has_confirmed(self, slot: Slot, was: Kernel<P, W>) -> Bool {
  @outside.told == was.outside.told + was.outbox.released_by(slot).map(contact_for)
    and @outbox.held == was.outbox.still_held_after(slot)
    and @open_guesses == was.open_guesses.without(slot)
    and @is_freed_from(slot, was)
}

// What a wrong guess does. It lets nothing out, and drops the output that awaits any guess that
// ends with it, so the next guess in that slot can't release it.
spec fn Kernel.has_refuted(
  self,
  slot: Slot,
  owner: TaskId,
  version: Int,
  was: Kernel<P, W>,
) -> Bool {
  @outside.told == was.outside.told
    and @outbox.held
      == was.outbox.kept_despite(was.open_guesses.minus(@open_guesses).union(Mask.only(slot)))
    and @is_back_before(slot, was, owner)
    and @tasks.get(owner.index)?.state.phase == :resuming(:changed(version))
    and @has_forgotten_ended_guesses(was)
}

spec fn Kernel.has_objects_of(self, was: Kernel<P, W>) -> Bool {
  @tasks.size == was.tasks.size and @pipes.size == was.pipes.size
}

spec fn Kernel.depends_on(self, object: Object, slot: Slot) -> Bool {
  match object {
    :task(id) => id.index < @tasks.size and @tasks[id.index].history.mask.has(slot)
    :pipe(id) => id.index < @pipes.size and @pipes[id.index].mask().has(slot)
  }
}

spec fn Kernel.has_no_dependents(self, slot: Slot) -> Bool {
  (every task in @tasks { not task.history.mask.has(slot) })
    and every pipe in @pipes { not pipe.mask().has(slot) }
}

spec fn Kernel.is_untouched_since(self, was: Kernel<P, W>) -> Bool {
  @has_objects_of(was)
    and (every i, task in was.tasks { @tasks[i].is_untouched_since(task) })
    and every i, pipe in was.pipes { @pipes[i].is_untouched_since(pipe) }
}

// Whether no task or pipe has changed, except that none depends on this guess any more.
spec fn Kernel.is_freed_from(self, slot: Slot, was: Kernel<P, W>) -> Bool {
  @has_objects_of(was)
    and (every i, task in was.tasks {
      if task.history.mask.has(slot) {
        @tasks[i].is_freed_from(slot, task)
      } else {
        @tasks[i].is_untouched_since(task)
      }
    })
    and every i, pipe in was.pipes {
      if pipe.mask().has(slot) {
        @pipes[i].is_freed_from(slot, pipe)
      } else {
        @pipes[i].is_untouched_since(pipe)
      }
    }
}

// Whether every task and pipe that depended on this guess has gone back to just before it did, and
// every other is as it was. The task that made the guess has been `corrected` by a new reply.
spec fn Kernel.is_back_before(self, slot: Slot, was: Kernel<P, W>, corrected: TaskId?) -> Bool {
  @has_objects_of(was)
    and (every i, task in was.tasks {
      new_phase: Phase? = if corrected?.index == i { @tasks[i].state.phase } else { none }
      if task.history.mask.has(slot) {
        @tasks[i].is_back_before(slot, task, new_phase)
      } else {
        new_phase is not none or @tasks[i].is_untouched_since(task)
      }
    })
    and every i, pipe in was.pipes {
      if pipe.mask().has(slot) {
        @pipes[i].is_back_before(slot, pipe)
      } else {
        @pipes[i].is_untouched_since(pipe)
      }
    }
}

// Whether nothing depends on a guess that has ended since, so that its slot is safe to use again.
spec fn Kernel.has_forgotten_ended_guesses(self, was: Kernel<P, W>) -> Bool {
  every slot in 0..slot_count {
    if was.open_guesses.has(slot) and not @open_guesses.has(slot) { @has_no_dependents(slot) }
  }
}

// Whether a call that would go straight to the outside is free to.
spec fn Kernel.may_reach_outside(self, id: TaskId) -> Bool {
  require id.index < @tasks.size

  @mask_of(id).is_empty() or match @tasks[id.index].state.phase {
    :calling(:submit(_)) => false
    :calling(:check(check)) => @settings.questions_are_harmless
      or check.predictor.index < @predictors.size and @can_guess(id, check)
    else => true
  }
}

spec fn contact_for(output: Output) -> Contact {
  match output {
    :line(line) => :shown(line)
    :question(_, file) => :asked(file)
  }
}
