// How dependence on a guess spreads, and is then forgotten or undone.
//
// A call depends on the guesses behind whatever decides its outcome, and passes them to all that it
// changes. So when the calls that depend on a wrong guess are undone, the ones that are left still
// make a run that could have happened.

part of kernel

// What a call that isn't blocked would do to dependence.
type Footprint {
  guesses: Mask,              // All that the call depends on.
  changes: Object? = none,    // What it changes, apart from its caller.
  takes_space: Bool = false,  // Whether it needs a place, apart from one for its caller.
}

fn Kernel.footprint(self, id: TaskId) -> Footprint {
  claim result.guesses == @tasks[id.index].history.mask.union(@guesses_found_by(id))
  claim if @target_of_call(id) is some(index) {
    result.changes == :task(TaskId { index: Size(index) })
  }

  claim if result.changes is some(:task(other)) {
    @target_of_call(id) == other.index
      or @call_of(id) is some(:join(_)) and @tasks[other.index].state.is_alive()
  }

  own = @mask_of(id)
  match @tasks[id.index].state.call() {
    :read(pipe) | :try_read(pipe) => {
      guesses = own.union(@pipes[pipe.index].guesses_behind_read())
      if @pipes[pipe.index].size() == 0 { return Footprint { guesses } }
      takes_space = @pipes[pipe.index].read_needs_checkpoint(guesses)
      Footprint { guesses, changes: :pipe(pipe), takes_space }
    }
    :write(pipe, _) => @adding_to(pipe, own.union(@pipes[pipe.index].guesses_behind_write()))
    :close(pipe) => @adding_to(pipe, own.union(@pipes[pipe.index].guesses_behind_close()))
    :signal(other, _) | :kill(other) | :join(other) => {
      guesses = own.union(@mask_of(other))
      if not @tasks[other.index].state.is_alive() { return Footprint { guesses } }
      Footprint { guesses, changes: :task(other), takes_space: guesses != @mask_of(other) }
    }
    :print(_) | :fork => Footprint { guesses: own, takes_space: not own.is_empty() }
    :ask_ahead(files) => Footprint {
      guesses: own,
      takes_space: not files.is_empty() and not @question_awaits(id).is_empty(),
    }
    :work(_) | :check(_) | :submit(_) | :pause | :exit(_) => Footprint { guesses: own }
  }
}

fn Kernel.adding_to(self, pipe: PipeId, guesses: Mask) -> Footprint {
  if @pipes[pipe.index].is_closed() { return Footprint { guesses } }
  Footprint { guesses, changes: :pipe(pipe), takes_space: not guesses.is_empty() }
}

fn Kernel.mask_of(self, id: TaskId) -> Mask { @tasks[id.index].history.mask }

// A guess on a held list takes a place, as a held question does.
fn Kernel.space_in_use(self) -> Int {
  @space_in_objects + @outbox.held.size + @guesses.on_held_lists.size()
}

fn Kernel.has_space(self, needed: Int) -> Bool {
  @space_in_use() + needed <= @settings.checkpoint_space
}

fn Kernel.space_needed(self, id: TaskId, footprint: Footprint) -> Int {
  Int(footprint.guesses != @mask_of(id)) + Int(footprint.takes_space)
}

fn Kernel.note_space(edit self) {
  if not @has_space(0) {
    panic("a call waits until there's space for all that it saves")
  }

  @totals.peak_space = max(@totals.peak_space, @space_in_use())
}

// The guesses that an object depends on, and the space that it takes to be able to undo them.
type Stake { guesses: Mask, space: Int }

fn Kernel.stake_of(self, object: Object) -> Stake {
  match object {
    :task(id) => Stake { guesses: @mask_of(id), space: @tasks[id.index].history.size() }
    :pipe(id) => Stake { guesses: @pipes[id.index].mask(), space: @pipes[id.index].space_in_use() }
  }
}

// Counts the space that a change to an object has taken or freed.
fn Kernel.account_for(edit self, object: Object, before: Stake) {
  @space_in_objects += @stake_of(object).space - before.space
  @note_space()
}

// Passes a call's guesses to the tasks that it's about to change. A pipe gets them from the caller.
fn Kernel.spread(edit self, id: TaskId, footprint: Footprint) {
  claim @tasks.size == old @tasks.size
  claim if footprint.changes is none and (old self).mask_of(id).covers(footprint.guesses) {
    identical(@tasks[id.index].history, (old @tasks)[id.index].history)
  }

  claim every index, was in old @tasks {
    if index == id.index or footprint.changes == :task(TaskId { index }) {
      @tasks[index].history.mask == was.history.mask.union(footprint.guesses)
        and @tasks[index].has_memory_of(was)
        and @tasks[index].is_checkpointed_since(was, false)
    } else {
      identical(@tasks[index], was)
    }
  }

  var cost = @depend(id, footprint.guesses)
  if footprint.changes is some(:task(other)) { cost += @depend(other, footprint.guesses) }
  @tasks[id.index].state.busy_until += cost
}

// Makes a task depend on these guesses. Returns the time that it took to checkpoint the task, which
// is only needed if one of them is new to it.
fn Kernel.depend(edit self, id: TaskId, guesses: Mask) -> Duration {
  claim identical(@tasks, (old @tasks).with_item_at(id.index, @tasks[id.index]))
  claim @tasks[id.index].history.mask == (old @tasks)[id.index].history.mask.union(guesses)
  claim if (old @tasks)[id.index].history.mask.covers(guesses) { identical(@tasks, old @tasks) }
  claim @tasks[id.index].has_memory_of((old @tasks)[id.index])
  claim @tasks[id.index].is_checkpointed_since((old @tasks)[id.index], false)

  if @mask_of(id).covers(guesses) { return 0s }
  before = @stake_of(:task(id))
  @dependents.add(:task(id), guesses.minus(before.guesses))
  @tasks[id.index].depend(guesses, @now)
  @account_for(:task(id), before)
  @settings.checkpoint_time
}

// Frees a dependent from a guess that was right.
fn Kernel.release(edit self, object: Object, slot: Slot) {
  before = @stake_of(object)
  match object {
    :task(id) => {
      @tasks[id.index].history.confirm(slot)
      @retry_if_stalled(id)
      @note_if_finished(id)
    }
    :pipe(id) => @pipes[id.index].confirm(slot)
  }

  @account_for(object, before)
}

// Undoes what a wrong guess did to a dependent.
fn Kernel.restore(edit self, object: Object, slot: Slot) {
  claim @has_objects_of(old self)
  claim every index, was in old @tasks {
    if object == :task(TaskId { index }) {
      @tasks[index].is_back_before(slot, was, none)
    } else {
      @tasks[index].is_untouched_since(was)
    }
  }

  claim every index, was in old @pipes {
    if object == :pipe(PipeId { index }) {
      @pipes[index].is_back_before(slot, was)
    } else {
      @pipes[index].is_untouched_since(was)
    }
  }

  before = @stake_of(object)
  match object {
    :task(id) => @restore_task(id, slot)
    :pipe(id) => {
      @pipes[id.index].roll_back(slot)
      @announce_pipe(id)
      @totals.pipes_restored += 1
    }
  }

  @account_for(object, before)
}

fn Kernel.restore_task(edit self, id: TaskId, slot: Slot) {
  @unschedule(id)
  @totals.work_repeated += @tasks[id.index].roll_back(slot, @now, @settings.rollback_time)
  @totals.tasks_restored += 1
  @record(id, :rolled_back)
  if @tasks[id.index].state.is_alive() { @schedule(id) } else { @unborn.push(id) }
}
