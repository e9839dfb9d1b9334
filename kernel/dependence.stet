// How dependence on a guess spreads, and is then forgotten or undone.
//
// A call depends on the guesses of all that it touches, and passes them to all that it changes. So
// the calls that depend on a guess are the latest ones made on each object, and restoring those
// objects undoes those calls and no others.

part of kernel

type Object = task(TaskId) | pipe(PipeId)

// What a call that isn't blocked would do to dependence.
type Footprint {
  guesses: Mask,                    // All that the call depends on.
  changes: Object? = none,          // What it changes, apart from its caller.
  needs_extra_space: Bool = false,  // For a line that's held, or a child's first checkpoint.
}

fn Kernel.footprint(self, id: TaskId) -> Footprint {
  own = @mask_of(id)
  match @tasks[id.index].state.call() {
    :read(pipe) => @touching(own, :pipe(pipe), is_changed: @pipes[pipe.index].size() > 0)
    :write(pipe, _) | :close(pipe) => {
      @touching(own, :pipe(pipe), is_changed: not @pipes[pipe.index].is_closed())
    }
    :signal(other, _) | :kill(other) | :join(other) => {
      @touching(own, :task(other), is_changed: @tasks[other.index].state.is_alive())
    }
    :print(_) | :fork => Footprint { guesses: own, needs_extra_space: not own.is_empty() }
    :work(_) | :check(_) | :submit(_) | :pause | :exit(_) => Footprint { guesses: own }
  }
}

fn Kernel.touching(self, own: Mask, other: Object, is_changed: Bool) -> Footprint {
  Footprint {
    guesses: own.union(@object_mask(other)),
    changes: if is_changed { other } else { none },
  }
}

fn Kernel.mask_of(self, id: TaskId) -> Mask { @tasks[id.index].history.mask }

fn Kernel.object_mask(self, object: Object) -> Mask {
  match object {
    :task(id) => @mask_of(id)
    :pipe(id) => @pipes[id.index].mask()
  }
}

fn Kernel.checkpoints_of(self, object: Object) -> Size {
  match object {
    :task(id) => @tasks[id.index].history.size()
    :pipe(id) => @pipes[id.index].checkpoint_count()
  }
}

fn Kernel.space_in_use(self) -> Int { @checkpoint_count + @outbox.held.size }

fn Kernel.has_space(self, needed: Int) -> Bool {
  @space_in_use() + needed <= @settings.checkpoint_space
}

fn Kernel.note_space(edit self) {
  if not @has_space(0) {
    panic("a call waits until there's space for all that it saves")
  }

  @totals.peak_space = max(@totals.peak_space, @space_in_use())
}

fn Kernel.space_needed(self, id: TaskId, footprint: Footprint) -> Int {
  other_gains =
    footprint.changes is some(other) and not @object_mask(other).covers(footprint.guesses)
  Int(not @mask_of(id).covers(footprint.guesses))
    + Int(other_gains)
    + Int(footprint.needs_extra_space)
}

// Passes a call's guesses to what it's about to change. The caller pays for the checkpoints.
fn Kernel.spread(edit self, id: TaskId, footprint: Footprint) {
  var taken = Int(@depend(:task(id), footprint.guesses))
  if footprint.changes is some(other) { taken += Int(@depend(other, footprint.guesses)) }
  @tasks[id.index].state.ready_at += @settings.checkpoint_time * taken
}

// Makes an object depend on these guesses. If any is new to it, takes a checkpoint and returns
// true.
fn Kernel.depend(edit self, object: Object, guesses: Mask) -> ignorable Bool {
  var gained = guesses.minus(@object_mask(object))
  if gained.is_empty() { return false }
  match object {
    :task(id) => @tasks[id.index].depend(guesses, @now)
    :pipe(id) => @pipes[id.index].depend(guesses)
  }

  while gained.first() is some(slot) {
    @dependents[slot].push(object)
    gained = gained.without(slot)
  }

  @checkpoint_count += 1
  @note_space()
  true
}

// Frees a dependent from a guess that was right.
fn Kernel.release(edit self, object: Object, slot: Slot) {
  @checkpoint_count -= @checkpoints_of(object)
  match object {
    :task(id) => @tasks[id.index].history.confirm(slot)
    :pipe(id) => @pipes[id.index].confirm(slot)
  }

  @checkpoint_count += @checkpoints_of(object)
}

// Puts a dependent back as it was before a guess that was wrong.
fn Kernel.restore(edit self, object: Object, slot: Slot) {
  @checkpoint_count -= @checkpoints_of(object)
  match object {
    :task(id) => @restore_task(id, slot)
    :pipe(id) => {
      @pipes[id.index].roll_back(slot)
      @changed_pipes.push(id)
      @totals.pipes_restored += 1
    }
  }

  @checkpoint_count += @checkpoints_of(object)
}

fn Kernel.restore_task(edit self, id: TaskId, slot: Slot) {
  @unschedule(id)
  @totals.work_repeated += @tasks[id.index].roll_back(slot, @now, @settings.rollback_time)
  @totals.tasks_restored += 1
  @record(id, :rolled_back)
  if @tasks[id.index].state.is_alive() { @schedule(id) } else { @unborn.push(id) }
}
