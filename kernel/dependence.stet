// How dependence on a guess is recorded, and then forgotten or undone.

part of kernel

fn Kernel.mask_of(self, id: TaskId) -> Mask { @tasks[id.index].history.mask }

fn Kernel.space_in_use(self) -> Int { @checkpoint_count + @outbox.held.size }

fn Kernel.has_space(self, needed: Int) -> Bool {
  @space_in_use() + needed <= @settings.checkpoint_space
}

fn Kernel.note_space(edit self) {
  if not @has_space(0) {
    panic("a call waits until there's space for all that it saves")
  }

  @totals.peak_space = max(@totals.peak_space, @space_in_use())
}

// Checkpoints a task, and makes it depend on guesses that are new to it.
fn Kernel.depend(edit self, id: TaskId, guesses: Mask) {
  var gained = guesses.minus(@mask_of(id))
  edit task = @tasks[id.index]
  task.state.count_work(@now)
  task.history.depend(guesses, task.state)
  while gained.first() is some(slot) {
    @dependents[slot].push(id)
    gained = gained.without(slot)
  }

  @checkpoint_count += 1
  @note_space()
}

// Frees a dependent from a guess that was right.
fn Kernel.release(edit self, id: TaskId, slot: Slot) {
  edit history = @tasks[id.index].history
  @checkpoint_count -= history.size()
  history.confirm(slot)
  @checkpoint_count += history.size()
}

// Puts a dependent back as it was before a guess that was wrong.
fn Kernel.restore(edit self, id: TaskId, slot: Slot) {
  @unschedule(id)
  edit task = @tasks[id.index]
  @checkpoint_count -= task.history.size()
  @totals.work_repeated += task.roll_back(slot, @now, @settings.rollback_time)
  @checkpoint_count += task.history.size()
  @totals.tasks_restored += 1
  @record(id, :rolled_back)
  @schedule(id)
}
