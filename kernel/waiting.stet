// When a call has to wait, and when it's tried again.

part of kernel

// Carries out a task's call, or else has the task wait for what's in the way.
fn Kernel.attempt(edit self, id: TaskId) {
  if @blocker(@tasks[id.index].state.call()) is some(wait) { return @start_waiting(id, wait) }
  @carry_out(id)
}

fn Kernel.blocker(self, call: Call) -> Wait? {
  match call {
    :read(pipe) if @pipes[pipe.index].blocks_readers() => :for_message(pipe)
    :write(pipe, _) if @pipes[pipe.index].blocks_writers() => :for_room(pipe)
    else => none
  }
}

fn Kernel.start_waiting(edit self, id: TaskId, wait: Wait) {
  match wait {
    :for_message(pipe) => @pipes[pipe.index].readers.push_back(id)
    :for_room(pipe) => @pipes[pipe.index].writers.push_back(id)
  }
}

// Finishes the calls that the current event has unblocked. A pipe's waiters are served one at a
// time, so a message costs the same however many tasks are waiting for it.
fn Kernel.retry_waiters(edit self) {
  while @changed_pipes.last() is some(pipe) {
    if @pipes[pipe.index].next_unblocked() is some(id) {
      @attempt(id)
    } else {
      @changed_pipes.pop()
    }
  }
}
