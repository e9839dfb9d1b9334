// What each call does.

part of kernel

fn Kernel.carry_out(edit self, id: TaskId) {
  edit state = @tasks[id.index].state
  state.ready_at = @now + @settings.call_time
  match take state.take_call() {
    :work(span) => {
      @tasks[id.index].state.work_left = span
      @reply(id, :done, span)
    }
    :check(check) => {
      answer = @world.version_of(check.file, @now)
      @reply(id, reply_to(check, answer.value), answer.delay)
    }
    :print(line) => {
      @world.show(line, @now)
      @reply(id, :done)
    }
    :submit(order) => {
      answer = @world.submit(order, @now)
      @reply(id, :receipt(answer.value), answer.delay)
    }
    :write(pipe, message) => {
      was_open = @pipes[pipe.index].write(message)
      @finish_pipe_call(id, pipe, if was_open { :done } else { :closed })
    }
    :read(pipe) => {
      reply: Reply = if @pipes[pipe.index].read() is some(text) { :message(text) } else { :closed }
      @finish_pipe_call(id, pipe, reply)
    }
    :close(pipe) => {
      @pipes[pipe.index].close()
      @finish_pipe_call(id, pipe, :done)
    }
    :exit(_) => @tasks[id.index].state.end()
  }
}

fn Kernel.finish_pipe_call(edit self, id: TaskId, pipe: PipeId, take reply: Reply) {
  @changed_pipes.push(pipe)
  @reply(id, reply)
}

// Finishes a task's call. The task sees the reply after the call's own cost and `delay`.
fn Kernel.reply(edit self, id: TaskId, take reply: Reply, delay: Duration = 0s) {
  edit state = @tasks[id.index].state
  state.phase = :resuming(reply)
  state.ready_at += delay
  @schedule(id)
}

fn reply_to(check: Check, version: Int) -> Reply {
  if version == check.version { :unchanged } else { :changed(version) }
}
