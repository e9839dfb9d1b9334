// A plain kernel, which has no clock and can't undo anything. It's told which task moves next, and
// says what has to happen. It uses none of the real kernel's code.

import runahead { Call, Ending, PipeId, Program, Reply, TaskId }
import ../chaos { Wanderer }

pub type Status = ready(Reply) | in_call(Call) | over(Ending)

pub data PlainTask {
  program: Wanderer,
  status: Status = :ready(:started),
  signals_received: Int = 0,
  pauses_ended: Int = 0,
}

pub data PlainPipe { capacity: Size, messages: List<Text> = [], is_closed: Bool = false }
pub data Plain { tasks: Map<TaskId, PlainTask>, pipes: Map<PipeId, PlainPipe> }

pub fn Plain.task(self, id: TaskId) -> edit PlainTask {
  @tasks.get(id) else panic("a task that doesn't exist was used")
}

pub fn Plain.pipe(self, id: PipeId) -> edit PlainPipe { @pipes.get(id) else panic("no such pipe") }

pub fn Plain.call_of(self, id: TaskId) -> Call? {
  if @task(id).status is :in_call(call) { call } else { none }
}

pub fn Plain.ending_of(self, id: TaskId) -> Ending? {
  if @task(id).status is :over(ending) { ending } else { none }
}

pub fn Plain.live_tasks(self) -> List<TaskId> { @tasks.keys().filter(id => @ending_of(id) is none) }

pub fn Plain.can_finish(self, id: TaskId) -> Bool {
  call = @call_of(id) else return false
  match call {
    :read(pipe) => @pipe(pipe).is_closed or @pipe(pipe).messages.size > 0
    :write(pipe, _) => @pipe(pipe).is_closed or @pipe(pipe).messages.size < @pipe(pipe).capacity
    :join(other) => @ending_of(other) is not none
    :pause => @task(id).signals_received > @task(id).pauses_ended
    else => true
  }
}

pub fn Plain.are_at_same_end(self, one: TaskId, other: TaskId) -> Bool {
  match (@call_of(one), @call_of(other)) {
    (some(:read(a) | :try_read(a)), some(:read(b) | :try_read(b))) => a == b
    (some(:write(a, _)), some(:write(b, _))) => a == b
    else => false
  }
}

// A try has nothing to do with a pipe's queue, unless there's a message for it to take.
pub fn Plain.may_queue(self, id: TaskId) -> Bool {
  match @call_of(id) {
    some(:read(_) | :write(_, _)) => true
    some(:try_read(pipe)) => not @pipe(pipe).messages.is_empty()
    else => false
  }
}

// Whether a read, a try or a write has any other reply to come than `:closed`.
pub fn Plain.needs_open_pipe(self, id: TaskId) -> Bool {
  match @call_of(id) {
    some(:read(pipe) | :try_read(pipe)) =>
      not @pipe(pipe).is_closed or not @pipe(pipe).messages.is_empty()
    some(:write(pipe, _)) => not @pipe(pipe).is_closed
    else => false
  }
}

pub fn Plain.step_would_panic(self, id: TaskId) -> Bool {
  @task(id).status is :ready(reply) and @task(id).program.panics_at_reply(reply)
}

pub fn Plain.handler_would_panic(self, sender: TaskId) -> Bool {
  @task(sender).status is :in_call(:signal(target, number))
    and @ending_of(target) is none
    and @task(target).program.panics_at_signal(number)
}

// Runs a task's program, which has to make this call.
pub fn Plain.step(edit self, id: TaskId, call: Call) {
  edit task = @task(id)
  :ready(reply) = task.status else panic("a task ran without a reply")
  expect task.program.step(reply) == call
  task.status = :in_call(call)
}

// Finishes a task's call, which has to have this reply. The caller checks those from the outside.
pub fn Plain.finish(edit self, id: TaskId, reply: Reply) {
  expect @can_finish(id)
  call = @call_of(id) else panic("can_finish found a call")
  @task(id).status = :ready(reply)
  match call {
    :check(_) | :submit(_) => {}
    :work(_) | :print(_) | :ask_ahead(_) => expect reply == :done
    :pause => {
      expect reply == :done
      @task(id).pauses_ended += 1
    }
    :write(pipe, text) => {
      expect reply == if @pipe(pipe).is_closed { :closed } else { :done }
      if reply == :done { @pipe(pipe).messages.push(text) }
    }
    :read(pipe) if @pipe(pipe).messages.is_empty() => expect reply == :closed
    :try_read(pipe) if @pipe(pipe).messages.is_empty() => expect reply
      == if @pipe(pipe).is_closed { :closed } else { :empty }
    :read(pipe) | :try_read(pipe) => expect reply == :message(@pipe(pipe).messages.remove(0))
    :close(pipe) => @pipe(pipe).is_closed = true
    :fork => {
      :parent_of(child) = reply else panic("a fork names its child")
      expect not @tasks.has(child)
      @tasks[child] = PlainTask { program: @task(id).program, status: :ready(:child_of(id)) }
    }
    :join(other) | :signal(other, _) | :kill(other) if @ending_of(other) is some(ending) => {
      expect reply == :ended(ending)
    }
    :join(_) => panic("can_finish found an ending")
    :signal(other, number) => {
      expect reply == :done
      edit target = @task(other)
      target.program.on_signal(number)
      target.signals_received += 1
    }
    :kill(other) => {
      expect reply == :done
      @task(other).status = :over(:killed)
    }
    :exit(code) => @task(id).status = :over(:exited(code))
  }
}
