// What a task can ask of the kernel, and what it's told in return.

// The code and memory of a task. A checkpoint is a copy of it.
//
// Its members can't use ports, so a task has no way to the outside except through its calls. A
// guess may give a reply that reality wouldn't, so a panic on one is taken back, and tried again
// later. So is a member that uses more than about a second of real processor time on one. Any other
// panic ends the run.
pub trait Program: Copy + Owned {
  // Takes the reply to the last call, or `:started`, and returns the next call.
  step(edit self, reply: Reply) -> Call uses nothing

  // Handles a signal as soon as it's sent. The call that the task is in carries on afterward.
  on_signal(edit self, number: Int) uses nothing {}
}

// A length of simulated time.
pub type Span = Duration where it >= 0s

// Handles work only with the Machine that they came from. Their numbers are hidden, since a fork
// that was undone would otherwise show in the number that the next child gets.
pub type TaskId is Equal { internal index: Size }
pub type PipeId is Equal { internal index: Size }
pub type PredictorId is Equal { internal index: Size }

// Asks the server whether a file is still at the version that the caller has. The kernel guesses
// that it is, for as long as the predictor's guesses are good.
pub data Check { predictor: PredictorId, file: Text, version: Int }

pub type Call =
  | work(Span)  // Computes for that long.
  | check(Check)  // The reply is `:unchanged` or `:changed`.
  | ask_ahead(List<Text>)  // Asks about these files now, for the task's next check of each.
  | print(Text)  // Shows a line to the outside.
  | submit(Text)  // Places an order, which can't be undone. The reply is `:receipt`.
  | write(PipeId, Text)  // Waits for room. The reply is `:done`, or `:closed`.
  | read(PipeId)  // Waits for a `:message`. The reply is `:closed` once there can be no more.
  | try_read(PipeId)  // The same, except that it's `:empty` if there's no message yet.
  | close(PipeId)
  | fork  // Copies the task. The caller's reply is `:parent_of`, and the copy's is `:child_of`.
  | join(TaskId)  // Waits for a task to end. The reply is `:ended`.
  | signal(TaskId, Int)  // The reply is `:done`, or `:ended` if the task already has.
  | pause  // Waits for a signal, unless one came earlier and hasn't yet ended a pause.
  | kill(TaskId)  // The reply is the same as a signal's.
  | exit(Int)

pub type Ending = exited(Int) | killed

pub type Reply =
  | started
  | done
  | unchanged
  | changed(Int)  // The file's version on the server.
  | receipt(Int)
  | message(Text)
  | closed
  | empty  // Only a `:try_read` gets this.
  | parent_of(TaskId)
  | child_of(TaskId)
  | ended(Ending)
