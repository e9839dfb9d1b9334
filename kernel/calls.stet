// What a task can ask of the kernel, and what it's told in return.

// The code and memory of a task.
//
// Its members can't use ports, so a task has no way to the outside except through its calls.
pub trait Program: Copy + Owned {
  // Takes the reply to the last call, or `:started`, and returns the next call.
  step(edit self, reply: Reply) -> Call uses nothing
}

// A length of simulated time.
pub type Span = Duration where it >= 0s

// Handles work only with the Machine that they came from.
pub type TaskId is Equal { internal index: Size }
pub type PipeId is Equal { internal index: Size }

// Asks the server whether a file is still at the version that the caller has.
pub data Check { file: Text, version: Int }

pub type Call =
  | work(Span)  // Computes for that long.
  | check(Check)  // The reply is `:unchanged` or `:changed`.
  | print(Text)  // Shows a line to the outside.
  | submit(Text)  // Places an order, which can't be undone. The reply is `:receipt`.
  | write(PipeId, Text)  // Waits for room. The reply is `:done`, or `:closed`.
  | read(PipeId)  // Waits for a `:message`. The reply is `:closed` once there can be no more.
  | close(PipeId)
  | exit(Int)

pub type Reply =
  | started
  | done
  | unchanged
  | changed(Int)  // The file's version on the server.
  | receipt(Int)
  | message(Text)
  | closed
