// What a task can ask of the kernel, and what it's told in return.

// The code and memory of a task.
//
// Its members can't use ports, so a task has no way to the outside except through its calls.
pub trait Program: Copy + Owned {
  // Takes the reply to the last call, or `:started`, and returns the next call.
  step(edit self, reply: Reply) -> Call uses nothing
}

// A length of simulated time.
pub type Span = Duration where it >= 0s

// A task's handle on the Machine that made it.
pub type TaskId is Equal { internal index: Size }

// Asks the server whether a file is still at the version that the caller has.
pub data Check { file: Text, version: Int }

pub type Call =
  | work(Span)    // Computes for that long.
  | check(Check)  // The reply is `:unchanged` or `:changed`.
  | print(Text)   // Shows a line to the outside.
  | submit(Text)  // Places an order, which can't be undone. The reply is `:receipt`.
  | exit(Int)

pub type Reply =
  | started
  | done
  | unchanged
  | changed(Int)  // The file's version on the server.
  | receipt(Int)
