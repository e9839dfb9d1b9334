// What a run says about itself.

import ./calls { Call, Reply, TaskId }

pub type Outcome =
  | finished             // Every task ended.
  | stuck(List<TaskId>)  // These tasks are waiting for something that will never happen.
  | out_of_time

pub data Run {
  outcome: Outcome = :finished,
  elapsed: Duration = 0s,
  calls: Int = 0,

  // The time that tasks spent in `:work`.
  work_done: Duration = 0s,

  // All that happened inside the kernel, in order, if `Settings.keeps_trace` asked for it.
  trace: List<TraceEntry> = [],
}

pub data TraceEntry { at: Duration, task: TaskId, activity: Activity }

pub type Activity =
  | called(Call)
  | replied(Reply)  // The call took effect. The task sees the reply when it's next ready.
  | exited
