// What a run says about itself.

import ./calls { TaskId }

pub type Outcome =
  | finished             // Every task ended.
  | stuck(List<TaskId>)  // These tasks are waiting for something that will never happen.
  | out_of_time

pub data Run {
  outcome: Outcome = :finished,
  elapsed: Duration = 0s,
  calls: Int = 0,

  // The time that tasks spent in `:work`.
  work_done: Duration = 0s,
}
