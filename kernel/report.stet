// What a run says about itself.

pub type Outcome =
  | finished  // Every task ended.
  | out_of_time

pub data Run {
  outcome: Outcome = :finished,
  elapsed: Duration = 0s,
  calls: Int = 0,

  // The time that tasks spent in `:work`.
  work_done: Duration = 0s,
}
