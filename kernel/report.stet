// What a run says about itself.

import ./calls { Call, PredictorId, Reply, TaskId }
import ./predictor { Predictor }

// The same machine in the same world, run twice.
pub data Report { with_guesses: Run, without_guesses: Run }

// It's negative if guessing lost time, and none unless both runs finished.
pub fn Report.time_gained(self) -> Duration? {
  if @with_guesses.outcome != :finished or @without_guesses.outcome != :finished { return none }
  @without_guesses.elapsed - @with_guesses.elapsed
}

pub fn Report.work_repeated(self) -> Duration { @with_guesses.work_repeated }

pub Report is Shown {
  fn text(self) -> Text {
    run = @with_guesses
    gain = @time_gained().map(time => "{time}") else "unknown"
    var lines: List<Text> = [
      "without guesses: {@without_guesses.summary()}",
      "with guesses:    {run.summary()}",
      "time gained:     {gain}",
      "work repeated:   {run.work_repeated}, beside {run.work_done} that was kept",
      "guesses:         {run.guesses} made, {run.right_guesses} right, {run.wrong_guesses} wrong",
      "restored:        {run.tasks_restored.with_noun("task", "tasks")}, "
        + run.pipes_restored.with_noun("pipe", "pipes"),
    ]

    if run.asked_ahead > 0 {
      questions = run.asked_ahead.with_noun("question", "questions")
      lines.push("asked ahead:     {questions}, {run.unused_answers} unused")
    }

    for predictor in run.predictors {
      state = if predictor.is_on { "on" } else { "off" }
      answers = predictor.hits + predictor.misses
      lines.push(
        "predictor:       {predictor.name} is {state}, {predictor.hits} of {answers} unchanged"
      )
    }

    lines.join("\n")
  }
}

fn Run.summary(self) -> Text {
  match @outcome {
    :finished => "finished in {@elapsed}"
    :stuck(tasks) => "{tasks.size.with_noun("task", "tasks")} stuck after {@elapsed}"
    :out_of_time => "out of time after {@elapsed}"
  }
}

pub type Outcome =
  | finished             // Every task ended.
  | stuck(List<TaskId>)  // These tasks are waiting for something that will never happen.
  | out_of_time

pub data Run {
  outcome: Outcome = :finished,
  elapsed: Duration = 0s,
  calls: Int = 0,

  // The time that tasks spent in `:work`: what was kept, and what rollbacks threw away.
  work_done: Duration = 0s,
  work_repeated: Duration = 0s,

  // A guess that's neither right nor wrong was rolled back before its answer came.
  guesses: Int = 0,
  right_guesses: Int = 0,
  wrong_guesses: Int = 0,

  // The questions that the server heard from lists, and those that no check that was kept used up.
  asked_ahead: Int = 0,
  unused_answers: Int = 0,

  tasks_restored: Int = 0,
  pipes_restored: Int = 0,
  peak_space: Int = 0,  // The most of `Settings.checkpoint_space` that was in use at once.

  predictors: List<Predictor> = [],  // As they ended up, in the order that they were added.

  // All that happened inside the kernel, in order, if `Settings.keeps_trace` asked for it.
  trace: List<TraceEntry> = [],
}

pub data TraceEntry { at: Duration, task: TaskId, activity: Activity }

pub type Activity =
  | called(Call)
  | replied(Reply)  // The call took effect. The task sees the reply when it's next ready.
  | exited
  | guessed(Int)  // The number is the guess's bit, which is reused once it's settled.
  | confirmed(Int)
  | refuted(Int)
  | rolled_back
  | retried  // The task has been rolled back to the middle of a call, and makes it again.
  | switched_off(PredictorId)  // The task is the one whose answer tipped it.
  | switched_on(PredictorId)
