import ./calls { Span }
import ./predictor { Tolerance }

pub data Settings {
  // How many things the kernel can keep undoable at once. A checkpoint takes one place, and so does
  // each held line, question or list, and each write or close that depends on a guess.
  checkpoint_space: Size = 1024,

  // How many of its own guesses a task may have open. With 0, the kernel never guesses.
  guesses_per_task: Size = 16,

  // Set this only if it does no harm to ask the server something that a task wouldn't really have
  // asked. Questions and lists then go out at once, even if they depend on a guess, so their round
  // trips overlap. They also pass any held lines.
  questions_are_harmless: Bool = false,

  // A predictor is switched off when more than this many of its last 16 answers were "changed", and
  // on again when at most half as many were.
  tolerated_misses: Tolerance = 4,

  // What each call costs. It can't be zero, or a busy task would stop the clock.
  call_time: Duration = 1us,
  checkpoint_time: Span = 20us,
  rollback_time: Span = 50us,

  // Stops a run whose tasks might never end.
  time_limit: Span? = none,

  keeps_trace: Bool = false,
} where call_time > 0s
