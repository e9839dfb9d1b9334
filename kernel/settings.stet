import ./calls { Span }

pub data Settings {
  // What each call costs. It can't be zero, or a busy task would stop the clock.
  call_time: Duration = 1us,

  // Stops a run whose tasks might never end.
  time_limit: Span? = none,

  keeps_trace: Bool = false,
} where call_time > 0s
