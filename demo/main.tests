fn log_of(seed: Int, settings: Settings, asks_ahead: Bool) -> List<Text> {
  var brokerage = Brokerage.new(seed)
  expect run_night(settings, asks_ahead, edit brokerage).with_guesses.outcome == :finished
  brokerage.log
}

test "the brokerage settles the right total, however the kernel is set" (
  seed: Int,
  checkpoint_space: u8,
  guesses_per_task: u8,
  questions_are_harmless: Bool,
  asks_ahead: Bool,
) {
  versions = Brokerage.new(seed).versions.values()
  settings = Settings { checkpoint_space, guesses_per_task, questions_are_harmless }
  expect log_of(seed, settings, asks_ahead) == [
    "{versions.count(version => version != 1)} price files had changed",
    "order: settle ${(1000 * versions.sum()).with_commas()}",
    "settled under receipt 7001",
  ]
}

test "jobs that ask ahead use every answer, and finish sooner" {
  var plain = Brokerage.new(2027), ahead = Brokerage.new(2027)
  run = run_night(Settings {}, true, edit ahead).with_guesses
  expect run.asked_ahead == ahead.versions.size and run.unused_answers == 0
  expect run.elapsed < run_night(Settings {}, false, edit plain).with_guesses.elapsed
}
