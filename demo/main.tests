fn log_of(seed: Int, settings: Settings) -> List<Text> {
  var brokerage = Brokerage.new(seed)
  expect run_night(settings, edit brokerage).with_guesses.outcome == :finished
  brokerage.log
}

test "the brokerage settles the right total, however the kernel is set" (
  seed: Int,
  checkpoint_space: u8,
  guesses_per_task: u8,
  questions_are_harmless: Bool,
) {
  versions = Brokerage.new(seed).versions.values()
  expect log_of(seed, Settings { checkpoint_space, guesses_per_task, questions_are_harmless }) == [
    "{versions.count(version => version != 1)} price files had changed",
    "order: settle ${(1000 * versions.sum()).with_commas()}",
    "settled under receipt 7001",
  ]
}
