import runahead { Run, Settings }
import ./helpers { Line, check, check_with, new_machine, run_of, script, work }

// Each check has been answered before the next is made.
fn checks(file: Str, count: Size) -> List<Line> {
  List.filled(count, file).flat_map(name => [check(name), work(200)].list())
}

fn run_lines(lines: [Line], settings: Settings = Settings {}) -> Run {
  var machine = new_machine(settings)
  machine.spawn(script(lines))
  run_of(machine)
}

test "a predictor is switched off by its fifth miss" {
  expect run_lines(checks("new", 4)).predictors[0].is_on

  run = run_lines(checks("new", 30))
  expect run.guesses == 5 and run.wrong_guesses == 5
  expect not run.predictors[0].is_on and run.predictors[0].times_switched_off == 1
  expect run.predictors[0].misses == 30 and run.predictors[0].hits == 0
}

test "misses that are far apart don't add up" {
  run = run_lines(List.filled(10, 0).flat_map(_ => checks("new", 1) + checks("old", 3)))
  expect run.guesses == 40 and run.predictors[0].times_switched_off == 0
}

test "a predictor comes back when only two of its last 16 answers were misses" {
  expect not run_lines(checks("new", 5) + checks("old", 13)).predictors[0].is_on

  run = run_lines(checks("new", 5) + checks("old", 20))
  expect run.predictors[0].is_on and run.right_guesses == 6
}

test "the tolerance can be anything from none to all" {
  expect run_lines(checks("new", 30), Settings { tolerated_misses: 0 }).guesses == 1
  expect run_lines(checks("new", 30), Settings { tolerated_misses: 16 }).guesses == 30
}

test "a poor predictor doesn't take a good one with it" {
  var machine = new_machine()
  steady = machine.add_predictor("steady")
  machine.spawn(script(checks("new", 10) + [check_with(steady, "old")]))
  run = run_of(machine)
  expect run.predictors.map(predictor => predictor.is_on) == [false, true]
  expect run.predictors[1].name == "steady" and run.right_guesses == 1
}

test "a predictor doesn't learn from an answer before it arrives" {
  var machine = new_machine(Settings { tolerated_misses: 0, checkpoint_space: 1 })
  machine.spawn(script([check("old"), work(110), check("old")]))
  machine.spawn(script([check("new slow")]))
  expect run_of(machine).right_guesses == 2
}
