import runahead { Call, Settings }
import ./helpers {
  check, check_call, new_machine, print, run_of, script, seen_outside, submit, work,
}

const harmless = Settings { questions_are_harmless: true }

test "round trips overlap, but lines and orders still wait" {
  var machine = new_machine(harmless)
  machine.spawn(script([check("a"), check("b"), print("line"), submit("buy")]))
  expect seen_outside(machine) == ["0 ask a", "0 ask b", "100 show line", "100 submit buy"]
}

test "a question goes out ahead of a held line that was printed before it" {
  var machine = new_machine(harmless)
  machine.spawn(script([check("a"), print("publish b"), check("b")]))
  expect seen_outside(machine) == ["0 ask a", "0 ask b", "100 show publish b"]
}

test "a later guess that's confirmed first releases nothing" {
  var machine = new_machine(harmless)
  machine.spawn(script([check("new slow"), check("old"), :print_replies]))
  expect seen_outside(machine)
    == ["0 ask new slow", "0 ask old", "300 ask old", "400 show changed:2 unchanged"]
}

test "a later guess that's refuted first leaves the earlier one standing" {
  var machine = new_machine(harmless)
  machine.spawn(script([check("old slow"), check("new"), :print_replies]))
  expect seen_outside(machine)[2..] == ["300 show unchanged changed:2"]
}

test "the answer to a question that was undone is ignored, though its slot is in use again" {
  var machine = new_machine(harmless)
  machine.spawn(script([
    check("new"),
    :if_unchanged(check_call(machine.predictor, "new slow")),
    check("a slow"),
    check("b slow"),
  ]))
  run = run_of(machine)
  expect run.wrong_guesses == 1 and run.right_guesses == 2 and run.elapsed.ms() == 400
}

test "a task keeps no more than its share of guesses open" {
  var machine = new_machine(Settings { ..harmless, guesses_per_task: 2 })
  machine.spawn(script([check("a"), check("b"), check("c"), check("d")]))
  expect seen_outside(machine) == ["0 ask a", "0 ask b", "0 ask c", "100 ask d"]
  expect run_of(machine).guesses == 3 and run_of(machine).peak_space == 2
}

test "a run doesn't wait for the answer to a question that was undone" {
  var machine = new_machine(Settings { ..harmless, guesses_per_task: 1 })
  machine.spawn(script([check("new"), :if_unchanged(check_call(machine.predictor, "old slow"))]))
  expect seen_outside(machine) == ["0 ask new", "0 ask old slow"]
  expect run_of(machine).elapsed.ms() == 100
}

test "a predictor doesn't learn from a question that was undone, however busy its asker is" {
  var machine = new_machine(Settings { ..harmless, guesses_per_task: 1 })
  machine.spawn(script([
    check("new"),
    :if_unchanged(check_call(machine.predictor, "old slow")),
    work(each(0, 500)),
  ]))
  predictor = run_of(machine).predictors[0]
  expect predictor.misses == 1 and predictor.hits == 0
}

test "one task can have all 64 guesses open, and go back through them" {
  var machine = new_machine(Settings { ..harmless, guesses_per_task: 100 })
  machine.spawn(script([check("new slow")].list() + List.filled(70, check("old slow"))))
  run = run_of(machine)
  expect run.peak_space == 64 and run.guesses == 64 + 69 and run.right_guesses == 69
}
