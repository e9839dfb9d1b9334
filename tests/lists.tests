// The rules of asking ahead that its ticket's cases don't reach.

import runahead { Settings }
import ./helpers {
  ask_ahead, check, check_with, new_machine, print, read_from, run_of, script, seen_outside, work,
  write,
}

test "a repeated name is asked about where it first comes, and the trace shows the whole call" {
  var machine = new_machine(Settings { keeps_trace: true })
  machine.spawn(script([ask_ahead(["b", "a", "b", "c", "a"])]))
  expect seen_outside(machine) == ["0 ask b", "0 ask a", "0 ask c"]
  expect run_of(machine).trace[..2].map(entry => entry.activity)
    == [:called(:ask_ahead(["b", "a", "b", "c", "a"])), :replied(:done)]
}

test "a held list keeps its order among held lines, and is sent though its task has ended" {
  var machine = new_machine()
  machine.spawn(script([check("old"), print("before"), ask_ahead(["a", "b"]), print("after")]))
  expect seen_outside(machine)
    == ["0 ask old", "100 show before", "100 ask a", "100 ask b", "100 show after"]
  expect run_of(machine).peak_space == 4 and run_of(machine).elapsed == 100ms
}

test "a list waits for a place only if it would be held" {
  (size, questions_are_harmless) = (each(0, 1), each(false, true))
  var machine = new_machine(Settings { checkpoint_space: 1, questions_are_harmless })
  machine.spawn(script([check("old"), ask_ahead(List.filled(size, "a")), work(150), print("end")]))
  is_held = size > 0 and not questions_are_harmless
  expect seen_outside(machine).last() == if is_held { "250 show end" } else { "150 show end" }
}

test "a wrong guess takes back a list, and the answer that it replaced is there again" {
  var machine = new_machine(Settings { questions_are_harmless: each(false, true) })
  machine.spawn(script([
    ask_ahead(["a"]),
    check("new"),
    :if_unchanged(:ask_ahead(["a", "b"])),
    work(150),
    check("a"),
    print("a"),
    check("b"),
    print("b"),
  ]))

  expect seen_outside(machine).last_items(3) == ["250 show a", "250 ask b", "350 show b"]
}

test "a check that can't be guessed at waits for its answer, and not for its task's guesses" {
  var machine = new_machine(Settings { guesses_per_task: 1 })
  machine.spawn(script([ask_ahead(["a"]), check("slow"), check("a"), work(250), print("end")]))
  expect seen_outside(machine) == ["0 ask a", "0 ask slow", "350 show end"]
}

test "a check of a file in a held list that can't be guessed at waits for the list too" {
  var machine = new_machine(Settings { checkpoint_space: 2 })
  machine.spawn(script([check("old"), ask_ahead(["a"]), check("a"), work(150), print("end")]))

  // There's space for the guess once the list is sent.
  expect seen_outside(machine) == ["0 ask old", "100 ask a", "250 show end"]
}

test "a guess about a file takes a place for its question only while its list is held" {
  var machine = new_machine()
  machine.spawn(script([ask_ahead(["a", "b"]), check("a"), check("b")]))
  expect run_of(machine).peak_space == 2

  machine = new_machine()
  machine.spawn(script([check("old"), ask_ahead(["a", "b"]), check("a"), check("b")]))
  expect run_of(machine).peak_space == 6
}

test "no write after a held list goes ahead until it's sent, even before a check of its file" {
  var machine = new_machine()
  pipe = machine.add_pipe(2)
  machine.spawn(script([
    check("old"),
    ask_ahead(["a"]),
    write(pipe, "1"),
    check("a"),
    write(pipe, "2"),
  ]))
  machine.spawn(script([read_from(pipe), work(110), print("1"), read_from(pipe), print("2")]))
  machine.spawn(script([work(50), read_from(pipe), work(150), print("other")]))
  expect seen_outside(machine)[..4] == ["0 ask old", "100 ask a", "210 show 1", "250 show other"]
}

test "answers that are due together settle guesses in the order asked, and not the order checked" {
  var machine = new_machine()
  machine.spawn(script([ask_ahead(["a", "new"]), check("new"), check("a")]))
  run = run_of(machine)
  expect run.right_guesses == 1 and run.wrong_guesses == 1 and run.predictors[0].hits == 1
}

test "an answer is scored by the check that it answers, and not by one that was undone first" {
  var machine = new_machine(Settings { guesses_per_task: each(1, 16) })
  other = machine.add_predictor("other")
  machine.spawn(script([
    ask_ahead(["slow"]),
    check("new"),
    :if_changed([check_with(other, "slow")]),
    check("slow"),
  ]))

  expect run_of(machine).predictors.map(predictor => predictor.hits) == [0, 1]
}
