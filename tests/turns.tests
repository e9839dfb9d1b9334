// Of several tasks that wait for the same thing, the one that has waited longest goes first. Any
// other order could leave a task waiting forever, and the audit doesn't check the joiners'.

import runahead { Settings }
import ./helpers {
  Line, check, close, join, kill, new_machine, print, read_from, report_of, script, seen_outside,
  signal, submit, work, write,
}

// Three tasks that start these lines 1 ms apart, in the opposite order to their handles.
fn rivals(lines: fn(Int) -> List<Line>) -> List<List<Line>> {
  [3, 2, 1].map(turn => [work(turn)].list() + lines(turn))
}

test "writers get room in the order that they came" {
  var machine = new_machine()
  pipe = machine.add_pipe(1)
  machine.spawn(
    script([write(pipe, "0"), work(10)].list() + List.filled(4, read_from(pipe)) + [:print_replies])
  )
  for lines in rivals(turn => [write(pipe, "{turn}")]) { machine.spawn(script(lines)) }
  expect seen_outside(machine) == ["10 show 0 1 2 3"]
}

test "joiners are told in the order that they came" {
  var machine = new_machine()
  target = machine.spawn(script([work(10)]))
  for lines in rivals(turn => [join(target), print("{turn}")]) { machine.spawn(script(lines)) }
  expect seen_outside(machine) == ["10 show 1", "10 show 2", "10 show 3"]
}

test "orders that wait for the same guess are placed in the order that they came" {
  var machine = new_machine()
  forks = rivals(turn => [submit("{turn}")]).map(lines => Line.fork(lines))
  machine.spawn(script([check("old")].list() + forks))
  expect seen_outside(machine) == ["0 ask old", "100 submit 1", "100 submit 2", "100 submit 3"]
}

test "signals that wait for the same target go ahead in the order that they came" {
  var machine = new_machine()
  target = machine.spawn(script([work(50)]))
  for lines in rivals(turn => [
    check("old"),
    check("old"),
    signal(target, 1),
    work(400),
    print("{turn}"),
  ]) {
    machine.spawn(script(lines))
  }

  expect seen_outside(machine).last_items(3) == ["450 show 1", "450 show 2", "450 show 3"]
}

test "orders keep their turns when another waiting task closes a pipe" {
  var machine = new_machine()
  pipe = machine.add_pipe(1)
  forks = [1, 3].map(turn => Line.fork([work(turn), submit("{turn}")]))
  machine.spawn(script([check("old slow")].list() + forks))
  machine.spawn(script([check("old"), check("old"), work(2), close(pipe)]))
  expect seen_outside(machine).last_items(2) == ["300 submit 1", "300 submit 3"]
}

test "a held reader has no place in the queue, and joins it when its question is sent" {
  var machine = new_machine()
  pipe = machine.add_pipe(1)
  machine.spawn(script([check("old"), check("old"), read_from(pipe), print("1")]))
  for turn in [2, 3] {
    machine.spawn(script([work(turn), read_from(pipe), print("{turn}")]))
  }

  machine.spawn(script([
    work(10),
    write(pipe, "a"),
    work(400),
    write(pipe, "b"),
    work(10),
    write(pipe, "c"),
  ]))
  expect seen_outside(machine).filter(line => line.contains("show"))
    == ["10 show 2", "410 show 3", "420 show 1"]
}

test "a held reader comes after the readers that came before its question was sent" {
  var machine = new_machine()
  pipe = machine.add_pipe(1)
  machine.spawn(script([check("old"), check("old"), read_from(pipe), print("held")]))
  for time in [50, 150] {
    machine.spawn(script([work(time), read_from(pipe), print("{time}")]))
  }

  machine.spawn(script(List.filled(3, 0).flat_map(_ => [work(300), write(pipe, "a")].list())))
  expect seen_outside(machine)[2..] == ["300 show 50", "600 show held", "900 show 150"]
}

test "a queued reader isn't passed by newcomers that need less space" {
  var machine = new_machine(Settings { checkpoint_space: each(3, 4, 5) })
  pipe = machine.add_pipe(1)
  round = [check("old"), :fork([write(pipe, "a")]), work(1), read_from(pipe), work(100)]
  machine.spawn(script([read_from(pipe), print("served")]))
  newcomer =
    machine.spawn(script(List.filled(50, 0).flat_map(_ => round.list()) + [write(pipe, "last")]))
  expect seen_outside(machine) == ["0 ask old", "100 show served"]

  report = report_of(machine)
  expect report.with_guesses.outcome == :stuck([newcomer])
  expect report.without_guesses.outcome == :stuck([newcomer])
}

test "a queued writer isn't passed by a newcomer that needs less space" {
  var machine = new_machine(Settings { checkpoint_space: each(2, 3, 4) })
  pipe = machine.add_pipe(1)
  machine.spawn(script([write(pipe, "first"), write(pipe, "queued")]))
  machine.spawn(script([work(1), check("old"), read_from(pipe), write(pipe, "newcomer")]))
  machine.spawn(script([work(200), read_from(pipe), read_from(pipe), :print_replies]))
  expect seen_outside(machine).last() == "200 show queued newcomer"
}

// These two are the tie that NOTES.md calls a race.
test "a signal that waits for its target's turn is passed by a later kill of its sender" {
  var machine = new_machine(Settings { checkpoint_space: 3 })
  pipe = machine.add_pipe(1)
  machine.spawn(script([work(1), read_from(pipe), close(pipe)]))
  target = machine.spawn(script([work(30), read_from(pipe), :print_replies]))
  sender = machine.spawn(script([check("slow"), work(10), signal(target, 1)]))
  machine.spawn(script([check("old"), write(pipe, "message"), work(20), kill(sender)]))
  expect seen_outside(machine)[2..] == ["100 show closed"]
}

test "a kill that waits for its target's turn is passed by a later kill of its sender" {
  var machine = new_machine(Settings { checkpoint_space: 3 })
  pipe = machine.add_pipe(1)
  machine.spawn(script([work(1), read_from(pipe), close(pipe)]))
  target = machine.spawn(script([work(30), read_from(pipe), :print_replies]))
  killer = machine.spawn(script([check("slow"), work(10), kill(target)]))
  machine.spawn(script([check("old"), write(pipe, "message"), work(20), kill(killer)]))
  expect seen_outside(machine)[2..] == ["100 show closed"]
}
