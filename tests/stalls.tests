// A task that's waiting on account of a guess goes on as soon as its reason has gone, even if no
// guess is settled then.

import runahead { Answer, Settings, World }
import ./helpers {
  Line, check, check_with, close, kill, new_machine, print, read_from, script, seen_outside, signal,
  submit, work, write,
}

// Leaves a task with a question that's held until 300 ms, so it can't change a pipe or a task.
fn after_held_question(lines: [Line]) -> List<Line> {
  [check("old slow"), check("old")].list() + lines
}

test "a kill or a signal goes ahead when its target ends" {
  var machine = new_machine()
  target = machine.spawn(script([work(50)]))
  call = each(kill(target), signal(target, 1))
  machine.spawn(script(after_held_question([call, work(400), print("done")])))
  expect seen_outside(machine).last() == "450 show done"
}

// The name of a file or an order is how many microseconds its answer takes.
data Stopwatch { shown_at: List<Duration> = [] }

Stopwatch is World {
  fn version_of(edit self, file: Str, _now: Duration) -> Answer { answer_after(file) }
  fn show(edit self, _line: Str, now: Duration) { @shown_at.push(now) }
  fn submit(edit self, order: Str, _now: Duration) -> Answer { answer_after(order) }
}

fn answer_after(micros: Str) -> Answer {
  Answer { value: 1, delay: (micros.to_int() else panic("names are numbers")) * 1us }
}

test "an unrelated task's guesses don't change when a killer's line comes" {
  var machine = new_machine(Settings { call_time: 2us }), world = Stopwatch {}
  trader = machine.spawn(script([submit("500")]))
  machine.spawn(script([
    check("1000"),
    check("100"),
    kill(trader),
    :call(:work(700us)),
    print("done"),
  ]))
  if each(false, true) {
    other = machine.add_predictor("other")
    machine.spawn(script([check_with(other, "300"), check_with(other, "300")]))
  }

  _ = machine.run(edit world)
  expect world.shown_at == [1206us]
}

test "a reader goes on when another takes the last message from a closed pipe" {
  var machine = new_machine()
  pipe = machine.add_pipe(1)
  machine.spawn(script([write(pipe, "a"), close(pipe), work(50), read_from(pipe)]))
  machine.spawn(script(after_held_question([read_from(pipe), work(400), :print_replies])))
  expect seen_outside(machine).last() == "450 show unchanged unchanged closed"
}

test "a check is guessed at as soon as its predictor is switched on again" {
  var machine = new_machine(Settings { tolerated_misses: 0 })
  poor = machine.add_predictor("poor")
  machine.spawn(script([check_with(poor, "new")]))

  // The last of these 16 hits arrives at 250 ms.
  for _ in 0..16 { machine.spawn(script([work(150), check_with(poor, "old")])) }
  machine.spawn(script([
    work(150),
    check("old slow"),
    check_with(poor, "old"),
    work(400),
    print("done"),
  ]))
  expect seen_outside(machine).last() == "650 show done"
}

test "a signal goes ahead as soon as its target has placed its order" {
  var machine = new_machine()
  target = machine.spawn(script([work(10), check("old"), submit("buy"), work(400)]))
  machine.spawn(script([
    check("old"),
    check("old slow"),
    signal(target, 1),
    work(400),
    print("done"),
  ]))
  expect seen_outside(machine).last() == "510 show done"
}

test "a signal goes ahead when its target is left waiting for a message, and not for a guess" {
  var machine = new_machine()
  pipe = machine.add_pipe(1)
  machine.spawn(script([write(pipe, "a"), work(50), read_from(pipe)]))
  target = machine.spawn(script(after_held_question([read_from(pipe)])))
  machine.spawn(script([work(10), check("old slow"), signal(target, 1), work(400), print("done")]))
  expect seen_outside(machine).last() == "450 show done"
}

test "a signal goes ahead when its target is left waiting for room, and not for a guess" {
  var machine = new_machine()
  pipe = machine.add_pipe(1)
  machine.spawn(script([work(50), write(pipe, "a")]))
  target = machine.spawn(script(after_held_question([write(pipe, "b")])))
  machine.spawn(script([work(10), check("old slow"), signal(target, 1), work(400), print("done")]))
  expect seen_outside(machine).last() == "450 show done"
}

test "two tasks that signal each other both wait until one of them is certain" {
  var machine = new_machine()
  first = machine.spawn(script([]))
  second = machine.spawn(script([work(10), check("old slow"), signal(first, 1)]))
  machine.set_program(first, script([
    check("old"),
    check("old"),
    work(5),
    signal(second, 2),
    work(400),
    print("done"),
  ]))
  expect seen_outside(machine).last() == "600 show done"
}

test "a reader stays in its queue while only one place is free, though it needs no more" {
  space = each(4, 5)
  var machine = new_machine(Settings { checkpoint_space: space })
  pipe = machine.add_pipe(1)
  machine.spawn(script([
    check("old"),
    :fork([read_from(pipe), work(400), print("done")]),
    work(10),
    write(pipe, "a"),
  ]))
  expect seen_outside(machine).last() == if space == 4 { "500 show done" } else { "410 show done" }
}
