// The server hears a held question or list later than its task asked it. The calls that follow it
// mustn't find an earlier world than its answer shows.

import runahead { PipeId, Settings }
import ./helpers {
  Line, Recorder, Script, ScriptMachine, ask_ahead, check, close, join, kill, new_machine, print,
  read_from, script, seen_outside, signal, submit, try_read, work, write,
}

// Each order but "unlock" puts "day" at version 2, and that one puts it back at 1.
fn log_of(machine: ScriptMachine) -> List<Text> {
  var books = Recorder { changed_by_orders: "day", order_delay: 5ms }
  expect machine.run(edit books).with_guesses.outcome == :finished
  books.log
}

fn lines_of(machine: ScriptMachine) -> List<Text> {
  log_of(machine).filter(entry => entry.contains("show"))
}

test "a ledger that's told that the day is unlocked finds the figure that was written first" {
  var machine = new_machine()
  pipe = machine.add_pipe(2)
  machine.spawn(script([submit("lock"), work(50), write(pipe, "figure"), submit("unlock")]))
  machine.spawn(script([check("rates"), check("day"), try_read(pipe), :submit_replies]))
  expect log_of(machine) == [
    "0 submit lock",
    "0 ask rates",
    "55 submit unlock",
    "100 ask day",
    "200 submit unchanged unchanged figure",
  ]
}

test "a try that finds nothing waits for a held question, and not for one that has been sent" {
  (files, line) =
    each((["rates", "day"].list(), "500 show empty"), (["rates"].list(), "400 show empty"))
  var machine = new_machine()
  pipe = machine.add_pipe(2)
  rest: List<Line> = [try_read(pipe), work(400), :print_latest_reply]
  machine.spawn(script(files.map(file => check(file)) + rest))
  machine.spawn(script([work(10), try_read(pipe), :print_replies]))
  expect lines_of(machine) == ["10 show empty", line]
}

test "a try that waits for a held question goes on as soon as it would find the pipe closed" {
  var machine = new_machine()
  pipe = machine.add_pipe(2)
  machine.spawn(script([
    check("rates"),
    check("day"),
    try_read(pipe),
    work(400),
    :print_latest_reply,
  ]))
  machine.spawn(
    script(
      each(
        [work(50), close(pipe)].list(),
        [work(10), write(pipe, "figure"), close(pipe), work(40), read_from(pipe)].list(),
      )
    )
  )
  expect lines_of(machine) == ["450 show closed"]
}

// The desk makes this call at 50 ms, and then signs off.
fn with_desk(
  call: fn(PipeId) -> Line,
  settings: Settings = Settings {},
) -> (ScriptMachine, PipeId) {
  var machine = new_machine(settings)
  pipe = machine.add_pipe(2)
  machine.spawn(script([work(50), call(pipe), submit("sign off")]))
  (machine, pipe)
}

// Leaves a task with a list that's held until 100 ms.
fn after_list(lines: [Line]) -> Script {
  script([check("rates"), ask_ahead(["day"])].list() + lines)
}

test "a ledger whose list shows the sign-off finds the figure that was written first" {
  (questions_are_harmless, line) = each(
    (false, "200 show unchanged figure changed:2"),
    (true, "100 show unchanged empty unchanged"),
  )
  var (machine, pipe) =
    with_desk(pipe => write(pipe, "figure"), Settings { questions_are_harmless })
  machine.spawn(after_list([try_read(pipe), check("day"), :print_replies]))
  expect lines_of(machine) == [line] and log_of(machine).has("50 submit sign off")
}

test "a ledger whose list shows the sign-off can't write to a pipe that was closed first" {
  var (machine, pipe) = with_desk(pipe => close(pipe))
  machine.spawn(after_list([write(pipe, "late"), check("day"), :print_replies]))
  expect lines_of(machine) == ["200 show unchanged closed changed:2"]
}

test "no write after a held list goes ahead until it's sent, even before a check of its file" {
  var machine = new_machine()
  pipe = machine.add_pipe(2)
  machine.spawn(script([
    check("old"),
    ask_ahead(["a"]),
    write(pipe, "1"),
    check("a"),
    write(pipe, "2"),
  ]))
  machine.spawn(script([read_from(pipe), work(110), print("1"), read_from(pipe), print("2")]))
  machine.spawn(script([work(50), read_from(pipe), work(150), print("other")]))
  expect seen_outside(machine)[..4] == ["0 ask old", "100 ask a", "210 show 1", "250 show other"]
}

test "a held list holds up a child" {
  var (machine, pipe) = with_desk(pipe => write(pipe, "figure"))
  machine.spawn(after_list([
    :fork([try_read(pipe), :print_latest_reply]),
    check("day"),
    :print_latest_reply,
  ]))
  expect lines_of(machine) == ["100 show figure", "200 show changed:2"]
}

test "a held list holds up a task that joins, signals or kills the one that made it" {
  var (machine, pipe) = with_desk(pipe => write(pipe, "figure"))
  ledger = machine.spawn(after_list([work(each(0, 20))]))
  call = each(join(ledger), signal(ledger, 1), kill(ledger))
  machine.spawn(script([work(10), call, try_read(pipe), :print_latest_reply]))
  expect lines_of(machine) == ["100 show figure"]
}

test "a list that has been sent holds up nothing, though a new guess has the bit that it awaited" {
  var machine = new_machine()
  pipe = machine.add_pipe(2)
  machine.spawn(after_list([
    work(110),
    check("rates"),
    try_read(pipe),
    work(400),
    :print_latest_reply,
  ]))
  expect lines_of(machine) == ["510 show empty"]
}

test "a held line holds up nothing, and so can come after another task's later order" {
  var (machine, pipe) = with_desk(pipe => write(pipe, "figure"))
  machine.spawn(script([check("rates"), print("closing"), try_read(pipe), :print_latest_reply]))
  expect log_of(machine)
    == ["0 ask rates", "50 submit sign off", "100 show closing", "100 show empty"]
}

test "a held close leaves the pipe open until its question is sent" {
  var machine = new_machine()
  pipe = machine.add_pipe(2)
  machine.spawn(script([check("rates"), check("day"), close(pipe)]))
  look: List<Line> = [try_read(pipe), :print_latest_reply]
  machine.spawn(script([work(50)].list() + look + [work(100)] + look))
  expect lines_of(machine) == ["50 show empty", "200 show closed"]
}

test "held writers let a later one pass, and then write in the order of their calls" {
  var machine = new_machine()
  pipe = machine.add_pipe(4)
  machine.spawn(after_list([
    :fork([work(20), write(pipe, "a")]),
    :fork([work(10), write(pipe, "b")]),
  ]))
  machine.spawn(script([work(50), write(pipe, "c")]))
  machine.spawn(script([work(150)].list() + List.filled(3, read_from(pipe)) + [:print_replies]))
  expect lines_of(machine) == ["150 show c b a"]
}
