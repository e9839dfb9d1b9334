# runahead

A simulated kernel that lets tasks run ahead of a slow answer. When a task asks a remote server
whether a file has changed, the kernel checkpoints it, says "no" at once, and sends the question.
Dependence on that guess spreads through pipes, signals and forks as a 64-bit mask, and output is
held until it's confirmed. A wrong guess rolls back whatever depended on it. Predictors that keep
missing are switched off, and each run reports the time gained and the work repeated.

## Using it
Add the package with `stet add DIR local/runahead`. A task is a `Program`, which turns each reply
into its next call. The outside is a `World`. Both are plain values, and all time is simulated.

```stet
import local/runahead {
  Answer, Call, Check, Machine, PredictorId, Program, Reply, World,
}

type Job { prices: PredictorId, version: Int = 1, is_priced: Bool = false }

Job is Program {
  fn step(edit self, reply: Reply) -> Call {
    if reply is :changed(version) { @version = version }
    match reply {
      :started => :check(Check { predictor: @prices, file: "prices.csv", version: @version })
      :unchanged | :changed(_) => :work(20ms)
      _ if @is_priced => :exit(0)
      else => {
        @is_priced = true
        :print("priced with version {@version}")
      }
    }
  }
}

type Office { version: Int, log: List<Text> = [] }

Office is World {
  fn version_of(edit self, _file: Str, _now: Duration) -> Answer {
    Answer { value: @version, delay: 30ms }
  }

  fn show(edit self, line: Str, now: Duration) { @log.push("{now}: {line}") }
  fn submit(edit self, _order: Str, _now: Duration) -> Answer { Answer { value: 1, delay: 5ms } }
}

fn main() {
  var machine = Machine<Job>.new()
  machine.spawn(Job { prices: machine.add_predictor("prices") })
  for version in [1, 2] {
    var office = Office { version }
    report = machine.run(edit office)
    Console.print(office.log.join("\n"))
    Console.print("{report}\n")
  }
}
```

With version 1 the guess is right, and the line appears at 30 ms in place of 50. With version 2 the
20 ms of work is done again, and "priced with version 1" is never seen. demo/main.stet is a larger
program, with forks, signals and a pipe: `stet build demo/main.stet -o tmp/demo && tmp/demo`.

| Call | Reply | If the task depends on a guess |
|-|-|-|
| `:work(time)` | `:done` | It goes ahead |
| `:check(Check { … })` | `:unchanged` or `:changed(version)` | It's guessed at too, and the question is held |
| `:print(line)` | `:done` | The line is held |
| `:submit(order)` | `:receipt(number)` | It can't be undone, so the task waits |
| `:write(pipe, text)`, `:close(pipe)` | `:done`, or `:closed` for a write | Whoever finds it depends on the guess |
| `:read(pipe)` | `:message(text)` or `:closed` | So do later readers, and writers that need the room |
| `:fork` | `:parent_of(child)` or `:child_of(parent)` | So does the child |
| `:signal(task, number)`, `:kill(task)` | `:done`, or `:ended(how)` | Sender and target take on each other's guesses |
| `:pause`, `:join(task)` | `:done` after a signal, `:ended(how)` | It goes ahead |
| `:exit(code)` | | Whoever joins it depends on the guess |

`Machine.new` takes `Settings` (kernel/settings.stet), which has the checkpoint space, the costs, a
time limit and a trace. With held questions, guessing hides the work between round trips. If it does
no harm to ask the server something needlessly, `questions_are_harmless: true` overlaps the round
trips too. The demo's night takes 9.1 s without guesses, 6.2 s with them, and 3.3 s that way.
Guessing can also lose time, and then `report.time_gained()` is negative.

On one core the simulator makes about 14 million calls a second with 8 busy tasks, and 6 million with
10,000 (test/large_runs.stet).

## What's proved
- The world hears a task's line, order or question at once only if the task depends on no guess (or,
  for a question, if `questions_are_harmless` is set). Whatever is held awaits all of its task's
  guesses, and the world hears it when the last of them proves right. If one is wrong or undone, it's
  dropped. The kernel has no other way to the world.
- A call gives its caller the guesses behind what it finds, and passes the caller's on to the message,
  task or child that it changes. A task that gains a guess is checkpointed as it was before the call.
- A wrong guess puts every task and pipe that depends on it back to its checkpoint, and changes no
  other. A right guess changes none, apart from their dependence on it.

The rest are about the kernel's parts. That the kernel uses them rightly is only tested.
- Combining two masks, or taking guesses out of one, affects just the guesses that it should.
- The outbox lets output go exactly when the last of the guesses that it was given is confirmed,
  oldest first. A wrong guess drops the output that awaited it, and no other.
- Each guess that a task or a pipe's reading depends on has one checkpoint. A rollback returns exactly
  the state that was saved for it, whichever other guesses were added, confirmed or rolled back in
  between, and leaves just the guesses that came before it.
- A pipe gives out its messages once each and in order, and never holds more than its capacity, even
  after a rollback. A wrong guess takes out just the messages that were written on it, puts back
  those that were read since the reading came to depend on it, and undoes a close that was made on
  it. A right guess changes no message.
- A predictor is off if more of its last 16 answers were misses than it tolerates, and on if at most
  half that many were. A hit never switches it off, and a miss never switches it on.

## What's tested
The rules in NOTES.md are tested as a whole on thousands of random runs. tests/audit.tests follows
each one on a plain kernel that has no masks or checkpoints, and replays it from the start after each
wrong guess. The two have to agree on every call and reply, on who's rolled back, on the space in use,
and on what the outside sees and when. Time gained and work repeated are tested on worked examples.

At run time, the kernel also checks that no order is placed on a guess, that it never uses more than
its checkpoint space, and that nothing still depends on a guess when it's undone.
