# runahead

A simulated kernel that lets tasks run ahead of a slow answer. When a task asks a remote server
whether a file has changed, the kernel checkpoints it, says "no" at once, and sends the question.
Dependence on that guess spreads through pipes, signals and forks as a 64-bit mask, and output is
held until it's confirmed. A wrong guess rolls back whatever depended on it. Predictors that keep
missing are switched off, and each run reports the time gained and the work repeated.

## Using it
Add the package with `stet add DIR local/runahead`, and grant it `may use tasks`, which it needs to
catch a panic. A task is a `Program`, which turns each reply into its next call. The outside is a
`World`. Both are plain values, and all time is simulated.

```stet
import local/runahead {
  Answer, Call, Check, Machine, PredictorId, Program, Reply, World,
}

type Job { prices: PredictorId, version: Int = 1, is_priced: Bool = false }

Job is Program {
  fn step(edit self, reply: Reply) -> Call {
    if reply is :changed(version) { @version = version }
    match reply {
      :started => :check(Check { predictor: @prices, file: "prices.csv", version: @version })
      :unchanged | :changed(_) => :work(20ms)
      _ if @is_priced => :exit(0)
      else => {
        @is_priced = true
        :print("priced with version {@version}")
      }
    }
  }
}

type Office { version: Int, log: List<Text> = [] }

Office is World {
  fn version_of(edit self, _file: Str, _now: Duration) -> Answer {
    Answer { value: @version, delay: 30ms }
  }

  fn show(edit self, line: Str, now: Duration) { @log.push("{now}: {line}") }
  fn submit(edit self, _order: Str, _now: Duration) -> Answer { Answer { value: 1, delay: 5ms } }
}

fn main() {
  var machine = Machine<Job>.new()
  machine.spawn(Job { prices: machine.add_predictor("prices") })
  for version in [1, 2] {
    var office = Office { version }
    report = machine.run(edit office)
    Console.print(office.log.join("\n"))
    Console.print("{report}\n")
  }
}
```

With version 1 the guess is right, and the line appears at 30 ms in place of 50. With version 2 the
20 ms of work is done again, and "priced with version 1" is never seen. demo/main.stet is a larger
program, with forks, signals and a pipe: `stet build demo/main.stet -o tmp/demo && tmp/demo`.

| Call | Reply | If the task depends on a guess |
|-|-|-|
| `:work(time)` | `:done` | It goes ahead |
| `:check(Check { … })` | `:unchanged` or `:changed(version)` | It's guessed at too, and the question is held |
| `:ask_ahead(files)` | `:done` | The list is held |
| `:print(line)` | `:done` | The line is held |
| `:submit(order)` | `:receipt(number)` | It can't be undone, so the task waits |
| `:write(pipe, text)`, `:close(pipe)` | `:done`, or `:closed` for a write | Whoever finds it depends on the guess |
| `:read(pipe)` | `:message(text)` or `:closed` | So do later readers, and writers that need the room |
| `:try_read(pipe)` | `:message(text)`, `:closed`, or else `:empty` | As for a read, unless it takes no message |
| `:fork` | `:parent_of(child)` or `:child_of(parent)` | So does the child |
| `:signal(task, number)`, `:kill(task)` | `:done`, or `:ended(how)` | Sender and target take on each other's guesses |
| `:pause`, `:join(task)` | `:done` for each signal, even an earlier one; `:ended(how)` | It goes ahead |
| `:exit(code)` | | Whoever joins it depends on the guess |

A held question or list holds up the calls that follow it, including a child's. Until it's sent, none
of them changes a pipe or another task, or finds a pipe `:empty`. So the replies that a run keeps could
all have come from a run without guesses, with some timing. **A held line holds up no call,** which has
two consequences:
- A line can appear after another task's later order.
- A line mustn't affect the server's answers, whatever the settings.

**A watchdog can't time out a slow check.** A kill takes on its target's guesses. So whatever a watchdog
prints or orders after the kill waits for the very answer that it gave up on, and never appears if that
answer never comes.

A handle for a task, a pipe or a predictor belongs to the machine that made it. Using it with another
is the caller's mistake, and isn't detected: it's taken for whatever has the same number there, and
panics if there's none.

`Machine.new` takes `Settings` (kernel/settings.stet), which has the checkpoint space, the costs, a
time limit and a trace. With held questions, guessing hides the work between round trips. If it does
no harm to ask the server something needlessly, `questions_are_harmless: true` overlaps the round
trips too, and lets a question pass a held line. The demo's night takes 9.1 s without guesses, 6.2 s
with them, and 3.3 s that way. Guessing can also lose time, and then `report.time_gained()` is
negative.

### Trying a pipe
A task that serves several pipes can look at each and move on. `:try_read(pipe)` takes the oldest
message as a read does, but if the pipe is open and has none, the reply is `:empty`. The task then has
no claim on the next message. An ordinary read never gets that reply.

```stet
match reply {
  :message(figure) => :print(figure)
  :empty => :work(10ms)
  :started | :done => :try_read(@next_desk())
  …
}
```

**Put some work between tries.** A task that keeps trying is busy, and is never reported as stuck. With
no work it makes a call every microsecond, which is slow to simulate. If the message never comes, only
a `time_limit` ends the run.

A try never waits for a message to be written, but guesses affect it as they do a read. If the pipe was
emptied on a guess, `:empty` depends on that guess, since the message may come back. And a try can
wait for a guess to be settled: when space is short, or while a question or a list before it is
held, even if it would find nothing. It then finds the pipe as it is by then.

### Asking ahead
A job that's mostly asking gains little from guesses, since held questions go out one round trip
after another. If it knows its files, it can list them first:

```stet
match reply {
  :started => :ask_ahead(["bonds.csv", "equities.csv", "currencies.csv"])
  :done => :check(Check { predictor: @prices, file: "bonds.csv", version: @version })
  …
}
```

The server is asked about them all at once, and the task doesn't wait. Its next check of each file
sends no question, and uses up that answer. It gets the true reply if the answer has arrived, and is
otherwise guessed at as usual. A further check of the file asks afresh.

**An answer is the file's version when the server was asked, however old it gets.** A check may say
`:unchanged` of a file that has changed since it was listed. If that matters, list the file again
nearer the time, which replaces the unused answer.

The run without guesses asks ahead too, so the time gained is still what guessing gained. The demo's
night takes 3.15 s that way without guesses, and 3.12 s with them. A `Run` has `asked_ahead`, the
questions that the server heard from lists, and `unused_answers`, those that no kept check used up.

Checks, checkpoints and rollbacks don't get slower with a list's length, and 100,000 files are listed
and checked in about 0.2 s (test/long_lists.stet). Taking a list back costs about what making it did.
If your program keeps a long list of its own, put that in a `Frozen`, or each checkpoint will copy it.

### Panics, long steps and speed
A step or a signal's handler that panics on a guess is taken back, and waits to be tried again. That
has these costs, besides the grant:
- Each step or signal on a guess runs in `tasks.isolated`, and copies its task twice. That's about
  0.3 us for a small task, and more for a large one, so keep large data that seldom changes in a
  `Frozen`. Steps and signals that depend on no guess pay nothing.
- The runtime's own note of a caught panic may still reach standard error. A test in which one is
  caught has to call `sim.allow_panics`.

A step or a handler on a guess that uses more than **about a second of real processor time** is taken
back in the same way, so an endless loop that a wrong guess caused doesn't hang the run. One that
depends on no guess has no limit. **Reaching the limit makes the simulated timing depend on the
computer's speed,** since a step that's stopped on a slow computer may run ahead on a fast one. Keep
handlers short: one that always reaches the limit waits until its sender and its target are both
certain, and a target that keeps checking files may never be.

On one core the simulator makes about 13 million calls a second if nothing is guessed at. If nearly
everything is, it makes about 3.5 million with 8 busy tasks, and 2 million with 10,000
(test/large_runs.stet). Tasks and output that wait for a slow answer don't slow the rest
(test/crowds.stet), even at a pipe that the rest are using (tests/held_crowds.tests). The exception is
tasks that wait for space, which are all tried again whenever a guess is settled. If there are
thousands of those, give them more space.

### Memory
A task that has ended for good gives up its checkpoints and its listed answers. **It still keeps its
place in the table of tasks until the run is over,** so that it can be joined. That's about 260 bytes,
plus the size of your `Program` type itself, such as its arrays, but not what its lists and texts own.
A million small children take about 270 MB, whether or not they ran on guesses (test/ended_tasks.stet).

## What's proved
These are proved of one call or one answer at a time, for any `Program` and `World`. What's only tested
is listed after them. Most of the claims are in kernel/rules.stet.

**Output (rule 1 in NOTES.md)**
- An order is placed only by a task that depends on no guess.
- A line, a question or a list goes out at once only if its task depends on no guess. With
  `questions_are_harmless`, questions and lists needn't wait for that.
- Any other that the kernel accepts is held until all of its task's guesses have proved right, and then
  goes out once, oldest first. If one of those guesses is wrong or undone, it's dropped.
- While tasks are running, the kernel has no other way to the `World`.

**Dependence and rollback (rules 2 and 3)**
- A caller comes to depend on the guess that it's given, and on the guesses behind the message, the
  close or the task that it finds.
- It passes all of its guesses to whatever it changes: a message, a pipe's reading or closing, a child,
  or the target of a signal or a kill. It changes no other task or pipe.
- A write to an open pipe takes on a reader's guess exactly when there would be no room without the
  reads that were made on that guess.
- For each guess that a task depends on, it has a checkpoint of its memory from just before. That stays
  the same as other guesses come and go.
- A wrong guess puts every task that depends on it back to that checkpoint, with just the guesses that
  came before, and gives the task that made it the real answer. It changes no other task.
- In each pipe, a wrong guess undoes the first read that depended on it and every later read. It takes
  out just the messages that depended on it, and undoes a close that did.
- A right guess changes no task or pipe, apart from their dependence on it.
- A pipe gives out its messages in order, once each unless the read is undone. It never holds more
  than its capacity, even after a rollback.

**Predictors (rule 6)**
- A predictor is off if more of its last 16 answers were misses than it tolerates, and on if at most
  half that many were. A hit never switches it off, and a miss never switches it on.

**Signals (rule 8)**
- A signal to a live task ends its pause, or else is saved. Any other pause that ends uses up one saved
  signal. A child starts with none, and no other call or step changes how many a task has.
- A checkpoint has that count, so a wrong guess takes back both the saving and the using.

**Panics (rule 9)**
- A step is taken back only if its task depends on a guess, and then it has changed nothing in the task.
- A signal that has to wait, as when its handler panics, changes no task or pipe, and tells the world
  nothing.

**Queues (rule 10)**
- A new read or write waits if there's a queue at its end of the pipe. So does a try that finds a
  message.

**Asking ahead (rules 11 and 12)**
- When a list is sent, the server hears each of its files once, in order. A check of a file that has
  an unused answer tells the world nothing.
- A list gives its task a new answer for each of its files, and a check of one uses that up. No other
  call changes which answers a task has, and nor does a right guess.
- A file's unused answer is always from a listing of that file which hasn't been taken back.
- A wrong guess gives each file the answer that it had at the checkpoint, if any. The check that was
  guessed at has still used its own.

**Reads and tries (rules 13 and 14)**
- Each takes the pipe's oldest message, and that's its reply. If there's none, the reply is `:closed`
  or, if the pipe is open, `:empty`. An ordinary read never gets `:empty`.
- One that finds no message changes nothing in the pipe, and depends on every guess whose rollback
  could put a message back.
- A try has to wait only if its task or the pipe depends on a guess, or if it finds both a message and
  a queue of readers.

**Where the proofs stop.** They say nothing of a panic that ends the run, or of time, work, or who's in
which queue. These are only tested:
- That a step or a handler on a guess runs on a copy, that its panic is caught, that it's stopped if it
  takes too long, and when it's tried again.
- That a task which waits for a pipe joins the back of its queue, that only the one at the front is let
  out, and that a new call is never mistaken for that one. A try also leaves when the pipe is empty.
- That a pipe with a message has a queue of readers only while space is short.
- That between calls and answers, the kernel only runs a task's program, or frees what it kept once it
  has ended for good.
- That a whole run is one that could have happened without guesses (rule 15), and that a held question
  or list holds up the calls that follow it.
- That a guess is judged right or wrong by the answer to its own question, and by the version that its
  own check gave.
- That calls other than reads and tries get the right reply, that a child starts as a copy of its
  parent, that a signal runs its target's handler once, and that a kill ends its target.
- That what the server says about a listed file is kept as that listing's answer, and that a child
  starts with no answers.
- That a call other than a try waits only when it has to, and that a waiting task ever goes on. So rule
  14 isn't proved of a try once it has begun to wait.
- That a read or a try takes on no more of a pipe's guesses than it needs, and that a child or a target
  gains no guesses but its caller's.
- That the world hears nothing of the run without guesses, or anything before or after a run.
- That each answer is scored when it should be, and that a predictor that's off isn't used.
- The counts in a report.

The proofs know what the world has been told from a record that the three one-line calls in
kernel/outside.stet keep, and take that record to be right.

## What's checked at run time
The kernel panics if it would use more than its checkpoint space, or if a task or a pipe still depends
on a guess that was undone along with a wrong one. The claim that a freed bit is safe to use again
rests on that second check. It also panics if a rollback needs a listed answer that it has freed, and
the claim that a wrong guess restores the answers rests on that.

## What's tested
Nearly all of the rules in NOTES.md are tested on thousands of random runs, some of which have a
time limit, a crowd of tasks, or programs that ask ahead, try pipes or panic on wrong guesses.
tests/audit.tests follows each one on a plain kernel that has no masks or checkpoints, and replays it
from the start after each wrong guess. The two have to agree on:
- every call and reply, who's rolled back, the space in use, and what the outside sees and when;
- the moment at which each task goes on, and that each wait has one of the reasons in NOTES.md;
- that tasks which wait only on account of guesses go on in the order of their calls, apart from the
  ties of a waiting signal and a waiting kill, which NOTES.md calls races;
- that no read or write passes a task that was in its pipe's queue when it came, and nor does a try
  that takes a message;
- when a guess is made, and when a predictor is switched off or on;
- which listed answer each check uses, when it's scored, and how many go unused;
- the work that's kept and repeated, and the time gained. The run without guesses is audited too.

The audit takes its rules from NOTES.md, so rule 15 has a test that doesn't. tests/orderings.tests makes
small runs in a world where orders change files, and searches for an order of each one's calls that
gives the same replies without guesses.

The order of joiners, panics on guesses that prove right, endless and long steps, and that a queued try
leaves before a writer refills its pipe are tested on worked examples. What a message costs beside a held
crowd, and what an ended task keeps, are measured on random scenes.
