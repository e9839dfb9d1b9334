# runahead

This Stet package simulates a kernel that lets tasks run ahead of a slow answer. Use it to find out
how much time a set of jobs would gain if they didn't wait each time that they ask a remote server
whether a file has changed.

When a task asks, the kernel saves a checkpoint of it, guesses that the file is unchanged, and lets it
go on while the question travels. Any task that's then affected, through a pipe, a signal or a fork,
depends on that guess too. Their output is held until the guess proves right. If it proves wrong, they
are all rolled back. Guessing is switched off for a kind of file that keeps changing, and each run
reports the time gained and the work repeated.

Read [Limits](#limits) before you rely on a run.

## Running your first job
Make a program, and add this package to it. Here the package is in the folder `runahead`.

```sh
stet new night tool empty
cd night
stet add ../runahead local/runahead
```

The package has to be allowed to use tasks, so that it can catch a panic. In your package.stet, put
that grant below the line that `stet add` wrote:

```text
package local/runahead sha384:…
  may use tasks
```

You write each task as a `Program`, which turns a reply into its next call, and everything outside
as a `World`. Both are plain values, and all time is simulated. This job checks a file, works for
20 ms and prints a line. Save it as src/main.stet.

```stet
import local/runahead {
  Answer, Call, Check, Machine, PredictorId, Program, Reply, World,
}

type Job { prices: PredictorId, version: Int = 1, is_priced: Bool = false }

Job is Program {
  fn step(edit self, reply: Reply) -> Call {
    if reply is :changed(version) { @version = version }
    match reply {
      :started => :check(Check { predictor: @prices, file: "prices.csv", version: @version })
      :unchanged | :changed(_) => :work(20ms)
      _ if @is_priced => :exit(0)
      else => {
        @is_priced = true
        :print("priced with version {@version}")
      }
    }
  }
}

type Office { version: Int, log: List<Text> = [] }

Office is World {
  fn version_of(edit self, _file: Str, _now: Duration) -> Answer {
    Answer { value: @version, delay: 30ms }
  }

  fn show(edit self, line: Str, now: Duration) { @log.push("{now}: {line}") }
  fn submit(edit self, _order: Str, _now: Duration) -> Answer { Answer { value: 1, delay: 5ms } }
}

fn main() {
  var machine = Machine<Job>.new()
  machine.spawn(Job { prices: machine.add_predictor("prices") })
  for version in [1, 2] {
    var office = Office { version }
    report = machine.run(edit office)
    Console.print(office.log.join("\n"))
    Console.print("{report}\n")
  }
}
```

`stet run` then prints this:

```text
30ms: priced with version 1
without guesses: finished in 50.003ms
with guesses:    finished in 30ms
time gained:     20.003ms
work repeated:   0s, beside 20ms that was kept
guesses:         1 made, 1 right, 0 wrong
restored:        0 tasks, 0 pipes
predictor:       prices is on, 1 of 1 unchanged

50.051ms: priced with version 2
without guesses: finished in 50.003ms
with guesses:    finished in 50.052ms
time gained:     -0.049ms
work repeated:   20ms, beside 20ms that was kept
guesses:         1 made, 0 right, 1 wrong
restored:        1 task, 0 pipes
predictor:       prices is on, 0 of 1 unchanged
```

In the first run the guess is right, so the line appears at 30 ms in place of 50. In the second it's
wrong, so the work is done again, "priced with version 1" is never seen, and a little time is lost.
The time gained is measured against another run without guesses, in a copy of the world.

demo/main.stet is a larger program, with forks, signals and a pipe. To run it from this package's
folder, use `stet build demo/main.stet -o tmp/demo && tmp/demo`.

## What a task can do
| Call | Reply | If the task depends on a guess |
|-|-|-|
| `:work(time)` | `:done` | It goes ahead |
| `:check(Check { … })` | `:unchanged` or `:changed(version)` | It's guessed at too, and the question is held |
| `:ask_ahead(files)` | `:done` | The list is held |
| `:print(line)` | `:done` | The line is held |
| `:submit(order)` | `:receipt(number)` | It can't be undone, so the task waits |
| `:write(pipe, text)`, `:close(pipe)` | `:done`, or `:closed` for a write | Whoever finds it depends on the guess |
| `:read(pipe)` | `:message(text)` or `:closed` | So do later readers, and writers that need the room |
| `:try_read(pipe)` | `:message(text)`, `:closed`, or else `:empty` | As for a read, unless it takes no message |
| `:fork` | `:parent_of(child)` or `:child_of(parent)` | So does the child |
| `:signal(task, number)`, `:kill(task)` | `:done`, or `:ended(how)` | Sender and target take on each other's guesses |
| `:pause`, `:join(task)` | `:done` for each signal, even an earlier one; `:ended(how)` | It goes ahead |
| `:exit(code)` | | Whoever joins it depends on the guess |

A held question or list holds up the calls that follow it, including a child's. Until it's sent,
none of them changes a pipe or another task, or finds a pipe `:empty`. So the replies that a run
keeps could all have come from a run without guesses, with some timing. A held line holds up no
call.

### Settings
`Machine.new` takes `Settings`, which has the checkpoint space, the costs, a time limit and a trace.
kernel/settings.stet explains each one. While questions are held, guessing only hides the work between
round trips. If it does no harm to ask the server something needlessly, set
`questions_are_harmless: true`. The round trips then overlap too, and a question may pass a held line.
The demo's night takes 9.1 s without guesses, 6.2 s with them, and 3.3 s with that setting.

### Trying a pipe
A task that serves several pipes can look at each and move on. `:try_read(pipe)` takes the oldest
message as a read does, but if the pipe is open and has none, the reply is `:empty`. The task then has
no claim on the next message. An ordinary read never gets that reply.

```stet
match reply {
  :message(figure) => :print(figure)
  :empty => :work(10ms)
  :started | :done => :try_read(@next_desk())
  …
}
```

A try never waits for a message to be written. But it can wait for a guess to be settled, when space
is short, or while a question or a list before it is held. It then finds the pipe as it is by then.

### Asking ahead
A job that's mostly asking gains little from guesses, since held questions go out one round trip
after another. If it knows its files, it can list them first:

```stet
match reply {
  :started => :ask_ahead(["bonds.csv", "equities.csv", "currencies.csv"])
  :done => :check(Check { predictor: @prices, file: "bonds.csv", version: @version })
  …
}
```

The server is asked about them all at once, and the task doesn't wait. Its next check of each file
sends no question, and uses up that answer. It gets the true reply if the answer has arrived, and is
otherwise guessed at as usual. A further check of the file asks afresh. Answers belong to the task
that asked, so a child starts with none.

The run without guesses asks ahead too, so the time gained is still what guessing gained. The demo's
night takes 3.15 s that way without guesses, and 3.12 s with them. In a `Run`, `asked_ahead` counts
the questions that the server heard from lists, and `unused_answers` counts those that no kept check
used up.

### Panics and long steps
A guess can tell a task something that reality never would. So if a step or a signal's handler is
running on a guess, and it panics or uses more than about a second of real processor time, the
kernel stops it. It's taken back, and waits to be tried again. One that depends on no guess has no
time limit, and its panic ends the run.

### Speed
On one core the simulator makes about 13 million calls a second if nothing is guessed at. If nearly
everything is, it makes about 3.5 million with 8 busy tasks, and 2 million with 10,000
(test/large_runs.stet). Tasks and output that wait for a slow answer don't slow the rest
(test/crowds.stet), even at a pipe that the rest are using (tests/held_crowds.tests).

Checks, checkpoints and rollbacks don't get slower with a list's length, and 100,000 files are listed
and checked in about 0.2 s (test/long_lists.stet). Taking a list back costs about what making it did.

## Limits
### Output can be late
- **A watchdog can't time out a slow check.** A kill takes on its target's guesses. So whatever a
  watchdog prints or orders after the kill waits for the very answer that it gave up on, and never
  appears if that answer never comes.
- **Another task's guess can hold a poller's output.** If a pipe was emptied on a guess, `:empty`
  depends on that guess, since the message may come back. All that the poller prints or orders
  afterward waits for that answer, though it made no guess itself.
- **A held line can appear after another task's later order,** so the world's log may seem to
  contradict itself. For the same reason, a line mustn't affect the server's answers, whatever the
  settings.

### Answers and reports can mislead
- **A listed answer never gets too old.** It's the file's version when the server was asked, so a
  check may say `:unchanged` of a file that has changed since. If that matters, list the file again
  nearer the time, which replaces the unused answer.
- **Work repeated counts only `:work`.** It's the `:work` time that rollbacks threw away, whether or
  not the task does that work again. A task that only signals or uses pipes can have its calls
  undone over and over, and add nothing to it. Compare the two runs' `calls` to see that.
- **The two runs may do different things,** if tasks race or the world's answers depend on the time.
  The time gained then compares unlike runs.
- **A handle from another machine isn't detected.** A handle for a task, a pipe or a predictor
  belongs to the machine that made it, and using it with another is the caller's mistake. It's taken
  for whatever has the same number there, and panics if there's none.

### A run can crash, or never end
- **A panic in the `World` is never taken back.** With `questions_are_harmless`, a wrong guess can
  make a job ask about a file that it never really would. If your `World` panics at that name, the
  run ends.
- **A panic that was taken back may still be noted on standard error,** where it looks like a crash.
  So may a step that took too long. A test in which either happens has to call `sim.allow_panics`.
- **A long handler may never run.** One that always needs more than a second waits until its sender
  and its target are both free of guesses, and a target that keeps checking files may never be. If
  that target is waiting to be signaled, only a `time_limit` ends the run. Keep handlers short.
- **A long step makes the simulated timing depend on the computer's speed,** since one that's stopped
  on a slow computer may run ahead on a fast one.
- **A task that keeps trying a pipe is never reported as stuck.** If the message never comes, only a
  `time_limit` ends the run. Put some work between tries, or the task makes a call every microsecond,
  which is slow to simulate.

### A run can be slow or large
- **Each step or signal on a guess copies its task twice,** and each checkpoint copies it once. A
  small task's step pays about 0.3 us for that, and a large one's pays more. Keep large data that
  seldom changes, such as a long list of files, in a `Frozen`.
- **Tasks that wait for space are all tried again whenever a guess is settled.** If there are
  thousands of those, raise `checkpoint_space`.
- **A task that has ended keeps some memory until the run is over,** so that it can be joined. That's
  about 260 bytes, plus the size of your `Program` type itself, such as its arrays, but not what its
  lists and texts own. A million small children take about 270 MB, whether or not they ran on guesses
  (test/ended_tasks.stet).

## What's proved
`stet prove` proves each statement in this section, for any `Program` and `World`. Each is about one
call or one answer at a time, and not about a whole run. Most of the claims are in
kernel/rules.stet, and the rules' numbers are those in NOTES.md.

**Output (rule 1)**
- An order is placed only by a task that depends on no guess.
- A line, a question or a list goes out at once only if its task depends on no guess. With
  `questions_are_harmless`, questions and lists needn't wait for that.
- Any other that the kernel accepts is held until all of its task's guesses have proved right, and
  then goes out once, oldest first. If one of those guesses is wrong or undone, it's dropped.
- While tasks are running, the kernel has no other way to the `World`.

**Dependence and rollback (rules 2 and 3)**
- A caller comes to depend on the guess that it's given, and on the guesses behind the message, the
  close or the task that it finds.
- It passes all of its guesses to whatever it changes: a message, a pipe's reading or closing, a
  child, or the target of a signal or a kill. It changes no other task or pipe.
- A write to an open pipe takes on a reader's guess exactly when there would be no room without the
  reads that were made on that guess.
- For each guess that a task depends on, it has a checkpoint of its memory from just before. That
  stays the same as other guesses come and go.
- A wrong guess puts every task that depends on it back to that checkpoint, with just the guesses that
  came before, and gives the task that made it the real answer. It changes no other task.
- In each pipe, a wrong guess undoes the first read that depended on it and every later read. It takes
  out just the messages that depended on it, and undoes a close that did.
- A right guess changes no task or pipe, apart from their dependence on it.
- A pipe gives out its messages in order, once each unless the read is undone. It never holds more
  than its capacity, even after a rollback.

**Predictors (rule 6)**
- A predictor is off if more of its last 16 answers were misses than it tolerates, and on if at most
  half that many were. A hit never switches it off, and a miss never switches it on.

**Signals (rule 8)**
- A signal to a live task ends its pause, or else is saved. Any other pause that ends uses up one
  saved signal. A child starts with none, and no other call or step changes how many a task has.
- A checkpoint has that count, so a wrong guess takes back both the saving and the using.

**Panics (rule 9)**
- A step is taken back only if its task depends on a guess, and then it has changed nothing in the
  task.
- A signal that has to wait, as when its handler panics, changes no task or pipe, and tells the world
  nothing.

**Queues (rule 10)**
- A new read or write waits if there's a queue at its end of the pipe. So does a try that finds a
  message.

**Asking ahead (rules 11 and 12)**
- When a list is sent, the server hears each of its files once, in order. A check of a file that has
  an unused answer tells the world nothing.
- A list gives its task a new answer for each of its files, and a check of one uses that up. No other
  call changes which answers a task has, and nor does a right guess.
- A file's unused answer is always from a listing of that file which hasn't been taken back.
- A wrong guess gives each file the answer that it had at the checkpoint, if any. The check that was
  guessed at has still used its own.

**Reads and tries (rules 13 and 14)**
- Each takes the pipe's oldest message, and that's its reply. If there's none, the reply is `:closed`
  or, if the pipe is open, `:empty`. An ordinary read never gets `:empty`.
- One that finds no message changes nothing in the pipe, and depends on every guess whose rollback
  could put a message back.
- A try has to wait only if its task or the pipe depends on a guess, or if it finds both a message and
  a queue of readers.

The proofs know what the world has been told from a record that the three one-line calls in
kernel/outside.stet keep, and take that record to be right.

## What's checked at run time
The kernel panics if it would use more than its checkpoint space, or if a task or a pipe still depends
on a guess that was undone along with a wrong one. The claim that a freed bit is safe to use again
rests on that second check. It also panics if a rollback needs a listed answer that it has freed, and
the claim that a wrong guess restores the answers rests on that.

## What's only tested
The proofs say nothing of a panic that ends the run, or of time, work, or who's in which queue. Only
tests show these things:
- That a step or a handler on a guess runs on a copy, that its panic is caught, that it's stopped if
  it takes too long, and when it's tried again.
- That a task which waits for a pipe joins the back of its queue, that only the one at the front is
  let out, and that a new call is never mistaken for that one. A try also leaves when the pipe is
  empty.
- That a pipe with a message has a queue of readers only while space is short.
- That between calls and answers, the kernel only runs a task's program, or frees what it kept once it
  has ended for good.
- That a whole run is one that could have happened without guesses (rule 15), and that a held question
  or list holds up the calls that follow it.
- That a guess is judged right or wrong by the answer to its own question, and by the version that its
  own check gave.
- That calls other than reads and tries get the right reply, that a child starts as a copy of its
  parent, that a signal runs its target's handler once, and that a kill ends its target.
- That what the server says about a listed file is kept as that listing's answer, and that a child
  starts with no answers.
- That a call other than a try waits only when it has to, and that a waiting task ever goes on. So
  rule 14 isn't proved of a try once it has begun to wait.
- That a read or a try takes on no more of a pipe's guesses than it needs, and that a child or a
  target gains no guesses but its caller's.
- That the world hears nothing of the run without guesses, or anything before or after a run.
- That each answer is scored when it should be, and that a predictor that's off isn't used.
- That the counts in a report are right.

### How it's tested
Nearly all of the rules in NOTES.md are tested on thousands of random runs, some of which have a
time limit, a crowd of tasks, or programs that ask ahead, try pipes or panic on wrong guesses. The
audit in tests/audit/ follows each one on a plain kernel that has no masks or checkpoints, and
replays it from the start after each wrong guess. The two have to agree on:
- every call and reply, who's rolled back, the space in use, and what the outside sees and when;
- the moment at which each task goes on, and that each wait has one of the reasons in NOTES.md;
- that tasks which wait only on account of guesses go on in the order of their calls, apart from a
  waiting signal or kill in the tie that NOTES.md calls a race;
- that no read or write passes a task that was in its pipe's queue when it came, and nor does a try
  that takes a message;
- when a guess is made, and when a predictor is switched off or on;
- which listed answer each check uses, when it's scored, and how many go unused;
- the work that's kept and repeated, and the time gained. The run without guesses is audited too.

The audit takes its rules from NOTES.md, so rule 15 has a test that doesn't. tests/orderings.tests
makes small runs in a world where orders change files, and searches for an order of each one's calls
that gives the same replies without guesses.

The order of joiners, panics on guesses that prove right, endless and long steps, and that a queued
try leaves before a writer refills its pipe are tested on worked examples. What a message costs
beside a held crowd, and what an ended task keeps, are measured on random scenes.

To check all of this yourself, run `stet prove --thorough`, and then `stet test --thorough --scripts`.
AGENTS.md says where each kind of test goes.
