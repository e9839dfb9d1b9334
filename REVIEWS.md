# Reviews

## 2027-01-09, at 9e90b95

One bug was found, in the simulator's speed. No wrong reply, lost message or early output was found.

### What was tried
- Read the kernel and its claims against NOTES.md, looking hardest at tries, queues and listed answers.
- Added the package to a separate program, and ran README.md's example and the demo. Their output and
  simulated times are as README.md says.
- Ran 80,000 audited runs on new seeds from 7,000,000, with tries, lists and panics. All passed.
- Had a wrong guess cause a panic, endless recursion and a huge allocation. Each was taken back.
- Ran a machine from a caller that was canceled, and from one past its deadline. The report was the same.
- Tried the gaps that README.md and NOTES.md name, and timed crowds that share a pipe with busy tasks.

### Bug: tasks that wait for a slow answer slow every message through their pipe
**Input.** The settings are the defaults, and one pipe holds one message. Neither file has changed. The
answer about "slow" takes 9 hours, and the one about "old" takes 20 ms.
- One task checks "slow", checks "old", and forks 1,000 workers. Each worker reads the pipe once.
- A second task works 1 ms and writes to the pipe, 1,001,000 times.
- A third reads the pipe 1,000,000 times.

**Right answer.** The run takes about a second of real time. README.md says "Tasks and output that wait
for a slow answer don't slow the rest", and its one exception is tasks that wait for space. These
workers wait for a held question, and there's space to spare. The run takes 0.6 s with no workers, and
0.4 s with all of them if the check of "old" is left out.

**What it did.** It took 95 s, and 105 s a second time, for 3 million calls. It did finish. The time
grows with the workers times the messages:

| Workers | The third task's reads | `checkpoint_space` | Real time |
|-|-|-|-|
| 0 | 100,000 | 1,024 | 0.06 s |
| 100 | 100,000 | 1,024 | 0.9 s |
| 1,000 | 100,000 | 1,024 | 7.8 s |
| 20,000, as in test/crowds.stet | 100,000 | 200,000 | 195 s, against 0.25 s without "old" |

Writers do it too. Have each of the 1,000 workers write once, while the second task works 1 ms, writes
and works 1 ms, 100,000 times, and the third works 2 ms before each of 101,000 reads. That took 6.5 s,
against 0.05 s without "old".

### For the owner to decide
Each of these was seen. They follow from README.md or NOTES.md, so they aren't counted as bugs, but
they could hurt a user.
1. **A watchdog can't time out a slow check.** A job checks a file, and then places an order. A
   watchdog works 1 s, kills the job, and prints "job timed out". Without guesses that's over in 1 s.
   With them the watchdog takes on the job's guess, so a 9-hour answer holds the line for 9 hours. If
   the server never answers, the line never appears, and the run is out of time.
2. **A wrong guess can hang the caller's program.** A step that loops forever only when it's wrongly
   told `:unchanged` never returns from `run`, though the same job finishes without guesses.
3. **A wrong guess can end the run through the `World`.** With `questions_are_harmless`, a job that was
   wrongly told `:unchanged` asks about a file that it never really would. If the `World` panics at
   that name, the program stops with exit code 101.
4. **A panic on a wrong guess is printed to standard error,** with its message and stack. The spec says
   that nothing which depends on an unconfirmed guess reaches the outside, and in an overnight job's
   log this looks like a real crash. A release build leaves out the values in the message.
5. **An `:empty` can hold up a task that made no guess.** One task takes a pipe's only message on a
   9-hour guess. Another tries the pipe at 1 ms and prints "empty". That line appears after 9 hours.
   A ledger that polls such a pipe has all of its later output held too.
6. **A listed answer never gets too old.** A file is listed, changes a second later, and is checked 8
   hours on. The reply is `:unchanged`, with no warning.
7. **A handle from another machine isn't refused.** A write to another machine's pipe went into this
   machine's first pipe, and its reader got the message.

The open question in NOTES.md, about a waiting kill, still stands.

## 2027-01-09, at 47a0861

One new bug was found: a wrong reply that reaches the outside. The bug above is still there.

### What was tried
The audit takes its rules from NOTES.md, so this review asked something that it doesn't: could these
replies have come from any run without guesses, whatever the timing?
- Ran 2 million random programs of two or three tasks, with and without guesses, in a world where an
  order changes the files. They used every call but `:fork`. Each result was looked for among all the
  orders in which those calls could be made. Every run without guesses was found, and so was every one
  with `questions_are_harmless`. The other runs had 109 that weren't. Of those, 89 have a try, like the
  bug below, and 20 have a list, like item 1 for the owner.
- Timed about 18,000 random crowds of 1,500 tasks with ample space, beside traffic that signals, lists
  and uses pipes. Calls were slow only in cases like the bug above.
- Timed pools of 10,000 workers or signalers, 20,000 tasks waiting for a free bit, 100,000 pipes short
  of space, and 100,000 caught panics. None took 2 s. Measured memory over a million forks.

### Bug: a try misses a message that the task's own check shows was already written
**Input.** The settings are the defaults, and one pipe holds two messages. Each answer about a file
takes 100 ms, and an order takes 5 ms. "rates" and "day" start at version 1. The order "lock" puts
"day" at version 2, and "unlock" puts it back at 1.
- A desk, spawned first, submits "lock", works 50 ms, writes "figure" to the pipe, and submits "unlock".
- A ledger checks "rates" at version 1, checks "day" at version 1, and tries the pipe. It then submits
  its three replies as an order.

**Right answer.** The order is "unchanged unchanged figure", as it is with `guesses_per_task: 0`. It
would also be right to tell the ledger `:changed(2)`. But "day" is locked before the ledger starts, so
`:unchanged` means that the desk has unlocked it, and by then the figure is in the pipe. Nobody else
reads it, so the later try has to find it. README.md says that it's tested "that a whole run is one
that could have happened without the wrong guesses", and this run has no wrong guess.

**What it did.** It placed the order "unchanged unchanged empty", and left the figure unread. The run
finished, with 2 right guesses and none wrong. The world saw this:

    0 ms    submit lock
    0 ms    ask rates, which is at 1
    55 ms   submit unlock
    100 ms  ask day, which is at 1
    200 ms  submit unchanged unchanged empty

NOTES.md lets tasks race, and says that a held question doesn't make `:empty` wait. But this isn't a
race that could go either way. With the desk's work at each of 0 to 300 ms, and the answer about
"rates" at each of 0 to 200 ms, that order came in 19,110 of 60,501 runs with guesses, and in none
without.

Two more inputs do the same, each in 19,900 of those runs with guesses and none without. In them no
version ever goes back:
- **Waiting for a version.** The desk works 50 ms, writes, and submits "sign off", which puts "day" at
  2. The ledger checks "day" at version 2. It's told `:unchanged`, and then `:empty`.
- **A line that changes a file,** which is ruled out only with `questions_are_harmless`. The ledger
  checks "rates", prints "closed", which puts "day" at 2, and tries the pipe. The desk works 50 ms,
  writes, and checks "day" at version 1. The desk is told `:unchanged`, so its figure was in time, yet
  the ledger is told `:empty`.

### For the owner to decide
Each of these was seen. README.md and NOTES.md allow them, but they could hurt a user.
1. **A held list's answer can be newer than the task's later calls.** The ledger checks "rates", lists
   "day", tries the pipe, and checks "day" at version 1, beside the desk that signs off. It's told
   `:empty` and `:changed(2)`, though a list that saw the sign-off comes after the figure. No timing
   gives that without guesses. It needs no try: a write after the list can succeed, though the list saw
   an order that was placed after the pipe was closed.
2. **The outside can see a log that contradicts itself.** The ledger checks "rates", prints "closing
   the books", tries the pipe, and prints the reply, beside the desk that signs off. The world sees
   "sign off" at 50 ms, and then "closing the books" and "empty" at 100 ms.
3. **Tasks that have ended keep their memory, and more of it if they were ever checkpointed.** A job
   checks a file, forks a child and joins it, 200,000 times. With a 2 KB array in the program that took
   2.5 GB, against 0.5 GB without the checks, though only two tasks are ever alive and `peak_space` is
   2. With a small program, a million children took 0.9 GB.
4. **A task that only signals another can redo its work over and over.** With `questions_are_harmless`
   and `tolerated_misses: 16`, one task checks a changed file 1,500 times, and another makes 3,000
   signals, half of them to the first. With some bystanders, the run made 2.3 million calls, against
   9,000 without guesses. The report's work repeated counts only `:work`, so it leaves those calls out.
