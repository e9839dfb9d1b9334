# Reviews

## 2027-01-09, at 9e90b95

One bug was found, in the simulator's speed. No wrong reply, lost message or early output was found.

### What was tried
- Read the kernel and its claims against NOTES.md, looking hardest at tries, queues and listed answers.
- Added the package to a separate program, and ran README.md's example and the demo. Their output and
  simulated times are as README.md says.
- Ran 80,000 audited runs on new seeds from 7,000,000, with tries, lists and panics. All passed.
- Had a wrong guess cause a panic, endless recursion and a huge allocation. Each was taken back.
- Ran a machine from a caller that was canceled, and from one past its deadline. The report was the same.
- Tried the gaps that README.md and NOTES.md name, and timed crowds that share a pipe with busy tasks.

### Bug: tasks that wait for a slow answer slow every message through their pipe
**Input.** The settings are the defaults, and one pipe holds one message. Neither file has changed. The
answer about "slow" takes 9 hours, and the one about "old" takes 20 ms.
- One task checks "slow", checks "old", and forks 1,000 workers. Each worker reads the pipe once.
- A second task works 1 ms and writes to the pipe, 1,001,000 times.
- A third reads the pipe 1,000,000 times.

**Right answer.** The run takes about a second of real time. README.md says "Tasks and output that wait
for a slow answer don't slow the rest", and its one exception is tasks that wait for space. These
workers wait for a held question, and there's space to spare. The run takes 0.6 s with no workers, and
0.4 s with all of them if the check of "old" is left out.

**What it did.** It took 95 s, and 105 s a second time, for 3 million calls. It did finish. The time
grows with the workers times the messages:

| Workers | The third task's reads | `checkpoint_space` | Real time |
|-|-|-|-|
| 0 | 100,000 | 1,024 | 0.06 s |
| 100 | 100,000 | 1,024 | 0.9 s |
| 1,000 | 100,000 | 1,024 | 7.8 s |
| 20,000, as in test/crowds.stet | 100,000 | 200,000 | 195 s, against 0.25 s without "old" |

Writers do it too. Have each of the 1,000 workers write once, while the second task works 1 ms, writes
and works 1 ms, 100,000 times, and the third works 2 ms before each of 101,000 reads. That took 6.5 s,
against 0.05 s without "old".

### For the owner to decide
Each of these was seen. They follow from README.md or NOTES.md, so they aren't counted as bugs, but
they could hurt a user.
1. **A watchdog can't time out a slow check.** A job checks a file, and then places an order. A
   watchdog works 1 s, kills the job, and prints "job timed out". Without guesses that's over in 1 s.
   With them the watchdog takes on the job's guess, so a 9-hour answer holds the line for 9 hours. If
   the server never answers, the line never appears, and the run is out of time.
2. **A wrong guess can hang the caller's program.** A step that loops forever only when it's wrongly
   told `:unchanged` never returns from `run`, though the same job finishes without guesses.
3. **A wrong guess can end the run through the `World`.** With `questions_are_harmless`, a job that was
   wrongly told `:unchanged` asks about a file that it never really would. If the `World` panics at
   that name, the program stops with exit code 101.
4. **A panic on a wrong guess is printed to standard error,** with its message and stack. The spec says
   that nothing which depends on an unconfirmed guess reaches the outside, and in an overnight job's
   log this looks like a real crash. A release build leaves out the values in the message.
5. **An `:empty` can hold up a task that made no guess.** One task takes a pipe's only message on a
   9-hour guess. Another tries the pipe at 1 ms and prints "empty". That line appears after 9 hours.
   A ledger that polls such a pipe has all of its later output held too.
6. **A listed answer never gets too old.** A file is listed, changes a second later, and is checked 8
   hours on. The reply is `:unchanged`, with no warning.
7. **A handle from another machine isn't refused.** A write to another machine's pipe went into this
   machine's first pipe, and its reader got the message.

The open question in NOTES.md, about a waiting kill, still stands.
