# Notes

## Open questions
- Should a handler that really needs more than a second get to run, if its target is never free of
  guesses? It waits just as one that panicked does, as the ticket asks, so it's stopped again and
  again until the target is certain or has ended. A target that keeps checking files until it's
  signaled may never be, and then only a time limit ends the run. Having the target stop guessing would
  mend that, but would change its timing.

## Rules that must always hold
1. Nothing that depends on an unconfirmed guess ever reaches the outside. That includes a question to
   the file server, or a list of them, which is held unless the user sets `questions_are_harmless`.
2. A wrong guess puts every task and pipe that depended on it back exactly as it was.
3. A wrong guess leaves every other task and pipe alone.
4. When checkpoint space runs out, or a call can't be undone, the task waits. It never fails, and it
   goes on as soon as its reason to wait has gone.
5. Output that turns out to be right appears exactly once, and never before the output that led to it.
   The one exception is that with `questions_are_harmless`, a question or a list may pass a held
   line.
6. A predictor that keeps being wrong is switched off.
7. A report tells the truth about the time gained and the work repeated, even when guessing lost time.
8. No signal is lost or used twice, however guesses and rollbacks move it.
9. A panic that a wrong guess caused never ends the run, and leaves no mark on any task, any pipe or
   the world. An endless step or handler that a wrong guess caused never hangs the run, and leaves no
   mark either.
10. No new read or write passes a task in the queue at its end of the pipe, and no try takes a message
    ahead of one.
11. The server hears each file of a list that's kept exactly once for that list, and its answer serves
    at most one check that's kept, however guesses and rollbacks fall.
12. A check is only ever answered about its own file, and never from a list already taken back.
13. However reads and tries are mixed, a pipe's messages come out in order, and none is lost or given
    out twice.
14. A try never waits for a message to be written. It only ever waits on account of a guess.
15. The replies that a run keeps could all have come from one run without guesses, with some timing,
    even where orders change files.

## Other rules
- Each task has a processor to itself, so work on a guess never slows another task down.
- The only guess is "unchanged". At most 64 are open at once.
- A check that can't be guessed at waits until its question may be sent, and then for the real answer.
  That happens when its predictor is off, or there's no space or free bit, or the task has its share
  of guesses open.
- Checkpoint space is counted in places, and not in bytes. A large task takes one, as a small one does.
- The time gained is against a second run with no guesses, in a copy of the world. If tasks race, or
  the world's answers depend on the time, the two runs may do different things.
- Work repeated is the `:work` time that rollbacks threw away, whether or not the task does the same
  work again. A run isn't over until its last guess is settled.
- Lines from tasks that don't affect each other may come out in another order than without guessing.
  A wrong guess does show in the timing, and so in who wins a race.
- A signal's handler runs when the signal is sent, and only then. Each signal ends one `:pause`, and
  no other call: the one under way, or else a later one, which gets `:done` at once. A child starts
  with no signals saved. A wrong guess takes back both the saving and the using of one.
- A step that panics on a guess is taken back, and its task waits as for an order: until it's rolled
  back, or depends on no guess.
- So is a signal whose handler panics while the sender or the target depends on a guess. The sender
  waits, without taking on the target's guesses. It's tried again when the target ends, and at the
  latest when one of those guesses has proved wrong or all have proved right.
- A panic that depends on no guess ends the run, even if it took a race that guessing won to get
  there. One that's taken back isn't in the trace or the count of calls. A panic in the `World` is
  never taken back, even at a harmless question.
- A step or a handler on a guess that uses more than about a second of real processor time counts as
  one that panicked. The second starts again each time it's run. One on no guess has no limit.
- A task that comes after a held question or list waits until that's sent before it changes a pipe or
  another task, or finds a pipe `:empty`. It doesn't wait to find a pipe closed or a task ended. A task
  comes after its own, and after those that its parent, or a task that it joins, signals or kills, came
  after at that moment.
- A signal or a kill waits if it would give a new guess to a task that's already waiting for its
  guesses. So two tasks that signal each other can both wait until one is certain. A held reader of an
  empty pipe, or a held writer to a full one, doesn't count as waiting for its guesses.
- While fewer than two places are free, a task stays in a pipe's queue if the pipe would pass it a
  guess, even if it needs less.
- A read that finds readers in the pipe's queue joins the back of it, and so does a write that finds
  writers. That's a reason to wait under rule 4, even for a newcomer that has the space it needs.
- Of the tasks in one queue, the one that has waited longest goes first. A task loses its place if
  it's rolled back, or if its turn at a pipe goes to another while it waits on account of a guess.
  One whose turn has come, and that waits for space, is no longer in the queue.
- A read, try or write that waits for a held question or list has no place in the pipe's queue, so
  later calls pass it. It comes to the pipe as a newcomer once that's sent, or once it would find the
  pipe `:closed`. Several that come at one moment do so in the order of their calls.
- Two ties are races: a waiting signal's, and a waiting kill's. The target of either counts as waiting
  for its guesses until its own turn, even if the message or the room that it wanted has gone at that
  same moment. So the signal or the kill waits for that turn, and a later call whose turn comes before
  the target's passes it, even one that kills the sender.
- A pipe stays open until someone closes it, even if all of its writers have ended.
- Predictors aren't rolled back. They learn from every answer that arrives for a check, even when off.
  An answer doesn't count if its check was undone, or if the task that was waiting for it is dead.
- Output that's still held at the time limit is never shown. With no limit, tasks that never end make
  a run that never ends.
- The longest `Duration` means forever, as work or as an answer's delay. A run that's left waiting
  for one is out of time, even with no limit.

### Asking ahead
- A list's files are asked about in order, at one moment, and a repeated name only where it first
  comes. Answers that are due together arrive in the order asked. An empty list does nothing, and
  never waits.
- A check of a listed file that can't be guessed at waits until its list is sent, and then for that
  answer alone. It may still be guessed at up to the moment that the list is sent, but not afterward.
- A later list replaces an unused answer at once, even if that list is held.
- Answers belong to the task that asked, and a child starts with none. They take no space, and unused
  ones never prolong a run.
- A held list keeps its order among held lines. It takes one place, and the task waits if there's
  none. It's sent when its guesses are confirmed, even if its task has ended.
- A guess about a file in a held list counts as a held question until the list is sent: it takes a
  place besides its checkpoint. A sent list holds up nothing, and nor does a guess about a file in it.
- A wrong guess takes back the listing, the replacing and the using that depended on it. Answers from
  an earlier list are there to use again, and the server isn't asked again.
- A listed answer is scored once at most, by the predictor of the first check that it answers or whose
  guess it settles, even if that check is undone later.
- A check has used its answer even if its task is killed, or time runs out, before that arrives. The
  report's "asked ahead" line is about the run with guesses, and is left out if that had none.

### Trying a pipe
- A try that finds a message is a read in every way. It takes on the same guesses, and waits for space
  or for a held question or list as a read would.
- `:empty` depends on the guesses behind the pipe's earlier reads, since a wrong one could put a
  message back. So it may cost a checkpoint, and waits if there's no space for one (rules 1 and 4). It
  passes none of the caller's guesses to the pipe.
- While space is short, a pipe can have both a message and a queue of readers. A try then waits behind
  them (rule 10). It leaves the queue as soon as the pipe is empty, before a waiting writer refills it.
- A try that has waited, or that a rollback makes again, finds the pipe as it is by then.
