# Notes

## Rules that must always hold
1. Nothing that depends on an unconfirmed guess ever reaches the outside. That includes a question to
   the file server, or a list of them, which is held unless the user sets `questions_are_harmless`.
2. A wrong guess puts every task and pipe that depended on it back exactly as it was.
3. A wrong guess leaves every other task and pipe alone.
4. When checkpoint space runs out, or a call can't be undone, the task waits. It never fails, and it
   goes on as soon as its reason to wait has gone.
5. Output that turns out to be right appears exactly once, and never before the output that led to it.
   The one exception is that with `questions_are_harmless`, a question or a list may pass a held
   line.
6. A predictor that keeps being wrong is switched off.
7. A report tells the truth about the time gained and the work repeated, even when guessing lost time.
8. No signal is lost or used twice, however guesses and rollbacks move it.
9. A panic that a wrong guess caused never ends the run, and leaves no mark on any task, any pipe or
   the world. An endless step or handler that a wrong guess caused never hangs the run, and leaves no
   mark either.
10. No new read or write passes a task in the queue at its end of the pipe, and no try takes a message
    ahead of one.
11. The server hears each file of a list that's kept exactly once for that list, and its answer serves
    at most one check that's kept, however guesses and rollbacks fall.
12. A check is only ever answered about its own file, and never from a list already taken back.
13. However reads and tries are mixed, a pipe's messages come out in order, and none is lost or given
    out twice.
14. A try never waits for a message to be written. It only ever waits on account of a guess.
15. The replies that a run keeps could all have come from one run without guesses, with some timing,
    even where orders change files.

## Other rules
### Time and reports
- Each task has a processor to itself, so work on a guess never slows another task down.
- A run isn't over until its last guess is settled, but an unused listed answer never prolongs it.
  With no time limit, tasks that never end make a run that never ends. Output that's still held at
  the limit is never shown.
- The longest `Duration` means forever, as work or as an answer's delay. A run that's left waiting
  for one is out of time, even with no limit.
- Lines from tasks that don't affect each other may come out in another order than without guessing.
  A wrong guess does show in the timing, and so in who wins a race.
- The report's "asked ahead" line is about the run with guesses, and is left out if that had none. A
  check has used its answer even if its task is killed, or time runs out, before that arrives.

### Guesses and space
- The only guess is "unchanged". A check isn't guessed at if its predictor is off, there's no space,
  64 guesses are open, or its task has its share of them. It then waits until its question or its list
  may be sent, and after that for its own answer alone. It may still be guessed at up to the moment of
  sending, but not afterward.
- Checkpoint space is counted in places, and not in bytes. A checkpoint of any size takes one, and so
  does each held line, question or list, and each write or close on a guess. A guess about a file in a
  held list counts as a held question until the list is sent. Listed answers take no space.
- Predictors aren't rolled back. They learn from every answer that arrives for a check, even when off,
  unless that check has been undone or the task that was waiting for it is dead. A listed answer is
  scored once at most, by the predictor of the first check that it answers or whose guess it settles,
  even if that check is undone later.

### Held calls
- A task comes after its own held questions and lists, and after those that its parent, or a task
  that it joins, signals or kills, came after at that moment. Until they're sent, it waits to change
  a pipe or another task, or to find a pipe `:empty`, but not to find a pipe closed or a task ended.
  Meanwhile it has no place in a pipe's queue, so later calls pass it, and it then comes as a
  newcomer. Several that come at one moment do so in the order of their calls.

### Pipes and queues
- A pipe stays open until someone closes it, even if all of its writers have ended.
- A read, a write, or a try that finds a message joins the back of any queue at its end of the pipe,
  even if it has the space that it needs. That's a reason to wait under rule 4. In every queue, the
  task that has waited longest goes first. A task loses its place if it's rolled back, or if its
  turn has come and it has to wait on account of a guess. A try leaves as soon as the pipe is empty,
  before a waiting writer refills it.
- While fewer than two places are free, a task stays in a pipe's queue if the pipe would pass it a
  guess, even if it needs less. So a pipe can then have both a message and a queue of readers.
- `:empty` depends on the guesses behind all of the pipe's earlier reads, so it may cost a
  checkpoint. It passes none of the caller's guesses to the pipe. A try that a rollback makes again
  finds the pipe as it is by then.

### Signals and kills
- A signal's handler runs when the signal is sent, and only then. Each signal ends one `:pause`, and
  no other call: the one under way, or else a later one, which gets `:done` at once.
- A signal or a kill waits if it would give a new guess to a task that's already waiting for its
  guesses. So two tasks that signal each other can both wait until one is certain. A held reader of
  an empty pipe, or a held writer to a full one, doesn't count as waiting for its guesses. Any other
  target counts until its own turn, even if the message or the room that it wanted has gone at that
  same moment. That tie is a race: a later call whose turn comes before the target's passes the
  signal or the kill, even one that kills the sender.

### Panics and long steps
- A step or a handler that's stopped on a guess isn't in the trace or the count of calls. It gets a
  new second of processor time each time that it's tried.
  - A stopped step's task waits as for an order: until it's rolled back, or depends on no guess.
  - A handler is on a guess if its sender or its target is. When it's stopped, the sender waits,
    without taking on the target's guesses. It's tried again when the target ends, and at the latest
    when one of those guesses has proved wrong or all have proved right.
  - One that still panics once it depends on no guess ends the run, even if it took a race that
    guessing won to get there.

### Asking ahead
- A list's files are asked about in order, at one moment, and a repeated name only where it first
  comes. Answers that are due together arrive in the order asked. An empty list does nothing, and
  never waits.
- A held list keeps its order among held lines, and is sent when its guesses are confirmed, even if
  its task has ended. It replaces its files' unused answers at once, without waiting to be sent.
- When a wrong guess gives a task back an answer that it had used or replaced, the server isn't asked
  again.
