# Notes

## Open questions
- **Is a question to the file server something that "reaches the outside"?** Which file a task asks
  about can depend on an earlier guess, so we take it that it is. The task still gets its guess at
  once, but the question is held like any other output. That leaves one round trip after
  another, with only the work between them hidden. An owner who counts a read-only question as
  harmless can set `questions_are_harmless`, which gains far more. It's off unless asked for, and is
  the only exception to rule 1.

## Rules that must always hold
1. Nothing that depends on an unconfirmed guess ever reaches the outside.
2. A wrong guess puts every task and pipe that depended on it back exactly as it was.
3. A wrong guess leaves every other task and pipe alone.
4. When checkpoint space runs out, or a call can't be undone, the task waits. It never fails, and it
   goes on once the guesses are settled.
5. Output that turns out to be right appears exactly once, and never before the output that led to it.
6. A predictor that keeps being wrong is switched off.
7. A report tells the truth about the time gained and the work repeated, even when guessing lost time.
