// When each of the server's answers has to arrive, and which guess or predictor it's for.

import runahead { Check, TaskId }
import ../chaos { Contact }
import ./journal { Journal }
import ./output { Owed }
import ./plain { Plain }
import ./register { ListedAnswer, Register, Stamp }
import ./scoreboard { Score, Scoreboard }

// `listed` is the answer in the register that its check used.
pub data OpenGuess {
  owner: TaskId,
  bit: Int,
  check: Check,
  listed: Int?,
  question: Contact? = none,  // It's none while the question is held.
  stamp: Stamp = 0,
}

// The answer to a question that wasn't guessed at, which the trace doesn't mention when it arrives.
pub data ComingAnswer { score: Score, stamp: Stamp, guesses: Set<Int>, listed: Int? }

pub type Answers {
  pub open: Map<Int, OpenGuess> = Map(),  // By each guess's number, which is never reused.
  pub coming: List<ComingAnswer> = [],
  pub register: Register = Register.new(),
  pub readonly scoreboard: Scoreboard,
  reached: (Duration, Stamp) = (0s, 0),  // The latest thing that was due.
  switches_traced: Int = 0,
}

pub fn Answers.new(take scoreboard: Scoreboard) -> Answers { Answers { scoreboard } }

// Notes that the server has just been asked a question that was owed.
pub fn Answers.note_asked(edit self, owed: Owed, question: Contact, stamp: Stamp) {
  if owed.settles is some(number) and edit @open.get(number) is some(guess) {
    guess.question = question
    guess.stamp = stamp
  }

  if owed.listed is some(number) { @register.answers[number] = ListedAnswer { question, stamp } }
}

// A guess about a listed file is settled by the answer to that list's question.
pub fn Answers.link_listed_guesses(edit self) {
  for _, edit guess in @open {
    if guess.listed is some(number) {
      guess.question = @register.answers[number].question
      guess.stamp = @register.answers[number].stamp
    }
  }
}

pub fn Answers.reach(edit self, time: Duration, stamp: Stamp) {
  if (time, stamp) > @reached { @reached = (time, stamp) }
}

pub fn Answers.has_arrived(self, id: TaskId, check: Check) -> Bool {
  answer = @register.answers[@register.unused_for(id, check.file) else return false]
  answer.question is some(question) and (question.due, answer.stamp) <= @reached
}

pub fn Answers.hear_until(edit self, time: Duration, stamp: Stamp, plain: Plain) {
  while @hear_next(time, stamp, plain) {}
}

// A stalled check may be guessed at right after a switch, before the next answer arrives. The trace
// only says when to look, and its switches are compared with the scoreboard's at the end.
pub fn Answers.hear_until_switch(edit self, now: Duration, latest: Stamp, plain: Plain) {
  stamps = @open.filter((_, guess) => guess.question?.due == now).map((_, guess) => guess.stamp)
  @switches_traced += 1
  while @scoreboard.switches.size < @switches_traced
    and @hear_next(now, stamps.min() else latest, plain) {}
}

// Returns false unless an answer arrives before this stamp. It counts if its asker is there for it.
fn Answers.hear_next(edit self, time: Duration, stamp: Stamp, plain: Plain) -> Bool {
  first = @coming.find_min_by(answer => (answer.score.at, answer.stamp)) else return false
  if (@coming[first].score.at, @coming[first].stamp) >= (time, stamp) { return false }
  answer = @coming.remove(first)
  @reach(answer.score.at, answer.stamp)
  if plain.ending_of(answer.score.asker) is none { @score(answer.score, answer.listed) }
  true
}

pub fn Answers.score(edit self, score: Score, listed: Int?) {
  if listed is some(number) and replace(edit @register.answers[number].is_scored, true) { return }
  @scoreboard.add(score)
}

pub data Verdict { guess: Int, expected: Int, actual: Int }

// Closes a guess whose answer has to be arriving just now.
pub fn Answers.settle(edit self, owner: TaskId, bit: Int, now: Duration, plain: Plain) -> Verdict {
  number =
    @open.keys().first_where(number => @open.get(number)?.bit == bit) else panic("no such guess")
  guess = @open.swap_remove(number) else panic("it was just found")
  answer = guess.question else panic("a guess was settled before its question was asked")
  expect guess.owner == owner and answer.due == now
  expect answer.what == "ask {guess.check.file}"
  expect not @open.any((_, other) => other.question?.due == now and other.stamp < guess.stamp)
  @hear_until(now, guess.stamp, plain)
  @reach(now, guess.stamp)
  was_hit = answer.value == guess.check.version
  @score(Score { at: now, asker: owner, predictor: guess.check.predictor, was_hit }, guess.listed)
  Verdict { guess: number, expected: guess.check.version, actual: answer.value }
}

pub fn Answers.confirm(edit self, guess: Int) {
  @register.confirm(guess)
  for edit answer in @coming { _ = answer.guesses.swap_remove(guess) }
}

// The journal has struck out the wrong guess's moves, which may have made other guesses.
pub fn Answers.refute(edit self, guess: Int, journal: Journal) {
  @register.refute(guess)
  @coming.retain(answer => not answer.guesses.has(guess))
  @open.retain((number, _) => journal.moves.any(move => move.guesses.has(number)))
}

// Each guess about a file in a held list takes one.
pub fn Answers.places_needed(self) -> Int {
  @open.count(
    (_, guess) => guess.listed is some(number) and @register.answers[number].question is none
  )
}
