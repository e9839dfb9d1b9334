// Which listed answer a check has to use, worked out the slow way. Every listing and every use is
// kept with the open guesses that it rests on, and a wrong guess strikes out those that rest on it.

import runahead { TaskId }
import ../chaos { Contact }

// Counts up as things are arranged. Of two that are due at the same moment, the lower comes first.
pub type Stamp = Int

// Its question is none while its list is held.
pub data ListedAnswer { question: Contact? = none, stamp: Stamp = 0, is_scored: Bool = false }

data Entry { task: TaskId, file: Text, guesses: Set<Int>, answer: Int, is_use: Bool }

// An answer is known by its position, and is never removed.
pub type Register { pub answers: List<ListedAnswer> = [], entries: List<Entry> = [] }

pub fn Register.new() -> Register { Register {} }

pub fn Register.list(edit self, task: TaskId, file: Str, guesses: Set<Int>) -> Int {
  answer = @answers.size
  @answers.push(ListedAnswer {})
  @entries.push(Entry { task, file, guesses, answer, is_use: false })
  answer
}

// A file has an answer if the last thing that the task did about it was to list it.
pub fn Register.unused_for(self, task: TaskId, file: Str) -> Int? {
  last = try @entries.last_where(entry => entry.task == task and entry.file == file)
  if last.is_use { none } else { last.answer }
}

pub fn Register.use_up(edit self, task: TaskId, file: Str, guesses: Set<Int>) {
  answer = @unused_for(task, file) else panic("only a listed file's answer is used")
  @entries.push(Entry { task, file, guesses, answer, is_use: true })
}

pub fn Register.confirm(edit self, guess: Int) {
  for edit entry in @entries { _ = entry.guesses.swap_remove(guess) }
}

pub fn Register.refute(edit self, guess: Int) {
  @entries.retain(entry => not entry.guesses.has(guess))
}

pub fn Register.expect_reported(self, asked_ahead: Int, unused_answers: Int) {
  var uses = List<Int>()
  for number, answer in @answers {
    if answer.question is none { continue }
    uses.push(@entries.count(entry => entry.is_use and entry.answer == number))
  }

  expect uses.all(count => count <= 1)
  expect asked_ahead == uses.size and unused_answers == uses.count(count => count == 0)
}
