// The answers that one task has asked for ahead, by file.
//
// There may be too many to copy into a checkpoint. So each change is logged, and a checkpoint saves
// only how far the log had got.

import ./agenda { Due }
import ./calls { PredictorId }

// How many changes had been made at some point, not counting those that were taken back.
pub type Mark = Size

// An answer is known by the mark at which its file was listed.
pub type AnswerId = Mark

// The server's version of a file, and when the task gets to know it.
pub data Arrival { version: Int, due: Due }

// What the server and the predictors have done about an answer. A rollback doesn't change it.
pub data Listed {
  arrival: Arrival? = none,  // It's none while the list is held.
  is_scored: Bool = false,
}

// What a predictor learns from a listed answer.
pub data ListedScore { answer: AnswerId, predictor: PredictorId, was_hit: Bool }

// A file was listed, or its answer was used. Either way, it no longer has the answer that it `had`.
type Change { file: Text, had: AnswerId?, is_use: Bool }

pub type Listings {
  unused: Map<Text, AnswerId> = Map(),
  answers: Map<AnswerId, Listed> = Map(),  // Those that are unused, or that a rollback may restore.
  changes: Deque<Change> = Deque(),        // Those since `oldest_mark`, oldest first.
  pub readonly oldest_mark: Mark = 0,
  pub readonly uses: Int = 0,

  // For the latest check that waited for its answer. It's not in that answer's event, since a check
  // that was undone may have left one with the same ticket.
  pub coming_score: ListedScore? = none,
}
  // A file's answer is from a listing of that file which hasn't been taken back. So is each answer
  // that a rollback would restore.
  claim every file, id in @unused {
    id < @oldest_mark + @changes.size and may_list(@changes.items(), id - @oldest_mark, file)
  }
  claim every i in 0..@changes.size {
    if @changes[i].had is some(id) {
      id < @oldest_mark + i and may_list(@changes.items(), id - @oldest_mark, @changes[i].file)
    }
  }

pub fn Listings.new() -> Listings { Listings {} }

pub fn Listings.mark(self) -> Mark { @oldest_mark + @changes.size }

// The answer that the next check of this file would use up.
pub fn Listings.unused_answer(self, file: Str) -> Listed? { @answers[try @unused.get(file)] }

pub fn Listings.arrival_of(self, id: AnswerId) -> Arrival? { @answers[id].arrival }

pub fn Listings.note_sent(edit self, id: AnswerId, arrival: Arrival) {
  @answers[id].arrival = arrival
}

// An answer that has been used for good is no longer kept, and nothing could score it again.
pub fn Listings.note_scored(edit self, id: AnswerId) {
  if edit @answers.get(id) is some(listed) { listed.is_scored = true }
}

// Each file's answer replaces any unused one. They take the marks from this one on, in order.
pub fn Listings.add_all(edit self, files: [Text]) {
  claim @log().is_after_list(files, (old self).log())
  claim @oldest_mark == old @oldest_mark and @mark() == (old self).mark() + files.size

  for at, file in files {
    invariant @oldest_mark == old @oldest_mark and @mark() == (old self).mark() + at

    @add(file)
  }
}

fn Listings.add(edit self, file: Str) {
  claim @log().is_after_change(file, (old self).mark(), (old self).log())

  id = @mark()
  @answers[id] = Listed {}
  @changes.push_back(Change { file, had: @unused.put(file, id), is_use: false })
}

pub fn Listings.use_up(edit self, file: Str) -> (AnswerId, Listed) {
  claim (old self).log().answer_for(file) == result.0
  claim @log().is_after_change(file, none, (old self).log())

  id = @unused.swap_remove(file) else panic("the file has an unused answer")
  @changes.push_back(Change { file, had: id, is_use: true })
  @uses += 1
  (id, @answers[id])
}

// Takes back the changes that were made since `mark`.
pub fn Listings.roll_back(edit self, mark: Mark) {
  require @oldest_mark <= mark <= @mark()
  claim @mark() == mark and @log().is_back_at(mark, (old self).log())

  while @mark() > mark {
    invariant @oldest_mark <= mark <= @mark()
      and @log().has_past_of((old self).log(), @oldest_mark, mark)

    @undo_change()
  }
}

fn Listings.undo_change(edit self) {
  claim @oldest_mark == old @oldest_mark and @mark() == (old self).mark() - 1
  claim @log().has_past_of((old self).log(), @oldest_mark, @mark())

  mark = @mark()
  change = @changes.pop_back() else panic("there's a change for each mark")
  if change.is_use { @uses -= 1 } else { @answers.swap_remove(mark - 1) }
  if change.had is some(id) { @unused[change.file] = id } else { @unused.swap_remove(change.file) }
}

// Frees what only a rollback to before `mark` would need.
pub fn Listings.forget_before(edit self, mark: Mark) {
  require @oldest_mark <= mark <= @mark()
  claim identical(@unused, old @unused) and @mark() == (old self).mark() and @oldest_mark == mark
  claim @log().has_past_of((old self).log(), mark, @mark())

  while @oldest_mark < mark { @forget_change() }
}

fn Listings.forget_change(edit self) {
  claim @oldest_mark == old @oldest_mark + 1 and @changes.items() == (old @changes).items()[1..]

  change = @changes.pop_front() else panic("there's a change for each mark")
  @oldest_mark += 1
  prove every i in 0..@changes.size { @changes[i] == (old @changes)[i + 1] }
  if change.had is some(id) { @answers.swap_remove(id) }
}

// Whether the change at this position lists this file, unless it's been forgotten.
spec fn may_list(changes: [Change], at: Int, file: Str) -> Bool {
  at < 0 or at < changes.size and changes[at].file == file and not changes[at].is_use
}

// The part of a task's listings that a rollback changes.
pub spec data Log { unused: Map<Text, AnswerId>, changes: [Change], oldest_mark: Int }

pub spec fn Listings.log(self) -> Log {
  Log { unused: @unused, changes: @changes.items(), oldest_mark: @oldest_mark }
}

pub spec fn empty_log() -> Log { Log { unused: Map(), changes: [], oldest_mark: 0 } }

pub spec fn Log.mark(self) -> Int { @oldest_mark + @changes.size }

pub spec fn Log.answer_for(self, file: Str) -> AnswerId? { @unused.get(file) }

// The answer that a file would have after a rollback to `mark`.
spec fn Log.answer_at(self, mark: Int, file: Str) -> AnswerId? {
  answer_before(@changes[(mark - @oldest_mark).clamp(0, @changes.size)..], file, @answer_for(file))
}

spec fn answer_before(changes: [Change], file: Str, answer: AnswerId?) -> AnswerId? {
  last = changes.last() else return answer
  answer_before(
    changes[..changes.size - 1],
    file,
    if last.file == file { last.had } else { answer },
  )
}

// Whether a rollback to any mark from `first` to `last` would give the answers that it would have.
spec fn Log.has_past_of(self, was: Log, first: Int, last: Int) -> Bool {
  every mark in first..=last {
    every file: Text { @answer_at(mark, file) == was.answer_at(mark, file) }
  }
}

// Whether this file now has this answer, no other has changed, and the change can be taken back.
spec fn Log.is_after_change(self, file: Str, answer: AnswerId?, was: Log) -> Bool {
  @mark() == was.mark() + 1
    and @answer_for(file) == answer
    and (every other: Text { other == file or @answer_for(other) == was.answer_for(other) })
    and @has_past_of(was, was.oldest_mark, was.mark())
}

// Whether these files have new answers, no other has changed, and that can be taken back.
pub spec fn Log.is_after_list(self, files: [Text], was: Log) -> Bool {
  opaque

  (every file: Text {
    if files.has(file) {
      @answer_for(file) is some(id) and id >= was.mark()
    } else {
      @answer_for(file) == was.answer_for(file)
    }
  }) and @has_past_of(was, @oldest_mark, was.mark())
}

// Whether this file's answer is gone, no other has changed, and that can be taken back.
pub spec fn Log.is_after_use(self, file: Str, was: Log) -> Bool {
  opaque

  @answer_for(file) is none
    and (every other: Text { other == file or @answer_for(other) == was.answer_for(other) })
    and @has_past_of(was, @oldest_mark, was.mark())
}

// Whether each file has the answer that it had at `mark`, and can still go back as far.
pub spec fn Log.is_back_at(self, mark: Int, was: Log) -> Bool {
  opaque

  (every file: Text { @answer_for(file) == was.answer_at(mark, file) })
    and @has_past_of(was, was.oldest_mark, mark)
}
