// The answers that one task has asked for ahead, by file.
//
// There may be too many to copy into a checkpoint. So each change is logged, and a checkpoint saves
// only how far the log had got.

import ./agenda { Due }
import ./calls { PredictorId }

// How many changes had been made at some point, not counting those that were taken back.
pub type Mark = Size

// An answer is known by the mark at which its file was listed.
pub type AnswerId = Mark

// The server's version of a file, and when the task gets to know it.
pub data Arrival { version: Int, due: Due }

// What the server and the predictors have done about an answer. A rollback doesn't change it.
pub data Listed {
  arrival: Arrival? = none,  // It's none while the list is held.
  is_scored: Bool = false,
}

// What a predictor learns from a listed answer.
pub data ListedScore { answer: AnswerId, predictor: PredictorId, was_hit: Bool }

// A file was listed, or its answer was used. Either way, it no longer has the answer that it `had`.
type Change { file: Text, had: AnswerId?, is_use: Bool }

pub type Listings {
  unused: Map<Text, AnswerId> = Map(),
  answers: Map<AnswerId, Listed> = Map(),  // Those that are unused, or that a rollback may restore.
  changes: Deque<Change> = Deque(),        // Those since `oldest_mark`, oldest first.
  pub readonly oldest_mark: Mark = 0,
  pub readonly uses: Int = 0,

  // For the latest check that waited for its answer. It's not in that answer's event, since a check
  // that was undone may have left one with the same ticket.
  pub coming_score: ListedScore? = none,
}

pub fn Listings.new() -> Listings { Listings {} }

pub fn Listings.mark(self) -> Mark { @oldest_mark + @changes.size }

// The answer that the next check of this file would use up.
pub fn Listings.unused_answer(self, file: Str) -> Listed? { @answers[try @unused.get(file)] }

pub fn Listings.arrival_of(self, id: AnswerId) -> Arrival? { @answers[id].arrival }

pub fn Listings.note_sent(edit self, id: AnswerId, arrival: Arrival) {
  @answers[id].arrival = arrival
}

// An answer that has been used for good is no longer kept, and nothing could score it again.
pub fn Listings.note_scored(edit self, id: AnswerId) {
  if edit @answers.get(id) is some(listed) { listed.is_scored = true }
}

// Lists a file, which replaces any unused answer about it.
pub fn Listings.add(edit self, file: Str) {
  id = @mark()
  @answers[id] = Listed {}
  @changes.push_back(Change { file, had: @unused.put(file, id), is_use: false })
}

pub fn Listings.use_up(edit self, file: Str) -> (AnswerId, Listed) {
  id = @unused.swap_remove(file) else panic("the file has an unused answer")
  @changes.push_back(Change { file, had: id, is_use: true })
  @uses += 1
  (id, @answers[id])
}

// Takes back the changes that were made since `mark`.
pub fn Listings.roll_back(edit self, mark: Mark) {
  require @oldest_mark <= mark <= @mark()

  while @mark() > mark {
    change = @changes.pop_back() else panic("there's a change for each mark")
    if change.is_use { @uses -= 1 } else { @answers.swap_remove(@mark()) }
    if change.had is some(id) {
      @unused[change.file] = id
    } else {
      @unused.swap_remove(change.file)
    }
  }
}

// Frees what only a rollback to before `mark` would need.
pub fn Listings.forget_before(edit self, mark: Mark) {
  require @oldest_mark <= mark <= @mark()

  while @oldest_mark < mark {
    change = @changes.pop_front() else panic("there's a change for each mark")
    @oldest_mark += 1
    if change.had is some(id) { @answers.swap_remove(id) }
  }
}
