// When a predictor has to be switched off and on, worked out from a list of all of its answers.

import runahead { PredictorId, Predictor, TaskId, TraceEntry }

pub data Record { were_hits: List<Bool> = [], is_on: Bool = true, times_switched_off: Int = 0 }

pub data Scoreboard {
  tolerated_misses: Int,
  records: Map<PredictorId, Record>,
  switches: List<TraceEntry> = [],  // What the trace has to say about them.
}

pub fn Scoreboard.record(self, id: PredictorId) -> edit Record {
  @records.get(id) else panic("no such predictor")
}

pub data Score { at: Duration, asker: TaskId, predictor: PredictorId, was_hit: Bool }

pub fn Scoreboard.add(edit self, score: Score) {
  tolerated = @tolerated_misses
  edit record = @record(score.predictor)
  record.were_hits.push(score.was_hit)
  misses = record.were_hits.last_items(16).count(was_hit => not was_hit)
  should_be_on = if record.is_on { misses <= tolerated } else { 2 * misses <= tolerated }
  if should_be_on == record.is_on { return }
  record.is_on = should_be_on
  record.times_switched_off += Int(not should_be_on)
  @switches.push(TraceEntry {
    at: score.at,
    task: score.asker,
    activity: if should_be_on {
      :switched_on(score.predictor)
    } else {
      :switched_off(score.predictor)
    },
  })
}

pub fn Scoreboard.expect_reported(self, predictors: [Predictor]) {
  expect predictors.size == @records.size
  for at, record in @records.values() {
    reported = predictors[at]
    expect reported.hits == record.were_hits.count(was_hit => was_hit)
    expect reported.misses == record.were_hits.count(was_hit => not was_hit)
    expect reported.is_on == record.is_on
    expect reported.times_switched_off == record.times_switched_off
  }
}
