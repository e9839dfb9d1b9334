// Decides whether one kind of question is worth guessing at, from how its latest answers went.

// How many of a predictor's last 16 answers may be "changed". With 16, it's never switched off.
pub type Tolerance = Int where 0 <= it <= 16

// It's scored on every answer that arrives, even while it's off, so it can earn its way back.
pub type Predictor is Equal {
  pub readonly name: Text,
  pub readonly is_on: Bool = true,
  pub readonly hits: Int = 0,
  pub readonly misses: Int = 0,
  pub readonly times_switched_off: Int = 0,
  tolerance: Tolerance,
  recent_misses: u16 = 0,  // A bit for each of the last 16 answers, with the latest lowest.
}
  // It's off if it's doing badly, and on if it's doing well. In between it stays as it was, so that
  // it doesn't flip with every answer.
  claim if @recent_misses.count_ones() > @tolerance { not @is_on }
  claim if @recent_misses.count_ones() <= @tolerance / 2 { @is_on }

internal fn Predictor.new(name: Str, tolerance: Tolerance) -> Predictor {
  Predictor { name, tolerance }
}

internal fn Predictor.score(edit self, was_hit: Bool) {
  claim Int(@recent_misses) == (old @recent_misses * 2 + Int(not was_hit)) % 65_536
  claim @tolerance == old @tolerance

  // Being right never gets it switched off, and being wrong never gets it switched on.
  claim if was_hit == old @is_on { @is_on == old @is_on }

  if was_hit { @hits += 1 } else { @misses += 1 }
  @recent_misses = (@recent_misses <<% 1) | u16(not was_hit)
  count = @recent_misses.count_ones()
  if @is_on and count > @tolerance {
    @is_on = false
    @times_switched_off += 1
  } else if count <= @tolerance / 2 {
    @is_on = true
  }
}
