// Where each task's time goes, worked out the slow way. Every claim on a task's time is kept with
// the open guesses that it rests on, and a wrong guess strikes out those that rest on it.

import runahead { TaskId }

pub data Booking {
  guesses: Set<Int>,
  busy_until: Duration = 0s,
  work_ordered: Duration = 0s,
  work_done: Duration = 0s,
}

pub data Timetable { bookings: Map<TaskId, List<Booking>> = Map(), work_lost: Duration = 0s }

pub fn Timetable.book(edit self, id: TaskId, take booking: Booking) {
  @bookings.get_or_insert(id, []).push(booking)
}

pub fn Timetable.ready_at(self, id: TaskId) -> Duration {
  var latest = 0s
  for booking in @bookings.get(id) else return 0s { latest = max(latest, booking.busy_until) }
  latest
}

pub fn Timetable.work_left(self, id: TaskId) -> Duration {
  var left = 0s
  for booking in @bookings.get(id) else return 0s {
    left += booking.work_ordered - booking.work_done
  }

  left
}

// The work that a task will get through by `time`. Its work comes after all that it pays for.
pub fn Timetable.work_by(self, id: TaskId, time: Duration) -> Duration {
  left = @work_left(id)
  min(left, max(time - (@ready_at(id) - left), 0s))
}

pub fn Timetable.work_kept(self) -> Duration {
  var kept = 0s
  for _, bookings in @bookings {
    for booking in bookings { kept += booking.work_done }
  }

  kept
}

pub fn Timetable.confirm(edit self, guess: Int) {
  for _, edit bookings in @bookings {
    for edit booking in bookings { _ = booking.guesses.swap_remove(guess) }
  }
}

pub fn Timetable.refute(edit self, guess: Int) {
  kept_before = @work_kept()
  for _, edit bookings in @bookings { bookings.retain(booking => not booking.guesses.has(guess)) }
  @work_lost += kept_before - @work_kept()
}
