// The events that are still to come in simulated time.

// Names one scheduled event. Tickets count up from 0, and are never reused.
pub type Ticket = Int

pub data Entry<E: Owned> { at: Duration, ticket: Ticket, event: E }

// A place in the order of events.
pub data Due { at: Duration, ticket: Ticket }

pub type Agenda<E: Owned> {
  entries: Heap<Entry<E>> = Heap(),
  next_ticket: Ticket = 0,
  latest: Due = Due { at: 0s, ticket: -1 },  // The place of the event that was popped last.
}

pub fn Agenda.new() -> Agenda<E> { Agenda {} }
pub fn Agenda.size(self) -> Size { @entries.size }

pub fn Agenda.add(edit self, at: Duration, take event: E) -> Ticket {
  due = @reserve(at)
  @add_reserved(due, event)
  due.ticket
}

// Keeps a place for an event that may turn out not to matter. It costs nothing unless it's used.
pub fn Agenda.reserve(edit self, at: Duration) -> Due {
  @next_ticket += 1
  Due { at, ticket: @next_ticket - 1 }
}

pub fn Agenda.add_reserved(edit self, due: Due, take event: E) {
  @entries.push(Entry { at: due.at, ticket: due.ticket, event }, comes_first)
}

// Whether an event in this place would have been popped by now.
pub fn Agenda.has_reached(self, due: Due) -> Bool {
  (due.at, due.ticket) <= (@latest.at, @latest.ticket)
}

// Events that are due at the same time come in the order that they were added or reserved.
pub fn Agenda.pop(edit self) -> Entry<E>? {
  entry = try @entries.pop(comes_first)
  @latest = Due { at: entry.at, ticket: entry.ticket }
  entry
}

pub fn Agenda.retain(edit self, keeps: fn(Entry<E>) -> Bool) { @entries.retain(keeps, comes_first) }

fn comes_first<E: Owned>(a: Entry<E>, b: Entry<E>) -> Bool {
  a.at < b.at or (a.at == b.at and a.ticket < b.ticket)
}

test "events come in order of time, and then in the order they were added" (times: List<u8>) {
  var agenda = Agenda<Int>.new(), popped = List<Int>()
  for position, time in times { _ = agenda.add(Int(time) * 1ms, position) }
  while agenda.pop() is some(entry) { popped.push(entry.event) }
  expect popped == List.filled_by(times.size, i => i).sorted_by(i => times[i])
}

test "a reserved place keeps its order, whether or not it's used" {
  var agenda = Agenda<Int>.new()
  (first, unused) = (agenda.reserve(0s), agenda.reserve(0s))
  _ = agenda.add(0s, 3)
  agenda.add_reserved(first, 1)
  expect not agenda.has_reached(first)
  expect agenda.pop()?.event == 1 and agenda.has_reached(first) and not agenda.has_reached(unused)
  expect agenda.pop()?.event == 3 and agenda.has_reached(unused) and agenda.pop() is none
}
