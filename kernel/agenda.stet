// The events that are still to come in simulated time.

// Names one scheduled event. Tickets count up from 0, and are never reused.
pub type Ticket = Int

pub data Entry<E: Owned> { at: Duration, ticket: Ticket, event: E }

pub type Agenda<E: Owned> { entries: Heap<Entry<E>> = Heap(), next_ticket: Ticket = 0 }

pub fn Agenda.new() -> Agenda<E> { Agenda {} }

pub fn Agenda.add(edit self, at: Duration, take event: E) -> Ticket {
  ticket = @next_ticket
  @next_ticket += 1
  @entries.push(Entry { at, ticket, event }, comes_first)
  ticket
}

// Events that are due at the same time come in the order that they were added.
pub fn Agenda.pop(edit self) -> Entry<E>? { @entries.pop(comes_first) }

fn comes_first<E: Owned>(a: Entry<E>, b: Entry<E>) -> Bool {
  a.at < b.at or (a.at == b.at and a.ticket < b.ticket)
}

test "events come in order of time, and then in the order they were added" (times: List<u8>) {
  var agenda = Agenda<Int>.new(), popped = List<Int>()
  for position, time in times { _ = agenda.add(Int(time) * 1ms, position) }
  while agenda.pop() is some(entry) { popped.push(entry.event) }
  expect popped == List.filled_by(times.size, i => i).sorted_by(i => times[i])
}
