// What the outside has to see, and when.

import ../chaos { Contact }

// Something that the outside has to see when the last of its guesses is confirmed, and not before.
pub data Owed {
  what: Text,
  guesses: Set<Int>,
  settles: Int? = none,      // The guess that this question is about.
  listed: Int? = none,       // Or its answer in the register, if it's from a list.
  takes_place: Bool = true,  // Of the files in a list, only the first does.
}

pub type Output {
  contacts: Deque<Contact>,  // What the outside saw, and the audit hasn't yet accounted for.
  pub readonly owed: List<Owed> = [],
}

pub fn Output.new(contacts: [Contact]) -> Output { Output { contacts: Deque.of(contacts) } }

pub fn Output.owe(edit self, take owed: Owed) { @owed.push(owed) }

// Takes out the oldest thing that's owed, and rests on no guess.
pub fn Output.take_due(edit self) -> Owed? {
  @owed.remove(try @owed.find_where(owed => owed.guesses.is_empty()))
}

// The next thing that the outside saw has to be this, and at this moment.
pub fn Output.expect_contact(edit self, what: Str, now: Duration) -> Contact {
  contact = @contacts.pop_front() else panic("the outside never saw {what}")
  expect contact.what == what and contact.at == now
  contact
}

pub fn Output.is_accounted_for(self) -> Bool { @contacts.is_empty() }

pub fn Output.places_needed(self) -> Int {
  @owed.count(owed => owed.takes_place and not owed.guesses.is_empty())
}

pub fn Output.confirm(edit self, guess: Int) {
  for edit owed in @owed { _ = owed.guesses.swap_remove(guess) }
}

pub fn Output.refute(edit self, guess: Int) { @owed.retain(owed => not owed.guesses.has(guess)) }
