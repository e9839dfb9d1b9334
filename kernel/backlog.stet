// The messages that a pipe keeps, oldest first, each with the guesses that its writer depended on.

import ./mask { Mask, Slot, no_guesses, slot_count }

pub data Message { text: Text, guesses: Mask }

pub type Backlog {
  pub readonly messages: Deque<Message> = Deque(),
  pub readonly tentative: Tally = Tally {},
}
  claim @tentative.is_of(@messages.items())

// How many messages depend on a guess, and all the guesses that they depend on.
pub data Tally { count: Size = 0, guesses: Mask = no_guesses }

pub fn Backlog.new() -> Backlog { Backlog {} }

pub fn Backlog.push(edit self, take message: Message) {
  claim @messages.items() == (old @messages).items() + [old message]

  @tentative.add(message.guesses)
  @messages.push_back(message)
}

// Hands over the oldest message, which mustn't depend on a guess.
pub fn Backlog.pop(edit self) -> Text {
  proved require @messages.size > 0 and @messages[0].guesses == no_guesses
  claim result == (old @messages)[0].text and @messages.items() == (old @messages).items()[1..]

  message = @messages.pop_front() else panic("there's a message")
  take message.text
}

pub fn Backlog.drop_first(edit self, count: Size) {
  proved require count <= @messages.size
    and every i in 0..count { @messages[i].guesses == no_guesses }
  claim identical(@messages.items(), (old @messages).items()[count..])
  claim @tentative == old @tentative

  for dropped in 0..count {
    invariant @messages.items() == (old @messages).items()[dropped..]

    prove @messages[0] == (old @messages)[dropped]
    _ = @pop()
  }
}

pub fn Backlog.confirm(edit self, slot: Slot) {
  claim is_confirmed((old @messages).items(), @messages.items(), slot)
  claim (old @tentative).guesses.without(slot).covers(@tentative.guesses)

  if not @tentative.guesses.has(slot) { return }
  start = @tentative_start()
  @tentative = Tally {}
  for at in start..@messages.size {
    invariant @messages.size == old @messages.size
    invariant every i in 0..@messages.size {
      @messages[i] == if i < at { (old @messages)[i].confirmed(slot) } else { (old @messages)[i] }
    }

    invariant @tentative.is_of(@messages.items()[..at])

    spec done = @messages.items()[..at]
    guesses = @messages[at].guesses.without(slot)
    @messages[at].guesses = guesses
    prove @messages.items()[..at + 1] == done + [@messages[at]]
    @tentative.add(guesses)
  }
}

// Takes out the messages that depend on a wrong guess.
pub fn Backlog.discard(edit self, slot: Slot) {
  claim @messages.items() == surviving((old @messages).items(), slot)
  claim if not (old @tentative).guesses.has(slot) { identical(self, old self) }

  if not @tentative.guesses.has(slot) { return }
  spec before = @messages.items()
  start = @tentative_start()
  var survivors = Deque<Message>()
  while @messages.size > start {
    invariant start <= @messages.size <= before.size
      and @messages.items() == before[..@messages.size]
    invariant survivors.items() == surviving(before[@messages.size..], slot)

    message = @messages.pop_back() else panic("there's a message")
    if not message.guesses.has(slot) { survivors.push_front(message) }
  }

  @tentative = Tally {}
  while survivors.pop_front() is some(message) {
    invariant @messages.items() + survivors.items() == surviving(before, slot)
    invariant @tentative.is_of(@messages.items())

    @push(message)
  }
}

// Where the messages that depend on a guess start. It searches from the end, so an older backlog
// costs nothing.
fn Backlog.tentative_start(self) -> Size {
  claim result <= @messages.size and every i in 0..result { @messages[i].guesses == no_guesses }

  var start = @messages.size, left = @tentative.count
  while left > 0 {
    invariant left == @messages.items()[..start].count(message => message.guesses != no_guesses)

    start -= 1
    left -= Int(@messages[start].guesses != no_guesses)
  }

  start
}

fn Tally.add(edit self, guesses: Mask) {
  @count += Int(guesses != no_guesses)
  @guesses = @guesses.union(guesses)
}

spec fn Tally.is_of(self, messages: [Message]) -> Bool {
  @count == messages.count(message => message.guesses != no_guesses)
    and every slot in 0..slot_count {
      @guesses.has(slot) == messages.any(message => message.guesses.has(slot))
    }
}

// Whether these are the same messages, which no longer depend on the guess in `slot`.
pub spec fn is_confirmed(before: [Message], after: [Message], slot: Slot) -> Bool {
  after.size == before.size and every i in 0..after.size { after[i] == before[i].confirmed(slot) }
}

spec fn Message.confirmed(self, slot: Slot) -> Message {
  Message { text: @text, guesses: @guesses.without(slot) }
}

pub spec fn surviving(messages: [Message], wrong: Slot) -> [Message] {
  messages.filter(message => not message.guesses.has(wrong))
}
