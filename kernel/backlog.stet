// The messages that a pipe keeps, oldest first, each with the guesses that its writer depended on.

import ./mask { Mask, Slot, no_guesses, slot_count }

pub data Message { text: Text, guesses: Mask }

pub type Backlog {
  pub readonly messages: Deque<Message> = Deque(),
  pub readonly tentative: Tally = Tally {},

  // For each message, the tally of those before it. With this, settling a guess needn't look at
  // what was written before the guess was made.
  earlier: Deque<Tally> = Deque(),
}
  claim @tentative.is_of(@messages.items())
  claim @earlier.size == @messages.size
  claim every i in 0..@earlier.size { @earlier[i].is_of(@messages.items()[..i]) }

// How many messages depend on a guess, and all the guesses that they depend on.
pub data Tally { count: Size = 0, guesses: Mask = no_guesses }

pub fn Backlog.new() -> Backlog { Backlog {} }

pub fn Backlog.push(edit self, take message: Message) {
  claim @messages.items() == (old @messages).items() + [old message]

  @earlier.push_back(@tentative)
  @tentative.add(message.guesses)
  @messages.push_back(message)
}

// Hands over the oldest message, which mustn't depend on a guess.
pub fn Backlog.pop(edit self) -> Text {
  proved require @messages.size > 0 and @messages[0].guesses == no_guesses
  claim result == (old @messages)[0].text and @messages.items() == (old @messages).items()[1..]

  @earlier.pop_front()
  message = @messages.pop_front() else panic("there's a message")
  prove every i in 0..@earlier.size { @earlier[i].is_of(@messages.items()[..i]) } by {
    ignores_certain((old @earlier)[i + 1], (old @messages).items(), i)
  }

  take message.text
}

pub fn Backlog.drop_first(edit self, count: Size) {
  proved require count <= @messages.size
    and every i in 0..count { @messages[i].guesses == no_guesses }
  claim identical(@messages.items(), (old @messages).items()[count..])
  claim @tentative == old @tentative

  for dropped in 0..count {
    invariant @messages.items() == (old @messages).items()[dropped..]

    prove @messages[0] == (old @messages)[dropped]
    _ = @pop()
  }
}

pub fn Backlog.confirm(edit self, slot: Slot) {
  claim is_confirmed((old @messages).items(), @messages.items(), slot)
  claim (old @tentative).guesses.without(slot).covers(@tentative.guesses)

  spec before = @messages.items()
  later = @take_from_first(slot)
  spec start = @messages.size
  prove every i in 0..start { before[i].confirmed(slot) == before[i] }
  for at, message in take later {
    invariant is_confirmed(before[..start + at], @messages.items(), slot)

    guesses = message.guesses.without(slot)
    @push(Message { text: take message.text, guesses })
  }
}

// Takes out the messages that depend on a wrong guess.
pub fn Backlog.discard(edit self, slot: Slot) {
  claim @messages.items() == surviving((old @messages).items(), slot)
  claim if not (old @tentative).guesses.has(slot) { identical(self, old self) }

  spec before = @messages.items()
  later = @take_from_first(slot)
  spec start = @messages.size
  prove surviving(before[..start], slot) == before[..start]
  for at, message in take later {
    invariant @messages.items() == surviving(before[..start + at], slot)

    if not message.guesses.has(slot) { @push(message) }
  }
}

// Takes out the first message that depends on a guess, and all that follow it.
fn Backlog.take_from_first(edit self, slot: Slot) -> List<Message> {
  claim @messages.items() + result == (old @messages).items() and not @tentative.guesses.has(slot)
  claim if not (old @tentative).guesses.has(slot) { identical(self, old self) }

  var taken = Deque<Message>()
  while @tentative.guesses.has(slot) {
    invariant @messages.items() + taken.items() == (old @messages).items()

    taken.push_front(@pop_newest())
  }

  taken.into_list()
}

fn Backlog.pop_newest(edit self) -> Message {
  claim @messages.items() + [result] == (old @messages).items()

  @tentative = @earlier.pop_back() else panic("there's a tally for each message")
  message = @messages.pop_back() else panic("there's a message")
  prove every i in 0..=@messages.size { @messages.items()[..i] == (old @messages).items()[..i] }
  message
}

fn Tally.add(edit self, guesses: Mask) {
  @count += Int(guesses != no_guesses)
  @guesses = @guesses.union(guesses)
}

spec fn Tally.is_of(self, messages: [Message]) -> Bool {
  @count == messages.count(message => message.guesses != no_guesses)
    and every slot in 0..slot_count {
      @guesses.has(slot) == messages.any(message => message.guesses.has(slot))
    }
}

// A first message that depends on no guess counts for nothing in a tally.
proof fn ignores_certain(tally: Tally, messages: [Message], count: Int) {
  require 0 <= count < messages.size, messages[0].guesses == no_guesses
  require tally.is_of(messages[..count + 1])
  claim tally.is_of(messages[1..][..count])
}

// Whether these are the same messages, which no longer depend on the guess in `slot`.
pub spec fn is_confirmed(before: [Message], after: [Message], slot: Slot) -> Bool {
  after.size == before.size and every i in 0..after.size { after[i] == before[i].confirmed(slot) }
}

spec fn Message.confirmed(self, slot: Slot) -> Message {
  Message { text: @text, guesses: @guesses.without(slot) }
}

pub spec fn surviving(messages: [Message], wrong: Slot) -> [Message] {
  messages.filter(message => not message.guesses.has(wrong))
}
