// Work or an answer that would never end is treated like any other that outlasts the run.

import runahead { Run, Span }
import ./audit/audit { audited }
import ./chaos { Kind, Setup, random_setup }
import ./helpers { endless }

// The programs ask ahead from seed 500 on.
fn stretched_setup(seed: Int, longest: Span, time_limit: Span?) -> Setup {
  var setup = random_setup(Kind.mixed, seed, asks_ahead: seed >= 500)
  for task in setup.tasks { setup.machine.program(task).longest_work = longest }
  setup.world.longest_delay = longest
  setup.machine.settings.time_limit = time_limit
  setup
}

// A run, without the parts that name its spans.
data Seen { run: Run, contacts: List<(Duration, Text)> }

fn seen_in(take setup: Setup) -> Seen {
  run = setup.machine.run(edit setup.world).with_guesses
  Seen {
    run: Run { ..run, trace: [] },
    contacts: setup.world.contacts.map(contact => (contact.at, contact.what)),
  }
}

test "until the time limit, an endless span can't be told from an hour" {
  for seed in 0..800 {
    _ = audited(stretched_setup(seed, 1h, 1s))
    expect seen_in(stretched_setup(seed, endless, 1s)) == seen_in(stretched_setup(seed, 1h, 1s))
  }
}

test "with no time limit, an endless span still never ends" {
  time_limit: Span? = each(none, endless)
  for seed in 0..800 {
    limited = seen_in(stretched_setup(seed, endless, 1s))
    unlimited = seen_in(stretched_setup(seed, endless, time_limit))
    expect unlimited.run.outcome == limited.run.outcome and unlimited.contacts == limited.contacts
  }
}
