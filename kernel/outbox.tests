import ./mask { Mask, no_guesses }

fn three_lines() -> Outbox {
  var outbox = Outbox.new()
  _ = outbox.pass(:line("a"), Mask.only(1))
  _ = outbox.pass(:line("b"), Mask.only(1).union(Mask.only(2)))
  _ = outbox.pass(:line("c"), Mask.only(2))
  outbox
}

test "output that depends on nothing passes what's held" {
  var outbox = three_lines()
  expect outbox.pass(:line("d"), no_guesses) == :line("d")
}

test "output is released by the last of its guesses, in order" {
  var outbox = three_lines()
  expect outbox.confirm(1) == [:line("a")]
  expect outbox.confirm(2) == [:line("b"), :line("c")]
  expect outbox.held.is_empty()
}

test "one wrong guess is enough to drop held output" {
  var outbox = three_lines()
  outbox.discard(Mask.only(1))
  expect outbox.confirm(2) == [:line("c")]
}
