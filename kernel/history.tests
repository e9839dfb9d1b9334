import ./mask { Mask, Slot, no_guesses }

fn mask_of(slots: [Slot]) -> Mask {
  var mask = no_guesses
  for slot in slots { mask = mask.union(Mask.only(slot)) }
  mask
}

fn three_checkpoints() -> History<Text> {
  var history = History<Text>.new()
  history.depend(mask_of([7]), "before 7")
  history.depend(mask_of([7, 2, 63]), "before 2 and 63")
  history.depend(mask_of([0]), "before 0")
  history
}

test "a rollback goes to just before the guess, and keeps the earlier guesses" {
  var history = three_checkpoints()
  expect history.roll_back(63) == "before 2 and 63"
  expect history.mask == mask_of([7]) and history.size() == 1
}

test "a checkpoint is kept until all of its guesses are confirmed" {
  var history = three_checkpoints()
  history.confirm(2)
  expect history.size() == 3
  history.confirm(63)
  expect history.size() == 2 and history.mask == mask_of([7, 0])
}

test "a slot that's reused doesn't lead back to its old checkpoint" {
  var history = three_checkpoints()
  history.confirm(2)
  history.depend(mask_of([2]), "before the second 2")
  expect history.roll_back(2) == "before the second 2"
}
