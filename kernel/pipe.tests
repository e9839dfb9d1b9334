import ./mask { Mask, no_guesses }

test "a message that was read on a guess is kept only until the guess is confirmed" {
  var pipe = Pipe.new(4)
  both = Mask.only(0).union(Mask.only(1))
  expect pipe.write("a", no_guesses) and pipe.write("b", no_guesses)
  expect pipe.read(Mask.only(0)) == "a"
  expect pipe.read(both) == "b" and pipe.write("c", both) and pipe.kept.messages.size == 3
  pipe.confirm(0)
  expect pipe.kept.messages.size == 2
  pipe.roll_back(1)
  expect pipe.kept.messages.size == 1
    and pipe.read(no_guesses) == "b"
    and pipe.read(no_guesses) is none
  expect pipe.space_in_use() == 0 and pipe.mask().is_empty()
}
