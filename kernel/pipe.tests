import ./mask { Mask }

test "a message that was read on a guess is kept only until the guess is confirmed" {
  var pipe = Pipe.new(2)
  expect pipe.write("a") and pipe.write("b")
  pipe.depend(Mask.only(0))
  expect pipe.read() == "a"
  pipe.depend(Mask.only(1))
  expect pipe.read() == "b" and pipe.write("c") and pipe.kept.size == 3
  pipe.confirm(0)
  expect pipe.kept.size == 2
  pipe.roll_back(1)
  expect pipe.kept.size == 1 and pipe.read() == "b" and pipe.read() is none
}
