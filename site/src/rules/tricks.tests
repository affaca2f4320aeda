test "each repeat impresses half as much, down to nothing" {
  var memory = Memory()
  for expected in [48, 24, 12, 6, 3, 1, 0, 0, 0, 0] { expect memory.witness(:snatch) == expected }
  expect memory.times_seen(:snatch) == 10
}

test "one trick doesn't wear out another" {
  var memory = Memory()
  _ = memory.witness(:snatch)
  expect memory.witness(:toss) == 120
  expect memory.witness(:snatch) == 24
}
