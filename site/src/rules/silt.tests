test "silt is lifted, carried and trapped in whole units" {
  var silt = Silt([5, 2])
  silt.move(:bed(0), :water(0), 3)
  silt.move(:water(0), :water(1), 2)
  silt.move(:water(1), :trap, 1)
  expect silt.settled == [2, 2] and silt.suspended == [1, 1] and silt.trapped == 1
  silt.settle()
  expect silt.settled == [3, 3] and silt.suspended == [0, 0] and silt.total == 7
}

test "a move takes no more than is there, and never runs backward" {
  var silt = Silt([5, 2])
  silt.move(:bed(1), :bed(0), 100)
  expect silt.settled == [7, 0]
  silt.move(:bed(1), :bed(0), -3)
  expect silt.settled == [7, 0]
}

test "the trap gives nothing back" {
  var silt = Silt([5])
  silt.move(:bed(0), :trap, 4)
  silt.move(:trap, :bed(0), 4)
  expect silt.settled == [1] and silt.trapped == 4
}
