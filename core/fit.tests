const bare = Lengths { head: 0, repeat: 100, tail: 0 }
const capped = Lengths { head: 30, repeat: 100, tail: 10 }

test "repeats stretch or squeeze to the nearest whole number" {
  expect cuts(300, bare) == [0, 100, 200, 300]
  expect cuts(249, bare) == [0, 125, 249]
  expect cuts(250, bare) == [0, 84, 167, 250]
}

test "the head and the tail keep their lengths while there's a repeat between them" {
  expect cuts(260, capped) == [30, 140, 250]
  expect cuts(61, capped) == [30, 51]
}

test "the head and the tail share a stretch that has no room for a repeat" {
  expect cuts(60, capped) == [45]
  expect cuts(20, capped) == [15]
}

test "a stretch with no head or tail has a repeat, however short it is" {
  expect cuts(1, bare) == [0, 1]
}

test "a chosen number of repeats fills the same room, with the spare ticks spread along it" {
  expect cuts_for(4, 262, capped) == [30, 85, 141, 196, 252]
  expect cuts_for(2, 60, capped) == [30, 40, 50]
  expect cuts_for(0, 80, capped) == [60]
}

test "choosing the number that would fit anyway changes no cut" {
  expect cuts_for(3, 250, bare) == cuts(250, bare)
}
