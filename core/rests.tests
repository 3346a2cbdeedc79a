import ./helpers { path, penned }

test "a rest is cut down to the point where the pen came to it" {
  line = penned(path([0.0, 0.0, 5.0, 0.0]), each(0.25, 9.0))
  shakes = each(path([5.4, 0.0, 5.0, 0.0]), path([5.0, 0.3, 5.0, 0.0]), path([6.0, 0.0, 5.0, 0.0]))
  rested = line + shakes.repeat(each(2, 50))
  expect drop_near_ends(rested, 1.0) == line
  expect drop_near_ends(rested.reversed(), 1.0) == line.reversed()
}

test "a rest that's far from both ends stays" {
  line = path([0.0, 0.0]) + path([9.0, 0.0, 9.0, 0.5]).repeat(5) + path([20.0, 0.0])
  expect drop_near_ends(line, 8.0) == line and drop_near_ends(line, 10.0).size == 3
}

test "a sharp tip, a tiny flick and a zigzag that's wider than a shake are no rests" {
  line = each(
    penned(path([0.0, 0.0, 5.0, 0.0, 1.0, 0.0]), 0.1),
    path([0.0, 0.0, 5.0, 0.0, 4.8, 0.1]),
    List.filled_by(20, k => Point { x: 0.1 * F64(k), y: 1.1 * F64(k % 2) }),
  )

  expect drop_near_ends(line, 100.0) == line
}
