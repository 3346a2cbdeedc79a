import ./helpers { path, ring }

test "a point on a straight leg is told how far off the nearer end is" {
  (plain, bent) =
    (path([0.0, 0.0, -2.0, 0.0, -6.0, 0.0]), path([0.0, 0.0, 2.0, 0.0, 4.0, 0.0, 4.0, 4.0]))
  expect steps_to_end(plain, bent, 0.0) == 2 and steps_to_end(bent, plain, 0.0) == -2
  expect steps_to_end(path([0.0, 0.0, -3.0, 0.0, -3.0, 5.0]), bent, 0.0) == -1

  // The second bend ahead sticks out farther than the first.
  expect steps_to_end(plain, path([0.0, 0.0, 4.0, 0.0, 2.0, 5.0, -6.0, 0.0]), 0.0) == 1
}

test "a point that's at a bend, on a curve or among stair steps isn't on a leg" {
  bent = path([0.0, 0.0, 4.0, 0.0, 4.0, 4.0])
  expect steps_to_end(path([0.0, 0.0, 0.0, 6.0]), bent, 0.0) is none
  circle = ring(Point.zero(), 5.0, 60)
  expect steps_to_end(circle[..13].reversed(), circle[12..25], 0.0) is none
  (plain, step) = (path([0.0, 0.0, -6.0, 0.0]), path([0.0, 0.0, 3.0, 0.0, 3.0, 1.0, 6.0, 1.0]))
  expect steps_to_end(plain, step, 1.4) is none and steps_to_end(plain, step, 0.0) == 1
}
