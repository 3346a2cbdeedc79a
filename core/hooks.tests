import vectors { vec2 }
import ./helpers { path }

test "a hook that's rounded or bent is dropped where it sticks out farthest" {
  body = path([-50.0, 0.0, 0.0, 0.0])
  curl = path([1.1, 0.4, 1.5, 1.5, 1.1, 2.6, 0.0, 3.0, -2.0, 3.0])
  expect drop(Track.open(body + curl), 7.5) == Track.open(body + curl[..2])
  expect drop(Track.open(body + path([-3.5, 1.0, -2.5, 1.5])), 7.5) == Track.open(body)
}

test "a bit that's longer than the reach is no hook, even if it stays within it" {
  line = Track.open(path([-50.0, 0.0, 0.0, 0.0, -4.0, 2.0, -4.0, 6.0]))
  expect drop(line, 7.5) == line
}

test "only one hook is dropped from each end, so a fine zigzag isn't eaten away" {
  zigzag = List.filled_by(30, k => vec2(2.0 * F64(k), 7.0 * F64(k % 2)))
  expect drop(Track.open(zigzag), 7.5).points == zigzag[1..29]
}
