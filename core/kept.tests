import random
import ./helpers { path, scattered, traced, whole_track }

// The line that's kept, with the place where it closes.
fn kept_points(line: [Point], band_width: F64) -> List<Point> {
  kept = without_overrun(line, band_width)
  if kept.miss is none { kept.points } else { kept.points + [kept.point(kept.points.size)] }
}

test "a line closes up to half a width from its start, and at the later place in a tie" {
  frame = path([0.0, 0.0, 200.0, 0.0, 200.0, 200.0, -20.0, 200.0])
  past = frame + path([-20.0, -10.0])
  expect kept_points(past, 40.0) == frame + path([-20.0, 0.0]) and kept_points(past, 39.9) == past

  round_the_corner = frame + path([-20.0, -20.0, 30.0, -20.0])
  expect kept_points(round_the_corner, 40.0) == frame + path([-20.0, -20.0, 0.0, -20.0])
  tied_with_the_end = frame + path([-20.0, -20.0, 0.0, -20.0])
  expect without_overrun(tied_with_the_end, 40.0) == Track.closed(tied_with_the_end)
}

test "a line that hardly comes back is cut, and joined straight to its start" {
  expect without_overrun(path([0.0, 0.0, 24.0, 0.0]), 40.0)
    == Track.closed(path([0.0, 0.0, 18.0, 0.0]))
}

test "a closed line is cut where the plain rule says, and moves only near there" (seed: u32) {
  var rng = random.new(seed)
  var line = path([0.0, 0.0, 2.0, 0.0]) + scattered(edit rng, rng.between(1, 6), 60.0)
  if rng.chance(0.5) { line = traced(line) }
  if rng.chance(0.1) { line.push(line[0]) }
  line.dedup()
  width = 1.0 + 80.0 * rng.float()
  found = without_overrun(line, width)
  expected = helpers.plain_kept(line, width) else {
    expect found == whole_track(Guide.closed(line))
    return
  }

  join = expected[expected.size - 1]
  miss = (join - line[0]).length()
  if found.miss is none {
    expect found.points.size >= expected.size - 1
    for at, point in found.points { expect (point - expected[at]).length() < 1e-6 }
    expect (found.points[found.points.size - 1] - join).length() < 1e-6
    return
  }

  expect found.points == expected[..found.points.size]
  expect (found.point(found.points.size) - join).length() < 1e-6
  [moved] = found.stretches([]) else panic("a loop is one stretch")
  expect (moved[moved.size - 1] - moved[0]).length() < 1e-6
  distances = points.distances_along(expected)
  for at, point in expected {
    is_near_join = min(distances[at], distances[expected.size - 1] - distances[at]) < 3.0 * width
    expect moved.any(
      place => (place - point).length() <= 1e-6 + if is_near_join { miss } else { 0.0 }
    )
  }
}
