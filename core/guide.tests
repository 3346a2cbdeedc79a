import random
import ./helpers { path, scattered, traced }

test "a line has a mouse's steps if it turns between whole pixels that are close together" {
  stairs = traced(path([0.0, 0.0, 30.0, 7.0]))
  expect Guide.open(stairs).has_mouse_steps()
  expect Guide.open(stairs.map(point => point + 0.5) + path([40.1, 9.3])).has_mouse_steps()
  expect Guide.open(path([0.0, 0.0, 50.0, 0.0, 50.0, 11.0])).has_mouse_steps()
  expect not Guide.open(path([0.0, 0.0, 50.0, 0.0, 50.0, 12.0])).has_mouse_steps()
  expect not Guide.open(traced(path([0.0, 0.0, 9.0, 0.0])) + path([9.0, 1.5])).has_mouse_steps()

  // The only short leg is the one that closes it.
  wedge = path([0.0, 0.0, 50.0, 0.0, 0.0, 1.0])
  expect Guide.closed(wedge).has_mouse_steps() and not Guide.open(wedge).has_mouse_steps()
}

test "skipping points finds the same way out of a circle as looking at each" (seed: u32) {
  var rng = random.new(seed)
  line = traced(path([0.0, 0.0, 3.0, 0.0]) + scattered(edit rng, 5, 30.0))
  guide = if rng.chance(0.5) { Guide.closed(line) } else { Guide.open(line) }
  (count, step) = (guide.points.size, if rng.chance(0.5) { 1 } else { -1 })
  start = rng.below(count)
  circle = Circle { center: guide.points[start], radius: 30.0 * rng.float() + 0.25 }
  ahead = List.filled_by(count - 1, taken => start + (taken + 1) * step)
  outside = ahead.find_where(index => {
    (guide.is_closed or 0 <= index < count) and not circle.has(guide.point(index))
  })

  expect guide.leave(circle, start, step).map(found => found.0)
    == outside.map(taken => start + taken * step)
}

test "stretches run from corner to corner" {
  line = path([0.0, 0.0, 9.0, 0.0, 9.0, 9.0, 0.0, 9.0])
  expect Guide.open(line).stretches([1]) == [line[..2], line[1..]]
  expect Guide.closed(line).stretches([1, 2]) == [line[1..3], line[2..] + line[..2]]
  expect Guide.closed(line + line[..1]).stretches([]) == [line + line[..1]]
}

// The line that's kept, with the place where it closes.
fn kept_points(line: [Point], band_width: F64) -> List<Point> {
  kept = Guide.closed(line).without_overrun(band_width)
  if kept.miss is none { kept.points } else { kept.points + [kept.point(kept.points.size)] }
}

test "a line closes up to half a width from its start, and at the later place in a tie" {
  frame = path([0.0, 0.0, 200.0, 0.0, 200.0, 200.0, -20.0, 200.0])
  past = frame + path([-20.0, -10.0])
  expect kept_points(past, 40.0) == frame + path([-20.0, 0.0]) and kept_points(past, 39.9) == past

  round_the_corner = frame + path([-20.0, -20.0, 30.0, -20.0])
  expect kept_points(round_the_corner, 40.0) == frame + path([-20.0, -20.0, 0.0, -20.0])
  tied_with_the_end = frame + path([-20.0, -20.0, 0.0, -20.0])
  expect Guide.closed(tied_with_the_end).without_overrun(40.0) == Guide.closed(tied_with_the_end)
}

test "a line that hardly comes back is cut, and joined straight to its start" {
  expect Guide.closed(path([0.0, 0.0, 24.0, 0.0])).without_overrun(40.0)
    == Guide.closed(path([0.0, 0.0, 18.0, 0.0]))
}

test "a closed line is cut where the plain rule says, and moves only near there" (seed: u32) {
  var rng = random.new(seed)
  var line = path([0.0, 0.0, 2.0, 0.0]) + scattered(edit rng, rng.between(1, 6), 60.0)
  if rng.chance(0.5) { line = traced(line) }
  if rng.chance(0.1) { line.push(line[0]) }
  line.dedup()
  width = 1.0 + 80.0 * rng.float()
  found = Guide.closed(line).without_overrun(width)
  expected = helpers.plain_kept(line, width) else {
    expect found == Guide.closed(line)
    return
  }

  join = expected[expected.size - 1]
  miss = (join - line[0]).length()
  if found.miss is none {
    expect found.points.size >= expected.size - 1
    for at, point in found.points { expect (point - expected[at]).length() < 1e-6 }
    expect (found.points[found.points.size - 1] - join).length() < 1e-6
    return
  }

  expect found.points == expected[..found.points.size]
  expect (found.point(found.points.size) - join).length() < 1e-6
  [moved] = found.stretches([]) else panic("a loop is one stretch")
  expect (moved[moved.size - 1] - moved[0]).length() < 1e-6
  distances = points.distances_along(expected)
  for at, point in expected {
    is_near_join = min(distances[at], distances[expected.size - 1] - distances[at]) < 3.0 * width
    expect moved.any(
      place => (place - point).length() <= 1e-6 + if is_near_join { miss } else { 0.0 }
    )
  }
}

test "a line that goes nowhere, or has a bad point, is refused" {
  expect Guide.open([]) fails :guide_too_short
  expect Guide.closed(path([5.0, 5.0, 5.0, 5.0, 5.5, 5.5])) fails :guide_too_short
  expect Guide.open(path([0.0, 0.0, 9.0, F64.nan()])) fails :bad_point(1)
}
