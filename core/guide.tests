import random
import vectors { vec2 }
import ./helpers { elbow, path, ring, scattered, traced }

fn corner_points(guide: Guide, degrees: F64) -> List<Point> {
  guide.corners(degrees.to_radians(), 6.0).map(index => guide.points[index])
}

test "a bend is a corner exactly when it's sharper than the angle, to either side" {
  angle = each(0, 30, 90, 135, 179, 180)
  for turn in -180..=180 {
    guide = Guide.open(elbow(vec2(7.0, 3.0), 50.0, F64(turn)))
    expect corner_points(guide, F64(angle)).size == Int(turn.abs() > angle)
  }
}

test "a corner that's traced with a mouse is found once, and its stair steps aren't corners" {
  turn = each(70.0, 90.0, -117.0, 160.0, 180.0)
  vertex = vec2(100.0, 100.0)
  found = corner_points(Guide.open(traced(elbow(vertex, 60.0, turn))), 50.0)
  expect found.size == 1 and (found[0] - vertex).length() <= 2.0
}

test "a resting pen, a hook at the end and a smooth curl make no corners" {
  rest = List.filled_by(200, at => vec2(30.0 + F64(at % 2), F64(at % 3) - 1.0))
  line = path([2.0, 3.0, 0.0, 0.0]) + rest + path([60.0, 0.0, 58.0, 3.0])
  expect corner_points(Guide.open(line), 50.0).is_empty()
  expect corner_points(Guide.closed(ring(vec2(0.0, 0.0), 8.0, 90)), 50.0).is_empty()
}

test "a closed line has the same corners wherever it starts" {
  square = path([0.0, 0.0, 20.0, 0.0, 20.0, 20.0, 0.0, 20.0])
  line = traced(square + square[..1])
  start = each(0, 1, 10, 20, 82)
  found = corner_points(Guide.closed(line[start..] + line[..start]), 50.0)
  expect found.size == 4 and square.all(point => found.has(point))
}

test "a line has a mouse's steps if it turns between whole pixels that are close together" {
  stairs = traced(path([0.0, 0.0, 30.0, 7.0]))
  expect Guide.open(stairs).has_mouse_steps()
  expect Guide.open(stairs.map(point => point + 0.5) + path([40.1, 9.3])).has_mouse_steps()
  expect Guide.open(path([0.0, 0.0, 50.0, 0.0, 50.0, 11.0])).has_mouse_steps()
  expect not Guide.open(path([0.0, 0.0, 50.0, 0.0, 50.0, 12.0])).has_mouse_steps()
  expect not Guide.open(traced(path([0.0, 0.0, 9.0, 0.0])) + path([9.0, 1.5])).has_mouse_steps()

  // The only short leg is the one that closes it.
  wedge = path([0.0, 0.0, 50.0, 0.0, 0.0, 1.0])
  expect Guide.closed(wedge).has_mouse_steps() and not Guide.open(wedge).has_mouse_steps()
}

test "skipping points finds the same way out of a circle as looking at each" (seed: u32) {
  var rng = random.new(seed)
  line = traced(path([0.0, 0.0, 3.0, 0.0]) + scattered(edit rng, 5, 30.0))
  guide = if rng.chance(0.5) { Guide.closed(line) } else { Guide.open(line) }
  (count, step) = (guide.points.size, if rng.chance(0.5) { 1 } else { -1 })
  start = rng.below(count)
  circle = Circle { center: guide.points[start], radius: 30.0 * rng.float() + 0.25 }
  ahead = List.filled_by(count - 1, taken => start + (taken + 1) * step)
  outside = ahead.find_where(index => {
    (guide.is_closed or 0 <= index < count) and not circle.has(guide.point(index))
  })

  expect guide.leave(circle, start, step).map(found => found.0)
    == outside.map(taken => start + taken * step)
}

test "stretches run from corner to corner" {
  line = path([0.0, 0.0, 9.0, 0.0, 9.0, 9.0, 0.0, 9.0])
  expect Guide.open(line).stretches([1]) == [line[..2], line[1..]]
  expect Guide.closed(line).stretches([1, 2]) == [line[1..3], line[2..] + line[..2]]
  expect Guide.closed(line + line[..1]).stretches([]) == [line + line[..1]]
}

// The line that's kept, with the place where it closes.
fn kept_points(line: [Point], band_width: F64) -> List<Point> {
  kept = Guide.closed(line).without_overrun(band_width)
  if kept.miss is none { kept.points } else { kept.points + [kept.point(kept.points.size)] }
}

test "a line closes up to half a width from its start, and at the later place in a tie" {
  frame = path([0.0, 0.0, 200.0, 0.0, 200.0, 200.0, -20.0, 200.0])
  past = frame + path([-20.0, -10.0])
  expect kept_points(past, 40.0) == frame + path([-20.0, 0.0]) and kept_points(past, 39.9) == past

  round_the_corner = frame + path([-20.0, -20.0, 30.0, -20.0])
  expect kept_points(round_the_corner, 40.0) == frame + path([-20.0, -20.0, 0.0, -20.0])
  tied_with_the_end = frame + path([-20.0, -20.0, 0.0, -20.0])
  expect Guide.closed(tied_with_the_end).without_overrun(40.0) == Guide.closed(tied_with_the_end)
}

test "a line that hardly comes back is cut, and joined straight to its start" {
  expect Guide.closed(path([0.0, 0.0, 24.0, 0.0])).without_overrun(40.0)
    == Guide.closed(path([0.0, 0.0, 18.0, 0.0]))
}

test "a closed line is cut where the plain rule says, and moves only near there" (seed: u32) {
  var rng = random.new(seed)
  var line = path([0.0, 0.0, 2.0, 0.0]) + scattered(edit rng, rng.between(1, 6), 60.0)
  if rng.chance(0.5) { line = traced(line) }
  if rng.chance(0.1) { line.push(line[0]) }
  line.dedup()
  width = 1.0 + 80.0 * rng.float()
  found = Guide.closed(line).without_overrun(width)
  expected = helpers.plain_kept(line, width) else {
    expect found == Guide.closed(line)
    return
  }

  join = expected[expected.size - 1]
  miss = (join - line[0]).length()
  if found.miss is none {
    expect found.points.size >= expected.size - 1
    for at, point in found.points { expect (point - expected[at]).length() < 1e-6 }
    expect (found.points[found.points.size - 1] - join).length() < 1e-6
    return
  }

  expect found.points == expected[..found.points.size]
  expect (found.point(found.points.size) - join).length() < 1e-6
  [moved] = found.stretches([]) else panic("a loop is one stretch")
  expect (moved[moved.size - 1] - moved[0]).length() < 1e-6
  distances = points.distances_along(expected)
  for at, point in expected {
    is_near_join = min(distances[at], distances[expected.size - 1] - distances[at]) < 3.0 * width
    expect moved.any(
      place => (place - point).length() <= 1e-6 + if is_near_join { miss } else { 0.0 }
    )
  }
}

test "a hook that's rounded or bent is dropped where it sticks out farthest" {
  body = path([-50.0, 0.0, 0.0, 0.0])
  curl = path([1.1, 0.4, 1.5, 1.5, 1.1, 2.6, 0.0, 3.0, -2.0, 3.0])
  expect Guide.open(body + curl).without_hooks(7.5) == Guide.open(body + curl[..2])
  expect Guide.open(body + path([-3.5, 1.0, -2.5, 1.5])).without_hooks(7.5) == Guide.open(body)
}

test "a bit that's longer than the reach is no hook, even if it stays within it" {
  line = Guide.open(path([-50.0, 0.0, 0.0, 0.0, -4.0, 2.0, -4.0, 6.0]))
  expect line.without_hooks(7.5) == line
}

test "only one hook is dropped from each end, so a fine zigzag isn't eaten away" {
  zigzag = List.filled_by(30, k => vec2(2.0 * F64(k), 7.0 * F64(k % 2)))
  expect Guide.open(zigzag).without_hooks(7.5).points == zigzag[1..29]
}

test "a line that goes nowhere, or has a bad point, is refused" {
  expect Guide.open([]) fails :guide_too_short
  expect Guide.closed(path([5.0, 5.0, 5.0, 5.0, 5.5, 5.5])) fails :guide_too_short
  expect Guide.open(path([0.0, 0.0, 9.0, F64.nan()])) fails :bad_point(1)
}
