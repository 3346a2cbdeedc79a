import random
import ./guide { Guide }
import ./helpers { path, scattered, traced, whole_track }

fn open(line: [Point]) -> Track { whole_track(Guide.open(line)) }
fn closed(line: [Point]) -> Track { whole_track(Guide.closed(line)) }

test "a line has a mouse's steps if it turns between whole pixels that are close together" {
  stairs = traced(path([0.0, 0.0, 30.0, 7.0]))
  expect open(stairs).has_mouse_steps()
  expect open(stairs.map(point => point + 0.5) + path([40.1, 9.3])).has_mouse_steps()
  expect open(path([0.0, 0.0, 50.0, 0.0, 50.0, 11.0])).has_mouse_steps()
  expect not open(path([0.0, 0.0, 50.0, 0.0, 50.0, 12.0])).has_mouse_steps()
  expect not open(traced(path([0.0, 0.0, 9.0, 0.0])) + path([9.0, 1.5])).has_mouse_steps()

  // The only short leg is the one that closes it.
  wedge = path([0.0, 0.0, 50.0, 0.0, 0.0, 1.0])
  expect closed(wedge).has_mouse_steps() and not open(wedge).has_mouse_steps()
}

test "skipping points finds the same way out of a circle as looking at each" (seed: u32) {
  var rng = random.new(seed)
  line = traced(path([0.0, 0.0, 3.0, 0.0]) + scattered(edit rng, 5, 30.0))
  track = if rng.chance(0.5) { closed(line) } else { open(line) }
  (count, step) = (track.points.size, if rng.chance(0.5) { 1 } else { -1 })
  start = rng.below(count)
  circle = Circle { center: track.points[start], radius: 30.0 * rng.float() + 0.25 }
  ahead = List.filled_by(count - 1, taken => start + (taken + 1) * step)
  outside = ahead.find_where(index => {
    (track.is_closed or 0 <= index < count) and not circle.has(track.point(index))
  })

  expect track.leave(circle, start, step).map(found => found.0)
    == outside.map(taken => start + taken * step)
}

test "stretches run from corner to corner" {
  line = path([0.0, 0.0, 9.0, 0.0, 9.0, 9.0, 0.0, 9.0])
  expect open(line).stretches([1]) == [line[..2], line[1..]]
  expect closed(line).stretches([1, 2]) == [line[1..3], line[2..] + line[..2]]
  expect closed(line + line[..1]).stretches([]) == [line + line[..1]]
}
