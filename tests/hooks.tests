// Dropping the hooks at the ends of an open line, through the calls that a user makes.
import random
import vectors { vec2 }
import ../core/helpers { heading, parts, path, penned, rounded }
import ./common {
  any_degrees, any_spacing, corners, ends_of, flick, is_as_wide_as, piped_with_ends,
}

test "a hook at either end of a line is dropped" {
  hooked = path([50.0, 100.0, 350.0, 100.0, 346.0, 103.0])
  pieces = piped_with_ends(hooked)
  expect parts(pieces) == "end border border border border border end"
  expect is_as_wide_as(pieces, 30.0) and pieces == piped_with_ends(hooked[..2])
  expect piped_with_ends(hooked.reversed()) == piped_with_ends(hooked[..2].reversed())
}

test "a hook that's traced with a mouse is dropped" {
  hook = path([349.0, 101.0, 348.0, 101.0, 348.0, 102.0, 347.0, 102.0, 346.0, 103.0])
  pieces = piped_with_ends(List.filled_by(301, k => vec2(50.0 + F64(k), 100.0)) + hook)
  expect parts(pieces) == "end border border border border border end"
  expect is_as_wide_as(pieces, 27.0)
}

test "a long last leg is no hook" {
  expect corners(piped_with_ends(path([50.0, 100.0, 350.0, 100.0, 310.0, 130.0]))).size == 1
}

test "any line is laid out as it is without its hooks, and keeps every other end" (seed: u32) {
  var rng = random.new(seed)
  (width, degrees) = (1.0 + 60.0 * rng.float(), 180.0 * min(1.2 * rng.float(), 1.0))
  start = vec2(rng.float(), rng.float())
  body = [start, start + heading(any_degrees(edit rng)) * width * (1.5 + 4.0 * rng.float())]
  spacing = if rng.chance(0.5) { 1e3 } else { any_spacing(edit rng) / 4.0 }
  var line = copy body[..], kept = copy body[..]

  // Each end may get a bit that's close to a hook's limits, on either side of them.
  for _ in 0..2 {
    turn = if rng.chance(0.2) { 90.0 } else { 80.0 + 100.0 * rng.float() }
    share = if rng.chance(0.2) { 1.0 } else { 0.01 + 1.5 * rng.float() }
    if rng.chance(0.8) {
      end = flick(edit rng, line.last_items(2), turn, share * width / 4.0)
      line.push(end)
      if turn <= 90.0 or share >= 1.0 { kept.push(end) }
    }

    (line, kept) = (line.reversed(), kept.reversed())
  }

  pieces = piped_with_ends(penned(line, spacing), width, degrees)
  expect pieces == piped_with_ends(penned(kept, spacing), width, degrees)
  [first, last] = ends_of(pieces)
  expect (first - kept[0]).length() < 1e-6 and (last - kept[kept.size - 1]).length() < 1e-6
}

test "a short line keeps a bit that's a quarter of it, however wide its band" {
  (width, spacing) = (each(30.0, 200.0, 1e6), each(0.1, 100.0))
  for (length, tip) in [(4.9, 15.5), (5.0, 10.5), (5.1, 10.4)] {
    line = penned(path([0.5, 0.0, 15.5, 0.0, 15.5 - length, 0.0]), spacing)
    expect ends_of(piped_with_ends(line, width))[1].x.is_near(tip, 1e-6)
  }
}

test "any hook that's traced with a mouse leaves an even band, which ends at the turn" (seed: u32) {
  var rng = random.new(seed)
  (width, degrees) = (3.0 + 57.0 * rng.float().powi(2), 30.0 + 150.0 * rng.float())
  start = vec2(rng.float(), rng.float())
  body = [start, start + heading(any_degrees(edit rng)) * (40.0 + 2.0 * width)]
  var line = copy body[..]
  for _ in 0..2 {
    length = 2.0 + (max(width / 4.0, 6.0) - 4.0) * rng.float()
    line.push(flick(edit rng, line.last_items(2), 125.0 + 55.0 * rng.float(), length))
    line.reverse()
  }

  pieces = piped_with_ends(rounded(penned(line, any_spacing(edit rng))), width, degrees)
  expect corners(pieces).size == 0 and is_as_wide_as(pieces, 0.9 * width)
  for at, end in ends_of(pieces) { expect (end - body[at]).length() < 2.5 }
}
