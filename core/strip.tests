import math { pi }
import random
import ./helpers {
  elbow, entry, exit, heading, is_diamond, length_of, middle_of_corner, parts, path,
  repeats_by_stretch, ring, scattered, traced,
}
import ./track { Track }

const plain = Band { width: 20.0, repeat_length: 30.0, end_length: none, corner_angle: pi }
const tipped = Band { ..plain, end_length: 10.0 }
const cornered = Band { ..tipped, corner_angle: pi / 4.0 }

fn is_at(point: Point, x: F64, y: F64) -> Bool { (point - vec2(x, y)).length() < 0.01 }

fn Piece.first(self) -> Quad { @quads[0] }
fn Piece.last(self) -> Quad { @quads[@quads.size - 1] }

fn are_joined(before: Quad, after: Quad) -> Bool {
  before.places[1] == after.places[0] and before.places[2] == after.places[3]
}

// Whether the quadrilaterals show all of a border or an end motif, each column of it once.
fn Piece.is_whole(self) -> Bool {
  start = @first().in_motif[0].x
  var column = start
  for quad in @quads {
    if quad.in_motif[0] != vec2(column, 0.0) or quad.in_motif[3] != vec2(column, 1.0) {
      return false
    }

    column = quad.in_motif[1].x
  }

  (start, column) == (0.0, 1.0) or (@part is :end and (start, column) == (1.0, 0.0))
}

test "a line is filled from end to end by whole repeats, with the motif's top on its left" {
  pieces = lay_out(Guide.open(path([0.0, 0.0, 100.0, 0.0])), plain)
  expect parts(pieces) == "border border border" and pieces.all(piece => piece.is_whole())
  expect is_at(pieces[0].first().places[0], 0.0, -10.0)
  expect is_at(pieces[1].first().places[3], 33.33, 10.0)
  expect is_at(pieces[2].last().places[2], 100.0, 10.0)
}

test "an end piece points outward at each end, and is inside the line's length" {
  pieces = lay_out(Guide.open(path([0.0, 0.0, 80.0, 0.0])), tipped)
  expect parts(pieces) == "end border border end" and pieces.all(piece => piece.is_whole())
  expect is_at(pieces[0].first().places[0], 0.0, -10.0) and pieces[0].first().in_motif[0].x == 1.0
  expect is_at(pieces[3].first().places[0], 70.0, -10.0) and pieces[3].last().in_motif[1].x == 1.0
}

test "a line that's too short for a repeat is just its two ends" {
  expect parts(lay_out(Guide.open(path([0.0, 0.0, 12.0, 0.0])), tipped)) == "end end"
}

test "a ring has no ends, and its last repeat joins its first" {
  pieces = lay_out(Guide.closed(ring(Point.zero(), 50.0, 100)), tipped)
  expect pieces.size == 10 and pieces.all(piece => piece.part is :border and piece.is_whole())
  expect are_joined(pieces[9].last(), pieces[0].first())
}

fn Quad.width(self) -> F64 { (@places[3] - @places[0]).length() }

// A folded quadrilateral turns the wrong way at one of its corners.
fn Quad.is_folded(self) -> Bool {
  [0, 1, 2, 3].any(at => {
    (a, b, c) = (@places[at], @places[(at + 1) % 4], @places[(at + 2) % 4])
    (b - a).cross(c - b) < -1e-9
  })
}

fn all_quads(pieces: [Piece]) -> List<Quad> { pieces.flat_map(piece => piece.quads) }

test "a band keeps its width round a bend that has room for it" {
  guide =
    each(Guide.closed(ring(Point.zero(), 14.0, 100)), Guide.open(elbow(Point.zero(), 60.0, 50.0)))
  expect all_quads(lay_out(guide, plain)).all(quad => quad.width().is_near(20.0, 1e-9))
}

test "a ring that's too tight narrows until it has a hole, and no further" {
  quads = all_quads(lay_out(Guide.closed(ring(Point.zero(), 8.0, 100)), plain))
  expect quads.all(quad => not quad.is_folded() and 11.0 < quad.width() < 13.0)
}

test "a band tapers into a tight bend, and has its full width away from it" {
  quads = all_quads(lay_out(Guide.open(elbow(Point.zero(), 100.0, 120.0)), plain))
  expect quads.any(quad => quad.width() < 10.0) and not quads.any(quad => quad.is_folded())
  expect quads.all(quad => quad.places[0].length() < 50.0 or quad.width().is_near(20.0, 1e-9))
  for at in 1..quads.size {
    expect (quads[at].width() - quads[at - 1].width()).abs() <= 1.5
  }
}

// Where a corner of the motif has gone.
fn Piece.place_of(self, x: F64, y: F64) -> Point {
  for quad in @quads {
    if quad.in_motif.find(vec2(x, y)) is some(at) { return quad.places[at] }
  }

  panic("the piece shows all of its motif")
}

test "a right angle gets the corner motif as it was drawn, mirrored for a left turn" {
  side = each(1.0, -1.0)
  pieces = lay_out(Guide.open(elbow(Point.zero(), 80.0, 90.0 * side)), cornered)
  expect parts(pieces) == "end border border corner border border end"
  for (x, y) in [(0.0, 0.0), (1.0, 0.0), (1.0, 1.0), (0.0, 1.0)] {
    expect (pieces[3].place_of(x, y) - vec2(x - 0.5, (y - 0.5) * side) * 20.0).length() < 0.05
  }
}

test "every bend that's sharper than the angle gets a corner piece, and the band keeps its width" {
  for turn in -180..=180 {
    pieces = lay_out(Guide.open(elbow(Point.zero(), 90.0, F64(turn))), cornered)
    expect pieces.count(piece => piece.part is :corner) == Int(turn.abs() > 45)
    expect all_quads(pieces).all(quad => quad.width() > 19.99 and not quad.is_folded())
  }
}

test "a line that doubles back gets a diamond, and not a spike" {
  turn = each(160.0, 180.0, -170.0)
  pieces = lay_out(Guide.open(elbow(Point.zero(), 90.0, turn)), cornered)
  diamond = pieces.first_where(piece => is_diamond(piece)) else panic("there's a diamond")
  outward = (heading(0.0) - heading(turn)).normalize_or_zero()
  expect (diamond.place_of(1.0, 0.0) - outward * 14.142).length() < 0.01
}

test "each side of a frame has its own number of repeats" {
  frame = path([0.0, 0.0, 110.0, 0.0, 110.0, 50.0, 0.0, 50.0])
  half = "border border border corner border corner"
  expect parts(lay_out(Guide.closed(frame), cornered)) == "{half} {half}"
}

test "a frame that's smaller than its band is wide is four narrowed corners" {
  pieces = lay_out(Guide.closed(path([0.0, 0.0, 12.0, 0.0, 12.0, 12.0, 0.0, 12.0])), cornered)
  expect parts(pieces) == "corner corner corner corner"
  expect pieces.all(piece => piece.first().width().is_near(12.0, 0.1))
}

test "a teardrop has one corner, and closes at it" {
  pieces = lay_out(Guide.closed(ring(Point.zero(), 40.0, 80)[10..71] + path([56.6, 0.0])), cornered)
  expect pieces.count(piece => piece.part is not :border) == 1
  expect pieces[pieces.size - 1].part is :corner
  expect are_joined(pieces[pieces.size - 1].last(), pieces[0].first())
}

// A scribble or a few straight lines, in a space that may be far smaller than the band is wide.
fn any_guide(edit rng: random.Rng) -> Guide {
  corners = scattered(edit rng, rng.between(1, 8), 3.0 + 100.0 * rng.float().powi(2))
  var line = path([0.0, 0.0, 2.0, 0.0]) + corners
  if rng.chance(0.2) { line = line + line.reversed() }
  if rng.chance(0.5) { line = traced(line) }
  if rng.chance(0.5) { Guide.closed(line) } else { Guide.open(line) }
}

fn any_band(edit rng: random.Rng) -> Band {
  Band {
    width: 1.0 + 40.0 * rng.float(),
    repeat_length: 1.0 + 60.0 * rng.float(),
    end_length: if rng.chance(0.5) { 1.0 + 40.0 * rng.float() } else { none },
    corner_angle: pi * min(1.0, 1.2 * rng.float()),
  }
}

test "on any line, motifs are whole, join without a crack and never fold" (seed: u32) {
  var rng = random.new(seed)
  (guide, band) = (any_guide(edit rng), any_band(edit rng))
  pieces = lay_out(guide, band)
  quads = all_quads(pieces)
  expect pieces.all(piece => piece.part is :corner or piece.is_whole())
  expect quads.all(quad => quad.places.all(point => point.is_finite()) and not quad.is_folded())
  for piece in pieces {
    for at in 1..piece.quads.size { expect are_joined(piece.quads[at - 1], piece.quads[at]) }
  }

  for at in 1..pieces.size + Int(guide.is_closed) {
    (before, after) = (pieces[at - 1], pieces[at % pieces.size])
    expect is_diamond(before) or is_diamond(after) or are_joined(before.last(), after.first())
  }
}

// The claim that nothing folds supposes this.
test "on any line, however far out and however wide its band, every rib is in range" (seed: u32) {
  var rng = random.new(seed)
  (guide, band) = (any_guide(edit rng), any_band(edit rng))
  (scale, shift) = if rng.chance(0.5) { (1.0, 999_800.0) } else { (8000.0, 0.0) }
  far = guide.points.map(point => point * scale + vec2(shift, -shift))
  wide = Band {
    ..band,
    width: band.width * scale * (1.0 + 2.0 * rng.float()),
    repeat_length: band.repeat_length * scale,
  }

  plan = Plan.along(if guide.is_closed { Guide.closed(far) } else { Guide.open(far) }, wide, none)
  expect plan.ribs.all(rib => rib.is_in_range())
  expect Plan.along(guide, band, none).ribs.all(rib => rib.is_in_range())
}

// What follows, down to the next test, is written from the rules and calls nothing of the package.
fn plain_miss(track: Track) -> Point { track.miss?.offset else Point.zero() }

fn plain_has_steps(track: Track) -> Bool {
  again = track.points[..if track.is_closed { 2 } else { 0 }]
  line = track.points + again.map(point => point + plain_miss(track))
  for at in 2..line.size {
    (a, b) = (line[at - 1] - line[at - 2], line[at] - line[at - 1])
    are_whole = [a.x, a.y, b.x, b.y].all(x => x == x.floor())
    turns = a.cross(b) != 0.0 or a.dot(b) < 0.0
    if are_whole and turns and min(a.dot(a), b.dot(b)) < 144.0 { return true }
  }

  false
}

fn plain_reach(track: Track, band: Band) -> F64 {
  if plain_has_steps(track) { max(band.width / 4.0, 6.0) } else { band.width / 4.0 }
}

// Goes along the line from a point until it's `reach` away, and returns the direction to there.
// Adds the index of each point that it passes to `passed`.
fn plain_exit(track: Track, start: Int, step: Int, reach: F64, edit passed: List<Int>) -> Point? {
  var inside = Point.zero()
  for taken in 1..track.points.size {
    index = (start + taken * step).floor_mod(track.points.size)
    if not track.is_closed and index != start + taken * step { return none }
    var next = track.points[index] - track.points[start]
    if index != start + taken * step { next += plain_miss(track) * F64(step) }
    if next.dot(next) >= reach * reach {
      for _ in 0..40 {
        middle = inside.mix(next, 0.5)
        if middle.dot(middle) < reach * reach { inside = middle } else { next = middle }
      }

      return next / reach
    }

    passed.push(index)
    inside = next
  }

  none
}

// `near` has the indexes that are within reach. Close to an open line's end, the turn is 0.
data PlainBend { turn: F64, near: List<Int>, outward: Point = Point.zero() }

fn plain_bend(track: Track, index: Int, reach: F64) -> PlainBend {
  var near: List<Int> = [index]
  back = plain_exit(track, index, -1, reach, edit near) else return PlainBend { turn: 0.0, near }
  ahead = plain_exit(track, index, 1, reach, edit near) else return PlainBend { turn: 0.0, near }
  turn = 2.0 * (ahead + back).length().atan2((ahead - back).length())
  is_at_rounded_miss = track.miss is not none and near.has(0) and plain_has_steps(track)
  PlainBend {
    turn: if is_at_rounded_miss { turn - 0.3 / reach } else { turn },
    near,
    outward: -(ahead + back),
  }
}

// Whether a point may only seem to turn, because of a real bend that's near it. That one sticks out
// farther or, from half as far, turns more.
fn is_beside_bend(track: Track, index: Int, reach: F64) -> Bool {
  (bend, close) = (plain_bend(track, index, reach), plain_bend(track, index, reach / 2.0))
  bend.near.any(other => {
    offset = track.points[other] - track.points[index]
    max(offset.dot(bend.outward), offset.dot(close.outward)) > 1e-6
      or plain_bend(track, other, reach / 2.0).turn > close.turn + 1e-6
  })
}

test "on any line, each sharp bend has one corner piece, and nothing else has any" (seed: u32) {
  var rng = random.new(seed)
  (drawn, band) = (any_guide(edit rng), any_band(edit rng))
  track = kept.part_of(drawn, band.width)
  reach = plain_reach(track, band)

  // A line may pass a place twice, so a piece doesn't say which of its points it's at. `corners`
  // proposes those, and they're checked against both the pieces and the rules.
  proposed = corners.find(track, band.corner_angle, reach)
  pieces = lay_out(drawn, band).filter(piece => piece.part is :corner)
  expect pieces.size == proposed.size
  for at, piece in pieces {
    // A closed band starts just after its first corner.
    index = proposed[(at + Int(track.is_closed)) % proposed.size]
    expect (middle_of_corner(piece) - track.points[index]).length()
      < 1e-9 + plain_miss(track).length()
  }

  bends = List.filled_by(track.points.size, index => plain_bend(track, index, reach))
  for index, bend in bends {
    if proposed.has(index) {
      expect bend.turn > band.corner_angle
      expect proposed.count(other => bend.near.has(other) and bends[other].near.has(index)) == 1
    } else if bend.turn > band.corner_angle + 2e-6 {
      has_piece = proposed.any(other => bend.near.has(other) or bends[other].near.has(index))
      expect has_piece or is_beside_bend(track, index, reach)
    }
  }
}

// The rule for how many repeats fill the room between two caps, which together are `caps` long.
fn plain_count(room: F64, caps: F64, repeat: F64) -> Int {
  if room <= repeat / 2.0 and room <= caps / 2.0 { return 0 }
  (room / repeat).round().to_int_clamped(1)
}

// Each length is rounded up to one of these.
const tick = 1.0 / 256.0

fn is_right_count(count: Int, room: F64, caps: F64, band: Band, slack: F64) -> Bool {
  plain_count(room - slack, caps + slack, band.repeat_length + tick)
    <= count
    <= plain_count(room + slack, caps, band.repeat_length)
}

// This takes the stretches' smoothed lines from the package. The next two tests don't.
test "on any line, each stretch is cut equally into the nearest number of repeats" (seed: u32) {
  var rng = random.new(seed)
  (drawn, band) = (any_guide(edit rng), any_band(edit rng))
  track = kept.part_of(drawn, band.width)
  reach = plain_reach(track, band)
  corners = corners.find(track, band.corner_angle, reach)
  is_loop = track.is_closed and corners.is_empty()
  smoothing = Reach.new(band.width, () => plain_has_steps(track))
  expect smoothing.pixels == reach and smoothing.is_widened == (reach > band.width / 4.0)
  spines = track.stretches(corners).map(line => Spine.new(line, is_loop, band.width, smoothing))
  caps = List.filled_by(spines.size + 1, at => {
    if is_loop { return 0.0 }
    if not track.is_closed and at % spines.size == 0 { return band.end_length else 0.0 }
    (before, after) = (spines[(at - 1).floor_mod(spines.size)], spines[at % spines.size])
    Joint.between(before, after, band.width).setback()
  })

  found = repeats_by_stretch(lay_out(drawn, band))
  for at, spine in spines {
    (count, room) = (found[at].size, spine.length() - caps[at] - caps[at + 1])
    expect is_right_count(count, room, caps[at] + caps[at + 1], band, 2.0 * tick)

    // Repeats may differ by a tick, and the longer ones come first.
    slack = (3.0 + F64(count) / 4.0) * tick
    for k, piece in found[at] {
      for (place, done) in [(entry(piece.first()), k), (exit(piece.last()), k + 1)] {
        expect (place - spine.point(caps[at] + room * F64(done) / F64(count))).length() < slack
      }
    }
  }
}

test "each straight leg has the repeats that a ruler says, all of one length" (seed: u32) {
  var rng = random.new(seed)
  band = Band { ..any_band(edit rng), corner_angle: 0.1 }
  end_length = band.end_length else 0.0
  var line = path([0.0, 0.0]), caps: List<F64> = [end_length], way = 360.0 * rng.float()
  for leg in 0..4 {
    line.push(line[leg] + heading(way) * (12.0 + 200.0 * rng.float().powi(2)))
    turn = 10.0 + 170.0 * rng.float()
    way += if rng.chance(0.5) { turn } else { -turn }

    // A miter reaches just past where the band's inner edges would meet.
    share = if turn > 151.0 { 1.0 } else { max((turn / 2.0).to_radians().tan() / 0.999, 0.4) }
    caps.push(if leg == 3 { end_length } else { share * band.width / 2.0 })
  }

  found = repeats_by_stretch(lay_out(Guide.open(line), band))
  expect found.size == 4
  for leg, on_leg in found {
    room = (line[leg + 1] - line[leg]).length() - caps[leg] - caps[leg + 1]
    expect is_right_count(on_leg.size, room, caps[leg] + caps[leg + 1], band, 2.0 * tick)
    expect on_leg.all(piece => length_of(piece).is_near(room / F64(on_leg.size), 3.0 * tick))
  }
}

test "round any oval, the repeats are the nearest number, and each is evenly stretched" (
  seed: u32,
) {
  var rng = random.new(seed)
  band = Band { ..any_band(edit rng), corner_angle: pi }
  radii = vec2(rng.float(), rng.float()) * 40.0 + 40.0
  pieces = lay_out(Guide.closed(ring(Point.zero(), 1.0, 200).map(point => point * radii)), band)
  length = pieces.sum(piece => length_of(piece))
  expect is_right_count(pieces.size, length, 0.0, band, 0.002 * length)
  for quad in all_quads(pieces) {
    share = (quad.in_motif[1].x - quad.in_motif[0].x) * length / F64(pieces.size)
    expect (exit(quad) - entry(quad)).length().is_near(share, 0.005 * share + tick)
  }
}
