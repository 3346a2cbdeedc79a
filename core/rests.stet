// A pen that rests goes on recording points, which shake about one place.
import ./points { Point, same_within }

// Two points that are within half a pixel of one place are at most this far apart.
const widest_shake = 1.0 + same_within

// Cuts each rest that's within `length` of an end down to one point, so that it has no length.
pub fn drop_near_ends(line: [Point], length: F64) -> List<Point> {
  drop_near_start(drop_near_start(line, length).reversed(), length).reversed()
}

// A rest turns back more than once within a shake's width. A tip, however sharp, does so only once.
fn drop_near_start(line: [Point], length: F64) -> List<Point> {
  turns = turns_back(line)
  var kept = List<Point>(), along = 0.0, next = 0
  for turn in turns {
    if turn < next { continue }
    (first, end) = run_around(line, turn, from: next)
    last_turn = turns[turns.partition_point(index => index < end) - 1]
    if last_turn == turn { continue }

    // The pen's own way out of the rest stays, from the last point that's among its shakes.
    last = last_turn + last_among(line[turn..last_turn + 1], line[last_turn..end])
    steady = line[next..first] + [line[last]]
    along += points.distances_along(kept.last_items(1) + steady).last() else 0.0
    if along > length { break }
    kept.extend(steady)
    next = last + 1
  }

  kept + line[next..]
}

// Each index where the line heads back toward where it last turned back, or else where it began.
fn turns_back(line: [Point]) -> List<Int> {
  var turns = List<Int>()
  for at in 1..line.size - 1 {
    way = line[at] - line[turns.last() else 0]
    if way.dot(line[at + 1] - line[at]) < 0.0 { turns.push(at) }
  }

  turns
}

// The range of indexes, from `from` on, in which the line stays within a shake of one point.
fn run_around(line: [Point], index: Int, from: Int) -> (Int, Int) {
  before = line[from..index].find_last_where(point => is_beyond_shake(point, line[index]))
  after = line[index..].find_where(point => is_beyond_shake(point, line[index]))
  (from + (before else -1) + 1, index + (after else (line.size - index)))
}

pub fn is_beyond_shake(point: Point, other: Point) -> Bool {
  (point - other).length() > widest_shake
}

// The last of some points that's in a circle round the shakes, as the first of them is.
fn last_among(shakes: [Point], later: [Point]) -> Int {
  var low = shakes[0], high = shakes[0]
  for shake in shakes { (low, high) = (low.min(shake), high.max(shake)) }
  middle = low.mix(high, 0.5)
  radius = points.extent([middle] + shakes) + same_within
  later.find_last_where(point => (point - middle).length() <= radius) else panic("it has a shake")
}
