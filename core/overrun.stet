// A closed line that's drawn past its start: where it closes, and how it's made to meet there.
import ./points { Point, same_within }

// A line's end is searched for this many band widths, and a miss is spread over as many on each
// side of the join.
pub const widths_near_join = 3.0

// A place on a line, and how far along the line that is.
pub data Join { place: Point, along: F64 }

// Returns where a line passes its first point, if it goes on from there. `distances` says how far
// along the line each point is.
pub fn find_join(line: [Point], distances: [F64], band_width: F64) -> Join? {
  last = line.size - 1
  earliest = distances[last] - min(widths_near_join * band_width, distances[last] / 4.0)
  var nearest: Join? = none, least = (line[last] - line[0]).length()

  // Going backward leaves a tie to the later place.
  for at in reverse 1..line.size {
    if distances[at] <= earliest { break }
    leg = line[at - 1] - line[at]
    way = leg.normalize_or_zero()
    back = (line[0] - line[at]).dot(way).clamp(0.0, min(leg.length(), distances[at] - earliest))
    place = line[at] + way * back
    gap = (place - line[0]).length()
    if gap < least - same_within {
      nearest = Join { place, along: distances[at] - back }
      least = gap
    }
  }

  if least <= band_width / 2.0 + same_within { nearest } else { none }
}

// A line comes round, after `lap` pixels, to a place that's `offset` from its first point, which
// may be zero. It may move for `spread` pixels on each side of there.
pub type Miss { pub readonly offset: Point, lap: F64, spread: F64 }

pub fn Miss.new(offset: Point, lap: F64, band_width: F64) -> Miss {
  Miss {
    offset: if offset.length() < same_within { Point.zero() } else { offset },
    lap,
    spread: min(widths_near_join * band_width, lap / 2.0),
  }
}

// Moves a stretch that begins `start` pixels along the line, so that the line's two ends meet half
// way. The stretch may go on into a second lap, where it's `offset` from the first.
pub fn Miss.close(self, stretch: [Point], start: F64) -> List<Point> {
  if @offset == Point.zero() { return copy stretch }
  distances = points.distances_along(stretch).map(distance => start + distance)
  var moved: List<Point> = [stretch[0] + @shift(start)]
  for at in 1..stretch.size {
    (from, to) = (distances[at - 1], distances[at])

    // A long leg needs a point where the moving starts or stops, or all of it would move.
    for along in [@spread, @lap - @spread, @lap + @spread, 2.0 * @lap - @spread] {
      if from < along < to {
        moved.push(stretch[at - 1].mix(stretch[at], (along - from) / (to - from)) + @shift(along))
      }
    }

    moved.push(stretch[at] + @shift(to))
  }

  moved
}

// An even slope turns and shortens the line least, which leaves corner pieces the most room.
fn Miss.shift(self, along: F64) -> Point {
  laps = (along / @lap).round()
  past_join = ((along - laps * @lap) / @spread).clamp(-1.0, 1.0)
  @offset * ((1.0 - past_join) / 2.0 - laps)
}
