// A guide line, as the artist drew it. kept.stet says which part of it a band follows.
import ./points { Point }
import ./problem { Problem }

// A line through some points. No point is the same as the one before it, and the last point of a
// closed line isn't its first.
pub type Guide {
  pub readonly points: List<Point>,
  pub readonly is_closed: Bool,
  pub readonly is_filled: Bool = false,
  was_ended_on_start: Bool = false,
} where points.size >= 2

pub fn Guide.open(drawn: [Point]) -> Guide fails Problem {
  Guide { points: without_repeats(drawn), is_closed: false }
}

// A line whose last point is joined to its first. If it's drawn past its start, a band closes where
// it passes, so repeat the first point to keep all of it.
pub fn Guide.closed(drawn: [Point]) -> Guide fails Problem {
  var ring = without_repeats(drawn)
  was_ended_on_start = ring.last() == ring.first()
  if was_ended_on_start { _ = ring.pop() }
  Guide { points: ring, is_closed: true, was_ended_on_start }
}

// A closed line whose band also hides the lower levels in all that the line winds round.
pub fn Guide.filled(drawn: [Point]) -> Guide fails Problem {
  Guide { ..Guide.closed(drawn), is_filled: true }
}

// The points, and then the first again if the line was ended on it.
internal fn Guide.as_drawn(self) -> List<Point> { @points + @points[..Int(@was_ended_on_start)] }

pub fn without_repeats(drawn: [Point]) -> List<Point> fails Problem {
  points.check_all(drawn)

  // A tap of the pen has no direction for a band to follow.
  if points.extent(drawn) < 1.0 { fail Problem.guide_too_short }
  var distinct = copy drawn
  distinct.dedup()
  distinct
}
