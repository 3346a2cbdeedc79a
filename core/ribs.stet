// A strip is like a ladder. Its ribs lie across the band, and a quadrilateral joins each to the
// next.
import ./points { Point }

// `across` points to the right of the way that the band is going. It's a unit vector, except that a
// miter's is longer.
pub data Rib { center: Point, across: Point, half_width: F64 }

pub fn Rib.left(self) -> Point { @center - @across * @half_width }
pub fn Rib.right(self) -> Point { @center + @across * @half_width }

// Joins two ribs, by their indexes.
pub data Link { from: Int, to: Int, is_at_miter: Bool = false }

// The inside of a bend keeps at least a fifth of its length, so the motif can still be made out.
const reach_share = 0.8

// The ribs of a corner piece are meant to all but meet, on its inside.
pub const miter_reach_share = 0.999

// How much a band's half width may change for each pixel along it.
const taper = 0.3

// Shortens ribs until no quadrilateral folds, and then the ribs near those, so that the band
// tapers. Linked ribs come in order along the band, which may be closed.
pub fn narrow(edit ribs: [Rib], links: [Link]) {
  for link in links {
    (from, to) = (ribs[link.from], ribs[link.to])
    (from_limit, to_limit) = widest(from, to)
    share = if link.is_at_miter { miter_reach_share } else { reach_share }
    ribs[link.from].half_width = min(from.half_width, from_limit * share)
    ribs[link.to].half_width = min(to.half_width, to_limit * share)
  }

  // The second lap carries a taper across the join of a closed band.
  for _ in 0..2 {
    for link in links { taper_from(edit ribs, link.from, link.to) }
    for link in reverse links { taper_from(edit ribs, link.to, link.from) }
  }
}

// Returns the half width at which each of two ribs would touch the line of the other. While both
// are narrower, their quadrilateral is convex, so narrowing one further can never make it fold.
fn widest(from: Rib, to: Rib) -> (F64, F64) {
  step = to.center - from.center
  (from_gap, to_gap) = (step.cross(to.across), step.cross(from.across))

  // Where the line steps backward, any width would fold.
  if from_gap <= 0.0 or to_gap <= 0.0 { return (0.0, 0.0) }

  // Parallel ribs never meet, and their limit is infinite.
  twist = from.across.cross(to.across).abs()
  (from_gap / twist, to_gap / twist)
}

fn taper_from(edit ribs: [Rib], neighbor: Int, index: Int) {
  distance = (ribs[index].center - ribs[neighbor].center).length()
  ribs[index].half_width = min(ribs[index].half_width, ribs[neighbor].half_width + taper * distance)
}
