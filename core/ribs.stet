// A strip is like a ladder. Its ribs lie across the band, and a quadrilateral joins each to the
// next.
import ./points { Point }

// `across` points to the right of the way that the band is going. It's a unit vector, except that a
// miter's is longer.
pub data Rib { center: Point, across: Point, half_width: F64 }

pub fn Rib.left(self) -> Point { @center - @across * @half_width }
pub fn Rib.right(self) -> Point { @center + @across * @half_width }

// Joins two ribs, by their indexes.
pub data Link { from: Int, to: Int, is_at_miter: Bool = false }

// The inside of a bend keeps at least a fifth of its length, so the motif can still be made out.
const reach_share = 0.8

// The ribs of a corner piece are meant to all but meet, on its inside.
pub const miter_reach_share = 0.999

// How much a band's half width may change for each pixel along it.
const taper = 0.3

// These are wide enough for any line and band that the package accepts.
pub fn Rib.is_in_range(self) -> Bool {
  @center.x.abs() <= 2e6
    and @center.y.abs() <= 2e6
    and @across.x.abs() <= 4.0
    and @across.y.abs() <= 4.0
    and 0.0 <= @half_width <= 5e5
}

spec fn Rib.ahead(self, point: Point) -> F64 { (point - @center).cross(@across) }

// Neither rib reaches past the line of the other, by more than rounding, unless both have shrunk to
// points. So the quadrilateral between them doesn't fold.
pub spec fn never_cross(from: Rib, to: Rib) -> Bool {
  opaque

  if not (from.is_in_range() and to.is_in_range()) { return true }
  if from.half_width == 0.0 and to.half_width == 0.0 { return true }
  from.ahead(to.left()) >= -1e-6
    and from.ahead(to.right()) >= -1e-6
    and to.ahead(from.left()) <= 1e-6
    and to.ahead(from.right()) <= 1e-6
}

pub spec fn Link.is_unfolded(self, ribs: [Rib]) -> Bool {
  0 <= @from < ribs.size and 0 <= @to < ribs.size and never_cross(ribs[@from], ribs[@to])
}

// Shortens ribs until no quadrilateral folds, and then the ribs near those, so that the band
// tapers. Linked ribs come in order along the band, which may be closed.
pub fn narrow(edit ribs: [Rib], links: [Link]) {
  claim every link in links { link.is_unfolded(ribs) }

  for at, link in links {
    invariant every done in links[..at] { done.is_within_limits(ribs) }

    (from_limit, to_limit) = widest(ribs[link.from], ribs[link.to])
    shorten(edit ribs, link.from, from_limit * link.share())
    shorten(edit ribs, link.to, to_limit * link.share())
  }

  // The second lap carries a taper across the join of a closed band.
  for _ in 0..2 {
    invariant every done in links { done.is_within_limits(ribs) }

    for link in links { taper_from(edit ribs, link.from, link.to) }

    for link in reverse links { taper_from(edit ribs, link.to, link.from) }
  }

  prove every link in links { never_cross(ribs[link.from], ribs[link.to]) } by {
    limits_keep_ribs_apart(ribs[link.from], ribs[link.to], link.share())
  }
}

fn Link.share(self) -> F64 {
  if @is_at_miter { miter_reach_share } else { reach_share }
}

fn shorten(edit ribs: [Rib], index: Int, limit: F64) {
  ribs[index].half_width = min(ribs[index].half_width, limit)
}

// Returns the half width at which each of two ribs would touch the line of the other. While both
// are narrower, their quadrilateral is convex, so narrowing one further can never make it fold.
fn widest(from: Rib, to: Rib) -> (F64, F64) {
  step = to.center - from.center
  (from_gap, to_gap) = (step.cross(to.across), step.cross(from.across))

  // Where the line steps backward, any width would fold.
  if from_gap <= 0.0 or to_gap <= 0.0 { return (0.0, 0.0) }

  // Parallel ribs never meet, and their limit is infinite.
  twist = from.across.cross(to.across).abs()
  (from_gap / twist, to_gap / twist)
}

fn taper_from(edit ribs: [Rib], neighbor: Int, index: Int) {
  distance = (ribs[index].center - ribs[neighbor].center).length()
  shorten(edit ribs, index, ribs[neighbor].half_width + taper * distance)
}

// This is worded to hold of a NaN too.
spec fn are_within_limits(from: Rib, to: Rib, share: F64) -> Bool {
  (from_limit, to_limit) = widest(from, to)
  not from.half_width > from_limit * share and not to.half_width > to_limit * share
}

spec fn Link.is_within_limits(self, ribs: [Rib]) -> Bool {
  0 <= @from < ribs.size
    and 0 <= @to < ribs.size
    and are_within_limits(ribs[@from], ribs[@to], @share())
}

proof fn limits_keep_ribs_apart(from: Rib, to: Rib, share: F64) {
  require share == reach_share or share == miter_reach_share, are_within_limits(from, to, share)

  claim never_cross(from, to)

  step = to.center - from.center
  if from.is_in_range() and to.is_in_range() {
    prove step.cross(to.across).abs() <= 1e8 and step.cross(from.across).abs() <= 1e8
    if step.cross(to.across) > 0.0 and step.cross(from.across) > 0.0 {
      prove 0.5 <= share <= 0.999
      prove from.ahead(to.left()) >= -1e-6
      prove from.ahead(to.right()) >= -1e-6
      prove to.ahead(from.left()) <= 1e-6
      prove to.ahead(from.right()) <= 1e-6
    } else {
      prove from.half_width == 0.0 and to.half_width == 0.0
    }
  }
}
