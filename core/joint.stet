// The shape of a corner piece.
//
// A corner motif is a square that's drawn for a right angle: the band comes in at its left edge and
// goes out at its bottom, so its top right is the outer tip. It's cut along the diagonal through
// that tip, and each half is fitted between one stretch's end and the miter.
import vectors { vec2 }
import ./points { Point }
import ./ribs { Rib }
import ./spine { Spine }

// Where two stretches meet. The directions are unit vectors, as a spine's headings are.
pub type Joint { vertex: Point, arriving: Point, leaving: Point, half_width: F64 }

// Past this turn, a miter would stick out about twice the band's width or more. It's the limit that
// SVG has.
const sharpest_miter_degrees = 151.0

// A slight bend's corner piece is at least this long on each side, in half widths, to be seen at
// all.
const least_setback = 0.4

// The directions are taken a little way from the vertex, since a hand rounds its corners.
pub fn Joint.between(before: Spine, after: Spine, band_width: F64) -> Joint {
  half_width = band_width / 2.0
  Joint {
    vertex: after.point(0.0),
    arriving: before.heading(before.length() - min(half_width, before.length() / 2.0)),
    leaving: after.heading(min(half_width, after.length() / 2.0)),
    half_width,
  }
}

fn Joint.turn(self) -> F64 { points.angle_between(@arriving, @leaving) }

// Whether the line all but doubles back, so that the corner piece is a diamond and has no miter.
pub fn Joint.is_hairpin(self) -> Bool { @turn() > sharpest_miter_degrees.to_radians() }

// How much of each stretch the corner piece takes. With a miter, it reaches to where the two inner
// edges of the band would meet.
pub fn Joint.setback(self) -> F64 {
  if @is_hairpin() { return @half_width }
  @half_width * max((@turn() / 2.0).tan() / ribs.miter_reach_share, least_setback)
}

// The rib from the corner's outer tip to its inner one, which is longer than the band is wide.
pub fn Joint.miter(self) -> Rib {
  across = (@arriving + @leaving).perpendicular() / (1.0 + @arriving.dot(@leaving))
  Rib { center: @vertex, across, half_width: @half_width }
}

// What the quadrilaterals before and after the miter show. A left turn mirrors the motif.
pub fn Joint.halves(self) -> ([Point; 4], [Point; 4]) {
  (entry, tip, exit, inner) = (vec2(0.0, 0.0), vec2(1.0, 0.0), vec2(1.0, 1.0), vec2(0.0, 1.0))
  if @arriving.cross(@leaving) >= 0.0 {
    ([entry, tip, inner, inner], [tip, exit, inner, inner])
  } else {
    ([inner, inner, tip, entry], [inner, inner, exit, tip])
  }
}

// The left and right edges of a hairpin's corner motif, which sits unbent on the vertex, with its
// tip pointing outward.
pub fn Joint.diamond(self) -> (Rib, Rib) {
  outward = @arriving - @leaving
  along = (outward + outward.perpendicular()).normalize_or_zero()
  edge = Rib { center: @vertex, across: along.perpendicular(), half_width: @half_width }
  (
    Rib { ..edge, center: @vertex - along * @half_width },
    Rib { ..edge, center: @vertex + along * @half_width },
  )
}
