// The demo's motifs. An artist would scan hers, and these are drawn from distances to their lines.
// Each is 1 high, with y going down.
import math { tau }
import mehndi { Bitmap, Ornament, Point }
import vectors { vec2 }

const rows = 128.0
const pen = 0.04

// `outside` says how far a point is from the paste, and is negative within it.
fn motif(length: F64, outside: fn(Point) -> F64) -> Bitmap {
  Bitmap.filled_by((length * rows).to_int_clamped(), rows.to_int_clamped(), (x, y) => {
    cover = 0.5 - outside((vec2(F64(x), F64(y)) + 0.5) / rows) * rows
    u8((cover * 255.0).to_int_clamped(0, 255))
  })
}

fn dot(at: Point, x: F64, y: F64, radius: F64) -> F64 { (at - vec2(x, y)).length() - radius }

// Turns a shape into the line around it.
fn edge(outside: F64) -> F64 { outside.abs() - pen }

// A pointed leaf, which is where two circles overlap.
fn leaf(at: Point, from: Point, to: Point, half_width: F64) -> F64 {
  half = (to - from).length() / 2.0
  radius = (half * half + half_width * half_width) / (2.0 * half_width)
  shift = (to - from).perpendicular() / (2.0 * half) * (radius - half_width)
  middle = from.mix(to, 0.5)
  max((at - middle - shift).length(), (at - middle + shift).length()) - radius
}

// Beads between two rails, with a star at each corner.
pub fn beads(width: F64) -> Ornament {
  border = motif(0.6, at => min(edge((at.y - 0.5).abs() - 0.44), dot(at, 0.3, 0.5, 0.18)))
  corner = motif(1.0, at => {
    rails = min(edge(max(at.x, 1.0 - at.y) - 0.94), edge(max(at.x, 1.0 - at.y) - 0.06))
    min(rails, (at.x - 0.5).abs() + (at.y - 0.5).abs() - 0.3)
  })

  end = motif(
    1.0,
    at => min(edge(leaf(at, vec2(-0.93, 0.5), vec2(0.93, 0.5), 0.44)), dot(at, 0.28, 0.5, 0.13)),
  )
  Ornament.new(border, corner, width, end)
}

// Petals that stand on a rail, and point outward on a clockwise ring.
pub fn petals(width: F64) -> Ornament {
  border = motif(0.8, at => {
    outline = edge(leaf(at, vec2(0.4, 0.07), vec2(0.4, 1.83), 0.39))
    min(min(outline, edge(at.y - 0.96)), leaf(at, vec2(0.4, 0.36), vec2(0.4, 0.8), 0.12))
  })

  corner = motif(1.0, at => leaf(at, vec2(0.0, 1.0), vec2(0.9, 0.1), 0.2))
  Ornament.new(border, corner, width)
}

// A waving stem with a leaf on each side, which ends in a bud.
pub fn vine(width: F64) -> Ornament {
  border = motif(1.3, at => {
    stem = edge(at.y - 0.5 - 0.16 * (at.x / 1.3 * tau).sin())
    upper = leaf(at, vec2(0.12, 0.62), vec2(0.62, 0.03), 0.12)
    min(stem, min(upper, leaf(at, vec2(0.77, 0.38), vec2(1.27, 0.97), 0.12)))
  })

  corner = motif(
    1.0,
    at => min(edge(dot(at, 0.0, 1.0, 0.5)), leaf(at, vec2(0.35, 0.65), vec2(0.95, 0.05), 0.17)),
  )
  end = motif(1.2, at => {
    stem = max(edge(at.y - 0.5), at.x - 0.4)
    min(stem, leaf(at, vec2(0.2, 0.5), vec2(1.18, 0.5), 0.22))
  })

  Ornament.new(border, corner, width, end)
}

// A row of small arches on a rail.
pub fn scallops(width: F64) -> Ornament {
  border = motif(1.5, at => min(dot(at, 0.75, 0.85, 0.72).abs(), (at.y - 0.9).abs()) - 0.1)
  corner = motif(1.0, at => dot(at, 0.3, 0.7, 0.3))
  Ornament.new(border, corner, width)
}
