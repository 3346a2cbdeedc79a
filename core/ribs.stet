// A strip is like a ladder. Its ribs lie across the band, and a quadrilateral joins each to the
// next.
import ./points { Point }

// `across` points to the right of the way that the band is going.
pub data Rib { center: Point, across: Point, half_width: F64 }

pub fn Rib.left(self) -> Point { @center - @across * @half_width }
pub fn Rib.right(self) -> Point { @center + @across * @half_width }

// Joins two ribs, by their indexes.
pub data Link { from: Int, to: Int }
