// Where one pixel of a picture is, and whether it counts as covered.
import vectors { vec2 }
import ./points { Point }

pub data Pixel { x: Int, y: Int }

pub fn Pixel.center(self) -> Point { vec2(F64(@x), F64(@y)) + 0.5 }

pub fn Pixel.distance_squared(self, other: Pixel) -> Int {
  (dx, dy) = (other.x - @x, other.y - @y)
  dx * dx + dy * dy
}

// Whether a pixel counts as paste, or as skin: it does if it's at least half covered.
pub fn is_covered(tone: u8) -> Bool { tone >= 128 }
