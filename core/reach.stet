// How far each side of a point a band looks along its line, to measure a bend or to smooth it.

// It's a quarter of the band's width, unless it `is_widened` to hide a mouse's steps.
pub type Reach { pub readonly pixels: F64, pub readonly is_widened: Bool }

// Over this many pixels each side, rounding to whole pixels turns a line by less than 28°, even on
// a radius of 100. Any farther, and a point on a leg of 12 pixels would see the bends at both ends.
const mouse_reach = 6.0

// A line with no steps to hide keeps its finest curls. Looking for steps takes a pass over the
// line, so only a thin band asks.
pub fn Reach.new(band_width: F64, has_mouse_steps: fn() -> Bool) -> Reach {
  usual = band_width / 4.0
  is_widened = usual < mouse_reach and has_mouse_steps()
  Reach { pixels: if is_widened { mouse_reach } else { usual }, is_widened }
}
