// Runs full-sized work through the optimized package, checks it, and prints how long it took.
import mehndi { Bitmap, Design, Guide, Layer, Ornament, Point }
import random
import vectors { vec2 }
import ../demo/bride
import ../demo/motifs

// About 600 dots to the inch.
const pixels_per_mm = 24.0
const cone_gap = bride.cone_gap_mm * pixels_per_mm

const solid = Bitmap.new(1, 1, [255])

// Returns the work's answer, and how long it took.
fn timed<T, E>(job: Str, work: fn() -> T fails E) -> (T, Duration) fails E {
  start = Clock.monotonic()
  answer = work()
  took = Clock.monotonic() - start
  Console.print("{job}: {took.ms()} ms")
  (answer, took)
}

fn check(is_true: Bool, rule: Str) {
  if not is_true { panic("broken: {rule}") }
}

fn check_on_hand(design: Design) {
  (paste, skin) = (design.paste().pixels, design.skin().pixels)
  check(paste.has(255), "something is painted")
  for at, tone in paste {
    check(tone <= skin[at], "nothing is painted outside the hand")
  }
}

// A pen that wanders round the palm for a long time, crossing its own line again and again.
fn scribble(count: Size) -> List<Point> {
  center = vec2(75.0, 130.0) * pixels_per_mm
  var rng = random.new(1), at = center, angle = 0.0
  List.filled_by(count, _ => {
    angle += rng.normal() * if rng.chance(0.002) { 2.0 } else { 0.03 }
    at = (at + vec2(angle.cos(), angle.sin()) * 2.0).mix(center, 0.0008)
    at
  })
}

fn longest_line() -> Guide { Guide.open([vec2(-1e6, -1e6), vec2(1e6, 1e6)]) }

fn heading(degrees: F64) -> Point { vec2(degrees.to_radians().cos(), degrees.to_radians().sin()) }

// Every gap between these lines is under 20 pixels, so a larger least gap has no more to find.
fn check_time_for_any_gap(pattern: Str, lines: [Guide]) {
  var design = Design.new(Bitmap.filled_by(1500, 1500, (_, _) => 255))
  for line in lines { design.draw(line, Ornament.new(solid, solid, 4.0)) }

  (narrow, usual) = timed("find crowding in {pattern}", () => design.crowding(20.0))
  (widest, took) = timed("find it for the largest gap", () => design.crowding(1e300))
  check(widest.spots.size == narrow.spots.size, "each gap has a spot")
  check(took < usual * 20 + 500ms, "a large gap takes little longer")
}

fn check_hatching() {
  for degrees in [0.0, 10.0, 45.0, 80.0, 90.0, 150.0] {
    hatching = List.filled_by(81, k => {
      middle = heading(degrees + 90.0) * 12.0 * F64(k - 40) + 750.0
      Guide.open([middle - heading(degrees) * 500.0, middle + heading(degrees) * 500.0])
    })

    check_time_for_any_gap("hatching at {degrees}°", hatching)
  }
}

fn check_nested_rings() {
  rings = List.filled_by(60, ring => {
    Guide.closed(List.filled_by(720, k => heading(F64(k) / 2.0) * 12.0 * F64(ring + 1) + 750.0))
  })

  check_time_for_any_gap("rings", rings)
}

// Ten bands of teeth on a picture that's all skin. Each tooth is as wide as the slot beside it.
fn fringes(slot_width: Int, slot_depth: Int, band_width: Int, degrees: F64) -> Design {
  tooth = Bitmap.filled_by(2 * slot_width, band_width, (x, y) => {
    if x >= slot_width and y < slot_depth { 0 } else { 255 }
  })

  var design = Design.new(Bitmap.filled_by(3960, 5640, (_, _) => 255))
  fringe = Ornament.new(tooth, tooth, F64(band_width))
  for k in 0..10 {
    middle = vec2(1780.0, 2525.0) + heading(degrees + 90.0) * (450.0 * F64(k) - 2025.0)
    ends = [-1680.0, 1680.0].map(along => (middle + heading(degrees) * along).map(x => x.round()))
    design.draw(Guide.open(ends), fringe)
  }

  design
}

// Returns how many spots there are. A least gap that the slots have room for has nothing to judge,
// so that shows how fast this machine is.
fn check_time_for_fringes(design: Design, slots: Str, least_gap: F64) -> Size {
  (_, usual) = timed("find no crowding in fringes with slots {slots}", () => design.crowding(1.0))
  (found, took) = timed("judge those slots", () => design.crowding(least_gap))
  check(took < usual * 20 + 1s, "a fringe takes about a second")
  found.spots.size
}

fn check_fringes() {
  spots = check_time_for_fringes(fringes(40, 60, 120, 0.0), "40 by 60", 48.0)
  check(spots == 0, "a shallow slot is a notch")

  // From the finest slots to twice the scale, shallow and deep, and running every way.
  for (width, depth, band_width, least_gap) in [
    (2, 6, 120, 48.0),
    (2, 60, 120, 48.0),
    (8, 24, 120, 48.0),
    (24, 48, 120, 48.0),
    (40, 80, 120, 48.0),
    (48, 96, 240, 60.0),
  ] {
    for degrees in [0.0, 2.0, 40.0, 90.0] {
      design = fringes(width, depth, band_width, degrees)
      _ = check_time_for_fringes(design, "{width} by {depth} at {degrees}°", least_gap)
    }
  }
}

// In the widest band, a quarter of each line's 200,000 points have to be searched.
fn check_time_to_trim() {
  widest = Ornament.new(solid, solid, 1e6)
  past = List.filled_by(200_000, k => heading(F64(k) / 500.0) * (1500.0 + F64(k) / 1e4))
  back = List.filled_by(200_000, k => vec2(F64(min(k, 298_000 - k)) / 100.0, 0.0))
  for (shape, line) in [
    ("runs past its start", Guide.closed(past)),
    ("turns back", Guide.open(back)),
  ] {
    (_, took) = timed("lay out a dense line that {shape}", () => widest.lay_out(line))
    check(took < 2s, "trimming a line is quick")
  }
}

// Tens of thousands of points near these two bends seem to turn sharply, but neither is a corner.
fn check_time_for_close_bends() {
  var at = Point.zero()
  line = List.filled_by(400_000, k => {
    at += heading(if k < 150_000 { 0.0 } else if k < 210_000 { 120.0 } else { 240.0 }) * 0.002
    at
  })

  (pieces, took) = timed("lay out a dense line with two close bends", () => {
    Ornament.new(solid, solid, 440.0, corner_degrees: 130.0).lay_out(Guide.open(line))
  })

  check(pieces.all(piece => piece.part is :border), "a straight leg has no corner piece")
  check(took < 20s, "finding corners is quick")
}

// Filled rings of petals, 10 cm across, each of which lies partly over the others. A ring's number
// says where it is, and also its level if there are enough of those.
fn draw_rings(skin: Bitmap, order: [Int], levels: Int, clearance: F64) -> Design {
  var design = Design.new(skin)
  petals = motifs.petals(7.5 * pixels_per_mm)
  for number in order {
    center = (vec2(75.0, 130.0) + heading(18.0 * F64(number)) * 30.0) * pixels_per_mm
    ring = List.filled_by(720, k => center + heading(F64(k) / 2.0) * 50.0 * pixels_per_mm)
    design.draw(Guide.filled(ring), petals, Layer.new(number % levels, clearance))
  }

  design
}

fn check_twenty_levels(skin: Bitmap) {
  order = List.filled_by(20, k => k * 7 % 20)
  (_, usual) = timed("draw twenty rings on one level", () => draw_rings(skin, order, 1, 17.0))
  (design, took) = timed("draw them on twenty levels", () => draw_rings(skin, order, 20, 17.0))
  check(took < usual * 12 + 2s, "twenty levels don't take long")
  check_on_hand(design)
  _ = timed("find their crowding", () => design.crowding(cone_gap))

  (few, _) =
    timed("draw four with the largest clearance", () => draw_rings(skin, order[..4], 20, 200.0))
  check_on_hand(few)
  reversed = draw_rings(skin, order[..4].reversed(), 20, 200.0)
  check(reversed.paste() == few.paste(), "order makes no difference")
}

// The largest shape that's allowed hides everything, whether it's a band or a fill.
fn check_largest_shapes(skin: Bitmap) {
  bare = Bitmap.new(1, 1, [0])
  rails = Bitmap.filled_by(1, 10, (_, y) => if y == 0 or y == 9 { 255 } else { 0 })
  across = longest_line()
  around = Guide.filled([vec2(-1e6, -1e6), vec2(1e6, -1e6), vec2(1e6, 1e6), vec2(-1e6, 1e6)])
  for (shape, line, border) in [("band", across, rails), ("fill", around, bare)] {
    var design = Design.new(skin)
    design.draw(across, Ornament.new(solid, solid, 500.0), Layer.new(-100))
    check_on_hand(design)
    widest = Ornament.new(border, border, 1e6)
    _ = timed(
      "hide the hand behind a {shape}",
      () => design.draw(line, widest, Layer.new(100, 200.0)),
    )
    check(design.paste().pixels.all(tone => tone == 0), "nothing shows through")
  }
}

// The most and the fewest repeats, on the longest lines and on those with the most stretches.
fn check_largest_counts(skin: Bitmap) {
  across = longest_line()
  tangle = Guide.closed(scribble(200_000))
  zigzag = Guide.open(List.filled_by(50_000, k => vec2(F64(k), F64(k % 2)) * 15.0))
  for (shape, line, width) in [
    ("longest line", across, 300.0),
    ("scribble", tangle, 16.0),
    ("zigzag", zigzag, 16.0),
  ] {
    (pieces, _) = timed("lay out the {shape} with a count", () => {
      Ornament.new(solid, solid, width).lay_out_counted(line, 1000)
    })

    check(pieces.count(piece => piece.part is :border) == 1000, "a band has its count")
  }

  scan = Bitmap.filled_by(2000, 2000, (_, y) => if y < 200 or y >= 1800 { 255 } else { 0 })
  rails = Ornament.new(scan, solid, 300.0)
  for count in [1, 1000] {
    var design = Design.new(skin)
    design.draw(across, Ornament.new(solid, solid, 100.0))
    check_on_hand(design)
    _ = timed("stretch a scan to a count of {count}", () => {
      design.draw_counted(across, rails, count, Layer.new(1, 200.0))
    })

    check(design.paste().at(2000, 2000) == 0, "nothing shows through")
  }
}

// Returns the skin of the demo's hand.
fn check_demo() -> Bitmap {
  (design, _) = timed("draw the demo's design", () => bride.design(pixels_per_mm))
  check_on_hand(design)
  (few, _) = timed("find its crowding", () => design.crowding(cone_gap))
  check(few.spots.size < 30, "a roomy design has few spots")
  _ = timed("find its crowding for a 5 mm gap", () => design.crowding(5.0 * pixels_per_mm))
  design.skin()
}

// These are on one level, which works out no shapes.
fn check_scribbles(skin: Bitmap) {
  var design = Design.new(skin)
  (line, vine) = (Guide.closed(scribble(200_000)), motifs.vine(3.0 * pixels_per_mm))
  _ = timed("draw a scribble of 200,000 points", () => design.draw(line, vine))
  check_on_hand(design)
  (many, _) = timed("find its crowding", () => design.crowding(cone_gap))
  check(many.spots.size > 1000, "a tangle has many spots")

  stepped = Guide.closed(line.points.map(point => point.map(x => x.round())))
  piped = Ornament.new(solid, solid, 4.0)
  _ = timed("draw it on whole pixels, in a thin band", () => design.draw(stepped, piped))
  check_on_hand(design)
}

// The longest and widest band that's allowed covers the hand exactly.
fn check_largest_band(skin: Bitmap) {
  var design = Design.new(skin)
  (across, widest) = (longest_line(), Ornament.new(solid, solid, 1e6))
  _ = timed("cover the hand", () => design.draw(across, widest))
  check(design.paste() == skin, "a solid band has no cracks")
}

fn main() {
  skin = check_demo()
  check_twenty_levels(skin)
  check_largest_shapes(skin)
  check_largest_counts(skin)
  check_scribbles(skin)
  check_largest_band(skin)
  check_time_to_trim()
  check_time_for_close_bends()
  check_hatching()
  check_nested_rings()
  check_fringes()
}
