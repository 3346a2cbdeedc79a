// Tells the notch where two lines join, as a leaf does its stem, from a gap that's crowded.
//
// A slot has a pinch for each pixel of its depth, and each is judged by all the skin beyond it. So
// this goes through that skin a run of pixels at a time, and measures each pixel's room only once.
import parallel
import ./bitmap { Bitmap }
import ./pinches { Pair }
import ./pixels { Pixel, is_covered }

// How far a notch may spread past the sides of its pinch, in pixels, for the stair steps of its
// walls.
const notch_slack = 2.0

// How much wider than its pinch a circle in a notch may be, for the same reason.
const circle_slack = 1.0

// Pixels in one row that have no paste, from `start` up to `end`.
data BareRun { y: Int, start: Int, end: Int }

// `runs` has the longest runs in each row, from left to right. A pixel that's 1 in `cramped` has no
// room for a pinch as long as `span`, and so none for a longer one.
pub type Notches {
  skin: read Bitmap,
  runs: List<List<BareRun>>,
  cramped: List<u8>,
  span: F64 = 0.0,
}

pub fn Notches.new(paste: [u8], skin: Bitmap) -> Notches {
  require paste.size == skin.pixels.size

  runs = parallel.filled_by(skin.height, y => runs_in(paste.chunk(y, skin.width), y))
  Notches { skin, runs, cramped: List.filled(paste.size, u8(0)) }
}

fn runs_in(row: [u8], y: Int) -> List<BareRun> {
  var runs = List<BareRun>(), start = 0
  for x, tone in row {
    if not is_covered(tone) { continue }
    if start < x { runs.push(BareRun { y, start, end: x }) }
    start = x + 1
  }

  if start < row.size { runs.push(BareRun { y, start, end: row.size }) }
  runs
}

// Whether a pinch is only the tip of a notch: the gap closes within `depth` pixels on one side. If
// it closes on both, it's in a cell, and `pockets.small_holes` says whether that's too narrow.
pub fn Notches.has(edit self, pair: Pair, depth: F64) -> Bool {
  require pair.span() >= @span, "pinches are judged from the shortest up"

  @span = pair.span()
  for side in [1, -1] {
    dead_end = @dead_end(pair, side, depth) else continue

    // A pinch that leads to a wider pocket is a neck.
    if not @has_room(dead_end) { return true }
  }

  false
}

// Spreads over the bare skin on one side of a pinch, and returns that if it ends within `depth`,
// and within the pinch's sides.
fn Notches.dead_end(self, pair: Pair, side: Int, depth: F64) -> List<BareRun>? {
  across = (pair.to.center() - pair.from.center()) / pair.span()
  middle = pair.middle()
  var reached: List<BareRun> = [BareRun { y: middle.y, start: middle.x, end: middle.x + 1 }]
  if not @is_inland(reached[0]) { return none }
  var starts = Set<Pixel>(), done = 0
  while done < reached.size {
    invariant every start in starts { is_in_picture(start, @skin) }
    decreases reached.size - done + @skin.pixels.size - starts.size

    proof pixels_run_out(starts, @skin)
    run = copy reached[done]
    for y in run.y - 1..=run.y + 1 {
      // Only the middle pixel has more of its own row beside it.
      if y == run.y and done > 0 { continue }
      for whole in @runs_from(run.start - 1, y) {
        if whole.start > run.end { break }
        next = whole.part_beside(pair, side)
        if max(next.start, run.start - 1) >= min(next.end, run.end + 1) { continue }
        if not starts.add(Pixel { x: next.start, y: next.y }) { continue }
        if not @is_inland(next) { return none }
        for x in [next.start, next.end - 1] {
          offset = Pixel { x, y }.center() - pair.center()
          if F64(side) * across.cross(offset) > depth { return none }
          if across.dot(offset).abs() > pair.span() / 2.0 + notch_slack { return none }
        }

        reached.push(next)
      }
    }

    done += 1
  }

  reached
}

// The runs of a row, but for those that end before `x`.
fn Notches.runs_from(self, x: Int, y: Int) -> [BareRun] {
  @runs[y][@runs[y].partition_point(run => run.end <= x)..]
}

// The part of a run that's on one side of a pinch, or within half a pixel of that.
fn BareRun.part_beside(self, pair: Pair, side: Int) -> BareRun {
  (dx, dy) = (side * (pair.to.x - pair.from.x), side * (pair.to.y - pair.from.y))

  // Those pixels are the ones whose x * dy is at most this.
  most = dx * (@y - pair.from.y) + dy * pair.from.x + (dx * dx + dy * dy).isqrt() / 2
  if dy > 0 {
    return BareRun { ..self, end: min(@end, most.floor_div(dy) + 1) }
  }

  if dy < 0 {
    return BareRun { ..self, start: max(@start, -most.floor_div(-dy)) }
  }

  if most >= 0 { self } else { BareRun { ..self, end: @start } }
}

// Whether a run is on the skin, with all its neighbors in the picture.
fn Notches.is_inland(self, run: BareRun) -> Bool {
  0 < run.start
    and run.end < @skin.width
    and 0 < run.y < @skin.height - 1
    and @skin.row(run.y)[run.start..run.end].count(is_covered) == run.end - run.start
}

// Whether a circle that's wider than the last pinch holds no paste, round any of these pixels.
fn Notches.has_room(edit self, runs: [BareRun]) -> Bool {
  diameter = @span + circle_slack
  radius_squared = (diameter * diameter).to_int_clamped() / 4
  var blocker: Pixel? = none
  for run in runs {
    row = run.y * @skin.width
    var x = run.start
    while x < run.end and @cramped[row + x..row + run.end].find(0) is some(skipped) {
      decreases run.end - x

      // The paste that was nearest to an earlier pixel is usually enough to rule this one out.
      pixel = Pixel { x: x + skipped, y: run.y }
      is_blocked = blocker is some(paste) and pixel.distance_squared(paste) <= radius_squared
      if not is_blocked {
        blocker = @nearest_paste(pixel, radius_squared) else return true
      }

      @cramped[row + pixel.x] = 1
      x = pixel.x + 1
    }
  }

  false
}

fn Notches.nearest_paste(self, center: Pixel, radius_squared: Int) -> Pixel? {
  var nearest: Pixel? = none, most = radius_squared
  for rows_away in 0..@skin.height {
    if rows_away * rows_away > most { break }
    for y in [center.y - rows_away, center.y + rows_away] {
      if not 0 <= y < @skin.height { continue }
      for x in @paste_around(center.x, y) {
        paste = Pixel { x, y }
        if 0 <= x < @skin.width and center.distance_squared(paste) <= most {
          (nearest, most) = (paste, center.distance_squared(paste) - 1)
        }
      }
    }
  }

  nearest
}

// The nearest columns with paste on each side of a pixel, or just past the picture if it has none.
fn Notches.paste_around(self, x: Int, y: Int) -> [Int; 2] {
  if @runs_from(x, y).first() is some(run) and run.start <= x {
    [run.start - 1, run.end]
  } else {
    [x, x]
  }
}

spec fn is_in_picture(pixel: Pixel, picture: Bitmap) -> Bool {
  0 <= pixel.x < picture.width and 0 <= pixel.y < picture.height
}

proof fn pixels_run_out(pixels: Set<Pixel>, picture: Bitmap) {
  require every pixel in pixels { is_in_picture(pixel, picture) }

  claim pixels.size <= picture.pixels.size

  pigeonhole_in_range(
    pixels.keys(),
    pixel => pixel.y * picture.width + pixel.x,
    0,
    picture.pixels.size,
  )
}
