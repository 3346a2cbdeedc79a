// Finds where painted lines face each other across a narrow gap.
//
// Two pixels of paste face each other if the circle that has them at the ends of a diameter holds
// no other paste. That's true of the closest pixels of any two lines or dots. It isn't true of two
// pixels along one line, or on the arms of a square crossing, whose circle takes in the crossing.
// They also face each other across a hairline, which at a slant has no room for any such circle.
import parallel
import ./bitmap { Bitmap }
import ./pixels { Pixel, is_covered }
import ./points { Point }

pub spec fn is_bare_skin(paste: [u8], skin: Bitmap, at: Int) -> Bool {
  paste.get(at) is some(0..=127) and skin.pixels.get(at) is some(128..=255)
}

// `to` comes after `from` in reading order.
pub data Pair { from: Pixel, to: Pixel }

// A pair that face each other, and how many pixels of bare skin are between them.
pub data Pinch { pair: Pair, gap: F64 }

fn Pair.span_squared(self) -> Int { @from.distance_squared(@to) }

pub fn Pair.center(self) -> Point { @from.center().mix(@to.center(), 0.5) }

pub fn Pair.middle(self) -> Pixel { @part_way(1, 2) }

// The pixel that's closest to being `done / steps` of the way across.
fn Pair.part_way(self, done: Int, steps: Int) -> Pixel {
  Pixel {
    x: (2 * (@from.x * (steps - done) + @to.x * done) + steps - 1) / (2 * steps),
    y: (2 * (@from.y * (steps - done) + @to.y * done) + steps - 1) / (2 * steps),
  }
}

pub fn Pair.span(self) -> F64 { F64(@span_squared()).sqrt() }

// Calls `visit` with the range of indexes that each row of a circle has in a picture. The circle is
// centered between the two pixels.
pub fn Pair.each_run(self, diameter_squared: Int, picture: Bitmap, visit: fn(Int, Int)) {
  // The center may be between pixels, so these are all doubled.
  (center_x, center_y, radius) = (@from.x + @to.x, @from.y + @to.y, diameter_squared.isqrt())
  top = max((center_y - radius).ceil_div(2), 0)
  for y in top..min((center_y + radius) / 2 + 1, picture.height) {
    reach = (diameter_squared - (2 * y - center_y) * (2 * y - center_y)).isqrt()
    (first, end) = ((center_x - reach).ceil_div(2), (center_x + reach) / 2 + 1)
    visit(y * picture.width + max(first, 0), y * picture.width + min(end, picture.width))
  }
}

// Returns every pinch whose gap is less than `least_gap` and is on the skin.
pub fn find(paste: [u8], skin: Bitmap, least_gap: F64) -> List<Pinch> {
  require paste.size == skin.pixels.size

  claim every pinch in result { pinch.gap < least_gap }

  reach = (least_gap + 2.0).to_int_clamped(0, max(skin.width, skin.height))
  search = Search { paste, skin, least_gap, reach }
  parallel.filled_by(skin.height, y => search.row(y)).flatten()
}

// No pinch is longer than `reach` along either axis.
type Search { paste: [u8], skin: read Bitmap, least_gap: F64, reach: Int }

fn Search.has_paste(self, x: Int, y: Int) -> Bool {
  0 <= x < @skin.width and 0 <= y < @skin.height and is_covered(@paste[y * @skin.width + x])
}

fn Search.row(self, y: Int) -> List<Pinch> {
  claim every pinch in result { pinch.gap < @least_gap }

  var found = List<Pinch>(), blockers = List<Pixel>()
  for x, tone in @paste.chunk(y, @skin.width) {
    if not is_covered(tone) { continue }

    // Every circle that goes on from here would hold one of these.
    if @has_paste(x - 1, y) and @has_paste(x + 1, y) and @has_paste(x, y + 1) { continue }
    from = Pixel { x, y }
    @look_from(from, edit blockers, edit found)
    for (right, down) in [(1, 0), (0, 1)] {
      pair = Pair { from, to: Pixel { x: x + 2 * right, y: y + 2 * down } }
      if @is_hairline(from, right, down) and not @is_bare(pair) { @add_if_narrow(pair, edit found) }
    }
  }

  found
}

// Scans the rows from a pixel down. Each pixel of paste that's met is a blocker, which rules out
// all that's beyond it, so the scan covers little more than the bare skin next to the pixel.
// `blockers` is scratch space for their offsets from it.
fn Search.look_from(self, from: Pixel, edit blockers: List<Pixel>, edit found: List<Pinch>) {
  claim if (old found).all(pinch => pinch.gap < @least_gap) {
    found.all(pinch => pinch.gap < @least_gap)
  }

  blockers.clear()
  for y in -1..=1 {
    for x in -1..=1 {
      if (x != 0 or y != 0) and @has_paste(from.x + x, from.y + y) { blockers.push(Pixel { x, y }) }
    }
  }

  (left, right) = (-min(@reach, from.x), min(@reach, @skin.width - 1 - from.x))
  for down in 0..=min(@reach, @skin.height - 1 - from.y) {
    (low, high) = unblocked(blockers, down, left, right) else return
    row = @paste.chunk(from.y + down, @skin.width)

    // The first paste on each side of the pixel's column blocks the rest of the row.
    on_left = if down == 0 { none } else { first_paste(row, from.x, min(high, -1), low, -1) }
    on_right = first_paste(row, from.x, max(low, Int(down == 0)), high, 1)
    for found_at in [on_left, on_right] {
      across = found_at else continue
      blockers.push(Pixel { x: across, y: down })
      pair = Pair { from, to: Pixel { x: from.x + across, y: from.y + down } }
      if @is_bare(pair) { @add_if_narrow(pair, edit found) }
    }
  }
}

// Steps along a row from `first` to `last`, which are offsets from `x`, and returns the offset of
// the first paste.
fn first_paste(row: [u8], x: Int, first: Int, last: Int, step: Int) -> Int? {
  for taken in 0..=(last - first) * step {
    if is_covered(row[x + first + taken * step]) { return first + taken * step }
  }

  none
}

fn Search.add_if_narrow(self, pair: Pair, edit found: List<Pinch>) {
  gap = @gap(pair)
  if gap < @least_gap and @is_on_skin(pair) { found.push(Pinch { pair, gap }) }
}

// Whether the next pixel to the right of some paste, or below it, is a gap between two walls that
// goes on both ways. Each wall needs paste behind it and beside it, or a thin line would leak.
inline fn Search.is_hairline(self, from: Pixel, right: Int, down: Int) -> Bool {
  (x, y) = (from.x + right, from.y + down)
  if @has_paste(x, y) or not @has_paste(x + right, y + down) { return false }
  [1, -1].all(way => {
    (wall_x, wall_y) = (x + way * right, y + way * down)
    (next_x, next_y) = (x + way * down, y + way * right)
    @has_paste(wall_x + way * right, wall_y + way * down)
      and [1, -1].any(step => @has_paste(wall_x + step * down, wall_y + step * right))
      and [0, 1, -1].any(step => not @has_paste(next_x + step * right, next_y + step * down))
  })
}

// Narrows a row's offsets to those whose circles hold no blocker. The circle to offset d holds
// blocker b when d.b >= b.b, so what's left is convex. Returns none once the rows are past it.
fn unblocked(blockers: [Pixel], down: Int, left: Int, right: Int) -> (Int, Int)? {
  var low = left, high = right
  for blocker in blockers {
    slack = blocker.x * blocker.x + blocker.y * (blocker.y - down) - 1
    if blocker.x > 0 {
      high = min(high, slack.floor_div(blocker.x))
    } else if blocker.x < 0 {
      low = max(low, -slack.floor_div(-blocker.x))
    } else if slack < 0 {
      return none
    }
  }

  // A sliver can pass between two pixels of one row, and still hold a pixel of the next.
  if low > high + 1 { none } else { (low, high) }
}

fn Search.is_bare(self, pair: Pair) -> Bool {
  var covered = 0
  pair.each_run(pair.span_squared(), @skin, (start, end) => {
    if covered <= 2 { covered += @paste[start..end].count(is_covered) }
  })

  covered == 2
}

// The tones on both sides of each edge say where it is within a pixel, which the pixels' centers
// alone would be out by.
fn Search.gap(self, pair: Pair) -> F64 {
  (dx, dy) = (pair.to.x - pair.from.x, pair.to.y - pair.from.y)
  step = if dx.abs() > dy { dx.sign() } else { @skin.width }
  (from, to) = (pair.from.y * @skin.width + pair.from.x, pair.to.y * @skin.width + pair.to.x)
  overhang = edge_from(@paste[from], @paste[from + step]) + edge_from(@paste[to], @paste[to - step])
  pair.span() - overhang * F64(max(dx.abs(), dy)) / pair.span()
}

// How far it is from a pixel of paste toward its bare neighbor before the cover falls to a half.
pub fn edge_from(tone: u8, toward: u8) -> F64 { (F64(tone) - 127.5) / F64(tone - toward) }

// Lines on neighboring fingers are close in the picture, but the cone has room for both.
fn Search.is_on_skin(self, pair: Pair) -> Bool {
  steps = 2 * max((pair.to.x - pair.from.x).abs(), pair.to.y - pair.from.y)
  for done in 1..steps {
    pixel = pair.part_way(done, steps)
    if not is_covered(@skin.at(pixel.x, pixel.y)) { return false }
  }

  true
}
