// The smooth middle line of one stretch of a band.
import ./points { Circle, Point }

// `distances` says how far along the spine each point is. A loop ends where it began, and is as
// smooth there as anywhere else.
pub type Spine { points: List<Point>, distances: List<F64>, is_loop: Bool, band_width: F64 }
  where points.size >= 2, distances.size == points.size

// Follows a stretch of a guide line, without the wobbles that are small beside the band's width.
// Unless it's a loop, it keeps the stretch's two ends exactly.
pub fn Spine.new(stretch: [Point], is_loop: Bool, band_width: F64) -> Spine {
  step = min(max(band_width / 16.0, 0.5), points.extent(stretch) / 4.0)
  paced = pace(stretch, step)

  // Averaging over much of a short stretch would shrink it.
  radius = (band_width / 4.0 / step).round().to_int_clamped(0, paced.size / 12)
  smooth = if is_loop { smooth_loop(paced, radius) } else { smooth_line(paced, radius) }
  Spine { points: smooth, distances: points.distances_along(smooth), is_loop, band_width }
}

// Walks along a line with a pair of dividers. A pen that rests or shakes in one place then adds
// nothing to its length.
fn pace(line: [Point], step: F64) -> List<Point> {
  require step > 0.0

  var paced: List<Point> = [line[0]], dividers = Circle { center: line[0], radius: step }
  for at in 1..line.size {
    var from = line[at - 1]
    while not dividers.has(line[at]) {
      from = dividers.exit(from, line[at])
      dividers.center = from
      paced.push(from)
    }
  }

  // The last step is between half a step and one and a half.
  end = line[line.size - 1]
  if (end - dividers.center).length() < step / 2.0 { _ = paced.pop() }
  paced.push(end)
  paced
}

fn smooth_line(line: [Point], radius: Int) -> List<Point> {
  List.filled_by(line.size, at => {
    reach = min(radius, min(at, line.size - 1 - at))
    mean(line[at - reach..at + reach + 1])
  })
}

fn smooth_loop(line: [Point], radius: Int) -> List<Point> {
  last = line.size - 1
  wrapped = line[last - radius..last] + line + line[1..radius + 1]
  List.filled_by(line.size, at => mean(wrapped[at..at + 2 * radius + 1]))
}

fn mean(group: [Point]) -> Point {
  var total = Point.zero()
  for point in group { total += point }
  total / F64(group.size)
}

pub fn Spine.length(self) -> F64 { @distances[@distances.size - 1] }

// The point at a distance from the start. Past either end, a loop goes round and a line stops.
pub fn Spine.point(self, distance: F64) -> Point {
  along = if @is_loop { distance.floor_mod(@length()) } else { max(distance, 0.0) }
  if not along < @length() { return @points[@points.size - 1] }
  next = @distances.partition_point(each => each <= along)
  (from, to) = (@distances[next - 1], @distances[next])
  @points[next - 1].mix(@points[next], (along - from) / (to - from))
}

// Which way the spine is going, as a unit vector, or zero where it doubles back exactly. It's taken
// over a band's width, so that a band swings round a gentle bend and doesn't crease at it.
pub fn Spine.heading(self, distance: F64) -> Point {
  reach = min(@band_width / 2.0, @length() / 6.0)
  (@point(distance + reach) - @point(distance - reach)).normalize_or_zero()
}
