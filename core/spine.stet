// The smooth middle line of one stretch of a band.
import ./points { Circle, Point }
import ./reach { Reach }

// `distances` says how far along the spine each point is. A loop ends where it began, and is as
// smooth there as anywhere else.
pub type Spine { points: List<Point>, distances: List<F64>, is_loop: Bool, heading_reach: F64 }
  where points.size >= 2, distances.size == points.size

// Follows a stretch of a guide line, without the wobbles that are small beside the band's width.
// Unless it's a loop, it keeps the stretch's two ends exactly.
pub fn Spine.new(stretch: [Point], is_loop: Bool, band_width: F64, reach: Reach) -> Spine {
  extent = points.extent(stretch)
  step = min(max(reach.pixels / 4.0, 0.5), extent / 4.0)

  // A stroke that's shorter than the reach has no shape but its steps, which may even hook it. So
  // it's laid straight, unless it comes most of the way back to its start.
  ends = [stretch[0], stretch[stretch.size - 1]]
  is_dash = reach.is_widened and extent < min(reach.pixels, 2.0 * points.extent(ends))
  paced = if is_dash { pace(ends, step) } else { pace(stretch, step) }

  // Averaging over much of a short stretch would shrink its curls. But steps need the whole reach
  // however short it is, so they get that unless it's curled.
  needs_whole_reach = reach.is_widened and not is_curled(paced, step)
  most = if needs_whole_reach { paced.size } else { paced.size / 12 }
  radius = (reach.pixels / step).round().to_int_clamped(0, most)
  smooth = if is_loop { smooth_loop(paced, radius) } else { smooth_line(paced, radius) }
  distances = points.distances_along(smooth)

  // A heading is taken over a band's width, so that it swings round a gentle bend and doesn't
  // crease at it.
  wanted = max(band_width / 2.0, reach.pixels)
  length = distances[distances.size - 1]
  heading_reach = if needs_whole_reach { wanted } else { min(wanted, length / 6.0) }
  Spine { points: smooth, distances, is_loop, heading_reach }
}

// Whether a line's ends are as close together as if it went a little over half way round a circle.
// Stair steps alone never bring them that close.
fn is_curled(paced: [Point], step: F64) -> Bool {
  last = paced.size - 1
  (paced[last] - paced[0]).length() < 0.6 * step * F64(last)
}

// Walks along a line with a pair of dividers. A pen that rests or shakes in one place then adds
// nothing to its length.
fn pace(line: [Point], step: F64) -> List<Point> {
  require step > 0.0

  var paced: List<Point> = [line[0]], dividers = Circle { center: line[0], radius: step }
  for at in 1..line.size {
    var from = line[at - 1]

    // Only a step that's lost in rounding could use these up, and it would go on for ever.
    var spare_steps = (2.0 * (line[at] - from).length() / step + 2.0).to_int_clamped(0)
    while not dividers.has(line[at]) {
      decreases spare_steps

      if spare_steps == 0 { panic("the dividers move along the line") }
      spare_steps -= 1
      from = dividers.exit(from, line[at])
      dividers.center = from
      paced.push(from)
    }
  }

  // The last step is between half a step and one and a half.
  end = line[line.size - 1]
  if (end - dividers.center).length() < step / 2.0 { _ = paced.pop() }
  paced.push(end)
  paced
}

fn smooth_line(line: [Point], radius: Int) -> List<Point> {
  List.filled_by(line.size, at => {
    each_way = min(radius, min(at, line.size - 1 - at))
    mean(line[at - each_way..at + each_way + 1])
  })
}

fn smooth_loop(line: [Point], radius: Int) -> List<Point> {
  last = line.size - 1
  wrapped = line[last - radius..last] + line + line[1..radius + 1]
  List.filled_by(line.size, at => mean(wrapped[at..at + 2 * radius + 1]))
}

fn mean(group: [Point]) -> Point {
  var total = Point.zero()
  for point in group { total += point }
  total / F64(group.size)
}

pub fn Spine.length(self) -> F64 { @distances[@distances.size - 1] }

// The point at a distance from the start. Past either end, a loop goes round and a line stops.
pub fn Spine.point(self, distance: F64) -> Point {
  along = if @is_loop { distance.floor_mod(@length()) } else { max(distance, 0.0) }
  if not along < @length() { return @points[@points.size - 1] }
  next = @distances.partition_point(each => each <= along)
  (from, to) = (@distances[next - 1], @distances[next])
  @points[next - 1].mix(@points[next], (along - from) / (to - from))
}

// Which way the spine is going, as a unit vector, or zero where it doubles back exactly.
pub fn Spine.heading(self, distance: F64) -> Point {
  (@point(distance + @heading_reach) - @point(distance - @heading_reach)).normalize_or_zero()
}
