// Lays a band along a guide line, as pieces that are each made of small quadrilaterals.
import vectors { vec2 }
import ./fit
import ./guide { Guide }
import ./points { Point }
import ./ribs { Link, Rib }
import ./spine { Spine }

pub type Part = border | end

// One whole motif, bent into place.
pub data Piece { part: Part, quads: List<Quad> }

// The four corners of a quadrilateral go clockwise, from the left end of the edge that the band
// enters by. `in_motif` says what each shows, from (0, 0) at the motif's top left to (1, 1).
pub data Quad { places: [Point; 4], in_motif: [Point; 4] }

// An ornament's sizes, in pixels, before anything is stretched or narrowed.
pub data Band { width: F64, repeat_length: F64, end_length: F64? }

// Returns the pieces in order along the line.
pub fn lay_out(guide: Guide, band: Band) -> List<Piece> {
  var plan = Plan { band }
  spine = Spine.new(guide.stretches([])[0], guide.is_closed, band.width)
  cap: Cap = if not guide.is_closed and band.end_length is some(length) {
    :end(length)
  } else {
    :nothing
  }

  plan.add_stretch(spine, cap, cap)
  if guide.is_closed { plan.close() }
  ribs.narrow(edit plan.ribs, plan.links)
  plan.finish()
}

// What a stretch begins or ends with, and how much of its length that takes.
type Cap = nothing | end(F64)

fn Cap.ticks(self) -> Size {
  match self {
    :nothing => 0
    :end(length) => fit.to_ticks(length)
  }
}

// A strip that's being built. Neighboring pieces share a rib, so there's no crack between them.
// There's an item of `in_motif` for each link, and each piece has a run of the links.
type Plan {
  band: Band,
  ribs: List<Rib> = [],
  links: List<Link> = [],
  in_motif: List<[Point; 4]> = [],
  runs: List<Run> = [],
}

data Run { part: Part, first_link: Int, end_link: Int }

fn Plan.add_stretch(edit self, spine: Spine, head: Cap, tail: Cap) {
  ticks = max(1, fit.to_ticks(spine.length()))
  natural = fit.Lengths {
    head: head.ticks(),
    repeat: fit.to_ticks(@band.repeat_length),
    tail: tail.ticks(),
  }

  cuts = fit.cuts(ticks, natural).map(cut => F64(cut) / F64(ticks) * spine.length())

  @ribs.push(@rib_at(spine, 0.0))
  if head is :end(_) { @add_bent(:end, spine, 0.0, cuts[0], is_mirrored: true) }
  for at in 1..cuts.size { @add_bent(:border, spine, cuts[at - 1], cuts[at]) }
  if tail is :end(_) { @add_bent(:end, spine, cuts[cuts.size - 1], spine.length()) }
}

fn Plan.rib_at(self, spine: Spine, distance: F64) -> Rib {
  across = spine.heading(distance).perpendicular()
  Rib { center: spine.point(distance), across, half_width: @band.width / 2.0 }
}

// Bends a motif along the spine, from the last rib, which is at `start`.
fn Plan.add_bent(
  edit self,
  part: Part,
  spine: Spine,
  start: F64,
  stop: F64,
  is_mirrored: Bool = false,
) {
  // Quadrilaterals this short make a curve look round, even a small one in a wide band.
  longest = min(max(@band.width / 8.0, 1.0), max(spine.length() / 32.0, 0.25))
  count = ((stop - start) / longest).ceil().to_int_clamped(1)
  first_link = @links.size
  for k in 0..count {
    (from, to) = (F64(k) / F64(count), F64(k + 1) / F64(count))
    shown = if is_mirrored { slice(1.0 - from, 1.0 - to) } else { slice(from, to) }
    @link_to(@rib_at(spine, start + (stop - start) * to), shown)
  }

  @runs.push(Run { part, first_link, end_link: @links.size })
}

// The part of a motif that's between two upright lines.
fn slice(from: F64, to: F64) -> [Point; 4] {
  [vec2(from, 0.0), vec2(to, 0.0), vec2(to, 1.0), vec2(from, 1.0)]
}

fn Plan.link_to(edit self, rib: Rib, shown: [Point; 4]) {
  @links.push(Link { from: @ribs.size - 1, to: @ribs.size })
  @ribs.push(rib)
  @in_motif.push(shown)
}

// The last rib of a closed band is a copy of its first, and this makes them one.
fn Plan.close(edit self) {
  _ = @ribs.pop()
  @links[@links.size - 1].to = 0
}

fn Plan.finish(self) -> List<Piece> {
  @runs.map(run => {
    quads = List.filled_by(run.end_link - run.first_link, k => @quad(run.first_link + k))
    Piece { part: run.part, quads }
  })
}

fn Plan.quad(self, link: Int) -> Quad {
  (from, to) = (@ribs[@links[link].from], @ribs[@links[link].to])
  Quad { places: [from.left(), to.left(), to.right(), from.right()], in_motif: @in_motif[link] }
}
