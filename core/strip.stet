// Lays a band along a guide line, as pieces that are each made of small quadrilaterals.
import vectors { vec2 }
import ./corners
import ./fit
import ./guide { Guide }
import ./joint { Joint }
import ./kept
import ./points { Point }
import ./reach { Reach }
import ./ribs { Link, Rib }
import ./share { BadCount, Count, Room }
import ./spine { Spine }

pub type Part = border | corner | end

// One whole motif, bent into place.
pub data Piece { part: Part, quads: List<Quad> }

// A mitered corner piece has a quadrilateral on each side of its miter. So one that has just one is
// a hairpin's diamond.
internal fn Piece.is_diamond(self) -> Bool { @part is :corner and @quads.size == 1 }

// The four corners of a quadrilateral go clockwise, from the left end of the edge that the band
// enters by. `in_motif` says what each shows, from (0, 0) at the motif's top left to (1, 1).
pub data Quad { places: [Point; 4], in_motif: [Point; 4] }

// Whether some slices show all of a motif, each column of it once. Only an end may be mirrored.
spec fn show_whole_motif(part: Part, slices: [[Point; 4]]) -> Bool {
  count = F64(slices.size)
  is_forward = every k, shown in slices {
    identical(shown, slice(F64(k) / count, F64(k + 1) / count))
  }

  is_mirrored = every k, shown in slices {
    identical(shown, slice(1.0 - F64(k) / count, 1.0 - F64(k + 1) / count))
  }

  slices.size > 0 and (is_forward or (part is :end and is_mirrored))
}

// Rounding loses nothing at a motif's edges.
pub proof fn slices_reach_the_edges(slices: [[Point; 4]]) {
  require show_whole_motif(:border, slices), slices.size <= 1 << 48

  spec last = slices.size - 1

  claim slices[0][0] == vec2(0.0, 0.0) and slices[0][3] == vec2(0.0, 1.0)
  claim slices[last][1] == vec2(1.0, 0.0) and slices[last][2] == vec2(1.0, 1.0)
}

// No repeat or end piece is partial.
pub spec fn are_whole(pieces: [Piece]) -> Bool {
  every piece in pieces {
    piece.part is :corner or show_whole_motif(piece.part, piece.quads.map(quad => quad.in_motif))
  }
}

// The ribs have to be the band's own. Any quadrilateral at all lies between two that are out of
// range, and `never_cross` says nothing of those.
spec fn Quad.is_unfolded(self, own_ribs: [Rib]) -> Bool {
  any from in own_ribs {
    any to in own_ribs {
      identical(@places, [from.left(), to.left(), to.right(), from.right()])
        and ribs.never_cross(from, to)
    }
  }
}

pub spec fn are_unfolded(pieces: [Piece], own_ribs: [Rib]) -> Bool {
  every piece in pieces {
    every quad in piece.quads { quad.is_unfolded(own_ribs) }
  }
}

// Whether one quadrilateral begins on exactly the edge that another ends on.
spec fn Quad.leads_to(self, next: Quad) -> Bool {
  identical(@places[1], next.places[0]) and identical(@places[2], next.places[3])
}

// A hairpin's diamond lies over the ends of its two stretches, so it shares no edge with them.
spec fn Piece.is_loose(self) -> Bool { @part is :corner and @quads.size == 1 }

spec fn Piece.leads_to(self, next: Piece) -> Bool {
  @is_loose()
    or next.is_loose()
    or (@quads.size > 0 and next.quads.size > 0 and @quads[@quads.size - 1].leads_to(next.quads[0]))
}

// There's no crack within a piece, between two pieces, or where a closed band comes back round.
pub spec fn is_seamless(pieces: [Piece], is_closed: Bool) -> Bool {
  pieces.size > 0
    and every piece in pieces {
      every at in 1..piece.quads.size { piece.quads[at - 1].leads_to(piece.quads[at]) }
    }
    and every at in 1..pieces.size { pieces[at - 1].leads_to(pieces[at]) }
    and (not is_closed or pieces[pieces.size - 1].leads_to(pieces[0]))
}

// An ornament's sizes in pixels, before anything is stretched or narrowed, and its angle in
// radians.
pub data Band { width: F64, repeat_length: F64, end_length: F64?, corner_angle: F64 }

// Returns the pieces in order along the line. Any count has to be from `checked_count`.
pub fn lay_out(guide: Guide, band: Band, count: Count? = none) -> List<Piece> {
  claim is_seamless(result, guide.is_closed)
  claim are_whole(result)
  claim if Plan.along(guide, band, count) returns plan { are_unfolded(result, plan.ribs) }
  claim if measure(guide, band, count) returns measured {
    result.map(piece => piece.part) == measured.flat_map(stretch => stretch.parts())
  }

  claim if count is some(wanted) { result.count(piece => piece.part is :border) == wanted }

  spec stretches = measure(guide, band, count)
  proof repeats_add_up(stretches)
  pieces = Plan.along(guide, band, count).finish()
  prove pieces.count(piece => piece.part is :border)
    == pieces.map(piece => piece.part).count(part => part is :border)
  pieces
}

proof fn repeats_add_up(stretches: [Stretch]) {
  claim stretches.flat_map(stretch => stretch.parts()).count(part => part is :border)
    == stretches.sum(stretch => stretch.repeats())

  if stretches.size > 0 { repeats_add_up(stretches[..stretches.size - 1]) }
}

pub fn Plan.along(guide: Guide, band: Band, count: Count?) -> Plan {
  claim result.is_chain() and result.is_whole() and result.pieces.size > 0
  claim if guide.is_closed { result.ends_at(0) }
  claim every link in result.links { link.is_unfolded(result.ribs) }
  claim if measure(guide, band, count) returns measured {
    result.parts() == measured.flat_map(stretch => stretch.parts())
  }

  stretches = measure(guide, band, count)
  is_loop = guide.is_closed and stretches[stretches.size - 1].corner is none
  var plan = Plan { band }
  for at, stretch in stretches {
    // Each stretch and corner is added to a plan that has no crack and no partial motif so far.
    invariant plan.is_chain() and plan.is_whole()
    invariant plan.parts() == stretches[..at].flat_map(done => done.parts())
    invariant at == 0 or plan.pieces.size > 0
    invariant if at < stretches.size { plan.ends_at(plan.ribs.size) }
    invariant if at == stretches.size and guide.is_closed and not is_loop { plan.ends_at(0) }

    plan.add_stretch(stretch)
    if stretch.corner is some(joint) {
      plan.add_corner(joint, is_closing: at == stretches.size - 1)
    }
  }

  if is_loop { plan.close_loop() }
  ribs.narrow(edit plan.ribs, plan.links)
  plan
}

// The band between two corners or ends. `ticks` is its length, and `corner` comes after it. If
// the band has a count, `share` is how many of its repeats are here.
pub type Stretch {
  spine: Spine,
  ticks: Size,
  natural: fit.Lengths,
  head: Cap,
  tail: Cap,
  corner: Joint?,
  share: Size? = none,
}
  claim if @head is :nothing and @tail is :nothing { @natural.head + @natural.tail == 0 }

// The motifs that are bent along a stretch, in order.
spec fn Stretch.bent_parts(self) -> [Part] {
  @head.parts() + range_list(0, @repeats()).map(_ => Part.border) + @tail.parts()
}

spec fn Stretch.repeats(self) -> Int { @share else fit.repeat_count(@ticks, @natural) }

fn Stretch.cuts(self) -> List<Int> {
  repeats = @share else return fit.cuts(@ticks, @natural)
  fit.cuts_for(repeats, @ticks, @natural)
}

fn Stretch.room(self) -> Room { Room.within(@ticks, @natural) }

pub spec fn Stretch.parts(self) -> [Part] {
  if @corner is none { @bent_parts() } else { @bent_parts() + [Part.corner] }
}

// Only the last stretch may do without a corner piece, and then no room is left for one.
spec fn Stretch.has_its_corner(self, index: Int, count: Int) -> Bool {
  leaves_room = @tail is :half_corner(_) or (index == 0 and @head is :half_corner(_))
  @corner is not none or (index == count - 1 and not leaves_room)
}

// Refuses a count unless the band can have that many repeats along the line.
pub fn checked_count(line: Guide, band: Band, wanted: Int) -> Count fails BadCount {
  claim succeeds == (1 <= wanted <= 1000 and share.can_hold(rooms(line, band), wanted))
  claim if succeeds { result == wanted }

  count = Count.of(wanted) else fail BadCount.out_of_range
  _ = share.among(rooms(line, band), count)
  count
}

pub fn rooms(line: Guide, band: Band) -> List<Room> {
  cut_at_corners(line, band).map(stretch => stretch.room())
}

// Cuts the line that's kept at its corners, and shares out any count.
pub fn measure(drawn: Guide, band: Band, count: Count?) -> List<Stretch> {
  claim result.size > 0
  claim every at, stretch in result { stretch.has_its_corner(at, result.size) }

  // With no count, each stretch is left to take the nearest number.
  claim if count is none {
    every stretch in result { stretch.share is none }
  }

  claim if count is some(wanted) { result.sum(stretch => stretch.repeats()) == wanted }

  var stretches = cut_at_corners(drawn, band)
  total = count else return stretches
  shares = share.among(stretches.map(stretch => stretch.room()), total) catch _ {
    panic("the count has been checked")
  }

  for at, edit stretch in stretches { stretch.share = shares[at] }
  stretches
}

fn cut_at_corners(drawn: Guide, band: Band) -> List<Stretch> {
  claim every stretch in result { stretch.share is none }
  claim result.size > 0
  claim every at, stretch in result { stretch.has_its_corner(at, result.size) }

  track = kept.part_of(drawn, band.width)
  reach = Reach.new(band.width, () => track.has_mouse_steps())
  at_corners = corners.find(track, band.corner_angle, reach.pixels)
  is_loop = track.is_closed and at_corners.is_empty()
  spines =
    track.stretches(at_corners).map(stretch => Spine.new(stretch, is_loop, band.width, reach))

  // Each joint comes after the spine that has the same index.
  joints = List.filled_by(at_corners.size, at => {
    Joint.between(spines[at], spines[(at + 1) % spines.size], band.width)
  })

  spec count = spines.size
  var stretches = List<Stretch>()
  for at, spine in take spines {
    invariant stretches.size == at and every done in stretches { done.share is none }
    invariant every index, done in stretches { done.has_its_corner(index, count) }

    before = joints.get(if track.is_closed and at == 0 { joints.size - 1 } else { at - 1 })
    corner = joints.get(at)
    (head, tail) = (cap_at(before, is_loop, band), cap_at(corner, is_loop, band))
    ticks = max(1, fit.to_ticks(spine.length()))
    natural = fit.Lengths {
      head: head.ticks(),
      repeat: fit.to_ticks(band.repeat_length),
      tail: tail.ticks(),
    }

    stretches.push(Stretch { spine, ticks, natural, head, tail, corner })
  }

  stretches
}

// What a stretch begins or ends with, and how much of its length that takes.
type Cap = nothing | end(F64) | half_corner(F64)

fn cap_at(joint: Joint?, is_loop: Bool, band: Band) -> Cap {
  if joint is some(found) { return :half_corner(found.setback()) }
  if not is_loop and band.end_length is some(length) { :end(length) } else { :nothing }
}

spec fn Cap.parts(self) -> [Part] {
  if self is :end(_) { [Part.end] } else { [] }
}

fn Cap.ticks(self) -> Size {
  match self {
    :nothing => 0
    :end(length) | :half_corner(length) => fit.to_ticks(length)
  }
}

// A strip that's being built. Neighboring pieces share a rib, so there's no crack between them.
// There's an item of `in_motif` for each link, and each piece has a range of the links.
pub type Plan {
  band: Band,
  pub readonly ribs: List<Rib> = [],
  links: List<Link> = [],
  in_motif: List<[Point; 4]> = [],
  pieces: List<PlannedPiece> = [],
}

data PlannedPiece { part: Part, first_link: Int, end_link: Int }

spec fn Plan.parts(self) -> [Part] { @pieces.map(piece => piece.part) }

spec fn Plan.is_whole(self) -> Bool {
  @in_motif.size == @links.size and every piece in @pieces {
    0 <= piece.first_link <= piece.end_link <= @in_motif.size
      and (piece.part is :corner
        or show_whole_motif(piece.part, @in_motif[piece.first_link..piece.end_link]))
  }
}

spec fn PlannedPiece.is_loose(self) -> Bool { @part is :corner and @end_link == @first_link + 1 }

// The pieces share out the links in order, and each link starts at the rib where the last one
// ended.
spec fn Plan.is_chain(self) -> Bool {
  every piece in @pieces {
    0 <= piece.first_link < piece.end_link <= @links.size
      and every at in piece.first_link + 1..piece.end_link { @links[at - 1].to == @links[at].from }
  }
    and every at in 1..@pieces.size {
      @pieces[at - 1].end_link == @pieces[at].first_link
        and (@pieces[at - 1].is_loose()
          or @pieces[at].is_loose()
          or @links[@pieces[at].first_link - 1].to == @links[@pieces[at].first_link].from)
    }
    and (@pieces.is_empty() or @pieces[0].is_loose() or @links[@pieces[0].first_link].from == 0)
    and (@pieces.is_empty() or @pieces[@pieces.size - 1].end_link == @links.size)
}

// Whether the next piece may start at a rib.
spec fn Plan.ends_at(self, rib: Int) -> Bool {
  piece = @pieces.last() else return rib == 0
  piece.is_loose() or (@links.last() is some(link) and link.to == rib)
}

fn Plan.add_stretch(edit self, stretch: Stretch) {
  proved require @is_chain() and @is_whole() and @ends_at(@ribs.size)

  claim @is_chain() and @is_whole() and @ends_at(@ribs.size - 1)
  claim @parts() == (old self).parts() + stretch.bent_parts()
  claim @pieces.size > 0 or stretch.head is :half_corner(_) or stretch.tail is :half_corner(_)

  Stretch { spine, ticks, head, tail, .. } = stretch
  cuts = stretch.cuts().map(cut => F64(cut) / F64(ticks) * spine.length())

  @ribs.push(@rib_at(spine, if head is :half_corner(_) { cuts[0] } else { 0.0 }))
  if head is :end(_) { @add_bent(:end, spine, 0.0, cuts[0], is_mirrored: true) }
  for at in 1..cuts.size {
    invariant @parts()
      == (old self).parts() + head.parts() + range_list(0, at - 1).map(_ => Part.border)

    @add_bent(:border, spine, cuts[at - 1], cuts[at])
  }

  if tail is :end(_) { @add_bent(:end, spine, cuts[cuts.size - 1], spine.length()) }
}

fn Plan.rib_at(self, spine: Spine, distance: F64) -> Rib {
  across = spine.heading(distance).perpendicular()
  Rib { center: spine.point(distance), across, half_width: @band.width / 2.0 }
}

// Bends a motif along the spine, from the last rib, which is at `start`.
fn Plan.add_bent(
  edit self,
  part: Part,
  spine: Spine,
  start: F64,
  stop: F64,
  is_mirrored: Bool = false,
) {
  proved require part is :end or not is_mirrored
  proved require @is_chain() and @is_whole() and @ends_at(@ribs.size - 1)

  claim @is_chain() and @is_whole() and @ends_at(@ribs.size - 1)
  claim @parts() == (old self).parts() + [part]

  // Quadrilaterals this short make a curve look round, even a small one in a wide band.
  longest = min(max(@band.width / 8.0, 1.0), max(spine.length() / 32.0, 0.25))
  count = ((stop - start) / longest).ceil().to_int_clamped(1)
  first_link = @links.size
  for k in 0..count {
    invariant @pieces == old @pieces and @ribs.size == (old @ribs).size + k
    invariant @links.size == first_link + k and @links[..first_link] == old @links
    invariant @in_motif.size == first_link + k and identical(@in_motif[..first_link], old @in_motif)
    invariant every done in 0..k {
      (left, right) = (F64(done) / F64(count), F64(done + 1) / F64(count))
      identical(
        @in_motif[first_link + done],
        if is_mirrored { slice(1.0 - left, 1.0 - right) } else { slice(left, right) },
      )
    }

    invariant every at in first_link..@links.size {
      @links[at].to == (old @ribs).size + at - first_link and @links[at].from == @links[at].to - 1
    }

    (from, to) = (F64(k) / F64(count), F64(k + 1) / F64(count))
    shown = if is_mirrored { slice(1.0 - from, 1.0 - to) } else { slice(from, to) }
    @link_to(@rib_at(spine, start + (stop - start) * to), shown)
  }

  @pieces.push(PlannedPiece { part, first_link, end_link: @links.size })
}

// The part of a motif that's between two upright lines.
fn slice(from: F64, to: F64) -> [Point; 4] {
  [vec2(from, 0.0), vec2(to, 0.0), vec2(to, 1.0), vec2(from, 1.0)]
}

fn Plan.link_to(edit self, rib: Rib, shown: [Point; 4]) {
  @links.push(Link { from: @ribs.size - 1, to: @ribs.size })
  @ribs.push(rib)
  @in_motif.push(shown)
}

// Adds the piece between the last rib and the next stretch's first. That rib will be added next,
// unless this corner closes the band.
fn Plan.add_corner(edit self, joint: Joint, is_closing: Bool) {
  proved require @is_chain() and @is_whole() and @ends_at(@ribs.size - 1)

  claim @is_chain() and @is_whole() and @ends_at(if is_closing { 0 } else { @ribs.size })
  claim @parts() == (old self).parts() + [Part.corner]

  first_link = @links.size
  if joint.is_hairpin() {
    (left_edge, right_edge) = joint.diamond()
    @ribs.push(left_edge)
    @link_to(right_edge, slice(0.0, 1.0))
  } else {
    miter = @ribs.size
    (before, after) = joint.halves()
    @ribs.push(joint.miter())
    @links.push(Link { from: miter - 1, to: miter, is_at_miter: true })
    @links.push(Link { from: miter, to: if is_closing { 0 } else { miter + 1 }, is_at_miter: true })
    @in_motif.extend([before, after])
  }

  @pieces.push(PlannedPiece { part: :corner, first_link, end_link: @links.size })
}

// The last rib of a loop is a copy of its first, and this makes them one.
fn Plan.close_loop(edit self) {
  proved require @is_chain() and @is_whole()

  claim @is_chain() and @is_whole() and @ends_at(0) and @pieces == old @pieces

  _ = @ribs.pop()
  @links[@links.size - 1].to = 0
}

fn Plan.finish(self) -> List<Piece> {
  proved require @is_chain() and @is_whole() and @pieces.size > 0
  proved require every link in @links { link.is_unfolded(@ribs) }

  claim is_seamless(result, @ends_at(0))
  claim are_whole(result)
  claim are_unfolded(result, @ribs)
  claim result.map(piece => piece.part) == @parts()

  @pieces.map(piece => {
    quads = List.filled_by(piece.end_link - piece.first_link, k => @quad(piece.first_link + k))
    Piece { part: piece.part, quads }
  })
}

fn Plan.quad(self, link: Int) -> Quad {
  claim if @links[link].is_unfolded(@ribs) { result.is_unfolded(@ribs) }

  (from, to) = (@ribs[@links[link].from], @ribs[@links[link].to])
  Quad { places: [from.left(), to.left(), to.right(), from.right()], in_motif: @in_motif[link] }
}
