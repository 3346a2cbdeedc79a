// Works out how much a band hides of each pixel behind it.
import parallel
import vectors { vec2 }
import ./bitmap { Bitmap, Side }
import ./clearance
import ./fill { Fill }
import ./guide { Guide }
import ./kept
import ./layer { Layer }
import ./ornament { Motifs }
import ./patch { Area, Patch, most_texels_per_pixel }
import ./points { Point }
import ./shape
import ./share { Count }
import ./strip { Part, Piece, Quad }
import ./texture { Shrinking, Sizes }
import ./tiles { Tile }

// All that's needed to work out a band's cover, at any time.
pub data Stroke { line: Guide, count: Count?, motifs: Frozen<Motifs>, layer: Layer }

// With no clearance, a shape has to be just as soft as its paste, for what's behind to join it. A
// clearance is measured from a hard edge, and from even the finest line.
fn Stroke.has_clearance(self) -> Bool { @layer.clearance > 0.0 }

// How much the band hides of the pixel whose index is `at`, from 0 to 255.
pub spec fn Stroke.cover_at(self, width: Side, height: Side, at: Size) -> u8 {
  cover = rendered(self, width, height) else return 0
  tiles.tone(cover, tiles.cell_of(at, width))
}

// A claim takes this to be none if `render` would panic.
fn rendered(stroke: Stroke, width: Side, height: Side) -> List<Tile>? {
  render(stroke, width, height)
}

// The most that any of the bands hides of it.
pub spec fn cover_at(strokes: [Stroke], width: Side, height: Side, at: Size) -> u8 {
  last = strokes.last() else return 0
  max(cover_at(strokes[..strokes.size - 1], width, height, at), last.cover_at(width, height, at))
}

// A place may have two tiles, and then the darker counts.
pub fn render(stroke: Stroke, width: Side, height: Side) -> List<Tile> {
  // A shape that's off the picture may have its clearance on it. So it's moved into a larger one.
  margin = clearance.margin(stroke.layer.clearance)
  bounds = Area { left: 0, top: 0, right: width + 2 * margin, bottom: height + 2 * margin }
  shift = vec2(F64(margin), F64(margin))
  var pieces = strip.lay_out(stroke.line, stroke.motifs.band, stroke.count)
  for edit piece in pieces {
    for edit quad in piece.quads {
      for edit place in quad.places { place += shift }
    }
  }

  shapes = parallel.map(Part.all, part => {
    is_used = pieces.any(piece => piece.part == part)
    if is_used { shape_sizes(stroke, part, pieces) } else { none }
  })

  patches = pieces.flat_map(piece => {
    sizes = shapes[Int(piece.part)] else panic("each part that's used has a shape")
    piece.quads.filter_map(quad => Patch.new(quad, sizes, bounds))
  })

  fill = if stroke.line.is_filled { inside(stroke, pieces, shift, bounds) } else { none }
  own = tiles.render(patches, bounds.right, is_hard: stroke.has_clearance(), fill: fill)
  if not stroke.has_clearance() { return own }
  clearance.grow(own, stroke.layer.clearance, width, height)
}

fn shape_sizes(stroke: Stroke, part: Part, pieces: [Piece]) -> Sizes {
  (motif, band_width) = (stroke.motifs.of(part), stroke.motifs.band.width)
  texels_per_pixel = (F64(motif.height) / band_width).to_int_clamped(1)

  // A large scan's finest sizes would never be used, even where it's stretched to twice its length.
  most_rows = (2.0 * most_texels_per_pixel * band_width).to_int_clamped(1)
  how: Shrinking = if stroke.has_clearance() { :darkest } else { :mean }

  // A count may stretch it much further, or squeeze it, and then its length has a scale of its own.
  length = if part is :border { forced_length(stroke, pieces) } else { none }
  fade_along = length.map(pixels => (F64(motif.width) / pixels).to_int_clamped(1, motif.width))
  columns = (2.0 * most_texels_per_pixel * max(band_width, length else 0.0)).to_int_clamped(1)
  full_size = shape.of(motif, part, fade: texels_per_pixel, fade_along: fade_along)
  texture.at_every_size(texture.reduced(full_size, most_rows, columns, how), how)
}

// The longest repeat, if a count has made it more than half as long again as its motif, or less
// than half as long. Repeats come out anywhere between those with no count.
fn forced_length(stroke: Stroke, pieces: [Piece]) -> F64? {
  if stroke.count is none { return none }
  repeats = pieces.filter_map(piece => if piece.part is :border { length_of(piece) } else { none })
  longest = try repeats.max()
  if 0.5 <= longest / stroke.motifs.band.repeat_length <= 1.5 { none } else { longest }
}

fn length_of(piece: Piece) -> F64 {
  piece.quads.sum(quad => patch.midlines(quad.places).0.length())
}

// A band follows its kept line only once that's been smoothed. What's behind would show in the
// slivers between the two, so the band's own middle line is filled as well.
fn inside(stroke: Stroke, shifted: [Piece], shift: Point, bounds: Area) -> Fill {
  outline = kept.part_of(stroke.line, stroke.motifs.band.width).stretches(corners: [])[0]
  Fill.new([outline.map(point => point + shift), shifted.flat_map(middle_line)], bounds)
}

// Where the middle of the band enters each quadrilateral. A diamond is turned to point outward, so
// the band doesn't enter it by an edge, but runs to its center.
fn middle_line(piece: Piece) -> List<Point> {
  opposite = if piece.is_diamond() { 2 } else { 3 }
  piece.quads.map(quad => quad.places[0].mix(quad.places[opposite], 0.5))
}
