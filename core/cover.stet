// Works out how much a band hides of each pixel behind it.
import arrays
import parallel
import vectors { vec2 }
import ./bitmap { Bitmap, Side }
import ./clearance
import ./guide { Guide }
import ./layer { Layer }
import ./ornament { Motifs }
import ./patch { Area, Patch, most_texels_per_pixel }
import ./shape
import ./strip { Part, Piece, Quad }
import ./texture { Shrinking, Sizes }
import ./tiles { Tile }

// All that's needed to work out a band's cover, at any time.
pub data Stroke { line: Guide, motifs: Frozen<Motifs>, layer: Layer }

// With no clearance, a shape has to be just as soft as its paste, for what's behind to join it. A
// clearance is measured from a hard edge, and from even the finest line.
fn Stroke.has_clearance(self) -> Bool { @layer.clearance > 0.0 }

// A place may have two tiles, and then the darker counts.
pub fn render(stroke: Stroke, width: Side, height: Side) -> List<Tile> {
  pieces = strip.lay_out(stroke.line, stroke.motifs.band)
  shapes = parallel.map(Part.all, part => {
    is_used = pieces.any(piece => piece.part == part)
    if is_used { shape_sizes(stroke, part) } else { Sizes { rows: [] } }
  })

  // A shape that's off the picture may have its clearance on it.
  margin = clearance.margin(stroke.layer.clearance)
  bounds = Area { left: 0, top: 0, right: width + 2 * margin, bottom: height + 2 * margin }
  own = tiles.render(
    patches(pieces, shapes, F64(margin), bounds),
    bounds.right,
    stroke.has_clearance(),
  )
  if stroke.has_clearance() {
    clearance.grow(own, stroke.layer.clearance, width, height)
  } else {
    own
  }
}

fn shape_sizes(stroke: Stroke, part: Part) -> Sizes {
  (motif, band_width) = (stroke.motifs.of(part), stroke.motifs.band.width)
  texels_per_pixel = (F64(motif.height) / band_width).to_int_clamped(1)

  // A large scan's finest sizes would never be used, even where it's stretched to twice its length.
  most_rows = (2.0 * most_texels_per_pixel * band_width).to_int_clamped(1)
  how: Shrinking = if stroke.has_clearance() { :darkest } else { :mean }
  full_size = shape.of(motif, part, fade: texels_per_pixel)
  texture.at_every_size(texture.reduced(full_size, most_rows, how), how)
}

// `shapes` has an item for each Part. The pieces are moved right and down by `margin`.
fn patches(pieces: [Piece], shapes: [Sizes], margin: F64, bounds: Area) -> List<Patch> {
  from shapes

  var found = List<Patch>()
  for piece in pieces {
    for quad in piece.quads {
      moved = Quad {
        ..quad,
        places: arrays.map(quad.places, place => place + vec2(margin, margin)),
      }

      if Patch.new(moved, shapes[Int(piece.part)], bounds) is some(patch) { found.push(patch) }
    }
  }

  found
}
