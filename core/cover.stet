// Works out how much a band hides of each pixel behind it.
import parallel
import ./bitmap { Bitmap, Side }
import ./guide { Guide }
import ./layer { Layer }
import ./ornament { Motifs }
import ./patch { Area, Patch, most_texels_per_pixel }
import ./shape
import ./strip { Part, Piece }
import ./texture { Sizes }
import ./tiles { Tile }

// All that's needed to work out a band's cover, at any time.
pub data Stroke { line: Guide, motifs: Frozen<Motifs>, layer: Layer }

pub fn render(stroke: Stroke, width: Side, height: Side) -> List<Tile> {
  pieces = strip.lay_out(stroke.line, stroke.motifs.band)
  shapes = parallel.map(Part.all, part => {
    is_used = pieces.any(piece => piece.part == part)
    if is_used { shape_sizes(stroke, part) } else { Sizes { rows: [] } }
  })

  bounds = Area { left: 0, top: 0, right: width, bottom: height }
  tiles.render(patches(pieces, shapes, bounds), width)
}

fn shape_sizes(stroke: Stroke, part: Part) -> Sizes {
  (motif, band_width) = (stroke.motifs.of(part), stroke.motifs.band.width)
  texels_per_pixel = (F64(motif.height) / band_width).to_int_clamped(1)

  // A large scan's finest sizes would never be used, even where it's stretched to twice its length.
  most_rows = (2.0 * most_texels_per_pixel * band_width).to_int_clamped(1)
  texture.at_every_size(texture.reduced(shape.of(motif, part, fade: texels_per_pixel), most_rows))
}

// `shapes` has an item for each Part.
fn patches(pieces: [Piece], shapes: [Sizes], bounds: Area) -> List<Patch> {
  from shapes

  var found = List<Patch>()
  for piece in pieces {
    for quad in piece.quads {
      if Patch.new(quad, shapes[Int(piece.part)], bounds) is some(patch) { found.push(patch) }
    }
  }

  found
}
