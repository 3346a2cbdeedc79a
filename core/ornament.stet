// The artist's motifs, and how she wants them laid along a line.
import ./bitmap { Bitmap }
import ./guide { Guide }
import ./patch { Area, Patch }
import ./problem { Problem, max_distance }
import ./share { BadCount, Count }
import ./strip { Band, Part, Piece, Plan }
import ./texture { Sizes }

pub type Ornament { internal motifs: Frozen<Motifs>, border: Sizes, corner: Sizes, end: Sizes? }

// The motifs as they were given. They take a sixteenth of the memory that their Sizes do, so a
// design can keep them for each band.
pub data Motifs { band: Band, border: Bitmap, corner: Bitmap, end: Bitmap? }

pub fn Motifs.of(self, part: Part) -> read Bitmap {
  match part {
    :border => @border
    :corner => @corner
    :end => @end else panic("there's no end piece without an end motif")
  }
}

// In each motif, 255 is paste and 0 is bare skin, and the height is scaled to the band's `width`.
// - `border` is one repeat of a band that runs from left to right.
// - `corner` is a square that the band enters on the left and leaves at the bottom. It goes
//   wherever a line turns by more than `corner_degrees`, from 0 for every bend to 180 for none.
// - `end` joins the band on its left, and has its tip on the right. Without one, the repeats run to
//   the ends of a line.
pub fn Ornament.new(
  border: Bitmap,
  corner: Bitmap,
  width: F64,
  end: Bitmap? = none,
  corner_degrees: F64 = 50.0,
) -> Ornament fails Problem {
  if not 1.0 <= width <= max_distance { fail Problem.bad_width }
  if not 0.0 <= corner_degrees <= 180.0 { fail Problem.bad_angle }

  band = Band {
    width,
    repeat_length: natural_length(border, width),
    end_length: end.map(motif => natural_length(motif, width)),
    corner_angle: corner_degrees.to_radians(),
  }

  Ornament {
    motifs: Frozen.of(Motifs { band, border, corner, end }),
    border: texture.at_every_size(border),
    corner: texture.at_every_size(corner),
    end: end.map(motif => texture.at_every_size(motif)),
  }
}

// A motif that would be shorter than a pixel, such as a plain line's cross section, is stretched to
// one.
fn natural_length(motif: Bitmap, band_width: F64) -> F64 {
  max(band_width * F64(motif.width) / F64(motif.height), 1.0)
}

// Returns the motifs that `Design.draw` would paint, in order along the line, to count them or to
// paint them some other way.
pub fn Ornament.lay_out(self, line: Guide) -> List<Piece> {
  claim strip.is_seamless(result, line.is_closed)
  claim strip.are_whole(result)
  claim if Plan.along(line, @motifs.band, none) returns plan {
    strip.are_unfolded(result, plan.ribs)
  }

  // Each stretch has its ends, its number of repeats and its corner piece, and there's nothing
  // else.
  claim if strip.measure(line, @motifs.band, none) returns stretches {
    result.map(piece => piece.part) == stretches.flat_map(stretch => stretch.parts())
  }

  strip.lay_out(line, @motifs.band)
}

// The same for `Design.draw_counted`.
pub fn Ornament.lay_out_counted(self, line: Guide, count: Int) -> List<Piece> fails BadCount {
  claim succeeds == (1 <= count <= 1000 and share.can_hold(strip.rooms(line, @motifs.band), count))
  claim if succeeds { identical(result, strip.lay_out(line, @motifs.band, count)) }
  claim if succeeds { result.count(piece => piece.part is :border) == count }
  claim if succeeds {
    strip.is_seamless(result, line.is_closed) and strip.are_whole(result)
  }

  claim if succeeds and Plan.along(line, @motifs.band, count) returns plan {
    strip.are_unfolded(result, plan.ribs)
  }

  claim if succeeds and strip.measure(line, @motifs.band, count) returns stretches {
    result.map(piece => piece.part) == stretches.flat_map(stretch => stretch.parts())
  }

  strip.lay_out(line, @motifs.band, strip.checked_count(line, @motifs.band, count))
}

// Lays the ornament out, and puts its motifs on the quadrilaterals.
internal fn Ornament.patches(self, line: Guide, count: Count?, bounds: Area) -> List<Patch> {
  var patches = List<Patch>()
  for piece in strip.lay_out(line, @motifs.band, count) {
    for quad in piece.quads {
      if Patch.new(quad, @sizes(piece.part), bounds) is some(patch) { patches.push(patch) }
    }
  }

  patches
}

fn Ornament.sizes(self, part: Part) -> read Sizes {
  match part {
    :border => @border
    :corner => @corner
    :end => @end else panic("there's no end piece without an end motif")
  }
}
