// What a motif hides: its paste, and the bare skin that its paste shuts in.
import ./bitmap { Bitmap }
import ./pixels { Pixel, is_covered }
import ./strip { Part }

// Returns a picture of the shape, which is 255 within it and 0 outside.
//
// Where the paste fades out into open skin, the shape fades with it, for up to `fade` pixels inward
// and one outward. Otherwise a line from behind would stop short of the solid paste. If the motif
// is stretched or squeezed, `fade_along` is how far that goes to the left and right.
pub fn of(motif: Bitmap, part: Part, fade: Int, fade_along: Int? = none) -> Bitmap {
  var shape = Shape { motif, part, tones: List.filled(motif.pixels.size, u8(255)) }
  var edge = shape.clear_open_skin()
  for pixel in edge { shape.keep_tone(pixel) }
  along = fade_along else fade
  for depth in 0..max(along, fade) {
    edge = shape.fade_inward(edge, [depth < along, depth < along, depth < fade, depth < fade])
  }

  bitmap.of_size(motif.width, motif.height, take shape.tones)
}

type Shape { motif: read Bitmap, part: Part, tones: List<u8> }

// Clears the bare skin that a path leads to from the band's outline, and returns the pixels of it
// that are next to paste.
fn Shape.clear_open_skin(edit self) -> List<Pixel> {
  var waiting = Deque<Pixel>(), shore = List<Pixel>()
  for pixel in @outline() { @clear_if_bare(pixel, edit waiting) }
  while waiting.pop_front() is some(pixel) {
    decreases waiting.size + @tones.count_of(255)

    neighbors = @neighbors(pixel)
    for next in neighbors { @clear_if_bare(next, edit waiting) }
    if neighbors.any(next => is_covered(@paste(next))) { shore.push(pixel) }
  }

  shore
}

inline fn Shape.clear_if_bare(edit self, pixel: Pixel, edit waiting: Deque<Pixel>) {
  if @tones[@index(pixel)] == 255 and not is_covered(@paste(pixel)) {
    @tones[@index(pixel)] = 0
    waiting.push_back(pixel)
  }
}

// The motif's pixels that are on the band's outline. Its other edges join other pieces.
fn Shape.outline(self) -> List<Pixel> {
  (right, bottom) = (@motif.width - 1, @motif.height - 1)
  top_edge = List.filled_by(@motif.width, x => Pixel { x, y: 0 })
  bottom_edge = List.filled_by(@motif.width, x => Pixel { x, y: bottom })
  right_edge = List.filled_by(@motif.height, y => Pixel { x: right, y })
  match @part {
    :border => top_edge + bottom_edge
    :end => top_edge + bottom_edge + right_edge
    :corner => top_edge + right_edge + bottom_edge[..1]
  }
}

// Takes the fade one pixel further, into paste that's darker than the last and goes on darkening
// the same way. So an even tone doesn't fade, however pale it is. `may_go` has an item for
// each neighbor.
fn Shape.fade_inward(edit self, edge: [Pixel], may_go: [Bool; 4]) -> List<Pixel> {
  var reached = List<Pixel>()
  for pixel in edge {
    for way, next in @neighbors(pixel) {
      tone = @paste(next)
      if not may_go[way] or @tones[@index(next)] < 255 or tone <= @paste(pixel) { continue }
      if @paste(@neighbors(next)[way]) > tone {
        @keep_tone(next)
        reached.push(next)
      }
    }
  }

  reached
}

fn Shape.keep_tone(edit self, pixel: Pixel) { @tones[@index(pixel)] = @paste(pixel) }

// A border's repeats are side by side. At any other edge, a pixel is its own neighbor.
inline fn Shape.neighbors(self, pixel: Pixel) -> [Pixel; 4] {
  Pixel { x, y } = pixel
  (right, bottom) = (@motif.width - 1, @motif.height - 1)
  (past_left, past_right) = if @part is :border { (right, 0) } else { (0, right) }
  [
    Pixel { x: if x > 0 { x - 1 } else { past_left }, y },
    Pixel { x: if x < right { x + 1 } else { past_right }, y },
    Pixel { x, y: max(y - 1, 0) },
    Pixel { x, y: min(y + 1, bottom) },
  ]
}

inline fn Shape.index(self, pixel: Pixel) -> Int { pixel.y * @motif.width + pixel.x }
inline fn Shape.paste(self, pixel: Pixel) -> u8 { @motif.pixels[@index(pixel)] }
