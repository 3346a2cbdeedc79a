// Paints one textured quadrilateral into the samples of a tile.
import vectors { Vec2, vec2 }
import cpu/simd
import ./points { Point }
import ./problem { max_side }
import ./strip { Quad }
import ./texture { Sizes, Texture }

pub const tile_side = 32

// A pixel is looked at in sixteen places, which are worked on side by side as one vector.
pub type Samples = [u8; 16]

// No two of the places share a row or a column, so flat and upright edges get every shade too.
pub const sample_x: [F32; 16] = [
  0.5, 1.5, 2.5, 3.5, 4.5, 5.5, 6.5, 7.5, 8.5, 9.5, 10.5, 11.5, 12.5, 13.5, 14.5, 15.5,
]

pub const sample_y: [F32; 16] = [
  2.5, 7.5, 12.5, 1.5, 6.5, 11.5, 0.5, 5.5, 10.5, 15.5, 4.5, 9.5, 14.5, 3.5, 8.5, 13.5,
]

// A sample this close to an edge, in pixels, belongs to the quadrilaterals on both sides. Painting
// it twice does no harm, and rounding then can't leave it to neither.
const edge_slack: F32 = 1e-5

// A length or an area that's smaller than this is only rounding.
const negligible = 1e-6

// With more texels than this to a pixel, the samples would step over some.
pub const most_texels_per_pixel = 4.0

// The pixels from `left` and `top` up to, but not including, `right` and `bottom`.
pub data Area { left: Int, top: Int, right: Int, bottom: Int }

// The least part of the area that has all that's between some points.
pub fn Area.around(self, places: [Point]) -> Area {
  var low = places[0], high = places[0]
  for place in places { (low, high) = (low.min(place), high.max(place)) }
  Area {
    left: low.x.floor().to_int_clamped(@left, @right),
    top: low.y.floor().to_int_clamped(@top, @bottom),
    right: high.x.ceil().to_int_clamped(@left, @right),
    bottom: high.y.ceil().to_int_clamped(@top, @bottom),
  }
}

// A point is on the inner side of an edge by `normal.dot(point) + offset` pixels.
data Edge { normal: Point, offset: F64 }

// Takes (s, t) in the unit square to `start + s * along + t * across + s * t * twist`. Unlike a
// pair of triangles, that puts no kink in a motif's lines where one side is shorter than the other.
data Bilinear { start: Vec2<F32>, along: Vec2<F32>, across: Vec2<F32>, twist: Vec2<F32> }

fn Bilinear.through(corners: [Point; 4]) -> Bilinear {
  [a, b, c, d] = corners
  Bilinear {
    start: a.to_f32(),
    along: (b - a).to_f32(),
    across: (d - a).to_f32(),
    twist: (a - b + c - d).to_f32(),
  }
}

// `shape` is measured from `origin`, so that F32s are precise enough anywhere in a large picture.
pub type Patch {
  pub readonly area: Area,
  edges: [Edge; 4],
  origin: Point,
  shape: Bilinear,
  texels: Bilinear,
  texture: read Texture,
}

// Returns none if the quadrilateral, which has to be convex, covers nothing within `bounds`.
pub fn Patch.new(quad: Quad, sizes: Sizes, bounds: Area) -> Patch? {
  from sizes

  [a, b, c, d] = quad.places
  area = bounds.around(quad.places)
  if area.left == area.right or area.top == area.bottom or (c - a).cross(d - b) < negligible {
    return none
  }

  texture = best_size(quad, sizes)
  Patch {
    area,
    edges: [edge(a, b), edge(b, c), edge(c, d), edge(d, a)],
    origin: a,
    shape: Bilinear.through([Point.zero(), b - a, c - a, d - a]),
    texels: Bilinear.through(in_texels(quad, texture)),
    texture,
  }
}

// An edge that has shrunk to a point has no direction, and keeps nothing out.
fn edge(from: Point, to: Point) -> Edge {
  length = (to - from).length()
  normal = if length < negligible { Point.zero() } else { (to - from).perpendicular() / length }
  Edge { normal, offset: -normal.dot(from) }
}

// The center of the top left texel is at (0, 0).
fn in_texels(quad: Quad, texture: Texture) -> [Point; 4] {
  [a, b, c, d] = quad.in_motif
  size = vec2(F64(texture.width), F64(texture.height))
  [a * size - 0.5, b * size - 0.5, c * size - 0.5, d * size - 0.5]
}

// The largest width and the largest height that aren't too fine for the quadrilateral.
fn best_size(quad: Quad, sizes: Sizes) -> read Texture {
  from sizes

  (along, across) = midlines(quad.places)
  (shown_along, shown_across) = midlines(quad.in_motif)

  // How much of the motif's width, and of its height, one pixel shows.
  shown = (shown_along / along.length()).abs().max((shown_across / across.length()).abs())
  sizes.within(most_texels_per_pixel / shown.x, most_texels_per_pixel / shown.y)
}

// The lines through a quadrilateral's middle, along it and across it.
pub fn midlines(corners: [Point; 4]) -> (Point, Point) {
  [a, b, c, d] = corners
  ((b + c - a - d) / 2.0, (c + d - a - b) / 2.0)
}

// Darkens each sample that the patch covers to the motif's tone there, unless it's darker already.
// `tile` has the rows of the square whose top left pixel is at `left` and `top`.
pub simd fn Patch.paint(self, edit tile: [Samples], left: Int, top: Int) {
  require tile.size == tile_side * tile_side

  simd.enable_gathers()
  var places = [TexelPlaces { x: [0; 16], y: [0; 16] }; tile_side]
  for y in max(@area.top, top)..min(@area.bottom, top + tile_side) {
    (first, end) = @columns(y, max(@area.left, left), min(@area.right, left + tile_side))

    // One pixel's steps each wait for the last. In two short loops, several pixels overlap.
    for x in first..end { @locate(edit places[x - left], vec2(F64(x), F64(y))) }
    for x in first..end {
      @shade(edit tile[(y - top) * tile_side + x - left], places[x - left], vec2(F64(x), F64(y)))
    }
  }
}

// Narrows a run of one row to the pixels that aren't wholly outside any edge.
inline fn Patch.columns(self, y: Int, first: Int, end: Int) -> (Int, Int) {
  var low = F64(first), high = F64(end)
  for side in @edges {
    // How far inside the edge the best corner of the row's pixel 0 is.
    depth = side.offset + side.normal.y * F64(y) + max(side.normal.x, 0.0) + max(side.normal.y, 0.0)
    if side.normal.x > negligible { low = max(low, -depth / side.normal.x) }
    if side.normal.x < -negligible { high = min(high, 1.0 - depth / side.normal.x) }
  }

  (low.ceil().to_int_clamped(first, max(first, end)), high.to_int_clamped(first, max(first, end)))
}

// Where each sample of a pixel is in the texture, in 256ths of a texel.
data TexelPlaces { x: [u32; 16], y: [u32; 16] }

inline fn Patch.locate(self, edit places: TexelPlaces, corner: Point) {
  offset = (corner - @origin).to_f32()
  last = vec2(F32(@texture.width - 1), F32(@texture.height - 1))
  var xs = [u32(0); 16], ys = [u32(0); 16]
  for k in 0..16 {
    texel = @texels.at(@shape.undo(offset + sample_at(k)))
    (xs[k], ys[k]) = (to_fixed_point(texel.x, last.x), to_fixed_point(texel.y, last.y))
  }

  places = TexelPlaces { x: xs, y: ys }
}

// Each loop here becomes a few vector instructions, which they wouldn't if they were merged.
inline fn Patch.shade(self, edit samples: Samples, places: TexelPlaces, corner: Point) {
  var inside = [u32(255); 16]
  for side in @edges {
    normal = side.normal.to_f32()
    depth = F32(side.normal.dot(corner) + side.offset) + edge_slack
    for k in 0..16 {
      inside[k] = if depth + normal.dot(sample_at(k)) >= 0.0 { inside[k] } else { 0 }
    }
  }

  // The index can't wrap, since a texture has at most 2^30 cells.
  var indexes = [u32(0); 16], cells = [u32(0); 16], tones = [u32(0); 16]
  for k in 0..16 {
    indexes[k] = (places.y[k] >> 8) *% u32(@texture.width) +% (places.x[k] >> 8)
  }

  for k in 0..16 { cells[k] = @texture.cells[indexes[k]] }
  for k in 0..16 {
    tones[k] = blend(cells[k], places.x[k] & 255, places.y[k] & 255) & inside[k]
  }

  for k in 0..16 { samples[k] = max(samples[k], u8(tones[k])) }
}

inline fn sample_at(k: Int) -> Vec2<F32> { vec2(sample_x[k], sample_y[k]) * 0.0625 }

inline fn Bilinear.at(self, unit: Vec2<F32>) -> Vec2<F32> {
  @start + @along * unit.x + (@across + @twist * unit.x) * unit.y
}

// Returns the (s, t) that goes to a point, given as its offset from `start`. The line across at s
// has to pass through the point, which is a quadratic in s. Each form of its root is used where it
// doesn't subtract two numbers that are nearly equal.
inline fn Bilinear.undo(self, offset: Vec2<F32>) -> Vec2<F32> {
  a = @twist.cross(@along)
  b = offset.cross(@twist) - @along.cross(@across)
  c = offset.cross(@across)
  root = (b * b - 4.0 * a * c).abs().sqrt()
  s = (if b > 0.0 { b + root } else { 2.0 * c }) / (if b > 0.0 { -2.0 * a } else { root - b })
  line = @across + @twist * s
  vec2(s, (offset - @along * s).dot(line) / line.length_squared())
}

// The edge texels go on past their centers. A
// sample that's outside the patch may be anywhere, or NaN, and its tone isn't used.
inline fn to_fixed_point(texel: F32, last: F32) -> u32 {
  within = if texel < last { texel } else { last }
  u32((within * 256.0 + 0.5).to_int_clamped(0, max_side * 256))
}

// Mixes a cell's four texels, for a point that's some 256ths of the way right and down.
inline fn blend(cell: u32, right: u32, down: u32) -> u32 {
  require right < 256, down < 256

  // The upper and lower pairs are mixed at once, in the two halves of one number.
  pairs = (cell & 0x00ff00ff) *% (256 - right) +% ((cell >> 8) & 0x00ff00ff) *% right
  ((pairs & 0xffff) * (256 - down) + (pairs >> 16) * down + 0x8000) >> 16
}
