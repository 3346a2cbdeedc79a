import random
import ./helpers { sketch }

fn gaps(rows: [Str], least_gap: F64) -> List<F64> {
  (paste, skin) = sketch(rows)
  find(paste.pixels, skin, least_gap).map(pinch => pinch.gap)
}

test "a gap that's just as wide as the cone needs is enough" {
  expect gaps(["#...#", "#...#"], 3.0) == []
  expect gaps(["#...#", "#...#"], 3.01) == [3.0, 3.0]
  expect gaps(["#.#"], 0.0) == [] and gaps(["#.#"], 1e300) == [1.0]
}

test "a soft edge is placed within its pixel" {
  paste: List<u8> = [255, 85, 0, 0, 255, 255]
  expect find(paste, Bitmap.filled_by(6, 1, (_, _) => 255), 9.0).map(pinch => pinch.gap) == [2.75]
}

test "lines that cross squarely aren't pinched" {
  expect gaps(["..#..", "..#..", "#####", "..#..", "..#.."], 9.0) == []
  expect gaps(["##...##", "###.###", ".#####.", "..###..", ".#####.", "###.###", "##...##"], 2.0)
    == []
}

test "a slanted hairline is a pinch, but the crotch of two thin lines isn't" {
  expect gaps(["#.###", "##.##", "###.#"], 9.0) == [1.0]
  expect gaps(["##...##", ".##.##.", "..##...", "..###.."], 1.2) == []
}

test "the gap between two fingers isn't a pinch" { expect gaps(["#. .#", "#...#"], 4.0) == [3.0] }

// The plain way tries every pair of pixels against every third.
fn plain_pairs(marked: [Pixel], least_gap: F64) -> List<Pair> {
  var found = List<Pair>()
  for index, a in marked {
    for b in marked[index + 1..] {
      distance = F64(a.x - b.x).hypot(F64(a.y - b.y))
      overhang = F64(max((a.x - b.x).abs(), (a.y - b.y).abs())) / distance
      if distance < 1.5 or distance - overhang >= least_gap { continue }
      inside = marked.count(c => (c.x - a.x) * (c.x - b.x) + (c.y - a.y) * (c.y - b.y) <= 0)
      if inside == 2 or (distance == 2.0 and are_across_hairline(marked, a, b)) {
        found.push(Pair { from: a, to: b })
      }
    }
  }

  found
}

// Their own row or column reads ##.## there. Those on each side of it have a bare pixel by the gap,
// and between them they have paste by each of the pair.
fn are_across_hairline(marked: [Pixel], a: Pixel, b: Pixel) -> Bool {
  turned = if a.y == b.y {
    marked.map(c => (c.x - a.x, c.y - a.y))
  } else {
    marked.map(c => (c.y - a.y, c.x - a.x))
  }

  turned.count(((x, y)) => y == 0 and x is -1 | 3) == 2
    and not turned.has((1, 0))
    and [-1, 1].all(row => turned.count(((x, y)) => y == row and x is 0..=2) < 3)
    and [0, 2].all(x => turned.has((x, -1)) or turned.has((x, 1)))
}

test "the scan finds just the pairs that trying them all does" (seed: u32) {
  var rng = random.new(seed), marked = List<Pixel>()
  (width, height) = (rng.between(1, 16), rng.between(1, 16))
  (density, least_gap) = (rng.float().powi(3), 20.0 * rng.float().powi(2))
  paste = Bitmap.filled_by(width, height, (x, y) => {
    if not rng.chance(density) { return 127 }
    marked.push(Pixel { x, y })
    128
  })

  skin = Bitmap.filled_by(width, height, (_, _) => 255)
  pairs = find(paste.pixels, skin, least_gap).map(pinch => pinch.pair)
  expect pairs.sorted_by(pair => (pair.from.y, pair.from.x, pair.to.y, pair.to.x))
    == plain_pairs(marked, least_gap)
}
