import ./helpers { sketch }

fn hole_sizes(rows: [Str], least_gap: F64) -> List<Int> {
  (paste, skin) = sketch(rows)
  small_holes(paste.pixels, skin, least_gap).map(((hole, _)) => hole.pixels.size)
}

test "a hole is small if it has less area than a square of the least gap" {
  net = ["########", "#...#..#", "#...#..#", "########"]
  expect hole_sizes(net, 2.0) == [] and hole_sizes(net, 2.1) == [4]
  expect hole_sizes(net, 2.5) == [6, 4] and hole_sizes(net, 1e300) == [6, 4]
}

test "a speck isn't a hole" {
  expect hole_sizes(["########", "#..#...#", "########"], 9.0) == [3]
}

test "a part of a larger hole isn't taken for a small one" {
  (arms, bowl) = (List.filled(4, "#.###.#"), List.filled(3, "#.....#"))
  cup = ["#######"] + arms + bowl + ["#######"]
  expect hole_sizes(cup, each(1.5, 3.0)) == [] and hole_sizes(cup, 3.5) == [23]
}

test "a hole's gap is the widest circle in it, or the side of a square of its area if that's less" {
  (paste, skin) = sketch(["##########", "#.....#..#", "#.....#..#", "#.....####", "##########"])
  gaps = small_holes(paste.pixels, skin, 3.5).map(((_, gap)) => gap)

  // The edge is only known at the middle of each pixel's side, so a circle may bulge between two.
  expect gaps == [10.0.sqrt(), 2.0]
}

test "skin that reaches the edge of the hand or the picture isn't a hole" {
  expect hole_sizes(["####", "#..#", "#. #", "####"], 9.0) == []
  expect hole_sizes(["###", "#..", "#..", "###"], 9.0) == []
}
