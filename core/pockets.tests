import ./helpers { sketch }

fn hole_sizes(rows: [Str], least_gap: F64) -> List<Int> {
  (paste, skin) = sketch(rows)
  small_holes(paste.pixels, skin, least_gap).map(((hole, _)) => hole.pixels.size)
}

test "a hole is small if it has less area than a square of the least gap" {
  net = ["########", "#...#..#", "#...#..#", "########"]
  expect hole_sizes(net, 2.0) == [] and hole_sizes(net, 2.1) == [4]
  expect hole_sizes(net, 2.5) == [6, 4] and hole_sizes(net, 1e300) == [6, 4]
}

test "a speck isn't a hole" {
  expect hole_sizes(["########", "#..#...#", "########"], 9.0) == [3]
}

test "a part of a larger hole isn't taken for a small one" {
  (arms, bowl) = (List.filled(4, "#.###.#"), List.filled(3, "#.....#"))
  cup = ["#######"] + arms + bowl + ["#######"]
  expect hole_sizes(cup, each(1.5, 3.0)) == [] and hole_sizes(cup, 3.5) == [23]
}

test "a hole's gap is the widest circle in it, or the side of a square of its area if that's less" {
  (paste, skin) = sketch(["##########", "#.....#..#", "#.....#..#", "#.....####", "##########"])
  gaps = small_holes(paste.pixels, skin, 3.5).map(((_, gap)) => gap)

  // The edge is only known at the middle of each pixel's side, so a circle may bulge between two.
  expect gaps == [10.0.sqrt(), 2.0]
}

test "skin that reaches the edge of the hand or the picture isn't a hole" {
  expect hole_sizes(["####", "#..#", "#. #", "####"], 9.0) == []
  expect hole_sizes(["###", "#..", "#..", "###"], 9.0) == []
}

// The pinch is between the two pixels of paste that are at the ends of row 2.
fn has_notch(rows: [Str], depth: F64) -> Bool {
  (paste, skin) = sketch(rows)
  is_notch(Pair { from: Pixel { x: 0, y: 2 }, to: Pixel { x: 4, y: 2 } }, paste.pixels, skin, depth)
}

test "a notch closes soon, on one side or both" {
  wedge = [".....", "#...#", "#...#", "#...#", "##.##", "##.##", "#####"]
  expect has_notch(wedge, 3.0) and not has_notch(wedge, 2.0)
  expect not has_notch([".....", "#...#", "#...#", "#...#", "....."], 9.0)
  expect has_notch(["#####", "#...#", "#...#", "#...#", "#####"], 9.0)
}

test "a narrow way into a roomy pocket isn't a notch" {
  bottle = ["..........", "#...######", "#...######", "#........#", "#........#", "##########"]
  expect not has_notch(bottle, 9.0)
}
