import ./helpers { sketch }

fn hole_sizes(rows: [Str], least_gap: F64) -> List<Int> {
  (paste, skin) = sketch(rows)
  small_holes(paste.pixels, skin, least_gap).map(hole => hole.pixels.size)
}

test "a hole is small if it has less area than a square of the least gap" {
  net = ["########", "#...#..#", "#...#..#", "########"]
  expect hole_sizes(net, 2.0) == [] and hole_sizes(net, 2.1) == [4]
  expect hole_sizes(net, 2.5) == [6, 4] and hole_sizes(net, 1e300) == [6, 4]
}

test "a speck isn't a hole" { expect hole_sizes(["#####", "#...#", "#####"], 9.0) == [] }

test "a part of a larger hole isn't taken for a small one" {
  cup = ["#######", "#.###.#", "#.###.#", "#.....#", "#######"]
  expect hole_sizes(cup, 3.0) == [] and hole_sizes(cup, 3.1) == [9]
}

test "skin that reaches the edge of the hand or the picture isn't a hole" {
  expect hole_sizes(["####", "#..#", "#. #", "####"], 9.0) == []
  expect hole_sizes(["###", "#..", "#..", "###"], 9.0) == []
}
