import vectors { vec2 }
import ./guide { Guide }
import ./helpers { elbow, path, ring, traced, whole_track }

fn corner_points(guide: Guide, degrees: F64) -> List<Point> {
  find(whole_track(guide), degrees.to_radians(), 6.0).map(index => guide.points[index])
}

test "a bend is a corner exactly when it's sharper than the angle, to either side" {
  angle = each(0, 30, 90, 135, 179, 180)
  for turn in -180..=180 {
    guide = Guide.open(elbow(vec2(7.0, 3.0), 50.0, F64(turn)))
    expect corner_points(guide, F64(angle)).size == Int(turn.abs() > angle)
  }
}

test "a corner that's traced with a mouse is found once, and its stair steps aren't corners" {
  turn = each(70.0, 90.0, -117.0, 160.0, 180.0)
  vertex = vec2(100.0, 100.0)
  found = corner_points(Guide.open(traced(elbow(vertex, 60.0, turn))), 50.0)
  expect found.size == 1 and (found[0] - vertex).length() <= 2.0
}

test "a resting pen, a hook at the end and a smooth curl make no corners" {
  rest = List.filled_by(200, at => vec2(30.0 + F64(at % 2), F64(at % 3) - 1.0))
  line = path([2.0, 3.0, 0.0, 0.0]) + rest + path([60.0, 0.0, 58.0, 3.0])
  expect corner_points(Guide.open(line), 50.0).is_empty()
  expect corner_points(Guide.closed(ring(vec2(0.0, 0.0), 8.0, 90)), 50.0).is_empty()
}

test "a closed line has the same corners wherever it starts" {
  square = path([0.0, 0.0, 20.0, 0.0, 20.0, 20.0, 0.0, 20.0])
  line = traced(square + square[..1])
  start = each(0, 1, 10, 20, 82)
  found = corner_points(Guide.closed(line[start..] + line[..start]), 50.0)
  expect found.size == 4 and square.all(point => found.has(point))
}
