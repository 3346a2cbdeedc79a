import math { tau }
import vectors { vec2 }
import ./helpers { elbow, heading, path, ring, traced }

fn with_usual_reach(stretch: [Point], is_loop: Bool, band_width: F64) -> Spine {
  Spine.new(stretch, is_loop, band_width, Reach.new(band_width, has_mouse_steps: () => false))
}

test "a straight line keeps its ends, its length and its direction" {
  spine = with_usual_reach(path([1.0, 2.0, 31.0, 42.0]), false, each(1.0, 20.0, 5000.0))
  expect spine.length().is_near(50.0, 1e-9)
  expect spine.point(-3.0) == vec2(1.0, 2.0) and spine.point(99.0) == vec2(31.0, 42.0)
  expect (spine.point(25.0) - vec2(16.0, 22.0)).length() < 1e-9
  expect (spine.heading(0.0) - vec2(0.6, 0.8)).length() < 1e-9
}

test "a mouse's stair steps don't lengthen a line or shake its direction" {
  spine = with_usual_reach(traced([Point.zero(), heading(25.0) * 200.0]), false, 24.0)
  expect spine.length().is_near(200.0, 1.0)
  for distance in 12..188 {
    expect points.angle_between(spine.heading(F64(distance)), heading(25.0)) < 0.02
  }
}

test "a loop is as round at its join as anywhere" {
  circle = ring(Point.zero(), 40.0, 200)
  spine = with_usual_reach(circle + circle[..1], true, 20.0)
  expect spine.length().is_near(40.0 * tau, 1.0)
  expect spine.point(0.0) == spine.point(spine.length())
  for distance in -20..20 {
    point = spine.point(F64(distance))
    expect point.length().is_near(40.0, 0.2)
    expect (spine.heading(F64(distance)).dot(point) / 40.0).abs() < 0.01
  }
}

test "a bend that isn't a corner is cut by less than a sixth of the band's width" {
  spine = with_usual_reach(elbow(Point.zero(), 50.0, each(30.0, 90.0, 180.0)), false, 24.0)
  expect spine.point(spine.length() / 2.0).length() < 4.0
}

test "the smallest steps aren't lost in rounding, even far from the origin" {
  far = vec2(1e6, -1e6)
  expect pace([far, far + vec2(-0.25, 0.0)], 0.0625).size == 5
  expect pace([far, far + vec2(-3000.0, 4000.0)], 0.5).size == 10_001
}
