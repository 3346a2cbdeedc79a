import ./helpers { path }

test "a line that goes nowhere, or has a bad point, is refused" {
  expect Guide.open([]) fails :guide_too_short
  expect Guide.closed(path([5.0, 5.0, 5.0, 5.0, 5.5, 5.5])) fails :guide_too_short
  expect Guide.open(path([0.0, 0.0, 9.0, F64.nan()])) fails :bad_point(1)
}
