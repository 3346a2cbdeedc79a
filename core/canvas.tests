test "paste stays on the skin, and fades with the hand's edge" {
  var canvas = Canvas.new(Bitmap.new(4, 1, [0, 128, 255, 255]))
  canvas.lay(0, [255, 255, 255])
  expect canvas.picture().pixels == [0, 128, 255, 0]
}

test "the darker coat shows, and a second coat adds nothing" {
  var canvas = Canvas.new(Bitmap.new(3, 1, [255, 255, 255]))
  canvas.lay(0, [100, 100, 100])
  canvas.lay(0, [50, 100, 200])
  expect canvas.picture().pixels == [100, 100, 200]
}
