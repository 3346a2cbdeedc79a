test "the demo's design stays on the hand, and leaves most of it bare" {
  design = bride.design(1.0)
  paste = design.paste().pixels
  skin = design.skin().pixels
  for at, level in paste { expect level <= skin[at] }
  expect skin.sum(level => Int(level)) / paste.sum(level => Int(level)) is 5..=20
}

test "a picture is saved as a PNG" {
  file = png.encode(Bitmap.new(2, 1, [0, 1]), [0, 0, 0, 255, 255, 255])
  expect file[1..4] == "PNG".bytes and file.be32(16) == 2 and file.be32(20) == 1
  expect file.ends_with([0, 0, 0, 0, 'I', 'E', 'N', 'D', 0xae, 0x42, 0x60, 0x82])
  expect palette().size == 3 * 256
}
