import vectors { vec2 }

test "the demo's design stays on the hand, and leaves most of it bare" {
  design = bride.design(1.0)
  paste = design.paste().pixels
  skin = design.skin().pixels
  for at, tone in paste { expect tone <= skin[at] }
  expect skin.sum(tone => Int(tone)) / paste.sum(tone => Int(tone)) is 5..=20
}

test "a picture is saved as a PNG" {
  file = png.encode(Bitmap.new(2, 1, [0, 1]), [0, 0, 0, 255, 255, 255])
  expect file[1..4] == "PNG".bytes and file.be32(16) == 2 and file.be32(20) == 1
  expect file.ends_with([0, 0, 0, 0, 'I', 'E', 'N', 'D', 0xae, 0x42, 0x60, 0x82])
  expect palette().size == 3 * 256
}

test "the demo's chains show above its mandala, and not between the rings within it" {
  paste = bride.design(2.0).paste()
  expect paste.row(208)[112..128].any(tone => tone >= 128)

  // This is the gap between the vine and the beads.
  for y in 250..314 {
    for x in 110..174 {
      radius = (vec2(F64(x), F64(y)) + 0.5 - vec2(142.0, 282.0)).length()
      if 30.5 < radius < 31.3 { expect paste.at(x, y) == 0 }
    }
  }
}

test "the mandala's rings line up, so it looks the same after a sixth of a turn" {
  (paste, center) = (bride.design(4.0).paste(), vec2(284.0, 564.0))

  // These go through each ring's motifs, within the outer one's line, where no chain shows.
  for mm in [6.5, 12.6, 20.5, 25.0] {
    is_dark = List.filled_by(360, degrees => {
      angle = F64(degrees).to_radians()
      at = center + vec2(angle.cos(), angle.sin()) * mm * 4.0
      paste.at(at.x.to_int_clamped(), at.y.to_int_clamped()) >= 128
    })

    dark = List.filled_by(360, degrees => degrees).filter(degrees => is_dark[degrees])
    expect 60 < dark.size < 270
    expect dark.count(degrees => is_dark[(degrees + 60) % 360]) > dark.size * 3 / 4
  }
}
