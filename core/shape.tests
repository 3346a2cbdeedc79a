import random
import ./helpers { plain_shape, sketch }

// Returns the rows with an o for each pixel that's shut in.
fn shut_in(rows: [Str], part: Part) -> Text {
  motif = sketch(rows).0
  shape = of(motif, part, fade: 1)
  var text = ""
  for at, tone in shape.pixels {
    if at > 0 and at % shape.width == 0 { text.push(' ') }
    text.push(if motif.pixels[at] == 255 { '#' } else if tone == 255 { 'o' } else { '.' })
  }

  text
}

test "rails shut in the skin between them, except at an end's tip" {
  expect shut_in(["...", "###", "...", "###"], :border) == "... ### ooo ###"
  expect shut_in(["...", "###", "...", "###"], :end) == "... ### ... ###"
  expect shut_in(["##.", "..#", "##."], :end) == "##. oo# ##."
}

test "a path can't go diagonally" {
  expect shut_in([".#.", "#.#", ".#."], each(Part.border, :corner, :end))[5] == 'o'
}

test "a path may cross into the next repeat of a border, either way" {
  expect shut_in(["###.", ".##.", "####"], :border) == "###. .##. ####"
  expect shut_in([".###", ".##.", "####"], :border) == ".### .##. ####"
  expect shut_in(["###.", ".##.", "####"], :end) == "###. o##. ####"
}

test "a corner is open at its top, its right and its inner tip" {
  expect shut_in(["....", "###.", "..#.", "#.#."], :corner) == ".... ###. oo#. #o#."
  expect shut_in(["####", "...#", "##.#", ".#.#"], :corner) == "#### ooo# ##o# .#o#"
  expect shut_in(["####", "...#", "...#", "...#"], :corner) == "#### ...# ...# ...#"
}

fn shape_of_column(tones: [u8], fade: Int) -> List<u8> {
  of(Bitmap.new(1, tones.size, tones), :border, fade).pixels
}

test "paste that's half covered is solid, and anything paler is no shape" {
  expect shape_of_column([0, 128, 128, 60, 128, 0], 3) == [0, 255, 255, 255, 255, 0]
  expect shape_of_column([0, 127, 127, 60, 127, 0], 3) == [0, 0, 0, 0, 0, 0]
}

test "a soft edge fades as its paste does, but only so far in, and not on its shut side" {
  soft: [u8] = [30, 90, 150, 210, 240, 150, 0, 255]
  expect shape_of_column(soft, 1) == [0, 90, 150, 255, 255, 255, 255, 255]
  expect shape_of_column(soft, 9) == [0, 90, 150, 210, 255, 255, 255, 255]
}

test "a stretched or squeezed motif fades to its own depth along the band, and not across it" {
  soft: [u8] = [30, 90, 150, 210, 240, 250, 250]
  (shallow, deep): ([u8], [u8]) =
    ([0, 90, 150, 255, 255, 255, 255], [0, 90, 150, 210, 240, 255, 255])
  (fade, fade_along, across, along) = each((1, 9, shallow, deep), (9, 1, deep, shallow))
  expect of(Bitmap.new(1, 7, soft), :border, fade, fade_along).pixels == across
  expect of(Bitmap.new(7, 1, soft), :end, fade, fade_along).pixels == along
}

test "pale paste doesn't fade for being beside darker paste" {
  motif = Bitmap.new(2, 3, [0, 0, 128, 200, 128, 200])
  expect of(motif, :border, fade: 1).pixels == [0, 0, 255, 255, 255, 255]
}

test "any motif's shape is what a plain search finds" (seed: u32, part: Part) {
  var rng = random.new(seed)
  motif = Bitmap.filled_by(rng.between(1, 9), rng.between(1, 9), (_, _) => u8(rng.below(256)))
  expected = plain_shape(motif, part).pixels
  for at, tone in of(motif, part, fade: rng.below(4)).pixels {
    expect is_covered(tone) == (expected[at] == 255)
    expect tone == expected[at] or tone == motif.pixels[at]
  }
}
