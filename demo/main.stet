// Plans a bride's design, and saves it as design.png. crowded.png is the same, with blue wherever
// the lines are too close to pipe.
import io
import mehndi { Bitmap, Design }
import vectors { vec3 }
import ./bride
import ./png

const pixels_per_mm = 10.0

// The palette fades from paper to skin in 32 steps, and from skin to paste in the rest but the
// last.
const skin_color = 31
const paste_color = 254
const mark_color: u8 = 255

fn palette() -> List<u8> {
  (paper, skin, paste) =
    (vec3(252.0, 249.0, 243.0), vec3(232.0, 190.0, 152.0), vec3(92.0, 34.0, 14.0))
  var colors = List.filled_by(skin_color, at => paper.mix(skin, F64(at) / F64(skin_color)))
  for at in 0..=paste_color - skin_color {
    colors.push(skin.mix(paste, F64(at) / F64(paste_color - skin_color)))
  }

  colors.push(vec3(0.0, 130.0, 255.0))
  colors.flat_map(
    color => [color.x, color.y, color.z].map(channel => u8(channel.to_int_clamped(0, 255)))
  )
}

fn colored(design: Design) -> Bitmap {
  paste = design.paste()
  Bitmap.filled_by(paste.width, paste.height, (x, y) => {
    (skin, tone) = (Int(design.skin().at(x, y)), Int(paste.at(x, y)))
    u8((skin * skin_color + tone * (paste_color - skin_color)) / 255)
  })
}

fn main() {
  design = bride.design(pixels_per_mm)
  picture = colored(design)
  io.save("design.png", png.encode(picture, palette()))

  crowding = design.crowding(bride.cone_gap_mm * pixels_per_mm)
  marked = Bitmap.filled_by(picture.width, picture.height, (x, y) => {
    if crowding.marks.at(x, y) > 0 { mark_color } else { picture.at(x, y) }
  })

  io.save("crowded.png", png.encode(marked, palette()))
  Console.print("Saved design.png and crowded.png.")
  Console.print("Places with less than {bride.cone_gap_mm} mm between lines: {crowding.spots.size}")
  for spot in crowding.spots.first_items(3) {
    at = spot.at / pixels_per_mm
    Console.print(
      "  {(spot.gap / pixels_per_mm).to_fixed(2)} mm at ({at.x.to_fixed(1)}, {at.y.to_fixed(1)})"
    )
  }
}
