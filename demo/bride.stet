// A design for the back of a hand. It's planned in millimeters, and `scale` is pixels to each.
import math { tau }
import mehndi { Design, Guide, Layer, Point }
import vectors { vec2 }
import ./motifs

// The narrowest strip of bare skin that the cone can leave.
pub const cone_gap_mm = 0.35

data Finger { base: Point, tip: Point, half_width: F64 }

const fingers = [
  Finger { base: vec2(38.0, 108.0), tip: vec2(20.0, 50.0), half_width: 8.0 },
  Finger { base: vec2(56.5, 96.0), tip: vec2(49.0, 19.0), half_width: 9.0 },
  Finger { base: vec2(77.0, 93.0), tip: vec2(78.0, 9.0), half_width: 9.3 },
  Finger { base: vec2(97.5, 97.0), tip: vec2(108.0, 21.0), half_width: 9.0 },
  Finger { base: vec2(119.0, 150.0), tip: vec2(153.0, 103.0), half_width: 10.5 },
]

// A point that's a share of the way to the tip, and some half widths to the right.
fn Finger.at(self, share: F64, aside: F64) -> Point {
  @base.mix(@tip, share) + (@tip - @base).normalize_or_zero().perpendicular() * @half_width * aside
}

fn Finger.outline(self) -> List<Point> {
  [
    @at(0.0, -1.0),
    @at(0.15, -1.0),
    @at(0.85, -0.88),
    @at(1.0, -0.65),
    @at(1.0, 0.65),
    @at(0.85, 0.88),
    @at(0.15, 1.0),
    @at(0.0, 1.0),
  ]
}

fn outline() -> List<Point> {
  var rough = line([42.0, 260.0, 44.0, 215.0, 45.0, 190.0, 32.0, 160.0, 31.0, 125.0])
  for finger in fingers[..4] { rough.extend(finger.outline()) }
  rough.extend(line([106.0, 125.0, 110.0, 139.0]) + fingers[4].outline()[1..])
  rough.extend(line([115.0, 177.0, 101.0, 193.0, 102.0, 215.0, 104.0, 260.0]))
  for _ in 0..4 { rough = cut_corners(rough) }
  rough
}

fn cut_corners(rough: [Point]) -> List<Point> {
  List.filled_by(2 * rough.size, at => {
    rough[at / 2].mix(rough[(at / 2 + 1) % rough.size], if at % 2 == 0 { 0.25 } else { 0.75 })
  })
}

// Takes x and y in turn.
fn line(numbers: [F64]) -> List<Point> { numbers.chunks(2).map(pair => vec2(pair[0], pair[1])) }

fn toward(turns: F64) -> Point { vec2((turns * tau).cos(), (turns * tau).sin()) }

fn ring(center: Point, radius: F64) -> List<Point> {
  List.filled_by(360, at => center + toward(F64(at) / 360.0 - 0.25) * radius)
}

// A line across the wrist that sags in the middle, and runs off the hand at both ends.
fn cuff(y: F64) -> List<Point> {
  List.filled_by(81, at => vec2(33.0 + F64(at), y - (F64(at) - 40.0).powi(2) / 300.0))
}

fn curl(center: Point, radius: F64, start: F64, turns: F64) -> List<Point> {
  List.filled_by(200, at => {
    share = F64(at) / 199.0
    center + toward(start + turns * share) * radius * (1.0 - 0.88 * share)
  })
}

fn open(mm: [Point], scale: F64) -> Guide { Guide.open(mm.map(point => point * scale)) }
fn closed(mm: [Point], scale: F64) -> Guide { Guide.closed(mm.map(point => point * scale)) }

pub fn design(scale: F64) -> Design {
  (width, height) = ((165.0 * scale).to_int_clamped(), (235.0 * scale).to_int_clamped())
  var plan = Design.new(mehndi.fill_outline(width, height, outline().map(point => point * scale)))
  (beads, petals) = (motifs.beads(4.5 * scale), motifs.petals(7.5 * scale))
  (vine, scallops) = (motifs.vine(6.0 * scale), motifs.scallops(2.2 * scale))

  // The mandala's rings line up, since they all start at the top and have a multiple of 6 repeats.
  center = vec2(71.0, 141.0)
  plan.draw_counted(closed(ring(center, 5.6), scale), petals, 6)
  plan.draw_counted(closed(ring(center, 12.6), scale), beads, 24)
  plan.draw_counted(closed(ring(center, 19.0), scale), vine, 12)

  // Two chains run from the fingers to the wrist, behind all the rest. Filling the mandala's outer
  // ring keeps them out of the rings within it.
  (behind, with_room) = (Layer.new(level: -1), Layer.new(clearance: 0.7 * scale))
  outer = Guide.filled(ring(center, 27.0).map(point => point * scale))
  plan.draw_counted(outer, petals, 24, with_room)
  for ends in [[55.8, 88.5, 88.0, 203.0], [98.5, 89.5, 52.0, 203.0]] {
    plan.draw(open(line(ends), scale), motifs.beads(3.2 * scale), behind)
  }

  for index, finger in fingers {
    for share in [0.1, 0.76] {
      plan.draw(open([finger.at(share, -1.1), finger.at(share, 1.1)], scale), beads)
      above = share + 4.2 / (finger.tip - finger.base).length()
      plan.draw(open([finger.at(above, -1.1), finger.at(above, 1.1)], scale), scallops)
    }

    if index % 2 == 0 {
      stem =
        List.filled_by(60, at => finger.at(0.21 + F64(at) / 120.0, 0.3 * (F64(at) / 9.4).sin()))
      plan.draw(open(stem, scale), vine)
    } else {
      kite = [
        finger.at(0.26, 0.0),
        finger.at(0.45, -0.6),
        finger.at(0.64, 0.0),
        finger.at(0.45, 0.6),
      ]
      plan.draw(closed(kite, scale), motifs.beads(3.2 * scale))
    }
  }

  plan.draw(open(curl(vec2(108.0, 166.0), 8.5, 0.3, -1.7), scale), motifs.vine(3.5 * scale))
  plan.draw(
    open(
      line([45.0, 179.0, 52.0, 172.0, 61.5, 181.5, 71.0, 191.0, 90.0, 172.0, 97.0, 179.0]),
      scale,
    ),
    beads,
    with_room,
  )
  plan.draw(open(cuff(203.0), scale), petals, with_room)
  plan.draw(open(cuff(210.0), scale), beads)
  plan.draw(open(cuff(217.0), scale), vine)
  plan.draw(open(cuff(223.0).reversed(), scale), scallops)
  plan
}
