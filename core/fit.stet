// Divides a stretch of a band into whole repeats. Lengths here are whole numbers of ticks, so that
// the repeats add up exactly.

pub const ticks_per_pixel = 256

// The lengths that the pieces would have if nothing were stretched. The head and the tail are what
// the stretch begins and ends with: an end piece, half of a corner piece, or nothing.
pub data Lengths { head: Size, repeat: Size where it > 0, tail: Size }

// How many repeats a stretch has. The claims on `cuts` say why that's the right number.
pub spec fn repeat_count(length: Size, natural: Lengths) -> Int {
  room = length - natural.head - natural.tail
  if 2 * room <= natural.repeat and 2 * room <= natural.head + natural.tail { return 0 }
  is_nearer_to_more = 2 * (room % natural.repeat) >= natural.repeat
  max(room / natural.repeat + Int(is_nearer_to_more), 1)
}

// Returns where each repeat begins, and then where the last one ends. The head lies before the
// first cut and the tail after the last, so a single cut means that there's no repeat between them.
pub fn cuts(length: Size, natural: Lengths) -> List<Int> {
  require length > 0

  spec room = length - natural.head - natural.tail
  spec repeats = result.size - 1

  claim repeats == repeat_count(length, natural)
  claim repeats >= 0 and 0 <= result[0] and result[repeats] <= length

  // There's no repeat only if the head and the tail leave next to no room for one.
  claim (repeats == 0) == (2 * room <= natural.repeat and 2 * room <= natural.head + natural.tail)

  // The repeats fill the room with nothing left over, and are all one length to within a tick.
  claim if repeats > 0 {
    result[0] == natural.head and result[repeats] == length - natural.tail
  }

  claim every i in 0..repeats {
    room / repeats <= result[i + 1] - result[i] <= room / repeats + 1
  }

  // No other number of repeats would come closer to filling it at their natural length.
  claim if repeats > 0 { 2 * (room - repeats * natural.repeat) < natural.repeat }
  claim if repeats > 1 { 2 * (repeats * natural.repeat - room) <= natural.repeat }

  between = length - natural.head - natural.tail
  if is_cramped(length, natural) { return [shared_cut(length, natural)] }

  count = max(1, (2 * between + natural.repeat) / (2 * natural.repeat))
  even_cuts(natural.head, between, count)
}

// The same, for a number of repeats that's been chosen. The number that would fit anyway is cut as
// usual, so that asking for it changes nothing.
pub fn cuts_for(repeats: Size, length: Size, natural: Lengths) -> List<Int> {
  spec room = length - natural.head - natural.tail

  claim result.size == repeats + 1
  claim if repeats == 0 { natural.head + natural.tail > 0 }

  // The head and the tail keep their lengths, and the repeats are all one length to within a tick.
  claim if repeats > 0 {
    result[0] == natural.head and result[repeats] == length - natural.tail
  }

  claim every i in 0..repeats {
    room / repeats <= result[i + 1] - result[i] <= room / repeats + 1
  }

  usual = cuts(length, natural)
  if usual.size == repeats + 1 { return usual }
  if repeats == 0 { return [shared_cut(length, natural)] }

  // `even_cuts` puts all the spare ticks first, which would turn one ring against another.
  between: Size = length - natural.head - natural.tail
  List.filled_by(repeats + 1, i => natural.head + i * between / repeats)
}

// Where the head and the tail meet, if there's no repeat between them.
fn shared_cut(length: Size, natural: Lengths) -> Int {
  Int(i128(length) * natural.head / (natural.head + natural.tail))
}

// Whether the head and the tail leave next to no room for a repeat of its natural length.
pub fn is_cramped(length: Size, natural: Lengths) -> Bool {
  claim result == (repeat_count(length, natural) == 0)

  caps = natural.head + natural.tail
  2 * (length - caps) <= min(natural.repeat, caps)
}

fn even_cuts(start: Size, length: Size, count: Size) -> List<Int> {
  require count > 0

  claim result.size == count + 1 and result[0] == start and result[count] == start + length
  claim every i in 0..count {
    length / count <= result[i + 1] - result[i] <= length / count + 1
  }

  // The ticks that don't divide evenly go to the first parts, one each.
  (part, spare) = (length / count, length % count)
  List.filled_by(count + 1, i => start + i * part + min(i, spare))
}

// Any length takes at least a tick.
pub fn to_ticks(pixels: F64) -> Size {
  (pixels * F64(ticks_per_pixel)).ceil().to_int(0, 1 << 56) else panic("a length is finite")
}
