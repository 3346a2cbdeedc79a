// Shares a band's count of repeats among its stretches. Lengths here are in ticks.
import ./fit { Lengths }

const most_count = 1000

pub type Count = Int where 1 <= it <= most_count

// These aren't cases of Problem, since a program may match on all of those.
pub type BadCount = out_of_range | too_few(least: Int) | too_many(most: Int)

pub BadCount is Shown {
  fn text(self) -> Text {
    match self {
      :out_of_range => "a count has to be from 1 to {most_count}"
      :too_few(least) => "the band needs a repeat on each of {least} stretches"
      :too_many(most) => "the band has room for only {most.with_noun("repeat", "repeats")}"
    }
  }
}

const pixel = 256

// A miter reaches a little far, and lengths are rounded. Allowing a stretch this much keeps those
// from refusing a count that fits exactly by a ruler.
const slack = pixel / 16

// What's between a stretch's head and its tail. If it's `is_cramped`, they share it when there's no
// count.
pub data Room { length: Size, is_cramped: Bool }

pub fn Room.within(length: Size, natural: Lengths) -> Room {
  Room {
    length: max(length - natural.head - natural.tail, 0),
    is_cramped: fit.is_cramped(length, natural),
  }
}

// Each repeat needs a pixel.
pub fn Room.most(self) -> Int { (@length + slack) / pixel }

// With no repeat, the head and the tail would have to grow to meet.
pub fn Room.least(self) -> Int {
  if @is_cramped or @most() == 0 { 0 } else { 1 }
}

// Returns how many repeats each stretch has. Think of shortening the border motif until that many
// fit, with each stretch taking the nearest number, as it does with no count.
pub fn among(rooms: [Room], count: Count) -> List<Int> fails BadCount {
  (least, most) = (rooms.sum(room => room.least()), rooms.sum(room => room.most()))
  if count < least { fail BadCount.too_few(least) }
  if count > most { fail BadCount.too_many(most) }

  var shares = rooms.map(room => room.least())
  for _ in least..count { shares[next_to_gain(rooms, shares)] += 1 }
  shares
}

fn next_to_gain(rooms: [Room], shares: [Int]) -> Int {
  var best: Int? = none
  for at, room in rooms {
    if shares[at] >= room.most() { continue }
    if best is some(other) and not gains_sooner(room, shares[at], rooms[other], shares[other]) {
      continue
    }

    best = at
  }

  best else panic("there's room for the count")
}

// A stretch with n repeats gains one when n and a half would fill it. A tie goes to the longer,
// since a cramped stretch doesn't gain its first at exactly a half.
fn gains_sooner(room: Room, share: Int, other: Room, other_share: Int) -> Bool {
  (room.length * (2 * other_share + 1), room.length)
    > (other.length * (2 * share + 1), other.length)
}
