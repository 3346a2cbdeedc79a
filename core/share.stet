// Shares a band's count of repeats among its stretches. Lengths here are in ticks.
import ./fit { Lengths, ticks_per_pixel }

const most_count = 1000

pub type Count = Int where 1 <= it <= most_count

// These aren't cases of Problem, since a program may match on all of those.
pub type BadCount = out_of_range | too_few(least: Int) | too_many(most: Int)

pub BadCount is Shown {
  fn text(self) -> Text {
    match self {
      :out_of_range => "a count has to be from 1 to {most_count}"
      :too_few(least) => "the band needs a repeat on each of {least} stretches"
      :too_many(most) => "the band has room for only {most.with_noun("repeat", "repeats")}"
    }
  }
}

// A miter reaches a little far, and lengths are rounded. Allowing a stretch this much keeps those
// from refusing a count that fits exactly by a ruler.
const slack = ticks_per_pixel / 16

// What's between a stretch's head and its tail. If it's `is_cramped`, they share it when there's no
// count.
pub data Room { length: Size, is_cramped: Bool }

pub fn Room.within(length: Size, natural: Lengths) -> Room {
  Room {
    length: max(length - natural.head - natural.tail, 0),
    is_cramped: fit.is_cramped(length, natural),
  }
}

// Each repeat needs a pixel.
pub fn Room.most(self) -> Int { (@length + slack) / ticks_per_pixel }

// With no repeat, the head and the tail would have to grow to meet.
pub fn Room.least(self) -> Int {
  if @is_cramped or @most() == 0 { 0 } else { 1 }
}

pub spec fn can_hold(rooms: [Room], count: Int) -> Bool {
  rooms.sum(room => room.least()) <= count <= rooms.sum(room => room.most())
}

spec fn are_within_limits(rooms: [Room], shares: [Int]) -> Bool {
  shares.size == rooms.size
    and every at, room in rooms { room.least() <= shares[at] <= room.most() }
}

// There's a length of repeat for which each stretch has the nearest number that its limits allow.
// That is, none that could gain a repeat would do so at a greater length than another would lose
// one.
spec fn are_nearest(rooms: [Room], shares: [Int]) -> Bool {
  shares.size == rooms.size and every a, gainer in rooms {
    every b, loser in rooms {
      if shares[a] < gainer.most() and shares[b] > loser.least() {
        gainer.length * (2 * shares[b] - 1) <= loser.length * (2 * shares[a] + 1)
      }
    }
  }
}

// Returns how many repeats each stretch has. Think of shortening the border motif until that many
// fit, with each stretch taking the nearest number, as it does with no count.
pub fn among(rooms: [Room], count: Count) -> List<Int> fails BadCount {
  claim succeeds == can_hold(rooms, count)
  claim if succeeds { result.size == rooms.size and result.sum() == count }
  claim if succeeds {
    are_within_limits(rooms, result) and are_nearest(rooms, result)
  }

  // No stretch has more repeats than pixels, and none is left bare that would have a repeat with no
  // count, and has a pixel for it.
  claim if succeeds {
    every at, room in rooms {
      256 * result[at] <= room.length + 16
        and (result[at] > 0 or room.is_cramped or room.length < 256)
    }
  }

  (least, most) = (rooms.sum(room => room.least()), rooms.sum(room => room.most()))
  if count < least { fail BadCount.too_few(least) }
  if count > most { fail BadCount.too_many(most) }

  var shares = rooms.map(room => room.least())
  for given in least..count {
    // At each step, the shares are the right ones for the count so far.
    invariant are_within_limits(rooms, shares) and are_nearest(rooms, shares)
    invariant shares.sum() == given

    shares[next_to_gain(rooms, shares)] += 1
  }

  shares
}

fn next_to_gain(rooms: [Room], shares: [Int]) -> Int {
  require shares.size == rooms.size
  proved require every share in shares { share >= 0 }

  claim 0 <= result < rooms.size and shares[result] < rooms[result].most()
  claim every at, room in rooms {
    if shares[at] < room.most() {
      room.length * (2 * shares[result] + 1) <= rooms[result].length * (2 * shares[at] + 1)
    }
  }

  var best: Int? = none
  for at, room in rooms {
    invariant every k, seen in rooms[..at] {
      if shares[k] < seen.most() {
        best is some(found)
          and seen.length * (2 * shares[found] + 1) <= rooms[found].length * (2 * shares[k] + 1)
      }
    }

    if shares[at] >= room.most() { continue }
    if best is some(other) and not gains_sooner(room, shares[at], rooms[other], shares[other]) {
      continue
    }

    best = at
  }

  best else panic("there's room for the count")
}

// A stretch with n repeats gains one when n and a half would fill it. A tie goes to the longer,
// since a cramped stretch doesn't gain its first at exactly a half.
fn gains_sooner(room: Room, share: Int, other: Room, other_share: Int) -> Bool {
  (room.length * (2 * other_share + 1), room.length)
    > (other.length * (2 * share + 1), other.length)
}
