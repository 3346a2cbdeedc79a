import random
import vectors { vec2 }
import ./points { Point }

// Takes x and y in turn.
pub fn path(numbers: [F64]) -> List<Point> { numbers.chunks(2).map(pair => vec2(pair[0], pair[1])) }

// Points anywhere in a square, or a little outside it.
pub fn scattered(edit rng: random.Rng, count: Size, side: F64) -> List<Point> {
  List.filled_by(count, _ => (vec2(rng.float(), rng.float()) * 1.2 - 0.1) * side)
}
