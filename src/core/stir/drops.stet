// The sudden drops in the readings, each of which may be a stir.
part of stir

// Positions of two readings with a sudden drop between them, which may be jitter or a spike.
data Drop { from: Size, to: Size }

fn Drop.to_stir(self, readings: [Point], is_clear: Bool) -> Stir {
  Stir { from: readings[@from], to: bottom(readings[@to..]), is_clear }
}

// Finds each drop that has no shorter one inside it.
fn find_drops(readings: [Point]) -> List<Drop> {
  var drops = List<Drop>()
  var tops = List<Size>()  // where a drop may yet begin: the readings higher than all since
  for to, reading in readings {
    while tops.last() is some(top) and readings[top].height <= reading.height { _ = tops.pop() }
    for place, from in reverse tops {
      if is_gap(readings[from], reading) { break }
      if is_sudden_drop(readings[from], reading) {
        drops.push(Drop { from, to })
        tops.remove_range(0, place + 1)
        break
      }
    }

    tops.push(to)
  }

  drops
}

// Follows a stir down to its last reading. It goes on for as long as the heights drop faster than a
// starter sinks. If it ended between two readings, that step is gentler, but steeper than the next.
fn bottom(readings: [Point]) -> Point {
  var rest = readings
  while rest is [last, next, ..] and is_steep(last, next) { rest = rest[1..] }

  // Rounding alone can make two steps differ by this much.
  rounding = resolution * 2
  if rest is [last, next, then, ..]
      and last.height - next.height > max(next.height - then.height, 0) + rounding {
    return next
  }

  rest[0]
}
