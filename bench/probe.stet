// Counts a pool for test/every_count.py, under the smallest limit that admits it. Prints its lowest
// and highest totals, and its polynomial's value at a point, modulo a prime.
//
//     probe POOL MAX_BYTES POINT
import odds
import ./probing { prime, remainder_of }

fn is_admitted(pool: odds.Pool, max_bytes: Size) -> Bool {
  _ = pool.distribution(max_bytes) catch _ { return false }
  true
}

fn main() {
  [notation, limit, at] = Env.args() else panic("usage: probe POOL MAX_BYTES POINT")
  max_bytes = limit.to_int() else panic("MAX_BYTES is a number")
  point = at.to_int() else panic("POINT is a number")

  pool = odds.parse("{notation}")
  if is_admitted(pool, max_bytes - 1) { panic("a smaller limit admits the pool") }

  totals = probing.run(() => pool.distribution(max_bytes))
  var value = i128(0)
  for count in reverse totals.counts { value = (value * point + remainder_of(count)) % prime }
  Console.print("{totals.lowest} {totals.highest()} {value}")
}
