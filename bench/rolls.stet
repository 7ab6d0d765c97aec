// Asks a pool for its number of rolls, for test/rolls.py, under the smallest limit that admits it.
// Prints that number modulo a prime.
//
//     rolls POOL MAX_BYTES
import odds
import ./probing { remainder_of }

fn is_admitted(pool: odds.Pool, max_bytes: Size) -> Bool {
  _ = pool.rolls(max_bytes) catch _ { return false }
  true
}

fn main() {
  [notation, limit] = Env.args() else panic("usage: rolls POOL MAX_BYTES")
  max_bytes = limit.to_int() else panic("MAX_BYTES is a number")

  pool = odds.parse("{notation}")
  if is_admitted(pool, max_bytes - 1) { panic("a smaller limit admits the pool") }

  rolls = probing.run(() => pool.rolls(max_bytes))
  Console.print("{remainder_of(rolls)}")
}
