// Compares two pools' chances of beating 0, for slow/most_memory.py. Prints -1, 0 or 1 as the first
// is less likely, as likely or more likely.
//
//     compare POOL POOL
import odds
import ./probing

fn main() {
  [first, second] = Env.args() else panic("usage: compare POOL POOL")
  (pool, other_pool) = (odds.parse("{first}"), odds.parse("{second}"))
  likelihood = probing.run(() => {
    (totals, other_totals) = (pool.distribution(), other_pool.distribution())
    totals.above(0).compare(other_totals.above(0))
  })

  Console.print(match likelihood {
    :less_likely => "-1"
    :as_likely => "0"
    :more_likely => "1"
  })
}
