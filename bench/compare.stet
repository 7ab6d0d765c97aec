// Compares two pools' chances of beating 0, for slow/most_memory.py. Prints -1, 0 or 1 as the first
// is less likely, as likely or more likely.
//
//     compare POOL POOL
import odds

fn main() {
  [first, second] = Env.args() else panic("usage: compare POOL POOL")
  totals = odds.parse("{first}").distribution()
  other_totals = odds.parse("{second}").distribution()
  Console.print(match totals.above(0).compare(other_totals.above(0)) {
    :less_likely => "-1"
    :as_likely => "0"
    :more_likely => "1"
  })
}
