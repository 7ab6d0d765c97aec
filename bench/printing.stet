// Counts a pool and writes its odds in decimal, for slow/printing.py. Prints how many bytes of text
// that made, either for the chance of at least its middle total, or for all its counts.
//
//     printing POOL chance|counts
import odds
import ./probing

fn main() {
  [notation, what] = Env.args() else panic("usage: printing POOL chance|counts")
  (pool, is_chance) = (odds.parse("{notation}"), "{what}" == "chance")
  bytes = probing.run(() => {
    totals = pool.distribution()
    if is_chance {
      return "{totals.at_least(totals.lowest + totals.counts.size / 2)}".size
    }

    totals.counts.sum(count => "{count}".size)
  })

  Console.print("{bytes}")
}
