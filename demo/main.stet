// Prints the chance that a pool of dice beats a total.
//
//     demo "200d7 + 50d13" 1200
import odds

fn report(notation: Str, target: Int) -> Text {
  totals = odds.parse(notation).distribution()
  chance = totals.above(target)
  """
    {notation} rolls from {totals.lowest} to {totals.highest()}.
    It beats {target} about {(100.0 * chance.to_float()).to_fixed(4)}% of the time. Exactly, that's
    {chance.ways}
    out of
    {chance.rolls}
    """
}

fn usage() -> u8 {
  Log.line("usage: demo POOL TOTAL, as in: demo '200d7 + 50d13' 1200")
  2
}

fn main() -> u8 {
  [notation, total] = Env.args() else return usage()
  target = total.to_int() else return usage()
  Console.print(report("{notation}", target))
  0
}
