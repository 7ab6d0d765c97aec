// A designer's sweep of 300 pools, and then two large ones. Each is asked its five chances at 20
// totals around its mean.
//
//     stet build bench/sweep.stet -o tmp/sweep && time tmp/sweep | cksum
import odds
import random

// A pool's notation, and twice its mean, rounded a little.
type Question { notation: Text, twice_mean: Int }

fn any_pool(edit rng: random.Rng) -> Question {
  var terms = List<Text>(), twice_mean = 0
  for _ in 0..2 + rng.below(3) {
    count = 30 + rng.below(221)
    if rng.below(5) > 0 {
      sides = 3 + 2 * rng.below(15)
      terms.push("{count}d{sides}")
      twice_mean += count * (sides + 1)
    } else {
      faces = List.filled_by(3 + rng.below(7), _ => rng.below(24) - 3)
      terms.push("{count}d\{{faces.map(face => "{face}").join(",")}}")
      twice_mean += 2 * count * faces.sum() / faces.size
    }
  }

  Question { notation: terms.join(" + "), twice_mean }
}

fn answer(question: Question) {
  totals = odds.parse(question.notation).distribution()
  Console.print(question.notation)
  for total in question.twice_mean / 2 - 10..question.twice_mean / 2 + 10 {
    Console.print("above {total}: {totals.above(total)}")
    Console.print("at least {total}: {totals.at_least(total)}")
    Console.print("exactly {total}: {totals.exactly(total)}")
    Console.print("at most {total}: {totals.at_most(total)}")
    Console.print("under {total}: {totals.under(total)}")
  }
}

fn main() {
  var rng = random.new(1)
  for _ in 0..300 { answer(any_pool(edit rng)) }
  answer(Question { notation: "300d101 + 200d99", twice_mean: 300 * 102 + 200 * 100 })
  answer(Question { notation: "2000d7 + 500d13", twice_mean: 2000 * 8 + 500 * 14 })
}
