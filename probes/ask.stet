// Asks the package one question for a script, and prints an answer that's short enough to check.
//
//     ask counts POOL MAX_BYTES POINT
//     ask rolls POOL MAX_BYTES
//     ask compare POOL POOL
//     ask print-chance POOL
//     ask print-counts POOL
//
// MAX_BYTES has to be the least limit that admits the pool. If TASK_BYTES is set, the work is done
// in an isolated task with that memory limit.
import odds { Natural, Pool, TooLarge }
import tasks

const prime = (1 << 61) - 1

fn main() {
  Console.print(match Env.args().map(arg => "{arg}") {
    ["counts", pool, limit, point] => counts(odds.parse(pool), number(limit), number(point))
    ["rolls", pool, limit] => rolls(odds.parse(pool), number(limit))
    ["compare", pool, other] => compare(odds.parse(pool), odds.parse(other))
    ["print-chance", pool] => print_chance(odds.parse(pool))
    ["print-counts", pool] => print_counts(odds.parse(pool))
    else => panic("there's no such question")
  })
}

// Gives the lowest and highest totals, and the polynomial's value at the point, modulo the prime.
fn counts(pool: Pool, max_bytes: Size, point: Int) -> Text {
  check_refused(() => { _ = pool.distribution(max_bytes - 1) })

  totals = maybe_in_task(() => pool.distribution(max_bytes))
  var value = i128(0)
  for count in reverse totals.counts { value = (value * point + remainder_of(count)) % prime }
  "{totals.lowest} {totals.highest()} {value}"
}

// Gives the number of rolls, modulo the prime.
fn rolls(pool: Pool, max_bytes: Size) -> Text {
  check_refused(() => { _ = pool.rolls(max_bytes - 1) })

  "{remainder_of(maybe_in_task(() => pool.rolls(max_bytes)))}"
}

// Gives -1, 0 or 1 as the first pool is less likely, as likely or more likely to beat 0.
fn compare(pool: Pool, other: Pool) -> Text {
  likelihood = maybe_in_task(() => {
    (totals, other_totals) = (pool.distribution(), other.distribution())
    totals.above(0).compare(other_totals.above(0))
  })

  match likelihood {
    :less_likely => "-1"
    :as_likely => "0"
    :more_likely => "1"
  }
}

// Gives the bytes of text in the chance of at least the middle total.
fn print_chance(pool: Pool) -> Text {
  bytes = maybe_in_task(() => {
    totals = pool.distribution()
    "{totals.at_least(totals.lowest + totals.counts.size / 2)}".size
  })

  "{bytes}"
}

// Gives the bytes of text in all the counts.
fn print_counts(pool: Pool) -> Text {
  bytes = maybe_in_task(() => pool.distribution().counts.sum(count => "{count}".size))
  "{bytes}"
}

fn check_refused(call: fn() fails TooLarge) {
  call() catch _ { return }
  panic("a smaller limit admits the pool")
}

// A task's result is copied out, which takes more memory than using it there.
fn maybe_in_task<R: Copy + Owned>(work: concurrent fn() -> R fails TooLarge) -> R
    fails TooLarge | tasks.StopReport {
  task_bytes = Env.get("TASK_BYTES") else return work()
  memory = task_bytes.to_int() else panic("TASK_BYTES is a number")
  tasks.isolated(limits: tasks.Limits { memory }, work)
}

fn number(arg: Str) -> Int { arg.to_int() else panic("an argument isn't a number") }

fn remainder_of(long: Natural) -> i128 {
  var remainder = i128(0)
  for limb in reverse long.limbs { remainder = ((remainder << 64) + limb) % prime }
  remainder
}
