// What the programs that the scripts run have in common.
import odds
import tasks

pub const prime = (1 << 61) - 1

pub fn remainder_of(number: odds.Natural) -> i128 {
  var remainder = i128(0)
  for limb in reverse number.limbs { remainder = ((remainder << 64) + limb) % prime }
  remainder
}

// If TASK_BYTES is set, it does the work in an isolated task with that memory limit. The result is
// then copied out, which takes more memory than using it there.
pub fn run<R: Copy + Owned, E: Copy>(work: concurrent fn() -> R fails E) -> R
    fails E | tasks.StopReport {
  task_bytes = Env.get("TASK_BYTES") else return work()
  memory = task_bytes.to_int() else panic("TASK_BYTES is a number")
  tasks.isolated(limits: tasks.Limits { memory }, work)
}
