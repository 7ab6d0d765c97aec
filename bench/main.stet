// Times each method of long multiplication, to show where the next should take over.
import ../long/karatsuba
import ../long/limbs
import ../long/transform

// Returns the mean time of a call, over a tenth of a second or more.
fn time(multiply: fn() -> List<u64>) -> Text {
  start = Clock.monotonic()
  var calls = 0
  while Clock.monotonic() - start < 100ms {
    // Using the product keeps the compiler from dropping the work.
    if multiply().all(limb => limb == 0) { panic("neither factor is zero") }
    calls += 1
  }

  micros = F64((Clock.monotonic() - start).micros()) / F64(calls)
  "{micros.to_fixed(1)} us"
}

fn schoolbook(a: [u64], b: [u64]) -> List<u64> {
  var product = List.filled(a.size + b.size, u64(0))
  limbs.schoolbook(edit product, a, b)
  product
}

fn main() {
  for size in [16, 32, 64, 96, 128, 256, 512, 1024, 4096, 32_768] {
    a = List.filled_by(size, i => u64(i + 1) *% 0x9e37_79b9_7f4a_7c15)
    b = a.reversed()
    times = [
      "schoolbook {time(() => schoolbook(a, b))}",
      "Karatsuba {time(() => karatsuba.multiply(a, b))}",
      "transform {time(() => transform.multiply(a, b))}",
    ]

    Console.print("{size} limbs: {times.join(", ")}")
  }
}
