// Tries the rounding functions on every finite F32, since their claims don't tell the zeros apart.
// Build it with optimizations, and allow a few minutes.
import floatset { FloatSet }

// The blocks don't line up with powers of two, so some of them cross each one.
const block_size = 1_000_003
const infinity_bits = 0x7f80_0000

fn is_sound(predict: fn(FloatSet<F32>) -> FloatSet<F32>, machine: fn(F32) -> F32) -> Bool {
  for sign in [0, 1 << 31] {
    for first in 0..infinity_bits by block_size {
      last = min(first + block_size, infinity_bits) - 1
      (a, b) = (F32.from_bits(u32(sign + first)), F32.from_bits(u32(sign + last)))
      results = predict(FloatSet.between(min(a, b), max(a, b)))
      for bits in first..=last {
        if not results.has(machine(F32.from_bits(u32(sign + bits)))) { return false }
      }
    }
  }

  true
}

fn main() -> u8 {
  verdicts = [
    ("floor", is_sound(set => set.floor(), x => x.floor())),
    ("ceil", is_sound(set => set.ceil(), x => x.ceil())),
    ("trunc", is_sound(set => set.trunc(), x => x.trunc())),
    ("round", is_sound(set => set.round(), x => x.round())),
    ("round_half_even", is_sound(set => set.round_half_even(), x => x.round_half_even())),
  ]

  for (name, is_ok) in verdicts {
    Console.print("{name}: {if is_ok { "ok" } else { "FAILED" }}")
  }

  if verdicts.all(((_, is_ok)) => is_ok) { 0 } else { 1 }
}
