// Random numbers that are looked up by name, and not drawn in turn from a stream. Asking for one
// never changes another, which is why a stroke stays put while the drawing changes around it.
import random
import siphash

pub type Dice { key: u64 }

pub fn Dice.new(seed: Int) -> Dice { Dice { key: u64.wrap(seed) } }

// The dice for one part of whatever these dice are for.
pub fn Dice.named(self, name: Str) -> Dice {
  // The hash only has to be the same everywhere, so its key is no secret.
  Dice { key: siphash.siphash13([0; 16], @key, name) }
}

pub fn Dice.numbered(self, number: Int) -> Dice {
  var stream = random.stream(@key, number)
  Dice { key: stream.next() }
}

// The same dice always give the same number.
pub fn Dice.between(self, low: F64, high: F64) -> F64 {
  low + (high - low) * (F64(@key >> 11) / F64(1 << 53))
}

// A smooth curve between -1 and 1, which has a random value at each whole number.
pub fn Dice.wave(self, at: F64) -> F64 {
  whole = at.floor()
  from = @value_at(whole)
  from + (@value_at(whole + 1.0) - from) * ease(at - whole)
}

fn Dice.value_at(self, whole: F64) -> F64 { @numbered(Int.wrap(whole.bits())).between(-1.0, 1.0) }

// Rises from 0 to 1 as t does, and is level at both ends.
pub fn ease(t: F64) -> F64 { t * t * (3.0 - 2.0 * t) }
