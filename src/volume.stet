// Makes one sample quieter.
import ./wav { Sampling }

pub data Gain { numerator: Int, denominator: Int } where 0 <= numerator < denominator

// Multiplies the value of every channel.
pub fn Gain.apply(self, edit sample: [u8], sampling: Sampling) {
  size = sampling.bytes_per_value()
  for at in 0..sample.size by size {
    edit value = sample[at..at + size]
    var stored = 0
    for byte in reverse value { stored = stored * 256 + byte }
    stored = if sampling.is_float { @of_float(u32(stored)) } else { @of_integer(stored, sampling) }
    for i in 0..size { value[i] = u8.wrap(stored >> (8 * i)) }
  }
}

fn Gain.of_float(self, stored: u32) -> Int {
  F32(F64(F32.from_bits(stored)) * F64(@numerator) / F64(@denominator)).bits()
}

// At 8 bits, silence is 128. Wider values are in two's complement.
fn Gain.of_integer(self, stored: Int, sampling: Sampling) -> Int {
  step = 1 << (sampling.bits - sampling.used_bits)
  if sampling.bits == 8 { return 128 + @of_level(stored - 128) / step * step }
  is_negative = stored >= 1 << (sampling.bits - 1)
  @of_level(if is_negative { stored - (1 << sampling.bits) } else { stored }) / step * step
}

// A level is how far a value is from silence.
fn Gain.of_level(self, level: Int) -> Int {
  // It's the exact product, rounded toward silence.
  claim {
    lost = level * @numerator - result * @denominator
    if level >= 0 { 0 <= lost < @denominator } else { -@denominator < lost <= 0 }
  }

  // Whatever the rule says, it gets no louder, and doesn't cross to the other side of silence.
  claim min(level, 0) <= result <= max(level, 0)

  level.mul_div(@numerator, @denominator, :down) else panic("a gain is less than 1")
}
