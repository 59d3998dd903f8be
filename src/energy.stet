// Decibels can't be added or averaged, so every level becomes energy as soon as it's read. Energy
// is a whole number, which makes sums and comparisons exact.

// The unit is one second of sound at 0 dB. So 30 dB is 1,000 a second, and 40 dB is 10,000.
pub type Energy = Int where it >= 0

// The energy of one second of sound. It's never silence.
pub type Loudness = Int where 1 <= it <= 100_000_000_000_000

// This is the top of a sound level meter's range.
pub type Decibels = F64 where 0.0 <= it <= 140.0

pub fn from_decibels(level: Decibels) -> Loudness {
  energy = F64(10).pow(level / 10.0).round().to_int() else panic("140 dB fits in an Int")
  Loudness(energy)
}

// Takes this many decibels off, down to the quietest Loudness.
pub fn lowered(loudness: Loudness, by: Decibels) -> Loudness {
  claim result <= loudness

  (F64(loudness) / F64(10).pow(by / 10.0)).round().to_int_clamped(1, loudness)
}

// Returns the steady level that has this much energy in this many seconds.
pub fn average_decibels(total: Energy, seconds: Int) -> F64 {
  require total > 0, seconds > 0

  10.0 * (F64(total) / F64(seconds)).log10()
}
