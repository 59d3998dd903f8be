test from_decibels {
  0.0   => 1
  30.0  => 1_000
  35.0  => 3_162
  140.0 => 100_000_000_000_000
}

test "half of the time at 30 dB and half at 50 dB is 47 dB, and not 40" {
  expect average_decibels(from_decibels(30.0) + from_decibels(50.0), 2).to_fixed(1) == "47.0"
}

test "every level that a night can have reads back to a tenth of a decibel" {
  for tenths in 200..=1400 {
    level = F64(tenths) / 10.0
    expect average_decibels(from_decibels(level), 1).to_fixed(1) == level.to_fixed(1)
  }
}
