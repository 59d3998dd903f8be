import ./tally { all_noise }

const start = Moment.from_seconds(1_800_000_000)  // This is on a quarter hour.

// Returns a ledger that has run from `start` until this long after, with no readings.
fn ledger_after(elapsed: Duration) -> Ledger {
  var ledger = Ledger {}
  ledger.open(start, [])
  ledger.open(start + elapsed, [])
  ledger.advance("Ridge", start + elapsed, Forecast { machines: 0, background: 1 })
  ledger
}

fn Ledger.measured(self) -> List<Int> {
  @periods.map(period => period.tally("Ridge").usage(all_noise).measured)
}

test "a reading on the boundary belongs to the period that begins there" {
  var ledger = ledger_after(901s)
  ledger.hear("Ridge", Reading { at: start + 899.999s, loudness: 5 })
  ledger.hear("Ridge", Reading { at: start + 900s, loudness: 70 })
  expect ledger.measured() == [5, 70]
}

test "a reading from the future or from a period that isn't open moves into no other" {
  var ledger = ledger_after(10s)
  ledger.hear("Ridge", Reading { at: start + each(-1ms, 10s, 900s, 24h * 36_500), loudness: 5 })
  expect ledger.measured() == [0]
}

type NearBoundary = Int where 895 <= it <= 905
type SmallLoudness = Int where 1 <= it <= 1000

test "readings in any order, with repeats, count once each" (
  readings: List<(NearBoundary, SmallLoudness)>,
) {
  var ledger = ledger_after(910s)
  for (second, loudness) in readings {
    ledger.hear("Ridge", Reading { at: start + 1s * second, loudness })
  }

  var expected: List<Int> = [0, 0]
  for second in 895..=905 {
    loudest = readings.filter(each => each.0 == second).map(each => each.1).max() else continue
    expected[second / 900] += loudest
  }

  expect ledger.measured() == expected
}

test "a meter is asked for its new seconds, and apart from them, for each minute's missing ones" {
  var ledger = ledger_after(905s)
  for second in [0, 1, 3, 900, 901, 902, 903, 904] {
    ledger.hear("Ridge", Reading { at: start + 1s * second, loudness: 5 })
  }

  old_gaps = List.filled_by(15, minute => Span {
    from: start + max(1m * minute, 2s),
    to: start + 1m * (minute + 1),
  })

  expect ledger.gaps("Ridge", start + 905s) == old_gaps
  expect ledger.gaps("Ridge", start + 912s)
    == old_gaps + [
      Span { from: start + 905s, to: start + 907s },
      Span { from: start + 907s, to: start + 912s },
    ]
  expect ledger.measured_in("Ridge", all_noise, Span { from: start + 3s, to: start + 902s }).size
    == 3
}

test "a period closes once it has ended, and only once" {
  var ledger = ledger_after(959s)
  expect ledger.close_earliest(start + 959s - late_allowance) is none
  expect ledger.close_earliest(start + 960s - late_allowance)?.start == start
  expect ledger.close_earliest(start + 960s) is none
  expect ledger.current(start + 960s).start == start + 15m
}
