import ./testing/times { start }

// Returns the order of the calls for these whole minutes.
fn order_of(minutes: [Int], now: Duration) -> List<Int> {
  gaps = minutes.map(minute => Span { from: start + 1m * minute, to: start + 1m * (minute + 1) })
  in_calling_order(gaps, start + now).map(gap => (gap.from - start) / 1m)
}

test "a meter is asked for its last minute first, newest first, and then the earlier period" {
  expect order_of([16, 3, 18, 19], 19m + 30s + 5s * each(0..5)) == [19, 18, 3, 16]
}

test "each of a period's old minutes is asked for first once in 15 rounds" {
  minutes = List.filled_by(15, minute => minute)
  expect List.filled_by(15, round => order_of(minutes, 20m + 5s * round)[0]).sorted() == minutes
}
