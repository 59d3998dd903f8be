fn tally_of(elapsed: Int, machines: Energy) -> Tally {
  var tally = Tally {}
  tally.advance(elapsed, Forecast { machines, background: 10 })
  tally
}

test "a missing second counts as its forecast" {
  var tally = tally_of(3, 500)
  tally.hear(1, 100)
  expect tally.usage(all_noise)
    == Usage { measured_seconds: 1, missing_seconds: 2, measured: 100, estimated: 1020 }
  expect tally.seconds_left() == 897
}

test "a missing second counts as the measured average, if that's louder" {
  var tally = tally_of(3, 500)
  tally.hear(0, 1000)
  tally.hear(1, 3001)
  expect tally.usage(all_noise).estimated == 2001
}

test "with no readings and no machines, there's still the background" {
  expect tally_of(900, 0).usage(all_noise).total() == 9000
}

test "a second that's reported again counts once, at its loudest" {
  var tally = tally_of(1, 0)
  for loudness in [200, 300, 100, 300] { tally.hear(0, loudness) }
  expect tally.usage(all_noise).total() == 300
}

test "a repeated second keeps the louder level and the louder db, whichever reports they come from" {
  (reports, heard, mine): ([(Loudness, Loudness?); 2], Loudness, MineLevel) = each(
    ([(900, 100), (500, 300)], 900, MineLevel { level: 300, is_alone: true }),
    ([(900, 100), (500, none)], 900, MineLevel { level: 500, is_alone: false }),
    ([(900, 500), (500, none)], 900, MineLevel { level: 500, is_alone: true }),
    ([(400, 100), (500, none)], 500, MineLevel { level: 500, is_alone: false }),
  )
  var tally = tally_of(1, 0)
  first = each(0, 1)
  for (loudness, part) in [reports[first], reports[1 - first]] { tally.hear(0, loudness, part) }
  expect tally.seconds[0].heard == heard and tally.seconds[0].mine == mine
}

test "a clock that steps back loses nothing" {
  var tally = tally_of(5, 0)
  tally.hear(4, 700)
  tally.advance(2, Forecast { machines: 0, background: 1 })
  expect tally.usage(all_noise).measured == 700
}
