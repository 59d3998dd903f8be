test classify {
  270.0, 0.4 => :calm
  270.0, 0.5 => :w
  0.0, 3.0   => :n
  22.4, 3.0  => :n
  22.5, 3.0  => :ne
  337.4, 3.0 => :nw
  337.5, 3.0 => :n
  360.0, 3.0 => :n
}

const start = Moment.from_seconds(1_800_000_000)

test "a wind is planned for until two minutes after it was last seen" {
  var recent = RecentWinds {}
  recent.update(Observation { at: start, wind: :w }, start)
  recent.update(Observation { at: start + 2m, wind: :calm }, start + 2m)
  expect recent.possible() == [:calm, :w]

  recent.update(none, start + 121s)
  expect recent.possible() == [:calm]
}

test "an observation that's stale or from the future leaves every wind possible" {
  var recent = RecentWinds {}
  recent.update(Observation { at: start + each(-3m, 1h), wind: :calm }, start)
  expect recent.possible().size == 9
}
