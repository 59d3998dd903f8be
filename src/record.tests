import ./ledger { Ledger, Reading }
import ./testing/samples
import ./site { Site }
import ./tally { Forecast }

fn usage_of(measured_seconds: Size, measured: Size, estimated: Size) -> Usage {
  Usage { measured_seconds, missing_seconds: 900 - measured_seconds, measured, estimated }
}

test verdict {
  usage_of(900, 9000, 0), 10        => :within
  usage_of(900, 9001, 0), 10        => :over
  usage_of(1, 9001, 9001 * 899), 10 => :over
  usage_of(899, 8990, 10), 10       => :probably_within
  usage_of(899, 8990, 11), 10       => :probably_over
  usage_of(0, 0, 900), 10           => :not_measured
}

test percent_used {
  9000, 10 => 100
  9001, 10 => 101
}

// This is 2027-01-16 at 00:00 in the zone below.
const midnight = Moment.from_seconds(1_800_000_000) + 5h

// Ridge's meter misses the last 100 seconds, and Creek's misses them all.
fn entry_at(start: Moment, previous_end: Moment?) -> Entry {
  var open = Ledger()
  open.open(start, samples.small_mine().households.map(each => Watched(each, each.by_night.limit)))
  for name in ["Ridge", "Creek"] {
    open.advance(name, start + 15m, Forecast { machines: 9_000, background: 1_000 })
  }

  for second in 0..800 {
    open.hear("Ridge", Reading { at: start + 1s * second, loudness: 1_000 })
  }

  finished = Finished {
    period: open.periods[0],
    events: [Event { at: start + 65s, what: :stood_down("dozer", :stopped, ["Ridge", "Creek"]) }],
    held: ["dozer"],
    held_at: start + 16m,
    previous_end,
  }

  local = zone.parse_posix("AEDT-11") else panic("that's a zone")
  Entry(finished, local)
}

test "an entry says what was measured, what was estimated and what was done" {
  expect entry_at(midnight, midnight - 1h).text == """
    2027-01-16 00:00 to 00:15 (UTC+1100)
      Nothing was watched between 2027-01-15 23:00 and this quarter hour.
      Ridge: estimated to be within the limit. Average 33.0 dB, limit 35.0 dB, 64% of the allowance, with 100 of 900 seconds estimated.
      Creek: NOT MEASURED. The meter gave no readings.
      00:01:05 dozer was asked to stop, for Ridge, Creek.
      Held at 2027-01-16 00:16: dozer.


    """
  expect not entry_at(midnight, midnight).text.contains("Nothing was watched")
  expect entry_at(midnight, midnight + 1h).text.contains("The clock was set back")
}

test "a night runs from noon to noon" {
  expect entry_at(midnight + each(-12h, 0h, 12h - 15m), none).night == "2027-01-15"
  expect entry_at(midnight + 12h, none).night == "2027-01-16"
}

test "passing noise that lasts until the clocks change ends when its quarter hour does" {
  (summer, winter) =
    (zone.Offset { seconds: 39_600, name: "AEDT" }, zone.Offset { seconds: 36_000, name: "AEST" })
  local = Zone.from_changes(summer, [(midnight + 15m, winter)])
  var file = samples.site_file(), open = Ledger()
  file.households[0].passing_db = 43.0
  ridge = Site(file, samples.table_text, local).households[0]
  open.open(midnight, [Watched(ridge, ridge.by_night.limit)])
  open.advance("Ridge", midnight + 15m, Forecast { machines: 0, background: 1 })
  open.hear("Ridge", Reading { at: midnight + 899s, loudness: 1_000_000 })
  finished = Finished {
    period: open.periods[0],
    events: [],
    held: [],
    held_at: midnight,
    previous_end: none,
  }

  expect Entry(finished, local).text.contains("set aside from 00:14:59 to 00:15:00")
}
