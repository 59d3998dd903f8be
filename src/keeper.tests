// These run the keeper against a simulated mine, a second at a time, and judge it by what the
// households really heard.
import ./wind { Wind }
import ./testing/demo_mine { energy_of, machines_at_ridge }
import ./testing/samples
import ./testing/times { start }

type Night {
  mine: Site = samples.small_mine(),
  keeper: Keeper = Keeper(),
  fleet: Map<Text, Report> = Map(),
  wind: Wind = :calm,
  refusing: Text = "",      // a machine that ignores its requests
  left_out: Text = "",      // one that isn't reported
  table_error: F64 = 0.0,   // how many decibels louder the machines are than the table says
  other_noise: F64 = 24.0,  // in decibels, at Ridge
  is_meter_up: Bool = true,
  is_station_up: Bool = true,
  at_ridge: List<F64> = [],  // the true energy of each second
}

fn Night.report(self, machine: Str) -> Report {
  @fleet.get(machine) else Report { mode: :full, asked: :full }
}

fn Night.run(edit self, length: Duration) {
  for _ in 0..length / 5s {
    by_table = machines_at_ridge(@wind is :w, @report("dozer").mode, @report("truck").mode)
    machines = by_table * energy_of(@table_error)

    var poll = Poll {}
    for _ in 0..5 {
      (at, level) = (start + 1s * @at_ridge.size, machines + energy_of(@other_noise))
      @at_ridge.push(level)
      poll.readings.get_or_insert("Creek", []).push(Reading { at, loudness: 2246 })
      if @is_meter_up {
        loudness = level.round().to_int() else panic("it's a small number")
        poll.readings.get_or_insert("Ridge", []).push(Reading { at, loudness })
      }
    }

    now = start + 1s * @at_ridge.size
    if @is_station_up { poll.wind = Observation { at: now, wind: @wind } }

    // A machine responds one poll after it's asked.
    for name in ["dozer", "truck", "crusher"] {
      asked = @report(name).asked
      @fleet[name] = Report { mode: if name == @refusing { :full } else { asked }, asked }
    }

    poll.reports = @fleet
    _ = poll.reports.swap_remove(@left_out)
    for request in @keeper.step(@mine, poll, now) {
      @fleet[request.machine] = Report { ..@report(request.machine), asked: request.mode }
      @keeper.note_sent(@mine, request, now)
      receipt = @keeper.note_taken(@mine, request, now, now)
      @keeper.date_request(receipt)
    }
  }
}

fn Night.story(self) -> List<Text> {
  @keeper.events.map(event => "{(event.at - start).seconds()} {event.what.describe()}")
}

fn Night.kept_the_promise(self) -> Bool {
  for period in @at_ridge.chunks(900) {
    var total = 0.0
    for level in period { total += level }
    if total > energy_of(35.0) * 900.0 { return false }
  }

  true
}

test "a calm night needs nothing" {
  var night = Night {}
  night.run(20m)
  expect night.story().is_empty()
}

test "a west wind slows the dozer, which is released two minutes after the wind drops" {
  var night = Night { wind: :w }
  night.run(20m)
  night.wind = :calm
  night.run(10m)
  expect night.story() == [
    "5 dozer was asked to run slowly, for Ridge.",
    "10 dozer complied, and is running slowly.",
    "1330 dozer was released, and may run at full speed.",
  ]
  expect night.kept_the_promise()
}

test "when the dozer ignores its requests, that's noted and the truck is stopped" {
  var night = Night { wind: :w, refusing: "dozer" }
  night.run(5m)
  expect night.story() == [
    "5 dozer was asked to run slowly, for Ridge.",
    "35 dozer has NOT complied with the request to run slowly. It's at full speed.",
    "35 dozer was asked to stop, for Ridge.",
    "65 dozer has NOT complied with the request to stop. It's at full speed.",
    "65 truck was asked to stop, for Ridge.",
    "70 truck complied, and is stopped.",
  ]
}

test "with a dead meter the table still protects the household, and nothing is released" {
  var night = Night { wind: :w, is_meter_up: false }
  night.run(15m)
  night.wind = :calm
  night.run(15m)
  expect night.report("dozer").asked == :slow and night.kept_the_promise()

  night.is_meter_up = true
  night.run(10s)
  expect night.story().last_items(2) == [
    "1805 The meter at Ridge is giving readings again.",
    "1810 dozer was released, and may run at full speed.",
  ]
}

test "a car that passes just before a meter dies doesn't stop the mine" {
  var night = Night {}
  night.run(5m)
  night.other_noise = 38.0
  night.run(5s)
  (night.other_noise, night.is_meter_up) = (24.0, false)
  night.run(30m)
  expect night.story() == ["335 The meter at Ridge has stopped giving readings."]
}

test "with no wind reading, the worst wind is assumed" {
  var night = Night { is_station_up: false }
  night.run(5s)
  expect night.story() == [
    "5 The wind isn't known, so the worst one is assumed.",
    "5 dozer was asked to run slowly, for Ridge.",
  ]
}

test "noise that isn't in the table uses up the allowance too" {
  var night = Night { other_noise: 33.0 }
  night.run(30m)
  expect night.kept_the_promise() and night.report("dozer").asked != :full
  expect night.report("crusher").asked == :full
}

test "once the allowance is gone, the machines wait for the next period" {
  var night = Night { other_noise: 60.0 }
  night.run(5s)
  night.other_noise = 24.0
  night.run(890s)
  expect night.report("dozer").asked == :stopped and night.report("truck").asked == :stopped

  night.run(5s)
  expect night.report("dozer").asked == :full and night.report("truck").asked == :full
}

test "a hold from before the keeper started is noted, and released when there's room" {
  var night = Night {}
  night.fleet["truck"] = Report { mode: :stopped, asked: :stopped }
  night.run(3m)
  expect night.story() == [
    "5 truck already had a request to stop.",
    "5 truck complied, and is stopped.",
    "130 truck was released, and may run at full speed.",
  ]
}

test "a machine that complies and starts again is no longer counted on, and that's noted" {
  var night = Night { wind: :w }
  night.run(10s)
  night.refusing = "dozer"
  night.run(5s)
  expect night.story() == [
    "5 dozer was asked to run slowly, for Ridge.",
    "10 dozer complied, and is running slowly.",
    "15 dozer is at full speed, so it's no longer counted on to run slowly.",
    "15 dozer was asked to stop, for Ridge.",
  ]
}

test "a machine that's left out of the reports counts as at full speed after 15 seconds" {
  var night = Night { wind: :w }
  night.run(1m)
  night.left_out = "dozer"
  night.run(15s)
  expect night.story().last_items(2) == [
    "75 dozer could NOT be checked, so it's counted as at full speed.",
    "75 dozer was asked to stop, for Ridge.",
  ]
  expect night.report("dozer").asked == :stopped
}

test "with no reports, a hold is said to be for the household whose meter called for it" {
  // With no wind known, a stop is planned for Ridge, which gains nothing if the dozer slows.
  table_text = samples.table_text.replace("37,29", "37,") + "\ndozer,Creek,,30,"
  mine = Site(samples.site_file(), table_text, times.local())
  var keeper = Keeper()
  for round, at_creek in [251, 10_000] {
    now = start + 5s * (round + 1)
    var poll = Poll {}
    for (name, loudness) in [("Ridge", 251), ("Creek", at_creek)] {
      poll.readings[name] =
        List.filled_by(5, back => Reading { at: now - 1s * (back + 1), loudness })
    }

    for request in keeper.step(mine, poll, now) { keeper.note_sent(mine, request, now) }
    expect keeper.standing("dozer").asked is :stopped
  }

  expect keeper.events.has(Event {
    at: start + 10s,
    what: :stood_down("dozer", :stopped, ["Creek"]),
  })
}

type Minutes = Int where 1 <= it <= 8

type Spell =
  | calm(Minutes)
  | west(Minutes)
  | west_with_no_meter(Minutes)
  | west_with_no_station(Minutes)

type Spells = List<Spell> where it.size <= 6
type TableError = Int where -3 <= it <= 2

test "the promise is kept through any weather and outages" (spells: Spells, error: TableError) {
  // With no meter, nothing can correct a table that understates the noise.
  is_ever_deaf = spells.any(spell => spell is :west_with_no_meter(_))
  var night = Night { table_error: F64(if is_ever_deaf { min(error, 0) } else { error }) }
  for spell in spells {
    night.wind = if spell is :calm(_) { :calm } else { :w }
    night.is_meter_up = spell is not :west_with_no_meter(_)
    night.is_station_up = spell is not :west_with_no_station(_)
    match spell {
      :calm(n) | :west(n) | :west_with_no_meter(n) | :west_with_no_station(n) => night.run(1m * n)
    }
  }

  expect night.kept_the_promise()
  expect night.report("crusher").asked == :full
}

type OtherNoise = Int where 24 <= it <= 29  // That's too little to hold a machine for.
type NoisyRounds = List<OtherNoise> where it.size <= 20

test "the background is the average of a meter's last minute, however long ago that was" (
  rounds: NoisyRounds,
) {
  var night = Night {}
  night.run(14m)
  for level in rounds {
    night.other_noise = F64(level)
    night.run(5s)
  }

  var total = 0.0
  for level in night.at_ridge.last_items(60) {
    total += level - machines_at_ridge(false, :full, :full)
  }

  night.is_meter_up = false
  for _ in 0..30 {
    background = night.keeper.forecast(night.mine.households[0]).background
    expect (F64(background) - total / 60.0).abs() < 2.0
    night.run(5s)
  }
}

// ## The room for a release

// Ridge has room for the dozer or the truck, but not both, and the truck produces more.
const one_at_a_time = """
  machine,household,wind,full_db,slow_db
  dozer,Ridge,,32,
  truck,Ridge,,32,
  crusher,Creek,,20,
  """

// Takes a step in which nothing is heard but the background.
fn Keeper.quiet_step(edit self, elapsed: Duration, reports: Map<Text, Report>) -> List<Request> {
  now = start + elapsed
  readings = List.filled_by(5, back => Reading { at: now - 1s * (back + 1), loudness: 251 })
  poll = Poll { readings: Map.of_pairs([("Ridge", readings)]), reports }
  @step(Site(samples.site_file(), one_at_a_time, times.local()), poll, now)
}

test "a released machine's room isn't given to another before a report shows it to be held" {
  held = Report { mode: :stopped, asked: :stopped }
  var keeper = Keeper(), reports = Map<Text, Report>()
  reports["dozer"] = held
  reports["truck"] = Report { mode: :stopped, asked: :full }
  for round in 1..25 {
    expect keeper.quiet_step(5s * round, reports).is_empty()
    reports["truck"] = held  // Its hold is a round younger than the dozer's.
  }

  expect keeper.quiet_step(125s, reports) == [Request { machine: "dozer", mode: :full }]

  // The fleet system takes that, and then fails to report, or leaves the dozer out.
  _ = reports.swap_remove("dozer")
  if each(false, true) { reports.clear() }
  expect not keeper.quiet_step(130s, reports).has(Request { machine: "truck", mode: :full })
}

test "a machine that's parked doesn't keep a held one waiting" {
  var keeper = Keeper(), reports = Map<Text, Report>()
  reports["dozer"] = Report { mode: :stopped, asked: :stopped }
  reports["truck"] = Report { mode: :stopped, asked: :full }
  for round in 1..25 { expect keeper.quiet_step(5s * round, reports).is_empty() }

  expect keeper.quiet_step(125s, reports) == [Request { machine: "dozer", mode: :full }]
}

test "a released machine that doesn't start has its room for five minutes, and no longer" {
  var keeper = Keeper(), reports = Map<Text, Report>(), released = List<(Int, Text)>()
  for name in ["dozer", "truck"] { reports[name] = Report { mode: :stopped, asked: :stopped } }

  for round in 1..=100 {
    for request in keeper.quiet_step(5s * round, reports) {
      released.push((5 * round, request.machine))
      reports[request.machine] = Report { mode: :stopped, asked: request.mode }
    }
  }

  expect released == [(125, "truck"), (430, "dozer")]
}
