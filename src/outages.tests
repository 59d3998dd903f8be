// These run the real main at the demo's mine, while its fleet system fails in various ways.
import server/scenarios {
  Behavior, Peers, move_clock, read_file, set_disk_fault, set_peer_behavior, wait,
}
import ./mode { Mode, quieter }
import ./testing/demo_devices { Devices, taken, with_script }
import ./testing/demo_mine { DemoMine, Script, all_night, energy_of }
import ./testing/liaison { the_record }
import ./testing/operator { events_until, run_until, start_keeper, stop_keeper, wait_until }
import ./testing/times { clock }

with scenarios, Peers = Devices {}

// The wind rises while the fleet system is out.
fn rising_wind() -> Script { Script { west: [(130s, 1h)] }.with_outage(2m, 3m) }

// ## Time to comply

test "a machine whose request was held up by an outage has its whole time to comply" {
  with_script(Script { ..rising_wind(), time_to_obey: 20s }, () => {
    expect not events_until(15m).any(line => line.contains("NOT complied"))
    expect taken() == ["22:03:00 Dozer 1 slow"]
  })
}

test "a machine that ignores a request that was held up is blamed when its time is up" {
  with_script(Script { ..rising_wind(), is_dozer_deaf: true }, () => {
    expect events_until(5m).filter(line => line.contains("NOT complied")) == [
      "22:03:35 Dozer 1 has NOT complied with the request to run slowly. It's at full speed.",
      "22:04:10 Dozer 1 has NOT complied with the request to stop. It's at full speed.",
    ]
    expect taken()
      == ["22:03:00 Dozer 1 slow", "22:03:35 Dozer 1 stopped", "22:04:10 Truck 7 stopped"]
  })
}

test "a request that's refused for a minute is blamed on the fleet system, and not the machine" {
  with_script(Script { west: all_night, no_requests: [(0s, 1m)], time_to_obey: 20s }, () => {
    expect events_until(2m) == [
      "22:00:00 Dozer 1 was asked to run slowly, for Ridge Farm.",
      "22:00:30 Dozer 1 is at full speed. The fleet system has NOT taken the request to run slowly.",
      "22:00:30 Dozer 1 was asked to stop, for Ridge Farm.",
      "22:01:00 Dozer 1 is at full speed. The fleet system has NOT taken the request to stop.",
      "22:01:00 Truck 7 was asked to stop, for Ridge Farm.",
      "22:01:20 Dozer 1 complied, and is stopped.",
      "22:01:20 Truck 7 complied, and is stopped.",
      "Still held: Dozer 1 (asked to stop), Truck 7 (asked to stop).",
    ]
  })
}

test "a machine that obeys during an outage isn't blamed on the report from before it" {
  with_script(Script { west: all_night, time_to_obey: 25s }.with_outage(25s, 40s), () => {
    expect not events_until(1m).any(line => line.contains("NOT complied"))
  })
}

test "a restart keeps the date of a new hold, unless a kill came before the next round" {
  (is_killed, blamed_at) = each((false, "22:00:35"), (true, "22:00:55"))
  with_script(Script { west: all_night, is_dozer_deaf: true }, () => {
    first = start_keeper()
    wait_until(2s)
    if is_killed { first.signal(:kill) } else { stop_keeper(first) }
    wait_until(20s)
    expect events_until(1m)[0].starts_with("{blamed_at} Dozer 1 has NOT complied")
  })
}

test "setting the clock forward doesn't use up a machine's time to comply" {
  with_script(Script { west: all_night, is_dozer_deaf: true }, () => {
    keeper = start_keeper()
    wait(2s)
    move_clock(40s)
    wait(27s)
    expect not keeper.stdout().contains("NOT complied")

    wait(7s)
    expect keeper.stdout().contains("Dozer 1 has NOT complied with the request to run slowly.")
    stop_keeper(keeper)
  })
}

fn slow_meters() -> Script { Script { west: all_night, meter_delay: 0.9s, tick: 1ms } }

test "with slow meters, a machine that obeys just in time is neither blamed nor stopped" {
  with_script(Script { ..slow_meters(), time_to_obey: 29.5s }, () => {
    wait_until(each(0s, 1m))  // A round as a quarter hour begins has nothing to ask the meters.
    expect not events_until(2m).any(line => line.contains("NOT complied"))
    expect Peers.mine.taken.map(request => request.mode) == [:slow]
  })
}

test "with slow meters, a machine that ignores its request is blamed and stopped within a round" {
  with_script(Script { ..slow_meters(), is_dozer_deaf: true }, () => {
    wait_until(each(0s, 1m))
    events = events_until(2m)
    [slow, stop, ..] = Peers.mine.taken else panic("it's asked twice")
    expect stop.mode is :stopped and 30s <= stop.at - slow.at <= 36s
    expect events[1].starts_with("{clock(stop.at)} Dozer 1 has NOT complied")
  })
}

// The meter holds each round up for four seconds, by when the fleet system's report is that old.
fn hang_creek_meter() {
  set_peer_behavior("devices", Behavior { path: "/meters/1", response: :stall })
}

test "while a meter hangs, a machine that obeys in time isn't blamed on an early report" {
  with_script(Script { west: [(1m, 1h)], time_to_obey: each(26s, 27s, 30s) }, () => {
    hang_creek_meter()
    expect not events_until(150s).any(line => line.contains("NOT complied"))
  })
}

test "while a meter hangs, a machine that slows in time isn't stopped on an early report" {
  with_script(Script { west: [(1m, 1h)], time_to_obey: each(27s, 30s) }, () => {
    hang_creek_meter()
    run_until(150s)
    expect taken() == ["22:01:04 Dozer 1 slow"]
  })
}

test "while a meter hangs, a machine that ignores its requests is still made up for, and blamed" {
  with_script(Script { west: [(1m, 1h)], is_dozer_deaf: true }, () => {
    hang_creek_meter()
    expect events_until(140s).filter(line => line.contains("NOT")) == [
      "22:01:39 Dozer 1 has NOT complied with the request to run slowly. It's at full speed.",
      "22:02:14 Dozer 1 has NOT complied with the request to stop. It's at full speed.",
    ]
    expect taken()
      == ["22:01:04 Dozer 1 slow", "22:01:39 Dozer 1 stopped", "22:02:14 Truck 7 stopped"]
  })
}

// ## Requests that were planned in an outage

// The dozer has been running slowly for five minutes when the fleet system goes out.
fn steady_wind() -> Script { Script { west: all_night }.with_outage(5m, 325s) }

test "a stop that was planned in an outage is dropped when the dozer is seen to be slow" {
  with_script(steady_wind(), () => {
    run_until(16m + 5s)
    expect taken() == ["22:00:00 Dozer 1 slow"]
    expect not the_record().contains("withdrawn")
    expect not the_record().contains("released")
  })
}

test "a needless stop that was planned in an outage is dropped, even after a kill" {
  with_script(steady_wind(), () => {
    first = start_keeper()
    wait_until(315s)
    first.signal(:kill)
    expect (read_file("records/state.json") else "").contains(`"asked":"stopped"`)

    wait_until(330s)
    expect not events_until(15m).any(line => line.contains("to stop"))
    expect taken() == ["22:00:00 Dozer 1 slow"]
  })
}

test "a stop that's still called for is sent in the first round after the outage" {
  with_script(Script { ..steady_wind(), dozer_resumes_at: 305s }, () => {
    expect not events_until(6m).any(line => line.contains("withdrawn"))
    expect taken() == ["22:00:00 Dozer 1 slow", "22:05:25 Dozer 1 stopped"]
  })
}

test "requests for a wind that came and went during an outage are neither taken nor released" {
  with_script(Script { west: [(130s, 150s)] }.with_outage(2m, 6m), () => {
    run_until(16m + 5s)
    expect taken().is_empty()
    expect the_record().contains("22:06:00 The request to Dozer 1 to run slowly was withdrawn.")
    expect the_record().count("was withdrawn") == 1
    expect not the_record().contains("released") and not the_record().contains("Held")
  })
}

test "a release that arrived as an outage began is recorded, and so is the request after it" {
  script = Script { west: [(0s, 5s), (150s, 1h)] }.with_outage(130s, 3m)
  with_script(script, () => {
    expect events_until(184s)[2..] == [
      "22:02:10 Dozer 1 was released, and may run at full speed.",
      "22:02:35 Dozer 1 was asked to run slowly, for Ridge Farm.",
      "Still held: Dozer 1 (asked to run slowly).",
    ]
    expect taken() == ["22:00:00 Dozer 1 slow", "22:02:05 Dozer 1 full", "22:03:00 Dozer 1 slow"]
  })
}

// ## Holds that the fleet system no longer has

test "a hold that was lifted by hand between two runs isn't said never to have arrived" {
  with_script(Script { west: [(0s, 1m)] }, () => {
    run_until(1m)
    expect Peers.mine.request("Dozer 1", :full, 2m)
    wait_until(5m)
    expect events_until(6m)
      == ["22:05:00 The fleet system no longer has the request to Dozer 1 to run slowly."]
  })
}

test "a hold that's lost between two reports isn't said not to have been taken" {
  with_script(Script { west: all_night }, () => {
    keeper = start_keeper()
    wait_until(61s)
    expect Peers.mine.request("Dozer 1", :full, 61s)
    wait_until(2m)
    stop_keeper(keeper)
    expect not keeper.stdout().contains("NOT taken")
    expect keeper.stdout()
      .contains("22:01:05 The fleet system no longer has the request to Dozer 1 to run slowly.")
  })
}

test "a stop that's released in an outage, and followed by a milder hold, isn't said to be lost" {
  with_script(Script { west: [(0s, 5s), (4m, 1h)], no_reports: [(1m, 5m)] }, () => {
    expect Peers.mine.request("Dozer 1", :stopped, 0s)
    events = events_until(305s)
    expect Peers.mine.request_at("Dozer 1", 299s).mode == :slow
    expect events.has("22:02:05 Dozer 1 was released, and may run at full speed.")
    expect events.has("22:04:05 Dozer 1 was asked to run slowly, for Ridge Farm.")
    expect not events.any(line => line.contains("request to Dozer 1"))
  })
}

test "a hold that was taken over, and then lost, is asked for again" {
  with_script(Script {}, () => {
    expect Peers.mine.request("Dozer 1", :stopped, 0s) and Peers.mine.request("Dozer 1", :full, 61s)
    expect events_until(72s)[2..] == [
      "22:01:05 The fleet system no longer has the request to Dozer 1 to stop.",
      "22:01:05 Dozer 1 was asked to stop.",
      "22:01:10 Dozer 1 complied, and is stopped.",
      "Still held: Dozer 1 (asked to stop).",
    ]
  })
}

// ## Requests in a round with no report

// The fleet system comes back between a round's poll and its requests.
fn Script.with_outage_ending_mid_round(self, from: Duration, until: Duration) -> Script {
  Script { ..@with_outage(from, until), no_reports: @no_reports + [(from, until + 5s)] }
}

test "a needless stop isn't taken by a fleet system that comes back in the middle of a round" {
  with_script(Script { west: all_night }.with_outage_ending_mid_round(5m, 320s), () => {
    run_until(6m)
    expect taken() == ["22:00:00 Dozer 1 slow"]
  })
}

test "a fleet system that's back in mid-round in a risen wind takes the mildest hold that will do" {
  with_script(Script { west: [(130s, 1h)] }.with_outage_ending_mid_round(2m, 3m), () => {
    run_until(5m)
    expect taken() == ["22:03:00 Dozer 1 slow"]
  })
}

test "a stop that may have arrived in an outage isn't eased, even if the wind has dropped" {
  with_script(Script { west: [(0s, 230s)] }.with_outage_ending_mid_round(0s, 350s), () => {
    expect events_until(6m).has("22:02:45 Dozer 1 was asked to stop, for Ridge Farm.")
    expect taken() == ["22:05:50 Dozer 1 stopped"]
  })
}

test "a fleet system that's back in mid-round isn't sent the release of a hold that it never had" {
  with_script(Script { west: [(130s, 150s)] }.with_outage_ending_mid_round(2m, 6m), () => {
    run_until(7m)
    expect taken().is_empty()
  })
}

test "a fleet system that takes requests and never reports still protects the household" {
  with_script(
    Script { west: [(130s, 1h)], no_reports: all_night, is_dozer_deaf: each(false, true) },
    () => {
      run_until(16m + 5s)
      if Peers.mine.script.is_dozer_deaf {
        expect Peers.mine.running("Truck 7", 4m) == :stopped
      } else {
        expect the_record().contains("Ridge Farm: within the limit.")
      }
    },
  )
}

test "a report of only a machine that isn't in the site file is no report" {
  with_script(Script { west: all_night, no_reports: [(5m, 6m)], has_bus: true }, () => {
    run_until(7m)
    expect taken().all(request => request.ends_with("Dozer 1 slow"))
  })
}

// ## What the record says was sent

// Runs the keeper until the first entry is written, and returns its lines after the keeper's start.
fn first_entry() -> List<Text> {
  run_until(16m + 2s)
  the_record().trim().lines()[4..].map(line => copy line.trim())
}

test "the record gives an outage, and nothing of a stop that was only planned in it" {
  with_script(steady_wind(), () => {
    expect first_entry() == [
      "22:00:00 Dozer 1 was asked to run slowly, for Ridge Farm.",
      "22:00:05 Dozer 1 complied, and is running slowly.",
      "22:05:00 The fleet system has stopped giving reports.",
      "22:05:10 Dozer 1 could NOT be checked, so it's counted as at full speed.",
      "22:05:25 The fleet system is giving reports again.",
      "22:05:25 Dozer 1 complied, and is running slowly.",
      "Held at 2027-03-01 22:16: Dozer 1 (asked to run slowly).",
    ]
  })
}

test "a machine was asked when the call was first made, even if that failed" {
  with_script(rising_wind(), () => {
    expect first_entry() == [
      "22:02:00 The fleet system has stopped giving reports.",
      "22:02:15 Dozer 1 was asked to run slowly, for Ridge Farm.",
      "22:02:40 Dozer 1 could NOT be checked, so it's counted as at full speed.",
      "22:03:00 The fleet system is giving reports again.",
      "22:03:05 Dozer 1 complied, and is running slowly.",
      "Held at 2027-03-01 22:16: Dozer 1 (asked to run slowly).",
    ]
    expect taken() == ["22:03:00 Dozer 1 slow"]
  })
}

test "with no reports, a machine is held as it was sent, until its release is answered" {
  (wind_drops, last_line) = each(
    (5m, "22:07:00 Dozer 1 was released, and may run at full speed."),
    (1h, "Held at 2027-03-01 22:16: Dozer 1 (asked to run slowly)."),
  )
  with_script(Script { west: [(130s, wind_drops)], no_reports: [(2m, 1h)] }, () => {
    expect first_entry() == [
      "22:02:00 The fleet system has stopped giving reports.",
      "22:02:15 Dozer 1 was asked to run slowly, for Ridge Farm.",
      "22:02:50 Dozer 1 could NOT be checked, so it's counted as at full speed.",
      last_line,
    ]
  })
}

test "a request that a kill kept from being sent gets no line" {
  with_script(Script { west: [(10s, 12s)] }, () => {
    first = start_keeper()
    wait_until(9s)
    set_disk_fault(:slow(1s))

    // That's before and after the new state takes the old one's place.
    wait_until(each(10.5s, 11.5s))
    first.signal(:kill)
    set_disk_fault(:ok)
    wait_until(5m)
    run_until(16m + 2s)
    expect taken().is_empty() and not the_record().contains("Dozer")
  })
}

test "a machine whose release was taken just before the keeper stopped isn't still held" {
  with_script(Script { west: [(0s, 5s)] }, () => {
    expect events_until(127s).last() == "22:02:07 Dozer 1 was released, and may run at full speed."
    expect events_until(3m).is_empty()
  })
}

// ## Any night

type FleetState = up | out | refusing | not_reporting
type Rounds = Int where 1 <= it <= 30  // So a night ends within its first quarter hour.
data Spell { fleet: FleetState, is_west: Bool, rounds: Rounds }
type Spells = List<Spell> where it.size <= 5
type InTime = Int where 1 <= it <= 30

// Returns the script, and when it ends. The last 40 seconds have a west wind and no failures.
fn script_of(spells: [Spell], seconds_to_obey: InTime) -> (Script, Duration) {
  var script = Script { time_to_obey: 1s * seconds_to_obey }, from = 0s
  for spell in spells {
    until = from + 5s * spell.rounds
    if spell.is_west { script.west.push((from, until)) }
    if spell.fleet is :out | :not_reporting { script.no_reports.push((from, until)) }
    if spell.fleet is :out | :refusing { script.no_requests.push((from, until)) }
    from = until
  }

  script.west.push((from, 1h))
  (script, from + 40s)
}

test "a machine is blamed when it's seen to have let its time run out, and never otherwise" (
  spells: Spells,
  seconds_to_obey: InTime,
  is_dozer_deaf: Bool,
) {
  set_time_limit(120s)
  (script, end) = script_of(spells, seconds_to_obey)
  with_script(Script { ..script, is_dozer_deaf }, () => {
    events = events_until(end)
    mine = Peers.mine
    for machine in demo_mine.machines {
      var blamed_for: Duration? = none  // when the fleet system took that request
      for round in 0..end / 5s {
        now = 5s * round
        request = mine.request_at(machine, now - 1s)

        // A round asks for its report before it sends, so one that's 30 seconds on is just too
        // early.
        is_at_fault = request.at + 30s < now
          and mine.reports(now) is not none
          and request.mode.is_quieter_than(mine.running(machine, now))
        blame = "{clock(now)} {machine} has NOT complied with the request to "
        if events.first_where(line => line.starts_with(blame)) is some(line) {
          expect is_at_fault and line.starts_with(blame + request.mode.verb)
          blamed_for = request.at
        }

        if is_at_fault { expect blamed_for == request.at }
      }
    }
  })
}

type Delay = Int where 0 <= it <= 3900  // in milliseconds, and short of a device's time limit

test "however slow the devices are, blame comes with the first report after the time is up" (
  begins: Delay,
  meters: Delay,
  reports: Delay,
  requests: Delay,
) {
  set_time_limit(120s)
  script = Script {
    west: all_night,
    is_dozer_deaf: true,
    tick: 1us,
    meter_delay: 1ms * meters,
    report_delay: 1ms * reports,
    request_delay: 1ms * requests,
  }

  with_script(script, () => {
    wait(5s + 1ms * begins)
    events = events_until(70s)
    [slow, stop, ..] = Peers.mine.taken else panic("it's asked twice")
    [.., previous, damning] = Peers.polls.filter(at => at < stop.at) else panic("it was waited for")

    // The keeper can't know that the request was taken until the answer has crossed the network.
    expect damning - slow.at >= 30s and previous - slow.at < 30s + script.request_delay + 50ms
    expect events[1].contains("Dozer 1 has NOT complied with the request to run slowly")
    expect events[2].contains("Dozer 1 was asked to stop") and events[1] > clock(damning)
  })
}

type ClockStep = Int where -1000 <= it <= 1000
type ClockSteps = List<(InTime, ClockStep)> where it.size <= 3

test "however the clock is set, a machine is blamed only after its time has really passed" (
  steps: ClockSteps,
) {
  set_time_limit(120s)
  with_script(Script { west: [(-1h, 1h)], is_dozer_deaf: true }, () => {
    keeper = start_keeper()
    var first_seen = Map<Text, Int>()  // how many seconds had really passed, by line
    for second in 1..=100 {
      wait(1s)
      for line in keeper.stdout().lines() { _ = first_seen.get_or_insert(line, second) }
      for (at, step) in steps {
        if at == second { move_clock(1s * step) }
      }
    }

    stop_keeper(keeper)
    expect first_seen.any((line, _) => line.contains("Dozer 1 has NOT complied"))
    for verb in ["run slowly", "stop"] {
      asked = first_seen.filter_map((line, second) => {
        if line.contains("Dozer 1 was asked to {verb}") { second } else { none }
      })

      for line, second in first_seen {
        if line.contains("Dozer 1 has NOT complied with the request to {verb}") {
          expect asked.first() is some(first) and first + 30 <= second
        }
      }
    }
  })
}

// Ridge Farm's target, with a hundredth of a decibel either way for the keeper's rounding.
const clearly_within = 34.49
const clearly_over = 34.51

// Where Ridge Farm's first quarter hour is heading, from what it has really heard, if the machines
// run in these modes from now on. A wind counts for two minutes.
fn heading(mine: DemoMine, now: Duration, dozer: Mode, truck: Mode) -> F64 {
  var total = 0.0
  for second in 0..now.seconds() { total += energy_of(mine.decibels(0, 1s * second)) }

  is_west = mine.script.west.any(((from, until)) => from <= now and until > now - 2m)
  total += demo_mine.at_ridge(is_west, dozer, truck) * F64(900 - now.seconds())
  10.0 * (total / 900.0).log10()
}

// Whether a stop has been sent since the last report. A milder request could lift it (rule 8).
fn may_have_been_stopped(machine: Str, now: Duration) -> Bool {
  since = Peers.polls.last_where(at => at <= now) else 0s
  Peers.mine.refused.any(
    call => call.machine == machine and call.mode is :stopped and since <= call.at < now
  )
}

test "through any outages, the fleet system takes the requests that are needed, and no others" (
  spells: Spells,
  seconds_to_obey: InTime,
  has_bus: Bool,
) {
  set_time_limit(120s)

  // Others make up for a request that's refused, whether or not it's taken later.
  outages = spells.map(spell => Spell {
    ..spell,
    fleet: if spell.fleet is :refusing { :out } else { spell.fleet },
  })

  (script, end) = script_of(outages, seconds_to_obey)
  with_script(Script { ..script, has_bus }, () => {
    events = events_until(end)
    mine = Peers.mine
    for round in 0..end / 5s {
      now = 5s * round
      (dozer, truck) = (mine.request_at("Dozer 1", now).mode, mine.request_at("Truck 7", now).mode)

      // Nothing that's needed waits past a round in which the fleet system reports. A released
      // machine needs no request until it speeds up.
      dozer_now = quieter(dozer, mine.running("Dozer 1", now))
      truck_now = quieter(truck, mine.running("Truck 7", now))
      if mine.reports(now) is not none and (dozer_now, truck_now) != (:stopped, :stopped) {
        expect heading(mine, now, dozer_now, truck_now) < clearly_over
      }

      for (machine, mode) in [("Dozer 1", dozer), ("Truck 7", truck)] {
        before = mine.request_at(machine, now - 1s)
        if mode.is_quieter_than(before.mode) {
          // A milder request wouldn't have done.
          could_slow = mode is :stopped and not may_have_been_stopped(machine, now)
          milder = if could_slow { Mode.slow } else { before.mode }
          eased = if machine == "Dozer 1" { (milder, truck) } else { (dozer, milder) }
          expect heading(mine, now, eased.0, eased.1) > clearly_within
        } else if mode != before.mode {
          // A hold is lifted only when it has stood, and there's room.
          expect before.at + 2m <= now and heading(mine, now, dozer, truck) < clearly_within
        }
      }
    }

    // Only a hold that the fleet system had is said to be released.
    for machine in demo_mine.machines {
      lifted = mine.taken.count(each => {
        each.machine == machine
          and mine.request_at(machine, each.at - 1s).mode.rank < each.mode.rank
      })

      expect events.count(line => line.contains("{machine} was released")) <= lifted
    }
  })
}
