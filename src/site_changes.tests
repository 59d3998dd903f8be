// These run the real main at the demo's mine, and change its site file between two runs.
import server/scenarios { Behavior, Peers, set_peer_behavior, write_file }
import ./testing/demo_devices { Devices, with_script }
import ./testing/demo_mine { Script, all_night }
import ./testing/liaison { entry }
import ./testing/operator {
  change, events_until, run_until, start_keeper, stop_keeper, take_out, wait_until, while_taken_out,
}

with scenarios, Peers = Devices {}

// The keeper is stopped just after its round at 22:14:55, and then it's 22:20.
fn first_run() {
  run_until(895.5s)
  wait_until(20m)
}

test "a limit that's raised between runs doesn't excuse the quarter hour before" {
  with_script(Script { ridge_db: 36.0 }, () => {
    first_run()
    change("site.json", `"limit_db": 35`, `"limit_db": 40`)
    run_until(31m + 2s)
    expect entry("22:00").contains(
      "Ridge Farm: OVER the limit. Average 36.0 dB, limit 35.0 dB, 126% of the allowance."
    )
    expect entry("22:15").contains("Ridge Farm: within the limit. Average 36.0 dB, limit 40.0 dB")
  })
}

test "a quarter hour keeps its verdicts if a limit is then lowered, or a household taken out" {
  with_script(Script {}, () => {
    first_run()
    change("site.json", `"limit_db": 35`, `"limit_db": 30`)
    take_out("Creek House")
    take_out("Crusher")
    run_until(31m + 2s)
    expect entry("22:00").lines()[1..3] == [
      "  Ridge Farm: within the limit. Average 32.2 dB, limit 35.0 dB, 53% of the allowance.",
      "  Creek House: estimated to be within the limit. Average 33.8 dB, limit 38.0 dB, 39% of the allowance, with 5 of 900 seconds estimated.",
    ]
    expect not entry("22:15").contains("Creek House")
  })
}

test "a held machine that's taken out is mentioned once, and sent nothing" {
  line = "22:20:00 Dozer 1 is no longer in the site file. It's still held (asked to run slowly), and must be released by hand."
  with_script(Script { west: all_night }, () => {
    first_run()
    take_out("Dozer 1")
    expect events_until(21m) == [line]
    expect events_until(31m + 2s).is_empty()
    expect entry("22:15").contains(line) and entry("22:15").count("Dozer 1") == 1
    expect Peers.mine.taken.size == 1
  })
}

test "a machine that's taken out isn't mentioned if its hold was only planned, or just released" {
  (script, name) = each(
    (Script { west: all_night }.with_outage(10s, 1h), "Truck 7"),
    (Script { west: [(0s, 5s)] }, "Dozer 1"),
  )
  with_script(script, () => {
    first = start_keeper()
    wait_until(127s)
    first.signal(:kill)
    take_out(name)
    expect not events_until(3m).any(line => line.contains("site file"))
  })
}

test "a machine that's put back is still held, and is mentioned if it's taken out again" {
  with_script(Script { west: all_night }, () => {
    for turn in 1..=2 {
      expect events_until(1m * turn).last() == "Still held: Dozer 1 (asked to run slowly)."
      while_taken_out(["Dozer 1"], () => {
        expect events_until(1m * turn + 30s).count(line => line.contains("site file")) == 1
      })
    }
  })
}

test "a state with no accounts and no saved households still gives its entry and its hold" {
  state = `
    {"keeper": {
      "ledger": {"periods": [{"start": "2027-03-01T08:00:00Z", "tallies": {}}]},
      "standings": {"Dozer 1": {
        "asked": "stopped", "compliance": "waiting", "has_arrived": false, "strictest": "slow",
        "seen": {"mode": "slow", "asked": "slow", "seconds_old": 4},
        "taken": {"mode": "slow", "at": "2027-03-01T08:00:00Z"}
      }}
    }}
    `
  with_script(Script {}.with_outage(0s, 1h), () => {
    write_file("records/state.json", state)
    expect events_until(12s) == ["Still held: Dozer 1 (asked to run slowly)."]
    expect entry("21:00").contains("Ridge Farm: within the limit. Average 32.2 dB, limit 35.0 dB")
  })
}

test "a found hold that an older keeper saved as a compliance still gets its line" {
  state = `
    {"keeper": {
      "ledger": {"periods": [{"start": "2027-03-01T08:00:00Z", "tallies": {}}]},
      "events": [
        {"at": "2027-03-01T08:00:05Z", "what": {"checked": ["Dozer 1", "slow", "full", "waiting"]}}
      ]
    }}
    `
  with_script(Script {}, () => {
    write_file("records/state.json", state)
    run_until(2s)
    expect entry("21:00").contains("21:00:05 Dozer 1 already had a request to run slowly.")
  })
}

type Change =
  | lower_limit
  | raise_background
  | raise_table
  | swap_meter
  | rename_household
  | drop_household
  | drop_machine

fn Change.make(self) {
  match self {
    :lower_limit => change("site.json", `"limit_db": 35`, `"limit_db": 31`)
    :raise_background => change("site.json", `"background_db": 24`, `"background_db": 30`)
    :raise_table => change("table.csv", ",,26,23", ",,60,50")
    :swap_meter => change("site.json", "meters/0", "meters/1")
    :rename_household => for file in ["site.json", "table.csv"] { change(file, "Ridge", "Hill") }
    :drop_household => for name in ["Creek House", "Crusher"] { take_out(name) }
    :drop_machine => take_out("Dozer 1")
  }
}

type Seconds = Int where 0 <= it <= 100

test "no change to the site alters the households' figures for a quarter hour that has ended" (
  changes: Set<Change>,
  ends_before: Seconds,
  resumes_after: Seconds,
  is_killed: Bool,
  are_meters_lost: Bool,
) {
  set_time_limit(120s)
  with_script(Script {}, () => {
    wait_until(13m)
    first = start_keeper()
    wait_until(15m + 10.5s - 1s * ends_before)
    if is_killed { first.signal(:kill) } else { stop_keeper(first) }

    for each_change in changes { each_change.make() }
    if are_meters_lost {
      set_peer_behavior("devices", Behavior { path: "/meters", response: :status(503) })
    }

    wait_until(15m + 11s + 1s * resumes_after)
    run_until(17m)
    verdicts =
      entry("22:00").lines().filter(line => line.contains("Average") or line.contains("MEASURED"))
    expect verdicts.map(line => line.cut('%').0.replace("estimated to be ", "")) == [
      "  Ridge Farm: within the limit. Average 32.2 dB, limit 35.0 dB, 53",
      "  Creek House: within the limit. Average 33.8 dB, limit 38.0 dB, 39",
    ]
  })
}
