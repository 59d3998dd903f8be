// These run the real main at the demo's mine, with crickets and cars at Ridge Farm.
import server/scenarios { Behavior, Peers, checkpoint, run_command, set_peer_behavior, write_file }
import ./testing/demo_devices { Devices, taken, with_script }
import ./testing/demo_mine { Script, Sound }
import ./testing/liaison { entry, ridge_lines }
import ./testing/operator {
  arguments, change, output_until, run_until, start_keeper, stop_keeper, wait_until,
}

with scenarios, Peers = Devices {}

const mine_only = `"mine_only": true, `

fn add_settings(settings: Str) {
  change("site.json", `"limit_db": 35`, settings + `"limit_db": 35`)
}

fn with_settings(settings: Str, script: Script, scene: fn()) {
  with_script(script, () => {
    add_settings(settings)
    scene()
  })
}

// ## The mine alone

const crickets = Sound { db: 38.2, mine_db: "32.2" }
const quiet_verdict = "within the limit. Average 32.2 dB, limit 35.0 dB, 53% of the allowance."
const crickets_verdict = "OVER the limit. Average 38.2 dB, limit 35.0 dB, 209% of the allowance."
const all_crickets = "all noise averaged 38.2 dB, over 900 of 900 seconds."

test "with mine_only, crickets stop nothing and are left out of the status and the verdict" {
  with_settings(mine_only, Script { sounds: [crickets] }, () => {
    output = output_until(16m + 2s)
    expect taken().is_empty()
    expect output.contains("Ridge Farm: 35% of the allowance used, heading for 32.2 dB")
    expect ridge_lines() == [quiet_verdict, all_crickets]
  })
}

test "without mine_only, crickets stop the machines" {
  with_settings("", Script { sounds: [crickets] }, () => {
    run_until(16m + 2s)
    expect taken().sorted() == ["22:00:05 Dozer 1 stopped", "22:00:05 Truck 7 stopped"]
    expect ridge_lines() == [crickets_verdict]
  })
}

test "a second with no reading of the mine alone counts at all that was heard" {
  faults: List<Sound> = [
    Sound { db: 38.2, from: 300s, lasts: 4s },
    Sound { db: 38.2, mine_db: "0", from: 304s, lasts: 2s },
    Sound { db: 38.2, mine_db: `"low"`, from: 306s, lasts: 2s },
    Sound { db: 38.2, mine_db: "39.0", from: 308s, lasts: 2s },
  ]
  with_settings(mine_only, Script { sounds: [crickets] + faults }, () => {
    run_until(16m + 2s)
    expect taken().is_empty()
    expect ridge_lines() == [
      "within the limit. Average 32.3 dB, limit 35.0 dB, 55% of the allowance.",
      all_crickets,
      "10 of 900 seconds had no reading of the mine alone.",
    ]
  })
}

test "missing seconds are in neither of the lines that follow the verdict" {
  with_settings(mine_only, Script { sounds: [Sound { db: 0.0, from: 100s }] }, () => {
    run_until(31m + 2s)
    expect ridge_lines()[1..] == [
      "all noise averaged 32.2 dB, over 100 of 900 seconds.",
      "100 of 900 seconds had no reading of the mine alone.",
    ]
    expect ridge_lines("22:15") == ["NOT MEASURED. The meter gave no readings."]
  })
}

test "a new meter's readings aren't in the average of all noise for a quarter hour that has ended" {
  with_settings(mine_only, Script { sounds: [crickets] }, () => {
    run_until(1m + 2s)
    change("site.json", "meters/0", "meters/1")
    wait_until(20m)
    run_until(20m + 2s)
    expect ridge_lines()[1..] == ["all noise averaged 38.2 dB, over 60 of 900 seconds."]
  })
}

test "mine_only applies to the whole of the quarter hour in which it's added" {
  with_settings("", Script { sounds: [crickets] }, () => {
    run_until(10m + 2s)
    add_settings(mine_only)
    run_until(16m + 7s)
    expect ridge_lines() == [quiet_verdict, all_crickets]
  })
}

test "when mine_only is dropped, the crickets are projected at once, even with no new reading" {
  with_settings(mine_only, Script { sounds: [crickets] }, () => {
    run_until(12s)
    change("site.json", mine_only, "")
    set_peer_behavior("devices", Behavior { path: "/meters", response: :status(503) })
    run_until(15s)
    expect taken().sorted() == ["22:00:12 Dozer 1 stopped", "22:00:12 Truck 7 stopped"]
  })
}

test "a quarter hour that an older keeper saved is judged on all noise" {
  listed = `
    "households": [
      {"name": "Ridge Farm", "limit": 3162, "meter_id": "1"},
      {"name": "Creek House", "limit": 6310, "meter_id": "2"}
    ],
    `
  households = each("", listed)
  second = `{"forecast": {"machines": 1398, "background": 251}, "heard": 6607}`
  state = `
    {"keeper": {"ledger": {"periods": [
      {"start": "2027-03-01T08:00:00Z", HOUSEHOLDS "tallies": {"Ridge Farm": {"seconds": [SECONDS]}}}
    ]}}}
    `
  seconds = List.filled(900, second).join(",")
  with_settings(mine_only, Script {}, () => {
    write_file(
      "records/state.json",
      state.replace("HOUSEHOLDS", households).replace("SECONDS", seconds),
    )
    run_until(2s)
    expect ridge_lines("21:00") == [crickets_verdict]
  })
}

// ## Passing noise

const passing = `"passing_db": 43, `

// The meter reads 32.2 dB at other times.
fn loud(db: F64, from: Duration, lasts: Duration) -> Script {
  Script { ridge_db: 32.2, sounds: [Sound { db, from, lasts }] }
}

fn estimated_verdict(seconds: Int) -> Text {
  "estimated to be within the limit. Average 32.2 dB, limit 35.0 dB, 53% of the allowance, with {seconds} of 900 seconds estimated."
}

const car = loud(60.0, 200s, 10s)

const car_lines: List<Text> = [
  estimated_verdict(10),
  "all noise averaged 41.1 dB, over 900 of 900 seconds.",
  "passing noise was set aside from 22:03:20 to 22:03:30, at up to 60.0 dB.",
]

test "a car is set aside, and stops nothing" {
  with_settings(passing, car, () => {
    run_until(16m + 2s)
    expect taken().is_empty() and ridge_lines() == car_lines
  })
}

test "a missing second breaks a run, and each run has its own highest level" {
  sounds = car.sounds
    + [Sound { db: 0.0, from: 204s, lasts: 1s }, Sound { db: 65.0, from: 207s, lasts: 1s }]
  with_settings(passing, Script { ..car, sounds }, () => {
    run_until(16m + 2s)
    expect ridge_lines()[2..] == [
      "passing noise was set aside from 22:03:20 to 22:03:24, at up to 60.0 dB.",
      "passing noise was set aside from 22:03:25 to 22:03:30, at up to 65.0 dB.",
    ]
  })
}

const no_readings = Sound { db: 0.0 }

test "a verdict tells readings that were all set aside from none at all" {
  with_settings(passing, Script { sounds: [no_readings] + car.sounds }, () => {
    run_until(31m + 2s)
    expect ridge_lines() == [
      "NOT MEASURED. Every reading was set aside.",
      "all noise averaged 60.0 dB, over 10 of 900 seconds.",
      car_lines[2],
    ]
    expect ridge_lines("22:15") == ["NOT MEASURED. The meter gave no readings."]
  })
}

test "a meter that gave no readings isn't credited with a car that its replacement heard" {
  with_settings(passing, Script { sounds: [no_readings] }, () => {
    run_until(5m + 2s)
    change("site.json", "meters/0", "meters/00")
    Peers.mine.script.sounds += car.sounds
    wait_until(20m)
    run_until(20m + 2s)
    expect ridge_lines() == ["NOT MEASURED. The meter gave no readings."]
  })
}

test "a second that's just at passing_db counts" {
  with_settings(passing, loud(43.0, 200s, 10s), () => {
    run_until(16m + 2s)
    expect ridge_lines() == [
      "within the limit. Average 32.7 dB, limit 35.0 dB, 59% of the allowance.",
      "all noise averaged 32.7 dB, over 900 of 900 seconds.",
    ]
  })
}

test "with both settings, it's the mine's level that has to be above passing_db" {
  sounds = ([Sound { db: 32.2 }] + car.sounds).map(sound => Sound { ..sound, mine_db: "32.2" })
  with_settings(passing + mine_only, Script { sounds }, () => {
    run_until(16m + 2s)
    expect taken().is_empty() and ridge_lines() == [quiet_verdict, car_lines[1]]
  })
}

test "sixty seconds may be set aside, and the meter isn't lost meanwhile" {
  with_settings(passing, loud(45.0, 3m, 60s), () => {
    run_until(16m + 2s)
    expect taken().is_empty() and ridge_lines()[0] == estimated_verdict(60)
    expect not entry("22:00").contains("stopped giving readings")
  })
}

test "with a sixty-first second above passing_db, they all count from that round on" {
  with_settings(passing, loud(45.0, 3m, 61s), () => {
    run_until(16m + 2s)
    expect taken().sorted()[..2] == ["22:04:05 Dozer 1 stopped", "22:04:05 Truck 7 stopped"]
    expect ridge_lines() == [
      "OVER the limit. Average 35.7 dB, limit 35.0 dB, 117% of the allowance.",
      "all noise averaged 35.7 dB, over 900 of 900 seconds.",
    ]
  })
}

test "a sixty-first loud second that's late puts all in the background, even with no newer reading" {
  var script = loud(45.0, 14m - 1s, 61s)
  script.sounds += [Sound { db: 0.0, from: 15m + 5s }, Sound { db: 0.0, from: 14m, lasts: 1s }]
  with_settings(passing, script, () => {
    wait_until(13m)
    keeper = start_keeper()
    wait_until(15m + 12s)
    _ = Peers.mine.script.sounds.pop()
    wait_until(15m + 17s)
    stop_keeper(keeper)
    expect taken().sorted() == ["22:15:15 Dozer 1 stopped", "22:15:15 Truck 7 stopped"]
  })
}

test "each quarter hour may set aside sixty seconds of its own" {
  all_heard = "all noise averaged 34.8 dB, over 900 of 900 seconds."
  with_settings(passing, loud(45.0, 14m + 20s, 80s), () => {
    run_until(31m + 2s)
    expect taken().is_empty()
    expect ridge_lines("22:00") == [
      estimated_verdict(40),
      all_heard,
      "passing noise was set aside from 22:14:20 to 22:15:00, at up to 45.0 dB.",
    ]
    expect ridge_lines("22:15") == [
      estimated_verdict(40),
      all_heard,
      "passing noise was set aside from 22:15:00 to 22:15:40, at up to 45.0 dB.",
    ]
  })
}

test "a quarter hour that has ended keeps its passing_db" {
  with_settings(passing, car, () => {
    run_until(14m + 57s)
    change("site.json", passing, "")
    wait_until(20m)
    run_until(20m + 2s)
    expect ridge_lines() == car_lines
  })
}

test "a car counts if a run with no passing_db goes on watching its quarter hour" {
  with_settings(passing, car, () => {
    run_until(10m + 2s)
    change("site.json", passing, "")
    wait_until(10m + 5s)
    run_until(16m + 2s)
    expect ridge_lines()
      == ["OVER the limit. Average 41.1 dB, limit 35.0 dB, 404% of the allowance."]
  })
}

test "a passing_db that's too near the table's most, or the limit, is refused before any call" {
  name = each("Ridge Farm", "Creek House")
  with_script(Script {}, () => {
    change("site.json", name + `",`, name + `", "passing_db": 42.9,`)
    since = checkpoint()
    run = run_command(arguments)
    expect run.exit_code == 2 and run.stderr.contains("site.json: passing_db at {name} has to be")
    expect since.outgoing_calls("GET").is_empty()

    change("site.json", "42.9", "43")
    run_until(7s)
  })
}

// ## While noise is passing

test "a release waits until the latest reading isn't set aside" {
  (lasts, released_at) = each((0s, "22:07:00"), (15s, "22:07:15"))
  script = Script { west: [(0s, 5m)], sounds: [Sound { db: 60.0, from: 6m + 55s, lasts }] }
  with_settings(passing, script, () => {
    run_until(16m + 2s)
    expect taken() == ["22:00:00 Dozer 1 slow", "{released_at} Dozer 1 full"]
  })
}

// In a west wind the forecast is over the limit, though the meter isn't.
test "with no reports, a minute's passing noise isn't taken for a lost meter" {
  script = Script { ..loud(60.0, 3m, 60s), west: [(130s, 1h)], no_reports: [(2m, 1h)] }
  with_settings(passing, script, () => {
    run_until(5m + 2s)
    expect taken().is_empty()
  })
}
