// These run the real main at the demo's mine, with crickets and cars at Ridge Farm.
import server/scenarios { Behavior, Peers, set_peer_behavior, start_command, write_file }
import ./demo_mine { Script, Sound }
import ./main
import ./outages { Devices, events_until, taken, wait_until, with_demo_site }
import ./site_changes { change, entry }

with scenarios, Peers = Devices {}

const mine_only = `"mine_only": true, `

fn add_settings(settings: Str) {
  change("site.json", `"limit_db": 35`, settings + `"limit_db": 35`)
}

fn with_settings(settings: Str, script: Script, scene: fn()) {
  Peers.mine.script = script
  with_demo_site(() => {
    add_settings(settings)
    scene()
  })
}

fn run_until(time: Duration) { _ = events_until(time + 2s) }

// Returns Ridge Farm's lines in an entry, without its name.
fn ridge_lines(begins: Str = "22:00") -> List<Text> {
  text = entry(begins)
  expect text.count("Creek House: ") == 1
  text.lines().filter_map(line => line.strip_prefix("  Ridge Farm: ").map(rest => copy rest))
}

// ## The mine alone

const crickets = Sound { db: 38.2, mine_db: "32.2" }
const quiet_verdict = "within the limit. Average 32.2 dB, limit 35.0 dB, 53% of the allowance."
const crickets_verdict = "OVER the limit. Average 38.2 dB, limit 35.0 dB, 209% of the allowance."
const all_crickets = "all noise averaged 38.2 dB, over 900 of 900 seconds."

test "with mine_only, crickets stop nothing and are left out of the status and the verdict" {
  with_settings(mine_only, Script { sounds: [crickets] }, () => {
    keeper = start_command(main.arguments)
    wait_until(16m + 2s)
    main.stop(keeper)
    expect taken().is_empty()
    expect keeper.stdout().contains("Ridge Farm: 35% of the allowance used, heading for 32.2 dB")
    expect ridge_lines() == [quiet_verdict, all_crickets]
  })
}

test "without it, the same readings stop the machines" {
  with_settings("", Script { sounds: [crickets] }, () => {
    run_until(16m)
    expect taken() == ["22:00:05 Dozer 1 stopped", "22:00:05 Truck 7 stopped"]
    expect ridge_lines() == [crickets_verdict]
  })
}

test "a second with no reading of the mine alone counts at all that was heard" {
  faults: List<Sound> = [
    Sound { db: 38.2, from: 300s, lasts: 4s },
    Sound { db: 38.2, mine_db: "0", from: 304s, lasts: 2s },
    Sound { db: 38.2, mine_db: `"low"`, from: 306s, lasts: 2s },
    Sound { db: 38.2, mine_db: "39.0", from: 308s, lasts: 2s },
  ]
  with_settings(mine_only, Script { sounds: [crickets] + faults }, () => {
    run_until(16m)
    expect taken().is_empty()
    expect ridge_lines() == [
      "within the limit. Average 32.3 dB, limit 35.0 dB, 55% of the allowance.",
      all_crickets,
      "10 of 900 seconds had no reading of the mine alone.",
    ]
  })
}

test "missing seconds are in neither of the lines that follow the verdict" {
  with_settings(mine_only, Script { sounds: [Sound { db: 0.0, from: 100s }] }, () => {
    run_until(31m)
    expect ridge_lines()[1..] == [
      "all noise averaged 32.2 dB, over 100 of 900 seconds.",
      "100 of 900 seconds had no reading of the mine alone.",
    ]
    expect ridge_lines("22:15") == ["NOT MEASURED. The meter gave no readings."]
  })
}

test "nor are another meter's readings, once the quarter hour has ended" {
  with_settings(mine_only, Script { sounds: [crickets] }, () => {
    run_until(1m)
    change("site.json", "meters/0", "meters/1")
    wait_until(20m)
    run_until(20m)
    expect ridge_lines()[1..] == ["all noise averaged 38.2 dB, over 60 of 900 seconds."]
  })
}

test "mine_only applies to the whole of the quarter hour in which it's added" {
  with_settings("", Script { sounds: [crickets] }, () => {
    run_until(10m)
    add_settings(mine_only)
    run_until(16m + 5s)
    expect ridge_lines() == [quiet_verdict, all_crickets]
  })
}

test "when mine_only is dropped, the crickets are projected at once, even with no new reading" {
  with_settings(mine_only, Script { sounds: [crickets] }, () => {
    run_until(10s)
    change("site.json", mine_only, "")
    set_peer_behavior("devices", Behavior { path: "/meters", response: :status(503) })
    run_until(13s)
    expect taken() == ["22:00:12 Dozer 1 stopped", "22:00:12 Truck 7 stopped"]
  })
}

test "a quarter hour that an older keeper saved is judged on all noise" {
  listed = `
    "households": [
      {"name": "Ridge Farm", "limit": 3162, "meter_id": "1"},
      {"name": "Creek House", "limit": 6310, "meter_id": "2"}
    ],
    `
  households = each("", listed)
  second = `{"forecast": {"machines": 1398, "background": 251}, "heard": 6607}`
  state = `
    {"keeper": {"ledger": {"periods": [
      {"start": "2027-03-01T08:00:00Z", HOUSEHOLDS "tallies": {"Ridge Farm": {"seconds": [SECONDS]}}}
    ]}}}
    `
  seconds = List.filled(900, second).join(",")
  with_settings(mine_only, Script {}, () => {
    write_file(
      "records/state.json",
      state.replace("HOUSEHOLDS", households).replace("SECONDS", seconds),
    )
    run_until(0s)
    expect ridge_lines("21:00") == [crickets_verdict]
  })
}
