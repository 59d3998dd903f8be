// These run the real main at the demo's mine, with machines that are held and aren't reported.
import server/scenarios { Peers, read_file, write_file }
import ./testing/demo_devices { Devices, taken, with_script }
import ./testing/demo_mine { Script, Sound, all_night }
import ./testing/liaison { entry }
import ./testing/operator { change, events_until, run_until, wait_until }

with scenarios, Peers = Devices {}

fn taken_from(time: Str) -> List<Text> { taken().filter(line => line > time) }

fn are_both_asked(mode: Str, at: Duration) -> Bool {
  ["Dozer 1", "Truck 7"].all(machine => Peers.mine.request_at(machine, at).mode.name == mode)
}

// ## The room for a release

const frogs = Script { frogs: [(0s, 1h)], west: [(0s, 1m)], has_tenths: true }

test "with no room beside the frogs, a stopped machine isn't released, reported or not" {
  script = each(
    frogs,
    Script { ..frogs, no_reports: [(2m, 1h)] },
    Script { ..frogs, no_dozer_reports: [(2m, 1h)] },
    Script { ..frogs, no_reports: [(2m, 6m + 5s)], no_requests: [(2m, 6m)] },
  )
  with_script(script, () => {
    run_until(16m + 2s)
    expect are_both_asked("stopped", 65s)
    expect taken_from("22:01:05").all(line => line.ends_with("stopped"))
    expect entry("22:00").contains(
      "Ridge Farm: within the limit. Average 33.9 dB, limit 35.0 dB, 79% of the allowance."
    )
  })
}

test "once the frogs end, both stopped machines are released with no reports" {
  with_script(Script { ..frogs, frogs: [(0s, 8m)], no_reports: [(2m, 1h)] }, () => {
    run_until(15m + 2s)
    expect taken_from("22:01:05").all(line => line.ends_with("stopped") or line > "22:08:00")
    expect are_both_asked("full", 9m) and are_both_asked("full", 15m)
  })
}

test "if the frogs leave room for one machine, just one is released, even as the reports come back" {
  with_script(Script { ..frogs, no_reports: [(2m, each(1h, 9m + 5s, 9m + 20s))] }, () => {
    run_until(5m)

    // The wind keeps both waiting until 22:09.
    (Peers.mine.script.frogs_db, Peers.mine.script.west) = (31.0, [(5m, 7m)])
    run_until(17m)
    at_full =
      ["Dozer 1", "Truck 7"].count(machine => taken().any(line => line.ends_with("{machine} full")))
    expect at_full == 1
  })
}

// ## After a release

const passing_breeze = Script { west: [(0s, 3m)], no_dozer_reports: [(1m, 1h)], has_tenths: true }

test "cars that are set aside don't stop a released machine again" {
  sounds: List<Sound> = [
    Sound { db: 60.0, from: 8m, lasts: 10s },
    Sound { db: 60.0, from: 12m, lasts: 5s },
  ]
  with_script(Script { ..passing_breeze, sounds }, () => {
    change("site.json", `"limit_db": 35`, `"passing_db": 43, "limit_db": 35`)
    run_until(16m)
    expect are_both_asked("stopped", 4m) and are_both_asked("full", 7m)
    expect taken_from("22:07:00").all(line => line.ends_with("full"))
  })
}

test "a taken release that an older keeper saved for the record alone leaves the plan's hold" {
  state = `
    {"keeper": {
      "accounts": {"Dozer 1": {
        "hold": "stopped", "confirmed": "stopped", "release": {"to": "full", "is_taken": true}
      }},
      "standings": {"Dozer 1": {
        "asked": "stopped", "offered": "full", "strictest": "stopped",
        "taken": {"mode": "stopped", "at": "2027-03-01T08:00:00Z"}
      }}
    }}
    `
  with_script(Script { no_dozer_reports: all_night }, () => {
    write_file("records/state.json", state)
    wait_until(1m)
    expect events_until(1m + 2s) == ["22:01:00 Dozer 1 was released, and may run at full speed."]
    expect taken().is_empty()
    expect (read_file("records/state.json") else "").contains(`"asked":"stopped"`)
  })
}

test "a lost meter doesn't stop a released machine again" {
  with_script(Script { ..passing_breeze, meter_out: [(8m, 13m)] }, () => {
    run_until(16m)
    expect are_both_asked("stopped", 4m) and are_both_asked("full", 7m)
    expect taken_from("22:07:00").all(line => line.ends_with("full"))
  })
}

test "a west wind holds a released machine again at once, as mildly as will do" {
  with_script(Script { ..passing_breeze, west: [(0s, 3m), (8m, 1h)] }, () => {
    run_until(8m + 2s)
    expect taken_from("22:08:00") == ["22:08:00 Dozer 1 slow"]
  })
}
