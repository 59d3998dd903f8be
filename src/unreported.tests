// These run the real main at the demo's mine, with machines that are held and aren't reported.
import server/scenarios { Peers }
import ./demo_mine { Script, Sound }
import ./outages { Devices, events_until, taken, with_demo_site }
import ./site_changes { change }

with scenarios, Peers = Devices {}

fn with_script(script: Script, scene: fn()) {
  Peers.mine.script = Script { ..script, has_tenths: true }
  with_demo_site(scene)
}

fn taken_from(time: Str) -> List<Text> { taken().filter(line => line > time) }

fn are_both_asked(mode: Str, at: Duration) -> Bool {
  ["Dozer 1", "Truck 7"].all(machine => Peers.mine.request_at(machine, at).mode.name == mode)
}

// ## After a release

const passing_breeze = Script { west: [(0s, 3m)], no_dozer_reports: [(1m, 1h)] }

test "cars that are set aside don't stop a released machine again" {
  sounds: List<Sound> = [
    Sound { db: 60.0, from: 8m, lasts: 10s },
    Sound { db: 60.0, from: 12m, lasts: 5s },
  ]
  with_script(Script { ..passing_breeze, sounds }, () => {
    change("site.json", `"limit_db": 35`, `"passing_db": 43, "limit_db": 35`)
    _ = events_until(16m)
    expect are_both_asked("stopped", 4m) and are_both_asked("full", 7m)
    expect taken_from("22:07:00").all(line => line.ends_with("full"))
  })
}

test "nor does a lost meter" {
  with_script(Script { ..passing_breeze, meter_out: [(8m, 13m)] }, () => {
    _ = events_until(16m)
    expect are_both_asked("stopped", 4m) and are_both_asked("full", 7m)
    expect taken_from("22:07:00").all(line => line.ends_with("full"))
  })
}

test "but a west wind holds it at once, as mildly as will do" {
  with_script(Script { ..passing_breeze, west: [(0s, 3m), (8m, 1h)] }, () => {
    _ = events_until(8m + 2s)
    expect taken_from("22:08:00") == ["22:08:00 Dozer 1 slow"]
  })
}
