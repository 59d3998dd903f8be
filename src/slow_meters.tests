// These run the real main at the demo's mine, with meters that are slow or have holes in their
// readings.
import server/scenarios { Peers }
import ./demo_mine { Script, Sound }
import ./outages { Devices, events_until, taken, wait_until, with_demo_site }
import ./site_changes { entry }

with scenarios, Peers = Devices {}

const noise = Sound { db: 42.0, from: 10m, lasts: 3m }
const over = "Ridge Farm: OVER the limit. Average 36.3 dB, limit 35.0 dB, 137% of the allowance"

// Checks that the noise stops the machines in time, and returns the entry.
fn entry_after_noise(script: Script, begins: Duration) -> Text {
  Peers.mine.script = Script { ..script, sounds: script.sounds + [noise], has_tenths: true }
  wait_until(begins)
  _ = events_until(16m + 4s)
  expect taken().first_items(2).sorted() == ["22:10:20 Dozer 1 stopped", "22:10:20 Truck 7 stopped"]
  expect not entry("22:00").contains("has stopped giving readings")
  entry("22:00")
}

test "one second that's 0 on a slow link, or NaN on a fast one, costs no others" {
  (db, reading_delay) = each((0.0, 10ms), (F64(-1).sqrt(), 0s))
  with_demo_site(() => {
    script = Script { sounds: [Sound { db, from: 30s, lasts: 1s }], reading_delay }
    expect entry_after_noise(script, 0s).contains("{over}, with 1 of 900 seconds estimated.")
  })
}

test "a late start on a slow link measures the whole quarter hour" {
  with_demo_site(() => {
    script = Script { reading_delay: 10ms, has_queues: each(false, true) }
    expect entry_after_noise(script, 8m).contains("{over}.")
  })
}

test "so does a run that begins after that quarter hour's deadline" {
  Peers.mine.script =
    each(Script { meter_delay: 3s }, Script { reading_delay: 10ms, has_queues: true })
  with_demo_site(() => {
    _ = events_until(14s)
    wait_until(29m)
    _ = events_until(30m)
    expect entry("22:00").contains("Ridge Farm: within the limit.")
  })
}
