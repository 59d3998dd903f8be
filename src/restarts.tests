// These run the real main at the demo's mine, and restart it while seconds are missing.
import server/scenarios { Peers }
import ./demo_mine { Script, Sound }
import ./main
import ./outages { Devices, events_until, wait_until, with_demo_site }
import ./site_changes { entry }

with scenarios, Peers = Devices {}

// The keeper is stopped just after its round at `until`.
fn run_between(from: Duration, until: Duration) {
  wait_until(from)
  _ = events_until(until + 0.5s)
}

// Returns Ridge Farm's verdict in the one entry for this quarter hour.
fn verdict(begins: Str) -> Text {
  expect main.the_record().count("{begins} to ") == 1
  (entry(begins).cut_text("Ridge Farm: ").1 else panic("it has a line")).cut('\n').0
}

// ## A stop while late readings may still come

const late_noise = Script { sounds: [Sound { db: 42.0, from: 11m, lasts: 3m }], has_tenths: true }

test "an entry whose seconds are still being asked for is left to the next run" {
  Peers.mine.script = Script { ..late_noise, meter_out: [(10m, 15m + 20s)] }
  with_demo_site(() => {
    run_between(0s, 15m + 5s)
    run_between(each(15m + 10s, 20m), 20m)
    expect verdict("22:00")
      == "OVER the limit. Average 36.5 dB, limit 35.0 dB, 143% of the allowance."
  })
}

test "one with none missing is written at the stop" {
  Peers.mine.script = late_noise
  with_demo_site(() => {
    run_between(0s, 15m + 5s)

    // The noise was heard in time to stop the machines, so the last minute is quieter.
    expect verdict("22:00")
      == "OVER the limit. Average 36.4 dB, limit 35.0 dB, 140% of the allowance."
  })
}
