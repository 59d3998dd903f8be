// These run the real main at the demo's mine, and restart it while seconds are missing.
import server/scenarios { Peers, start_command }
import ./demo_mine { Script, Sound }
import ./main
import ./outages { Devices, events_until, wait_until, with_demo_site }
import ./site_changes { entry }

with scenarios, Peers = Devices {}

// The keeper is stopped just after its round at `until`.
fn run_between(from: Duration, until: Duration) {
  wait_until(from)
  _ = events_until(until + 0.5s)
}

// Returns Ridge Farm's verdict in the one entry for this quarter hour.
fn verdict(begins: Str) -> Text {
  expect main.the_record().count("{begins} to ") == 1
  (entry(begins).cut_text("Ridge Farm: ").1 else panic("it has a line")).cut('\n').0
}

// ## A stop while late readings may still come

const late_noise = Script { sounds: [Sound { db: 42.0, from: 11m, lasts: 3m }], has_tenths: true }

test "an entry whose seconds are still being asked for is left to the next run" {
  Peers.mine.script = Script { ..late_noise, meter_out: [(10m, 15m + 20s)] }
  with_demo_site(() => {
    run_between(0s, 15m + 5s)
    run_between(each(15m + 10s, 20m), 20m)
    expect verdict("22:00")
      == "OVER the limit. Average 36.5 dB, limit 35.0 dB, 143% of the allowance."
  })
}

test "one with none missing is written at the stop" {
  Peers.mine.script = late_noise
  with_demo_site(() => {
    run_between(0s, 15m + 5s)

    // The noise was heard in time to stop the machines, so the last minute is quieter.
    expect verdict("22:00")
      == "OVER the limit. Average 36.4 dB, limit 35.0 dB, 140% of the allowance."
  })
}

type Rounds = Int where 1 <= it <= 12
data Run { rounds: Rounds, is_killed: Bool, pause: Rounds }
type Runs = List<Run> where 1 <= it.size <= 3

test "however runs end, an entry has every reading that came by its deadline" (
  runs: Runs,
  out_before: Rounds,
  back_after: Rounds,
) {
  set_time_limit(120s)
  meter_out: demo_mine.Spells = [(15m - 5s * out_before, 15m + 5s * back_after)]
  Peers.mine.script = Script { ridge_db: 36.0, meter_out }
  with_demo_site(() => {
    var now = 14m + 50s
    for run in runs {
      wait_until(now)
      keeper = start_command(main.arguments)
      wait_until(now + 5s * run.rounds + 0.5s)
      if run.is_killed { keeper.signal(:kill) } else { main.stop(keeper) }
      now += 5s * (run.rounds + run.pause)
    }

    run_between(now, max(now, 16m))
    expect verdict("22:00")
      == "OVER the limit. Average 36.0 dB, limit 35.0 dB, 126% of the allowance."
  })
}
