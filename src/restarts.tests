// These run the real main at the demo's mine, and restart it while seconds are missing.
import server/scenarios { Peers }
import ./testing/demo_devices { Devices, with_script }
import ./testing/demo_mine { Script, Sound, Taken }
import ./testing/liaison { ridge_verdict }
import ./testing/operator {
  change, run_rounds, start_keeper, stop_keeper, wait_until, while_taken_out,
}

with scenarios, Peers = Devices {}

// ## A stop while late readings may still come

const late_noise = Script { sounds: [Sound { db: 42.0, from: 11m, lasts: 3m }], has_tenths: true }

test "an entry whose seconds are still being asked for is left to the next run" {
  with_script(Script { ..late_noise, meter_out: [(10m, 15m + 20s)] }, () => {
    run_rounds(0s, 15m + 5s)
    run_rounds(each(15m + 10s, 20m), 20m)
    expect ridge_verdict("22:00")
      == "OVER the limit. Average 36.5 dB, limit 35.0 dB, 143% of the allowance."
  })
}

test "an entry with no seconds missing is written at the stop" {
  with_script(late_noise, () => {
    run_rounds(0s, 15m + 5s)

    // The noise was heard in time to stop the machines, so the last minute is quieter.
    expect ridge_verdict("22:00")
      == "OVER the limit. Average 36.4 dB, limit 35.0 dB, 140% of the allowance."
  })
}

type Rounds = Int where 1 <= it <= 12
data Run { rounds: Rounds, is_killed: Bool, pause: Rounds }
type Runs = List<Run> where 1 <= it.size <= 3

test "however runs end, an entry has every reading that came by its deadline" (
  runs: Runs,
  out_before: Rounds,
  back_after: Rounds,
) {
  set_time_limit(120s)
  meter_out: demo_mine.Spells = [(15m - 5s * out_before, 15m + 5s * back_after)]
  with_script(Script { ridge_db: 36.0, meter_out }, () => {
    var now = 14m + 50s
    for run in runs {
      wait_until(now)
      keeper = start_keeper()
      wait_until(now + 5s * run.rounds + 0.5s)
      if run.is_killed { keeper.signal(:kill) } else { stop_keeper(keeper) }
      now += 5s * (run.rounds + run.pause)
    }

    run_rounds(now, max(now, 16m))
    expect ridge_verdict("22:00")
      == "OVER the limit. Average 36.0 dB, limit 35.0 dB, 126% of the allowance."
  })
}

// ## An earlier run's background

// The birds are within the day's limit.
fn with_birds(script: Script, scene: fn()) {
  with_script(Script { ..script, has_tenths: true }, () => {
    change("site.json", `"households"`, `"day_from": "07:00", "day_to": "22:00", "households"`)
    change("site.json", `"limit_db": 35`, `"day_limit_db": 55, "limit_db": 35`)
    if script.sounds.any(sound => sound.db > 56.0) {
      change("site.json", `"limit_db": 35`, `"passing_db": 56, "limit_db": 35`)
    }

    scene()
  })
}

// This is 22:00 on the next day.
const night = 24h

fn estimated(seconds: Int) -> Text {
  "estimated to be within the limit. Average 32.2 dB, limit 35.0 dB, 53% of the allowance, with {seconds} of 900 seconds estimated."
}

test "birds that an earlier run heard stop nothing, and aren't in the night's estimates" {
  (birds_from, birds_last, run_from, db) = each(
    (night - 15h, 1h, night - 15h, 0.0),
    (night - 15h, 1h, night - 15h, 60.0),
    (night - 15m, 11m, night - 10m, 0.0),
  )
  birds = Sound { db: 52.0, from: birds_from, lasts: birds_last }
  with_birds(Script { sounds: [birds, Sound { db, from: night + 1m, lasts: 20s }] }, () => {
    run_rounds(run_from, run_from + 5m)
    run_rounds(night + 3m, night + 16m)
    expect Peers.mine.taken.is_empty() and ridge_verdict("22:00", "2027-03-02") == estimated(20)
  })
}

test "an earlier run's birds stop nothing as the night begins, before it has any readings" {
  with_birds(Script { sounds: [Sound { db: 52.0, from: night - 15h }] }, () => {
    run_rounds(night - 15h, night - 15h + 5m)
    run_rounds(night, night + 10s)
    expect Peers.mine.taken.is_empty()
  })
}

test "an earlier run's own quarter hour is still estimated from the birds that it heard" {
  sounds: List<Sound> = [
    Sound { db: 52.0, from: night - 11m, lasts: 1m },
    Sound { db: 0.0, from: night - 10m, lasts: 2m },
  ]
  with_birds(Script { sounds }, () => {
    run_rounds(night - 11m, night - 10m)
    run_rounds(night + each(-5m, 3m, 6m), night + 6m)
    expect ridge_verdict("21:45", "2027-03-02").contains("Average 45.2 dB")
  })
}

test "while the meter is out, the last background protects a household after a break under 15 minutes" {
  (pause, requests) = each((15m - 1s, 2), (15m, 0))
  with_birds(Script { ridge_db: 52.0, meter_out: [(night - 4m, night + 1h)] }, () => {
    run_rounds(night - 6m, night - 5m)
    run_rounds(night - 5m + pause, night - 5m + pause)
    expect Peers.mine.taken.size == requests
  })
}

test "a background outlasts a short break, but not a run without its household" {
  is_taken_out = each(false, true)
  birds = Sound { db: 52.0, from: night - 15m }
  with_birds(Script { sounds: [birds], meter_out: [(night - 5m + 1s, night + 1h)] }, () => {
    run_rounds(night - 10m, night - 5m)
    if is_taken_out {
      while_taken_out(["Ridge Farm", "Truck 7"], () => run_rounds(night - 4m, night - 3m))
    }

    run_rounds(night + 3m, night + 5m)
    stops = ["Dozer 1", "Truck 7"].map(machine => Taken { at: night + 3m, machine, mode: :stopped })
    expect Peers.mine.taken.sorted_by(request => request.machine)
      == if is_taken_out { [] } else { stops }
  })
}

type Minutes = Int where 2 <= it <= 40
type Second = Int where 0 <= it <= 840
type Gap = Int where 1 <= it <= 60
type Outage = Int where 0 <= it <= 60

// The fleet system refuses every request, so the night is at 32.2 dB whatever the keeper makes of
// it.
test "whatever an earlier run heard, a later quarter hour is estimated from its own time" (
  ends_before: Minutes,
  resumes: Second,
  gap_from: Second,
  gap: Gap,
  is_set_aside: Bool,
  outage: Outage,
  restarts_after: Gap,
) {
  set_time_limit(120s)
  (ended, resumed) = (night - 1m * ends_before, night + 1s * resumes)
  script = Script {
    sounds: [
      Sound { db: 52.0, from: ended - 1m, lasts: min(1m * ends_before, 20m) },
      Sound {
        db: if is_set_aside { 60.0 } else { 0.0 },
        from: night + 1s * gap_from,
        lasts: 1s * gap,
      },
    ],
    meter_out: [(resumed, resumed + 1s * outage)],
    no_requests: [(night, night + 1h)],
  }

  with_birds(script, () => {
    run_rounds(ended - 5s, ended)
    run_rounds(resumed, resumed + 1s * restarts_after)
    run_rounds(resumed + 1s * (restarts_after + 1), night + 16m + 5s)
    expect ridge_verdict("22:00", "2027-03-02") == estimated(gap)
    if outage == 0 or resumed - ended >= 15m { expect Peers.mine.refused.is_empty() }
  })
}
