// These run the real main at the demo's mine, with meters that are slow or have holes in their
// readings.
import random
import server/scenarios { Peers }
import ./testing/demo_devices { Devices, taken, with_script }
import ./testing/demo_mine { Script, Sound }
import ./testing/liaison { entry }
import ./testing/operator { run_until, wait_until }

with scenarios, Peers = Devices {}

const nan = F64(-1).sqrt()
const noise = Sound { db: 42.0, from: 10m, lasts: 3m }
const over = "Ridge Farm: OVER the limit. Average 36.3 dB, limit 35.0 dB, 137% of the allowance"

fn with_noise(script: Script, scene: fn()) {
  with_script(Script { ..script, sounds: script.sounds + [noise], has_tenths: true }, scene)
}

// Checks that the noise stops the machines in time, and returns the entry.
fn entry_after_noise(begins: Duration) -> Text {
  wait_until(begins)
  run_until(16m + 4s)
  expect taken().first_items(3).sorted()
    == ["22:10:15 Dozer 1 slow", "22:10:20 Dozer 1 stopped", "22:10:20 Truck 7 stopped"]
  expect not entry("22:00").contains("has stopped giving readings")
  entry("22:00")
}

test "one second that's 0 on a slow link, or NaN on a fast one, costs no others" {
  (db, reading_delay) = each((0.0, 10ms), (nan, 0s))
  with_noise(Script { sounds: [Sound { db, from: 30s, lasts: 1s }], reading_delay }, () => {
    expect entry_after_noise(0s).contains("{over}, with 1 of 900 seconds estimated.")
  })
}

test "a late start on a slow link measures the whole quarter hour" {
  with_noise(Script { reading_delay: 10ms, has_queues: each(false, true) }, () => {
    expect entry_after_noise(8m).contains("{over}.")
  })
}

test "on a slow link, a run that begins after a quarter hour's deadline still measures all of it" {
  script = each(Script { meter_delay: 3s }, Script { reading_delay: 10ms, has_queues: true })
  with_script(script, () => {
    run_until(14s)
    wait_until(29m)
    run_until(29m + 25s)
    expect entry("22:00").contains("Ridge Farm: within the limit.")
  })
}

type ShortDelay = Int where 0 <= it <= 10  // These are in milliseconds.
type LongDelay = Int where 0 <= it <= 50
type Lag = Int where 0 <= it <= 3900
type Link = queued(ShortDelay) | per_reading(LongDelay) | per_call(Lag)

fn Link.script(self) -> Script {
  match self {
    :queued(ms) => Script { reading_delay: 1ms * ms, has_queues: true }
    :per_reading(ms) => Script { reading_delay: 1ms * ms }
    :per_call(ms) => Script { meter_delay: 1ms * ms }
  }
}

// The bang takes the whole allowance, and ends as a round begins.
test "whatever is missing before them, new readings count at once, and older ones by the deadline" (
  link: Link,
  seed: u32,
) {
  set_time_limit(120s)
  var rng = random.new(seed), script = link.script()
  holes = Set.of(List.filled_by(rng.below(60), _ => rng.below(840)))
  for second in holes {
    script.sounds.push(Sound {
      db: if rng.chance(0.1) { nan } else { 0.0 },
      from: 1s * second,
      lasts: 1s,
    })
  }

  begins = 14m - 5s * rng.below(12)
  script.meter_out = [(begins + 5s * rng.below(6), 14m)]
  bang_ends = 14m + 5s * rng.between(1, 6)
  script.sounds.push(Sound { db: 70.0, from: bang_ends - 1s, lasts: 1s })
  with_script(script, () => {
    wait_until(begins)
    run_until(16m + 4.5s)
    expect Peers.mine.request_at("Dozer 1", bang_ends + 4s).mode is :stopped

    ending = if holes.is_empty() {
      "allowance."
    } else {
      "with {holes.size} of 900 seconds estimated."
    }

    expect entry("22:00").lines()[1].ends_with(ending)
  })
}
