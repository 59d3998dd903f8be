// These run the real main at the demo's mine, where Ridge Farm has a higher limit by day.
import server/scenarios { Peers, checkpoint, run_command, wait, write_file }
import ./mode { Mode }
import ./testing/demo_devices { Devices, with_script }
import ./testing/demo_mine { Script, Taken }
import ./testing/liaison { verdicts }
import ./testing/operator {
  arguments, change, events_until, install_zone, output_until, run_until, wait_until,
}

with scenarios, Peers = Devices {}

const hours = `"day_from": "07:00", "day_to": "22:00", `
const day_limit = `"day_limit_db": 40, `

fn add_day() {
  change("site.json", `"households"`, hours + `"households"`)
  change("site.json", `"limit_db": 35`, day_limit + `"limit_db": 35`)
}

// ## The site file

test "a mistake in the day's fields is refused by name, before any call" {
  (right, wrong, message) = each(
    ("07:00", "07:10", "day_from"),
    ("07:00", "7am", "day_from"),
    (`"07:00"`, "7", "day_from"),
    ("07:00", "22:00", "day_from has to be before day_to"),
    ("07:00", "23:00", "day_from has to be before day_to"),
    ("22:00", "24:00", "day_to"),
    (`"day_to": "22:00", `, "", "day_to is missing"),
    (`"day_from": "07:00", `, "", "day_from is missing"),
    (hours, "", "day_limit_db needs day_from and day_to"),
    (day_limit, `"day_limit_db": 34.9, `, "day_limit_db can't be below limit_db"),
    (day_limit, `"day_limit_db": 141, `, "day_limit_db"),
  )
  with_script(Script {}, () => {
    add_day()
    change("site.json", right, wrong)
    since = checkpoint()
    run = run_command(arguments)
    expect run.exit_code == 2 and run.stderr.contains(message)
    expect since.outgoing_calls("GET").is_empty()
  })
}

test "the day's limit may be the night's, above passing_db or left out" {
  given = each(
    `"day_limit_db": 35, `,
    `"day_limit_db": 140, `,
    `"day_limit_db": 50, "passing_db": 43, `,
    "",
  )
  with_script(Script {}, () => {
    add_day()
    change("site.json", day_limit, given)
    expect events_until(7s).is_empty() and Peers.polls.size == 2
  })
}

// ## Day and night

// The time on 2 March. Like a script's times, it's from 22:00 on the day before.
fn at(hour: Int, minute: Int) -> Duration { 2h + 1h * hour + 1m * minute }

const breeze = Script { west: [(0s, 1000h)], has_tenths: true }

fn starting_at(time: Duration, scene: fn()) {
  with_script(breeze, () => {
    add_day()
    wait(time)
    scene()
  })
}

fn dozer(mode: Mode, time: Duration) -> Taken { Taken { at: time, machine: "Dozer 1", mode } }

const full_by_day = "within the limit. Average 38.0 dB, limit 40.0 dB, 64% of the allowance."
const slow_by_night = "within the limit. Average 33.1 dB, limit 35.0 dB, 66% of the allowance."
const released_by_day = "within the limit. Average 38.0 dB, limit 40.0 dB, 63% of the allowance."

test "at noon a breeze holds nothing, and a household with no day's limit keeps its own" {
  starting_at(at(12, 0), () => {
    run_until(at(12, 16) + 2s)
    expect Peers.mine.taken.is_empty()
    expect verdicts("2027-03-02") == ["12:00 {full_by_day}"]
    expect verdicts("2027-03-02", "Creek House")[0].contains("limit 38.0 dB")
  })
}

test "a machine is stood down for the day's limit too" {
  starting_at(at(12, 0), () => {
    change("site.json", day_limit, `"day_limit_db": 37, `)
    run_until(at(12, 16) + 2s)
    expect Peers.mine.taken == [dozer(:slow, at(12, 0))]
    expect verdicts("2027-03-02")
      == ["12:00 within the limit. Average 33.1 dB, limit 37.0 dB, 42% of the allowance."]
  })
}

test "nothing is stood down for the night until it has begun" {
  starting_at(at(21, 45), () => {
    output = output_until(at(22, 16) + 2s)
    expect Peers.mine.taken == [dozer(:slow, at(22, 0))]
    for (time, limit) in [("21:59:00", "40.0"), ("22:00:00", "35.0")] {
      expect output.lines().any(line => {
        line.starts_with("{time} Ridge Farm: ") and line.ends_with("limit {limit} dB.")
      })
    }

    expect verdicts("2027-03-02") == ["21:45 {full_by_day}", "22:00 {slow_by_night}"]
  })
}

test "the night's hold is released as the day begins" {
  starting_at(at(6, 45), () => {
    run_until(at(7, 16) + 2s)
    expect Peers.mine.taken == [dozer(:slow, at(6, 45)), dozer(:full, at(7, 0))]
    expect verdicts("2027-03-01") == ["06:45 {slow_by_night}", "07:00 {released_by_day}"]
  })
}

test "a release in the day's last round doesn't cost the night its limit" {
  // It's held again in the first round that shows it to have sped up.
  (time_to_obey, held_at) = each((3s, at(22, 0)), (25s, at(22, 0) + 20s))
  starting_at(at(21, 45), () => {
    Peers.mine.script.west = [(0s, at(21, 57) + 55s)]
    Peers.mine.script.time_to_obey = time_to_obey
    change("site.json", day_limit + `"limit_db": 35`, `"day_limit_db": 37, "limit_db": 31`)
    run_until(at(22, 16) + 2s)
    expect Peers.mine.taken
      == [dozer(:slow, at(21, 45)), dozer(:full, at(22, 0) - 5s), dozer(:slow, held_at)]
    expect verdicts("2027-03-02")[1].starts_with("22:00 within the limit.")
  })
}

test "the day goes by the clock on the morning that summer time ends" {
  seven = at(10, 0) + 24h * 33  // This is 07:00 on 4 April in Sydney.
  with_script(breeze, "Australia/Sydney", () => {
    install_zone("Australia/Sydney")
    add_day()
    wait(seven - 15m)
    run_until(seven + 16m + 2s)
    expect Peers.mine.taken == [dozer(:slow, seven - 15m), dozer(:full, seven)]
    expect verdicts("2027-04-03") == ["06:45 {slow_by_night}", "07:00 {released_by_day}"]
  })
}

// ## Entries that a later run writes

test "a quarter hour of the day keeps its limit at night, whatever the site file then says" {
  (from, to) = each((hours, hours), ("22:00", "21:00"), (day_limit, ""))
  starting_at(at(21, 45), () => {
    run_until(at(21, 59) + 2s)
    change("site.json", from, to)
    wait_until(at(22, 20))
    run_until(at(22, 20) + 2s)
    expect verdicts("2027-03-02") == ["21:45 {full_by_day}"]
  })
}

test "a quarter hour of the night keeps its limit when it's recorded by day" {
  starting_at(at(6, 45), () => {
    run_until(at(6, 59) + 2s)
    change("site.json", "07:00", each("07:00", "06:00"))
    wait_until(at(7, 20))
    run_until(at(7, 20) + 2s)
    expect verdicts("2027-03-01") == ["06:45 {slow_by_night}"]
  })
}

test "a quarter hour that's opened only to say that the keeper stopped has its own limit" {
  starting_at(at(21, 59) + 3s, () => {
    run_until(at(22, 0) + 1s)
    wait_until(at(24 + 8, 0))
    run_until(at(24 + 8, 0) + 2s)
    expect verdicts("2027-03-02") == [
      "21:45 {full_by_day}",
      "22:00 OVER the limit. Average 38.0 dB, limit 35.0 dB, 200% of the allowance.",
    ]
  })
}

test "a quarter hour that an older keeper saved with no households goes by limit_db" {
  state = `{"keeper": {"ledger": {"periods": [{"start": "2027-03-01T22:00:00Z", "tallies": {}}]}}}`
  starting_at(at(12, 0), () => {
    write_file("records/state.json", state)
    run_until(at(12, 0) + 2s)
    expect verdicts("2027-03-01")
      == ["11:00 OVER the limit. Average 38.0 dB, limit 35.0 dB, 200% of the allowance."]
  })
}
