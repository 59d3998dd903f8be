// These run the real main at the demo's mine, where Ridge Farm has a higher limit by day.
import server/scenarios { Peers, checkpoint, run_command }
import ./main
import ./outages { Devices, events_until, with_demo_site }
import ./site_changes { change }

with scenarios, Peers = Devices {}

const hours = `"day_from": "07:00", "day_to": "22:00", `
const day_limit = `"day_limit_db": 40, `

fn add_day() {
  change("site.json", `"households"`, hours + `"households"`)
  change("site.json", `"limit_db": 35`, day_limit + `"limit_db": 35`)
}

// ## The site file

test "a mistake in the day's fields is refused by name, before any call" {
  (right, wrong, message) = each(
    ("07:00", "07:10", "day_from"),
    ("07:00", "7am", "day_from"),
    (`"07:00"`, "7", "day_from"),
    ("07:00", "22:00", "day_from has to be before day_to"),
    ("07:00", "23:00", "day_from has to be before day_to"),
    ("22:00", "24:00", "day_to"),
    (`"day_to": "22:00", `, "", "day_to is missing"),
    (`"day_from": "07:00", `, "", "day_from is missing"),
    (hours, "", "day_limit_db needs day_from and day_to"),
    (day_limit, `"day_limit_db": 34.9, `, "day_limit_db can't be below limit_db"),
    (day_limit, `"day_limit_db": 141, `, "day_limit_db"),
  )
  with_demo_site(() => {
    add_day()
    change("site.json", right, wrong)
    since = checkpoint()
    run = run_command(main.arguments)
    expect run.exit_code == 2 and run.stderr.contains(message)
    expect since.outgoing_calls("GET").is_empty()
  })
}

test "the day's limit may be the night's, above passing_db or left out" {
  given = each(
    `"day_limit_db": 35, `,
    `"day_limit_db": 140, `,
    `"day_limit_db": 50, "passing_db": 43, `,
    "",
  )
  with_demo_site(() => {
    add_day()
    change("site.json", day_limit, given)
    expect events_until(7s).is_empty() and Peers.polls.size == 2
  })
}
