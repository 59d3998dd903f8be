// These run the real main in Sydney, as its clocks change.
import time
import server/scenarios { Peers, wait }
import ./testing/demo_devices { Devices, with_script }
import ./testing/demo_mine { Script }
import ./testing/liaison { entry_in, the_record }
import ./testing/operator { install_zone, run_until }
import ./testing/times { start }

with scenarios, Peers = Devices {}

// Runs the keeper for this long from 15:45 UTC on this date, and gives `check` the night's record.
fn with_record(script: Script, night: Str, lasts: Duration, check: fn(Str)) {
  with_script(script, "Australia/Sydney", () => {
    install_zone("Australia/Sydney")
    begins = (time.parse("{night}T15:45:00Z") else panic("that's a time")) - start
    wait(begins)
    run_until(begins + lasts)
    check(the_record(night))
  })
}

test "a heading goes by the offset at which its quarter hour begins" {
  (night, first, second) = each(
    ("2027-04-03", "2027-04-04 02:45 to 03:00 (UTC+1100)", "2027-04-04 02:00 to 02:15 (UTC+1000)"),
    ("2027-10-02", "2027-10-03 01:45 to 02:00 (UTC+1000)", "2027-10-03 03:00 to 03:15 (UTC+1100)"),
  )
  with_record(Script {}, night, 31m + 2s, record => {
    expect record.lines().filter(line => line.starts_with("2027")) == [first, second]
    expect not record.contains("set back")
  })
}

test "as summer time ends, an entry's holds go by the local clock" {
  with_record(Script { west: [(0s, 1000h)], has_tenths: true }, "2027-04-03", 16m + 2s, record => {
    text = entry_in(record, "02:45")
    expect text.starts_with("2027-04-04 02:45 to 03:00 (UTC+1100)")
    expect text.ends_with("Held at 2027-04-04 02:01: Dozer 1 (asked to run slowly).")
  })
}
