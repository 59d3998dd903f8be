// These run the real main in Sydney, as its clocks change.
import time
import server/scenarios { Peers, wait }
import ./testing/demo_devices { Devices, with_script }
import ./testing/demo_mine { Script }
import ./testing/liaison { the_record }
import ./testing/operator { install_zone, run_until }
import ./testing/times { start }

with scenarios, Peers = Devices {}

test "a heading goes by the offset at which its quarter hour begins" {
  (night, first, second) = each(
    ("2027-04-03", "2027-04-04 02:45 to 03:00 (UTC+1100)", "2027-04-04 02:00 to 02:15 (UTC+1000)"),
    ("2027-10-02", "2027-10-03 01:45 to 02:00 (UTC+1000)", "2027-10-03 03:00 to 03:15 (UTC+1100)"),
  )
  with_script(Script {}, "Australia/Sydney", () => {
    install_zone("Australia/Sydney")
    begins = (time.parse("{night}T15:45:00Z") else panic("that's a time")) - start
    wait(begins)
    run_until(begins + 31m + 2s)
    record = the_record(night)
    expect record.lines().filter(line => line.starts_with("2027")) == [first, second]
    expect not record.contains("set back")
  })
}
