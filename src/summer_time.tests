// These run the real main in Sydney, as its clocks change.
import time
import tzdata
import server/scenarios { Peers, read_file, wait, write_file }
import ./testing/demo_devices { Devices, with_demo_site }
import ./testing/operator { events_until }
import ./testing/times { start }

with scenarios, Peers = Devices {}

test "a heading goes by the offset at which its quarter hour begins" {
  (night, first, second) = each(
    ("2027-04-03", "2027-04-04 02:45 to 03:00 (UTC+1100)", "2027-04-04 02:00 to 02:15 (UTC+1000)"),
    ("2027-10-02", "2027-10-03 01:45 to 02:00 (UTC+1000)", "2027-10-03 03:00 to 03:15 (UTC+1100)"),
  )
  with_demo_site("Australia/Sydney", () => {
    rules = tzdata.tzif("Australia/Sydney") else panic("that's a zone")
    write_file("/usr/share/zoneinfo/Australia/Sydney", rules)
    begins = (time.parse("{night}T15:45:00Z") else panic("that's a time")) - start
    wait(begins)
    _ = events_until(begins + 31m + 2s)
    record = read_file("records/night-of-{night}.txt") else panic("it has been recorded")
    expect record.lines().filter(line => line.starts_with("2027")) == [first, second]
    expect not record.contains("set back")
  })
}
