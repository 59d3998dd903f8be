// These run the real main at the demo's mine, with a fleet system and meters that work.
import unix
import server/scenarios { Peers }
import ./testing/demo_devices { Devices, taken, with_script }
import ./testing/demo_mine { Script, all_night }
import ./testing/liaison { entry, ridge_verdict }
import ./testing/operator {
  change, events_until, output_until, run_rounds, start_keeper, wait_until,
}

with scenarios, Peers = Devices {}

const breeze = Script { west: all_night, has_tenths: true }

fn add_to_site(field: Str) {
  change("site.json", `"households"`, field + `, "households"`)
}

test "with comply_seconds of 60, a machine that obeys in 55 is neither blamed nor stopped" {
  with_script(Script { ..breeze, time_to_obey: 55s }, () => {
    add_to_site(`"comply_seconds": 60`)
    output = output_until(16m + 0.5s)
    expect taken() == ["22:00:00 Dozer 1 slow"]
    expect not (output + entry("22:00")).contains("NOT complied")
  })
}

test "with comply_seconds of 60, a machine that ignores a request is blamed after 65" {
  with_script(Script { ..breeze, is_dozer_deaf: true }, () => {
    add_to_site(`"comply_seconds": 60`)
    expect events_until(3m).filter(line => line.contains("NOT complied")) == [
      "22:01:05 Dozer 1 has NOT complied with the request to run slowly. It's at full speed.",
      "22:02:10 Dozer 1 has NOT complied with the request to stop. It's at full speed.",
    ]
    expect taken()
      == ["22:00:00 Dozer 1 slow", "22:01:05 Dozer 1 stopped", "22:02:10 Truck 7 stopped"]
  })
}

test "with a margin_db of 2, slowing the dozer isn't enough in a west wind" {
  with_script(breeze, () => {
    add_to_site(`"margin_db": 2`)
    run_rounds(0s, 16m)
    expect taken() == ["22:00:00 Dozer 1 stopped"]
    expect ridge_verdict("22:00")
      == "within the limit. Average 31.1 dB, limit 35.0 dB, 41% of the allowance."
  })
}

test "two minutes after the weather station goes out, the worst wind is assumed until it's back" {
  with_script(Script { station_out: [(2m, 6m)], has_tenths: true }, () => {
    run_rounds(0s, 16m)
    expect entry("22:00").contains("22:04:00 The wind isn't known, so the worst one is assumed.")
    expect entry("22:00").contains("22:06:00 The wind is known again.")
    expect taken() == ["22:04:00 Dozer 1 slow", "22:06:00 Dozer 1 full"]
  })
}

test "SIGINT or SIGHUP stops the keeper, which releases nothing and lists what's held" {
  signal = each<unix.SignalKind>(:int, :hup)
  with_script(breeze, () => {
    keeper = start_keeper()
    wait_until(1m + 0.5s)
    keeper.signal(signal)
    expect keeper.wait_for_exit(10s) == 0 and taken() == ["22:00:00 Dozer 1 slow"]
    expect keeper.stdout().lines().last_items(2)
      == ["22:01:00 The keeper was stopped.", "Still held: Dozer 1 (asked to run slowly)."]
  })
}
