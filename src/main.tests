// These tests run the real main against a fake mine, on a simulated network, disk and clock. Each
// begins on 2027-03-01 just after 09:00 UTC, which is 22:00 at the mine.
import tasks
import server/scenarios {
  Behavior, FakeResponse, PeerRequest, Peers, becomes_true, checkpoint, main_host, move_clock,
  peer_address, power_loss, read_file, run_command, set_disk_fault, set_peer, set_peer_behavior,
  wait, write_file,
}
import ./mode { Mode }
import ./standing { Report }
import ./testing/demo_mine { at_ridge, decibels }
import ./testing/liaison { the_record }
import ./testing/operator {
  arguments, start_keeper, stop_keeper, with_site, with_site_and_variables,
}
import ./testing/responses { levels_response, mode_in, reports_response, wind_response }
import ./testing/samples

with scenarios

// ## The fake mine

const machines: List<Text> = ["dozer", "truck", "crusher"]

// The machines do as they're asked at once. `ridge` has that meter's level for each second.
shared type Mine {
  is_windy: Bool = true,
  asked: Map<Text, Mode> = Map(),
  ridge: Map<Int, F64> = Map(),
}

Mine is Peers {
  fn respond(edit self, request: PeerRequest) -> FakeResponse {
    if request.peer == "fleet" and request.header("authorization") != "Bearer placeholder-token" {
      return FakeResponse { status: 401 }
    }

    match request.route {
      ["GET", "levels"] => levels_response(request, at => (@level(request.peer, at), none))
      ["GET", "wind"] => wind_response(request, @is_windy)
      ["GET", "machines"] => {
        reports = Map.of(machines, name => (name, Report { mode: @mode(name), asked: @mode(name) }))
        reports_response(reports)
      }
      ["PUT", "machines", name, "request"] => {
        expect name != "crusher"  // Nobody is troubled by it.
        @asked[name] = mode_in(request)
        FakeResponse { status: 204 }
      }
      else => FakeResponse { status: 404 }
    }
  }
}

with Peers = Mine {}

fn Mine.mode(self, machine: Str) -> Mode { @asked.get(machine) else :full }

fn Mine.level(edit self, meter: Str, at: Duration) -> F64 {
  if meter != "ridge" { return 33.5 }
  level = decibels(at_ridge(@is_windy, @mode("dozer"), @mode("truck")))
  @ridge.get_or_insert(at.seconds(), level)
}

// ## Running the keeper

fn site_json() -> Text {
  template = `
    {
      "weather_station": "STATION",
      "households": [
        {"name": "Ridge", "meter": "RIDGE", "limit_db": 35, "background_db": 24},
        {"name": "Creek", "meter": "CREEK", "limit_db": 38, "background_db": 24}
      ],
      "machines": [
        {"name": "dozer", "production": 200, "slow_production": 120},
        {"name": "truck", "production": 400, "slow_production": 250},
        {"name": "crusher", "production": 900}
      ]
    }
    `
  template
    .replace("STATION", peer_address("station"))
    .replace("RIDGE", peer_address("ridge"))
    .replace("CREEK", peer_address("creek"))
}

fn with_mine(scene: fn()) { with_site(site_json(), samples.table_text, scene) }

fn dozer_is(mode: Mode) -> Bool { Peers.mode("dozer") == mode }

// A longer wait would move the clock in jumps, and skip rounds.
fn wait_minutes(count: Int) {
  for _ in 0..count { wait(1m) }
}

// ## Tests

test "the dozer is slowed in a west wind, and released when it drops" {
  with_mine(() => {
    since = checkpoint()
    keeper = start_keeper()
    expect becomes_true(2s, () => dozer_is(:slow))

    wait(10s)
    Peers.is_windy = false
    expect becomes_true(3m, () => dozer_is(:full))

    wait(10s)
    stop_keeper(keeper)
    expect keeper.stdout().lines() == [
      "22:00:00 The keeper started.",
      "22:00:00 dozer was asked to run slowly, for Ridge.",
      "22:00:00 Ridge: 0% of the allowance used, heading for 33.1 dB, limit 35.0 dB.",
      "22:00:00 Creek: 0% of the allowance used, heading for 33.5 dB, limit 38.0 dB.",
      "22:00:05 dozer complied, and is running slowly.",
      "22:01:00 Ridge: 3% of the allowance used, heading for 33.0 dB, limit 35.0 dB.",
      "22:01:00 Creek: 3% of the allowance used, heading for 33.5 dB, limit 38.0 dB.",
      "22:02:00 Ridge: 4% of the allowance used, heading for 32.8 dB, limit 35.0 dB.",
      "22:02:00 Creek: 5% of the allowance used, heading for 33.5 dB, limit 38.0 dB.",
      "22:02:20 dozer was released, and may run at full speed.",
      "22:02:25 The keeper was stopped.",
    ]
    expect keeper.stderr() == ""
    expect since.places_reached("placeholder-token") == [:peer("fleet")]
  })
}

test "devices that hang are waited for together, and logged once" {
  with_mine(() => {
    for peer in ["ridge", "creek", "station"] { set_peer(peer, :stall) }
    keeper = start_keeper()
    expect becomes_true(5s, () => dozer_is(:slow))

    wait(30s)
    set_peer("ridge", :ok)
    wait(15s)
    stop_keeper(keeper)
    expect keeper.stderr().count("trouble with the meter at Creek") == 1
    expect keeper.stderr().count("no more trouble with the meter at Ridge") == 1
  })
}

test "a request that the fleet system refuses is reported, and sent until it's taken" {
  with_mine(() => {
    set_peer_behavior("fleet", Behavior { path: "/machines/dozer", response: :status(500) })
    keeper = start_keeper()
    wait(40s)
    expect keeper.stdout().contains("The fleet system has NOT taken the request to run slowly.")

    set_peer("fleet", :ok)
    expect becomes_true(6s, () => dozer_is(:stopped))
    stop_keeper(keeper)
  })
}

test "a release that failed isn't sent again once the wind is back" {
  with_mine(() => {
    keeper = start_keeper()
    wait(10s)
    Peers.is_windy = false
    set_peer_behavior("fleet", Behavior { path: "/machines/dozer", response: :status(429) })
    expect becomes_true(3m, () => keeper.stderr().contains("the request to dozer"))

    Peers.is_windy = true
    wait(6s)
    set_peer("fleet", :ok)
    wait(30s)
    stop_keeper(keeper)
    expect dozer_is(:slow) and not keeper.stdout().contains("released")
  })
}

test "a mistake in the site file is refused before anything is called" {
  (right, wrong, message) = each(
    (`"limit_db": 35`, `"limit_db": 350`, "limit_db"),
    (`"limit_db": 35`, `"limit_db": 20`, "has to be below limit_db"),
    (`"limit_db": 35`, `"limit": 35`, "limit"),
    (`"Creek"`, `"Ridge"`, "two households have the same name"),
    (`"crusher"`, `".."`, "can't be . or .."),
    (`"crusher"`, `"mill"`, "the site has no machine called crusher"),
    ("120", "201", "can't be above production"),
    ("http", "ftp", "the meter at Ridge needs an http or https URL"),
  )
  with_mine(() => {
    write_file("site.json", site_json().replace(right, wrong))
    since = checkpoint()
    run = run_command(arguments)
    expect run.exit_code == 2 and run.stderr.contains(message)
    expect since.outgoing_calls("GET").is_empty()
  })
}

test "a household with no row in the table is refused before anything is called" {
  hill = `{"name": "Hill Cottage", "meter": "HILL", "limit_db": 35, "background_db": 24},`
  with_mine(() => {
    with_hill = site_json().replace(`"households": [`, `"households": [` + hill)
    write_file("site.json", with_hill.replace("HILL", peer_address("hill")))
    since = checkpoint()
    keeper = start_keeper()
    wait(1s)
    expect keeper.exit_code() == 2 and keeper.stderr().contains("Hill Cottage has no row")
    expect since.outgoing_calls("GET").is_empty()
  })
}

test "with no FLEET_URL, the keeper exits with 2 before anything is called" {
  with_site_and_variables(site_json(), samples.table_text, [], () => {
    since = checkpoint()
    run = run_command(arguments)
    expect run.exit_code == 2 and run.stderr.contains("FLEET_URL isn't set")
    expect since.outgoing_calls("GET").is_empty() and since.outgoing_calls("PUT").is_empty()
  })
}

test "a token for plain http to another machine is refused by name, and isn't shown" {
  with_mine(() => {
    since = checkpoint()
    run = run_command("FLEET_URL=http://fleet.example {arguments}")
    expect run.exit_code == 2 and run.stderr.contains("FLEET_TOKEN")
    expect not (run.stdout + run.stderr).contains("placeholder-token")
    expect since.outgoing_calls("GET").is_empty() and since.outgoing_calls("PUT").is_empty()
  })
}

test "if --out is a plain file, the keeper exits with 1 and leaves it as it was" {
  with_mine(() => {
    write_file("records", "some notes")
    since = checkpoint()
    expect run_command(arguments).exit_code == 1 and read_file("records") == "some notes"
    expect since.outgoing_calls("GET").is_empty() and since.outgoing_calls("PUT").is_empty()
  })
}

test "a quarter hour is recorded a minute after it ends, with the readings that came late" {
  with_mine(() => {
    keeper = start_keeper()
    wait_minutes(14)
    set_peer("creek", :down)
    wait(110s)
    expect the_record() == ""

    set_peer("creek", :ok)
    wait(15s)
    stop_keeper(keeper)
    expect the_record() == """
      2027-03-01 22:00 to 22:15 (UTC+1300)
        Ridge: within the limit. Average 33.1 dB, limit 35.0 dB, 65% of the allowance.
        Creek: within the limit. Average 33.5 dB, limit 38.0 dB, 36% of the allowance.
        22:00:00 The keeper started.
        22:00:00 dozer was asked to run slowly, for Ridge.
        22:00:05 dozer complied, and is running slowly.
        22:14:25 The meter at Creek has stopped giving readings.
        Held at 2027-03-01 22:16: dozer (asked to run slowly).


      """
  })
}

test "a restart forgets neither the allowance that's gone nor the holds" {
  with_mine(() => {
    Peers.is_windy = false
    Peers.ridge[0] = 70.0
    first = start_keeper()
    expect becomes_true(10s, () => dozer_is(:stopped))
    wait(3m)
    power_loss()

    Peers.ridge.clear()  // The meter has forgotten it too.
    second = start_keeper()
    wait(3m)
    stop_keeper(second)
    expect first.stdout().contains("dozer was asked to stop")
    expect dozer_is(:stopped)
    expect second.stdout().ends_with("Still held: dozer (asked to stop), truck (asked to stop).\n")
  })
}

test "the period that a run ends in is recorded by the next run, which owns up to the gap" {
  with_mine(() => {
    first = start_keeper()
    wait(10s)
    stop_keeper(first)

    move_clock(1h)
    second = start_keeper()
    wait(10s)
    expect the_record().starts_with("2027-03-01 22:00 to 22:15")
    expect the_record().contains("The keeper was stopped.")

    move_clock(15m)
    wait(10s)
    stop_keeper(second)
    expect the_record().contains("""
      2027-03-01 23:00 to 23:15 (UTC+1300)
        Nothing was watched between 2027-03-01 22:15 and this quarter hour.
      """)
  })
}

// Runs the keeper for a few seconds, whatever becomes of it.
fn run_briefly() {
  keeper = start_keeper()
  wait(6s)
  if keeper.exit_code() is none { keeper.signal(:term) }
  _ = keeper.wait_for_exit(1m)
}

test "whatever fails as a period is recorded, the record has it once" {
  set_time_limit(120s)
  with_mine(() => {
    // The meters give no readings, which keeps each of the many runs quick.
    for peer in ["ridge", "creek"] {
      set_peer_behavior(peer, Behavior { body: `{"readings":[]}` })
    }

    run_briefly()
    move_clock(16m)
    simulate(() => run_briefly())
    run_briefly()
    expect the_record().count("22:00 to 22:15") == 1
    expect the_record().count("dozer was asked to run slowly") == 1
  })
}

test "with a full disk the households are still protected, and the record catches up" {
  with_mine(() => {
    keeper = start_keeper()
    Peers.is_windy = false
    wait(10s)
    set_disk_fault(:full)
    Peers.is_windy = true
    expect becomes_true(6s, () => dozer_is(:slow))

    move_clock(16m)
    wait(10s)
    expect the_record() == "" and keeper.stderr().count("trouble with the records") == 1

    set_disk_fault(:ok)
    wait(6s)
    expect the_record().contains("dozer was asked to run slowly")

    set_disk_fault(:full)
    keeper.signal(:term)
    expect keeper.wait_for_exit(10s) == 1
  })
}

test "last night's file being locked away doesn't keep tonight's from being written" {
  with_mine(() => {
    run_briefly()
    main_host().edit_disk(disk => disk.denied.push("records/night-of-2027-03-01.txt"))
    move_clock(24h)
    keeper = start_keeper()
    wait(10s)
    move_clock(16m)
    wait(10s)
    expect read_file("records/night-of-2027-03-02.txt") is not none
    expect keeper.stderr().count("trouble with the records") == 1

    main_host().edit_disk(disk => disk.denied.clear())
    wait(10s)
    stop_keeper(keeper)
    expect the_record().count("22:00 to 22:15") == 1
  })
}

test "with a disk that hangs the households are still protected, and the record catches up" {
  with_mine(() => {
    keeper = start_keeper()
    Peers.is_windy = false
    wait(12s)
    set_disk_fault(:stalled("records"))
    Peers.is_windy = true
    expect becomes_true(9s, () => dozer_is(:slow))

    move_clock(16m)
    wait_minutes(2)
    expect keeper.stderr().count("trouble with the records") == 1

    set_disk_fault(:ok)
    expect becomes_true(70s, () => the_record().contains("dozer was asked to run slowly"))
    stop_keeper(keeper)
  })
}

test "a stop that has to wait for the fleet system still saves the state" {
  with_mine(() => {
    set_peer_behavior("fleet", Behavior { path: "/machines/dozer", response: :stall })
    keeper = start_keeper()
    wait(100ms)
    set_disk_fault(:slow(1500ms))
    stop_keeper(keeper)
    expect (read_file("records/state.json") else "").contains(`"what":"stopped"`)
  })
}

test "of two keepers that start together, one runs" {
  with_mine(() => {
    keepers = tasks.map_index(2, _ => start_keeper())
    wait(2s)
    [refused] = keepers.filter(keeper => keeper.exit_code() == 1) else panic("one is refused")
    expect refused.stderr().contains("another keeper is using")
    for keeper in keepers {
      if keeper.exit_code() is none { stop_keeper(keeper) }
    }
  })
}

test "a damaged state is refused, and left as it is" {
  with_mine(() => {
    write_file("records/state.json", "\{")
    run = run_command(arguments)
    expect run.exit_code == 1 and run.stderr.contains("records/state.json is damaged")
    expect read_file("records/state.json") == "\{"
  })
}

test "the keeper carries on when nobody reads its output" {
  with_mine(() => {
    Peers.is_windy = false
    keeper = start_keeper()
    keeper.close_output()
    wait(10s)
    Peers.is_windy = true
    expect becomes_true(6s, () => dozer_is(:slow))
    stop_keeper(keeper)
    expect keeper.stderr().count("trouble with the output") == 1
  })
}

test "while the fleet system hangs, no machine is counted on, and the dozer stays slow when it's back" {
  with_mine(() => {
    keeper = start_keeper()
    wait(12s)
    set_peer("fleet", :stall)
    wait(90s)
    expect keeper.stdout().contains("dozer could NOT be checked")

    set_peer("fleet", :ok)
    expect not becomes_true(3m, () => not dozer_is(:slow) or Peers.asked.has("truck"))
    expect not keeper.stdout().contains("to stop")
    stop_keeper(keeper)
  })
}

test "when the clock is set back, the quarter hours that come again are still recorded" {
  with_mine(() => {
    keeper = start_keeper()
    for jump in [16m, -15m, 15m] {
      wait(10s)
      move_clock(jump)
    }

    wait(10s)
    stop_keeper(keeper)
    expect the_record().count("22:00 to 22:15") == 2
    expect the_record().count("The clock was set back") == 1
    expect dozer_is(:slow)
  })
}
