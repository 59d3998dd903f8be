// What an operator does with the real main, on a scenario's simulated machine.
import tzdata
import server/scenarios { HostProcess, peer_address, read_file, start_command, wait, write_file }
import ../main
import ./times { start, usual_zone }

// ## The files

pub fn with_site(site: [u8], table_text: [u8], tz: Str = usual_zone, scene: fn()) {
  variables: [Str] = [
    "FLEET_URL={peer_address("fleet")}",
    "FLEET_TOKEN=placeholder-token",
    "TZ={tz}",
  ]
  with_site_and_variables(site, table_text, variables, scene)
}

pub fn with_site_and_variables(site: [u8], table_text: [u8], variables: [Str], scene: fn()) {
  files: [(Str, [u8])] = [("site.json", site), ("table.csv", table_text)]
  scenarios.run(main.main, autostart: false, settings: variables, files: files, scene)
}

pub fn change(file: Str, from: Str, to: Str) {
  text = read_file(file) else panic("the operator supplied it")
  expect text.contains(from)
  write_file(file, text.replace(from, to))
}

// Takes a household or a machine out of both files.
pub fn take_out(name: Str) {
  for file in ["site.json", "table.csv"] {
    text = read_file(file) else panic("the operator supplied it")
    rest = text.lines().filter(line => not line.contains(name)).join("\n")
    write_file(file, rest.replace("},\n  ]", "}\n  ]"))
  }
}

// Takes these out for the scene, and then puts them back.
pub fn while_taken_out(names: [Str], scene: fn()) {
  files = ["site.json", "table.csv"].map(file => (file, read_file(file) else panic("it's there")))
  for name in names { take_out(name) }
  scene()
  for (file, text) in files { write_file(file, text) }
}

pub fn install_zone(name: Str) {
  write_file("/usr/share/zoneinfo/{name}", tzdata.tzif(name) else panic("that's a zone"))
}

// ## Runs

pub const arguments = "--site site.json --table table.csv --out records"

pub fn start_keeper() -> HostProcess { start_command(arguments) }

pub fn stop_keeper(keeper: HostProcess) {
  keeper.signal(:term)
  expect keeper.wait_for_exit(10s) == 0
}

pub fn wait_until(time: Duration) {
  while Clock.now() < start + time { wait(min(start + time - Clock.now(), 1m)) }
}

// Runs the keeper from now until this time.
pub fn run_until(time: Duration) { _ = output_until(time) }

// Starts the keeper at `first`, and stops it just after its round at `last`.
pub fn run_rounds(first: Duration, last: Duration) {
  wait_until(first)
  run_until(last + 0.5s)
}

// Like `run_until`, but returns all that the keeper printed.
pub fn output_until(time: Duration) -> Text {
  keeper = start_keeper()
  wait_until(time)
  stop_keeper(keeper)
  keeper.stdout()
}

// Like `run_until`, but returns what the keeper printed about the demo's dozer and truck.
pub fn events_until(time: Duration) -> List<Text> {
  lines = output_until(time).lines().map(line => copy line)
  lines.filter(line => line.contains("Dozer") or line.contains("Truck"))
}
