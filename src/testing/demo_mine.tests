// The demo's mine, on a night that follows a script. Times are from 22:00, when the keeper starts.
import ../mode { Mode }
import ../standing { Report }

pub const site_text: [u8] = embed "../../demo/site.json"
pub const table_text: [u8] = embed "../../demo/table.csv"
pub const machines: List<Text> = ["Dozer 1", "Truck 7", "Crusher"]

// Each includes its start, but not its end.
pub type Spells = List<(Duration, Duration)>

pub const all_night: Spells = [(0s, 1h)]

// What Ridge Farm's meter reads for a while. `mine_db` is JSON, so that it needn't be a number.
pub data Sound { db: F64, mine_db: Text? = none, from: Duration = 0s, lasts: Duration = 1h }

pub data Script {
  west: Spells = [],   // it's calm otherwise
  frogs: Spells = [],  // they make Ridge Farm's background `frogs_db`
  frogs_db: F64 = 33.8,
  no_reports: Spells = [],
  no_dozer_reports: Spells = [],
  no_requests: Spells = [],
  station_out: Spells = [],
  meter_out: Spells = [],  // Ridge Farm's, which has all its readings when it's back
  has_bus: Bool = false,   // one that isn't in the site file, and is reported even when no other is
  time_to_obey: Duration = 3s,
  is_dozer_deaf: Bool = false,
  dozer_resumes_at: Duration? = none,  // when it goes back to full speed by itself
  ridge_db: F64? = none,  // what Ridge Farm's meter reads, whatever the machines do
  sounds: List<Sound> = [],  // these come before that, and the last of them wins
  has_tenths: Bool = false,  // the meters round to a tenth of a decibel
  tick: Duration = 1s,  // the devices round times down to this
  meter_delay: Duration = 0s,  // how long each takes to answer
  reading_delay: Duration = 0s,  // and how much longer for each reading that it's asked for
  has_queues: Bool = false,  // each answers one call at a time, even if it has been dropped
  report_delay: Duration = 0s,
  request_delay: Duration = 0s,
}

pub fn Script.with_outage(self, from: Duration, until: Duration) -> Script {
  Script {
    ..self,
    no_reports: @no_reports + [(from, until)],
    no_requests: @no_requests + [(from, until)],
  }
}

fn is_during(spells: Spells, at: Duration) -> Bool {
  spells.any(((from, until)) => from <= at < until)
}

pub data Taken { at: Duration, machine: Text, mode: Mode }

// `taken` has each request that the fleet system took, even one that it had already.
pub data DemoMine { script: Script = Script {}, taken: List<Taken> = [], refused: List<Taken> = [] }

pub fn DemoMine.is_west(self, at: Duration) -> Bool { is_during(@script.west, at) }

pub fn DemoMine.is_out(self, meter: Int, at: Duration) -> Bool {
  meter == 0 and is_during(@script.meter_out, at)
}

pub fn DemoMine.is_station_out(self, at: Duration) -> Bool { is_during(@script.station_out, at) }

// Returns whether the fleet system took the request.
pub fn DemoMine.request(edit self, machine: Str, mode: Mode, at: Duration) -> Bool {
  if is_during(@script.no_requests, at) {
    @refused.push(Taken { at, machine, mode })
    return false
  }

  @taken.push(Taken { at, machine, mode })
  true
}

// The request that the fleet system had at this time, as it first took it.
pub fn DemoMine.request_at(self, machine: Str, at: Duration) -> Taken {
  var latest = Taken { at: 0s, machine, mode: :full }
  for each in @taken {
    if each.machine == machine and each.at <= at and each.mode != latest.mode { latest = each }
  }

  latest
}

pub fn DemoMine.running(self, machine: Str, at: Duration) -> Mode {
  obeyed = @request_at(machine, at - @script.time_to_obey)
  has_resumed = @script.dozer_resumes_at is some(resumed) and obeyed.at < resumed <= at
  if machine == "Dozer 1" and (@script.is_dozer_deaf or has_resumed) { :full } else { obeyed.mode }
}

pub fn DemoMine.reports(self, at: Duration) -> Map<Text, Report>? {
  if is_during(@script.no_reports, at) { return none }
  listed = machines.filter(name => name != "Dozer 1" or not is_during(@script.no_dozer_reports, at))
  Map.of(listed, name => {
    (name, Report { mode: @running(name, at), asked: @request_at(name, at).mode })
  })
}

pub fn energy_of(level: F64) -> F64 { F64(10).pow(level / 10.0) }

pub fn decibels(energy: F64) -> F64 { 10.0 * energy.log10() }

fn noise(mode: Mode, full: F64, slow: F64) -> F64 {
  match mode {
    :full => energy_of(full)
    :slow => energy_of(slow)
    :stopped => 0.0
  }
}

// The energy that the machines make in one second at Ridge Farm, by the table. The samples' table
// has the same figures for Ridge.
pub fn machines_at_ridge(is_west: Bool, dozer: Mode, truck: Mode) -> F64 {
  if is_west {
    noise(dozer, 37.0, 29.0) + noise(truck, 30.0, 27.0)
  } else {
    noise(dozer, 30.0, 22.0) + noise(truck, 26.0, 23.0)
  }
}

// The same, with the background.
pub fn at_ridge(is_west: Bool, dozer: Mode, truck: Mode, background: F64 = 24.0) -> F64 {
  machines_at_ridge(is_west, dozer, truck) + energy_of(background)
}

pub fn DemoMine.sound(self, meter: Int, at: Duration) -> Sound? {
  if meter != 0 { return none }
  @script.sounds.last_where(sound => sound.from <= at < sound.from + sound.lasts)
}

// A meter hears just the table's figures and the background. Meter 0 is at Ridge Farm.
pub fn DemoMine.decibels(self, meter: Int, at: Duration) -> F64 {
  if @sound(meter, at) is some(sound) { return sound.db }
  if meter == 0 and @script.ridge_db is some(level) { return level }
  dozer = @running("Dozer 1", at)
  heard = if meter == 0 {
    background = if is_during(@script.frogs, at) { @script.frogs_db } else { 24.0 }
    at_ridge(@is_west(at), dozer, @running("Truck 7", at), background)
  } else {
    noise(dozer, 22.0, 16.0) + noise(@running("Crusher", at), 33.0, 33.0) + energy_of(24.0)
  }

  level = decibels(heard)
  if @script.has_tenths { (level * 10.0).round() / 10.0 } else { level }
}
