// The meters, the weather station and the fleet system, which all speak JSON over HTTP.
import json { Json }
import web
import ./energy { Decibels, Loudness }
import ./keeper { Request }
import ./ledger { Reading, Span }
import ./standing { Report }
import ./mode { Mode }
import ./wind { Degrees, MetersPerSecond, Observation }

// Nothing is retried, since the next round asks again.
pub const time_limit = 4s

// What a call gave, and why it failed if it did.
pub data Answer<T> { value: T, problem: Text? = none }

pub type Meter { api: web.Client }

pub fn Meter.new(url: Url) -> Meter {
  Meter { api: web.Client { site: web.site(url), timeout: time_limit } }
}

// The items are read one at a time, so that a bad one doesn't spoil the rest.
data Levels is Json { readings: List<json.RawJson> }
data Level is Json { at: Moment, db: Decibels }

// This is read apart from the Level, so that a bad one doesn't spoil its `db`.
data MinePart is Json { mine_db: Decibels }

pub fn Meter.readings(self, span: Span) -> List<Reading> {
  call = web.Request { headers: [("accept", "application/json")], decompress: true }
  var response = @api.request("/levels?from={span.from}&to={span.to}", call)

  // These aren't JSON, but Python writes them, and one would make the whole answer unreadable.
  for word in ["NaN", "-Infinity", "Infinity"] {
    response.body = response.body.replace(word, "null")
  }

  levels = response.parse_json<Levels>()
  levels.readings.filter_map(item => read_level(item.text()))
}

// A meter with a dead microphone may report 0 dB, which is a missing second and not a silent one.
fn read_level(item: Str) -> Reading? {
  level = try json.try_decode<Level>(item)
  if level.db == 0.0 { return none }
  Reading { at: level.at, loudness: energy.from_decibels(level.db), mine: read_mine(item, level) }
}

fn read_mine(item: Str, whole: Level) -> Loudness? {
  MinePart { mine_db } = try json.try_decode<MinePart>(item)
  if 0.0 < mine_db <= whole.db { energy.from_decibels(mine_db) } else { none }
}

pub type Station { api: web.Client }

pub fn Station.new(url: Url) -> Station {
  Station { api: web.Client { site: web.site(url), timeout: time_limit } }
}

data WindReading is Json { at: Moment, from_degrees: Degrees, meters_per_second: MetersPerSecond }

pub fn Station.wind(self) -> Observation {
  reading = @api.get_json<WindReading>("/wind")
  Observation {
    at: reading.at,
    wind: wind.classify(reading.from_degrees, reading.meters_per_second),
  }
}

pub type Fleet { api: web.Client }

pub fn Fleet.new(url: Url, take auth: web.Auth?) -> Fleet {
  Fleet { api: web.Client { site: web.site(url), auth, timeout: time_limit } }
}

data Machines is Json { machines: List<json.RawJson> }
data MachineStatus is Json { name: Text, mode: Mode, asked: Mode }

// Returns the reports by machine. One that can't be read is left out, and so is a machine that's
// listed twice, since either entry could be the wrong one.
pub fn Fleet.reports(self) -> Map<Text, Report> {
  listed = @api.get_json<Machines>("/machines").machines
  statuses = listed.filter_map(item => json.try_decode<MachineStatus>(item.text()))
  var reports = Map<Text, Report>()
  for name, group in statuses.group_by(status => status.name) {
    if group is [only] {
      reports[name] = Report { mode: only.mode, asked: only.asked }
    }
  }

  reports
}

pub fn Fleet.send(self, request: Request) {
  body = json.object().put("mode", request.mode.name).finish()
  call = web.Request { method: "PUT", body: :json(body) }
  _ = @api.request("/machines/{request.machine}/request", call)
}
