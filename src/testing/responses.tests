// The answers that the fake devices give.
import json
import time
import server/scenarios { FakeResponse, PeerRequest }
import ../mode { Mode }
import ../standing { Report }
import ./times { start }

pub fn second_in(request: PeerRequest, name: Str) -> Int {
  moment = time.parse(request.query.get(name) else "") else panic("the query has both times")
  moment.seconds()
}

pub fn mode_in(request: PeerRequest) -> Mode {
  Mode.from_name(request.text_at("mode")) else panic("the keeper sends a mode")
}

// `figures_at` gives a second's `db`, and the JSON of its `mine_db`.
pub fn levels_response(
  request: PeerRequest,
  figures_at: fn(Duration) -> (F64, Text?),
) -> FakeResponse {
  var readings = List<Text>()
  for second in second_in(request, "from")..second_in(request, "to") {
    at = Moment.from_seconds(second)
    (db, mine_db) = figures_at(at - start)
    var reading = json.object().put("at", at).put("db", db)
    if mine_db is some(text) { reading = reading.raw("mine_db", text) }
    readings.push(reading.finish())
  }

  // A NaN is written as Python does, though that isn't JSON.
  body = json.object().raw_list("readings", readings).finish()
  FakeResponse { body: body.replace(`"db":null`, `"db":NaN`) }
}

pub fn wind_response(request: PeerRequest, is_west: Bool) -> FakeResponse {
  body = json.object().put("at", request.at).put("from_degrees", 270)
  FakeResponse { body: body.put("meters_per_second", if is_west { 3 } else { 0 }).finish() }
}

pub fn reports_response(reports: Map<Text, Report>) -> FakeResponse {
  statuses = reports.map((name, report) => {
    status = json.object().put("name", name).put("mode", report.mode.name)
    status.put("asked", report.asked.name).finish()
  })

  FakeResponse { body: json.object().raw_list("machines", statuses).finish() }
}
