// The demo's meters, weather station and fleet system, on a scenario's network.
import server/scenarios { FakeResponse, PeerRequest, Peers, peer_address }
import ../standing { Report }
import ./demo_mine { DemoMine, Script }
import ./operator { with_site }
import ./responses { levels_response, mode_in, reports_response, second_in, wind_response }
import ./times { clock, start, usual_zone }

// `polls` has the time of each report of the site's machines.
pub shared type Devices {
  pub mine: DemoMine = DemoMine {},
  pub polls: List<Duration> = [],
  pub busy_until: [Duration; 2] = [0s; 2],
}

pub Devices is Peers {
  fn respond(edit self, request: PeerRequest) -> FakeResponse {
    script = @mine.script
    now = request.at.round_down(script.tick) - start
    match request.route {
      ["GET", "meters", meter, "levels"] => {
        household = meter.to_int() else panic("meters are numbered")
        if @mine.is_out(household, now) { return FakeResponse { status: 503 } }
        levels = levels_response(request, at => {
          (@mine.decibels(household, at), @mine.sound(household, at)?.mine_db)
        })

        asked_for = second_in(request, "to") - second_in(request, "from")
        arrived = request.at - start
        begins = if script.has_queues { max(arrived, @busy_until[household]) } else { arrived }
        @busy_until[household] = begins + script.reading_delay * asked_for
        after(@busy_until[household] - arrived + script.meter_delay, levels)
      }
      ["GET", "station", "wind"] if @mine.is_station_out(now) => FakeResponse { status: 503 }
      ["GET", "station", "wind"] => wind_response(request, @mine.is_west(now))
      ["GET", "machines"] => {
        var reports = @mine.reports(now) else Map()
        if not reports.is_empty() { @polls.push(now) }
        if script.has_bus { reports["Bus"] = Report { mode: :full, asked: :full } }
        if reports.is_empty() { return FakeResponse { status: 503 } }
        after(script.report_delay, reports_response(reports))
      }
      ["PUT", "machines", name, "request"] => {
        status = if @mine.request(name, mode_in(request), now) { 204 } else { 503 }
        after(script.request_delay, FakeResponse { status })
      }
      else => FakeResponse { status: 404 }
    }
  }
}

fn after(delay: Duration, response: FakeResponse) -> FakeResponse {
  FakeResponse { ..response, delay_ms: delay.ms() }
}

with Peers = Devices {}

// Plays the scene with the demo's site and table, at a mine that follows this script.
pub fn with_script(script: Script, tz: Str = usual_zone, scene: fn()) {
  Peers.mine = DemoMine { script }
  site = demo_mine.site_text.replace("http://127.0.0.1:8350", peer_address("devices"))
  with_site(site, demo_mine.table_text, tz, scene)
}

pub fn taken() -> List<Text> {
  Peers.mine.taken.map(each => "{clock(each.at)} {each.machine} {each.mode.name}")
}
