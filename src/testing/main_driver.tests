// Runs the real main through a drawn night, against the drawn mine's devices.
import server/scenarios { FakeResponse, HostProcess, PeerRequest, Peers, move_clock }
import ./demo_mine { decibels }
import ./drawn_mine { DrawnMine }
import ./operator { start_keeper, wait_until }
import ./responses { levels_response, mode_in, reports_response, wind_response }
import ./times { start }

pub shared type DrawnDevices { pub mine: DrawnMine = DrawnMine(0, 0s, 0s) }

pub DrawnDevices is Peers {
  fn respond(edit self, request: PeerRequest) -> FakeResponse {
    now = request.at.round_down(1s) - start
    spell = @mine.spell(now)
    match request.route {
      ["GET", "meters", meter, "levels"] => {
        household = meter.to_int() else panic("meters are numbered")
        if spell.lost_meter == household { return FakeResponse { status: 503 } }
        levels_response(request, at => (decibels(@mine.heard(household, at)), none))
      }
      ["GET", "station", "wind"] => wind_response(request, spell.is_west)
      ["GET", "machines"] if spell.fleet.reports => reports_response(@mine.reports(now))
      ["PUT", "machines", name, "request"] => {
        FakeResponse { status: if @mine.request(name, mode_in(request), now) { 204 } else { 503 } }
      }
      else => FakeResponse { status: 503 }
    }
  }
}

// Starts and kills the keeper as the night's spells say, and returns what all its runs printed.
pub fn run_main(mine: DrawnMine) -> List<Text> {
  move_clock(mine.begins)
  var runs = List<HostProcess>(), running: HostProcess? = none
  for spell in mine.spells {
    if spell.is_keeper_dead {
      if running.take() is some(process) { process.signal(:kill) }
    } else if running is none {
      process = start_keeper()
      runs.push(process)
      running = process
    }

    // A kill comes between two rounds, and a start on the second.
    wait_until(spell.until - if mine.spell(spell.until).is_keeper_dead { 2s } else { 0s })
  }

  runs.flat_map(process => process.stdout().lines().map(line => copy line))
}
