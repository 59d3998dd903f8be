// Runs the keeper alone through a drawn night, and makes the calls on it that the worker would.
import json
import ../energy
import ../keeper { Keeper, Poll }
import ../ledger { Reading }
import ../site { Site }
import ../state { State }
import ../wind { Observation }
import ./demo_mine { decibels }
import ./drawn_mine { DrawnMine }
import ./times { start }

fn poll_at(mine: DrawnMine, watch: Keeper, now: Duration) -> Poll {
  spell = mine.spell(now)
  var poll = Poll { reports: mine.reports(now) }
  poll.wind = Observation { at: start + now, wind: if spell.is_west { :w } else { :calm } }
  for index, household in mine.households {
    if spell.lost_meter == index { continue }
    poll.readings[household] = watch.ledger.gaps(household, start + now).flat_map(span => {
      List.filled_by((span.to - span.from) / 1s, second => {
        at = span.from + 1s * second
        Reading { at, loudness: energy.from_decibels(decibels(mine.heard(index, at - start))) }
      })
    })
  }

  poll
}

// Returns what the keeper printed, and its record. Holds are lost just before each of `forgets_at`.
pub fn run_keeper(edit mine: DrawnMine, forgets_at: [Duration] = []) -> (List<Text>, Text) {
  given = mine.site()
  run_keeper_with(edit mine, forgets_at, _ => given)
}

pub fn run_keeper_with(
  edit mine: DrawnMine,
  forgets_at: [Duration] = [],
  site_at: fn(Duration) -> Site,
) -> (List<Text>, Text) {
  local = times.local()
  var saved = State { keeper: Keeper() }, lines = List<Text>()
  for now in mine.rounds() {
    given = site_at(now)
    if forgets_at.has(now) { mine.forget(now - 2s) }
    if mine.spell(now).is_keeper_dead { continue }
    if now == mine.begins or mine.spell(now - 5s).is_keeper_dead {
      saved.keeper.start(given, start + now)
    }

    saved.keeper.open_period(given, start + now)
    earlier = saved.keeper.events.size
    requests = saved.keeper.step(given, poll_at(mine, saved.keeper, now), start + now)
    var taken = List<keeper.Request>()
    for request in requests {
      if mine.request(request.machine, request.mode, now) { taken.push(request) }
      saved.keeper.note_sent(given, request, start + now)
    }

    receipts = taken.map(each => saved.keeper.note_taken(given, each, start + now, start + now))
    lines += saved.keeper.events[earlier..].map(event => event.line(local))
    saved.finish_periods(given, local, start + now - 1m)

    // The state is saved before the requests are dated, so a kill loses their dates.
    if mine.spell(now + 5s).is_keeper_dead {
      saved = json.decode_saved<State>(json.encode(saved))
    } else {
      for receipt in receipts { saved.keeper.date_request(receipt) }
    }
  }

  (lines, saved.unwritten.map(entry => entry.text).join(""))
}
