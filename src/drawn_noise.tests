// These run the keeper alone through drawn crickets and cars, with drawn settings at Ridge.
import json
import random
import ./keeper { Keeper, Poll }
import ./ledger { Reading }
import ./site { HouseholdEntry, Site }
import ./standing { Report }
import ./state { State }
import ./status
import ./wind { Observation }
import ./testing/liaison { lines_for }
import ./testing/samples
import ./testing/times { clock, start }

const at_43_db = 19_953

data Settings { mine_only: Bool, has_passing: Bool }

fn Settings.site(self) -> Site {
  var file = samples.site_file()
  passing_db: F64? = if @has_passing { 43.0 } else { none }
  file.households[0] = HouseholdEntry { ..file.households[0], mine_only: @mine_only, passing_db }
  Site(file, samples.table_text, times.local())
}

// The readings that come in each round up to 22:16. Some are late, repeated or never given.
fn draw_rounds(seed: u32) -> List<List<Reading>> {
  var rng = random.new(seed), rounds = List.filled(193, List<Reading>()), loud_until = 0
  crickets = rng.below(5_000)
  for second in 0..945 {
    if rng.chance(0.006) { loud_until = second + rng.between(1, 40) }
    for _ in 0..if rng.chance(0.9) { 1 } else { rng.below(3) } {
      loudness = if second < loud_until {
        at_43_db + rng.below(9) * 9_000
      } else {
        2_000 + crickets
      }

      mine = if rng.chance(0.5) { loudness } else { rng.between(1_000, 2_000) }
      round = second / 5 + if rng.chance(0.05) { 4 } else { 1 }
      rounds[round].push(Reading {
        at: start + 1s * second,
        loudness,
        mine: if rng.chance(0.1) { none } else { mine },
      })
    }
  }

  rounds
}

// `said` has the requests and the status lines.
data Outcome { said: List<Text>, entry: Text }

// The keeper is restarted with the `last` settings at 22:07:30. The wind is west until 22:02.
fn run(rounds: [List<Reading>], first: Settings, last: Settings) -> Outcome {
  local = times.local()
  var saved = State { keeper: Keeper() }, mine = first.site(), said = List<Text>()
  var reports = Map.of(mine.machines, each => (each.name, Report { mode: :full, asked: :full }))
  saved.keeper.start(mine, start)
  for round, readings in rounds {
    now = start + 5s * round
    if round == 90 {
      (saved, mine) = (json.decode_saved<State>(json.encode(saved)), last.site())
      saved.keeper.start(mine, now)
    }

    wind = Observation { at: now, wind: if round < 24 { :w } else { :calm } }
    poll = Poll { readings: Map.of_pairs([("Ridge", readings)]), wind, reports }
    for request in saved.keeper.step(mine, poll, now) {
      reports[request.machine] = Report { mode: request.mode, asked: request.mode }
      said.push("{now} {request}")
    }

    said += status.lines(saved.keeper, mine, local, now)
  }

  saved.finish_periods(mine, local, start + 15m)
  Outcome { said, entry: saved.unwritten[0].text }
}

// ## A plain version, from the rules' own words

data Heard { second: Int, db: Int, level: Int, is_alone: Bool }

fn first_quarter_hour(rounds: [List<Reading>], mine_only: Bool) -> List<Heard> {
  readings = rounds.flat_map(round => copy round).filter(reading => reading.at < start + 15m)
  seconds = readings.group_by(reading => (reading.at - start).seconds()).map((second, reports) => {
    var db = 0, level = 0
    for report in reports {
      db = max(db, report.loudness)
      level = max(level, if mine_only { report.mine else report.loudness } else { report.loudness })
    }

    Heard { second, db, level, is_alone: reports.any(report => report.mine == level) }
  })

  seconds.sorted_by(heard => heard.second)
}

fn in_db(energy: Int, seconds: Int = 1) -> Text {
  (10.0 * (F64(energy) / F64(seconds)).log10()).to_fixed(1)
}

fn lines_after_verdict(heard: [Heard], aside: [Heard], settings: Settings) -> List<Text> {
  if not (settings.mine_only or settings.has_passing) { return [] }
  average = in_db(heard.sum(each => each.db), heard.size)
  var lines: List<Text> = ["all noise averaged {average} dB, over {heard.size} of 900 seconds."]
  mixed = heard.count(each => not each.is_alone)
  if settings.mine_only and mixed > 0 {
    lines.push("{mixed} of 900 seconds had no reading of the mine alone.")
  }

  seconds = aside.map(each => each.second)
  ends = seconds.map(second => second + 1).filter(second => not seconds.has(second))
  for index, from in seconds.filter(second => not seconds.has(second - 1)) {
    levels = aside.filter(each => from <= each.second < ends[index]).map(each => each.level)
    highest = in_db(levels.max() else panic("a run has a second"))
    lines.push(
      "passing noise was set aside from {clock(1s * from)} to {clock(1s * ends[index])}, at up to {highest} dB."
    )
  }

  lines
}

test "an entry accounts for every second, by the last run's settings" (
  seed: u32,
  first: Settings,
  last: Settings,
) {
  set_time_limit(120s)
  rounds = draw_rounds(seed)
  heard = first_quarter_hour(rounds, last.mine_only)
  var aside = heard.filter(each => last.has_passing and each.level > at_43_db)
  if aside.size >= 61 { aside.clear() }

  lines = lines_for("Ridge", run(rounds, first, last).entry)
  expect lines[1..] == lines_after_verdict(heard, aside, last)

  counted = heard.size - aside.size
  expect lines[0].ends_with("with {900 - counted} of 900 seconds estimated.")
  measured = heard.sum(each => each.level) - aside.sum(each => each.level)
  expect lines[0].starts_with("OVER") == (measured > 3_162 * 900)
  expect (lines[0].cut_text("Average ").1 else "") >= in_db(measured, counted)
}

test "noise that doesn't count can be any louder without changing a request or a status line" (
  seed: u32,
  settings: Settings,
) {
  set_time_limit(120s)
  rounds = draw_rounds(seed)
  loud = rounds.flat_map(round => round.filter(reading => reading.loudness > at_43_db))
  var louder = copy rounds
  for edit round in louder {
    for edit reading in round {
      if settings.has_passing and loud.size <= 60 and reading.loudness > at_43_db {
        reading.loudness *= 100
      }

      if not settings.mine_only { reading.mine = none }
      if reading.mine is not none { reading.loudness *= 10 }
    }
  }

  (plain, changed) = (run(rounds, settings, settings), run(louder, settings, settings))
  expect changed.said == plain.said
  if not (settings.mine_only or settings.has_passing) { expect changed.entry == plain.entry }
}
