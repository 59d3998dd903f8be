// The quarter hours that haven't been recorded yet, and the readings that belong to each.
import json { Json }
import ./energy { Loudness }
import ./tally { Forecast, Second, Tally, period_seconds }

pub const period_length = 1s * period_seconds

// A period stays open this long after it ends, for readings that come late.
pub const late_allowance = 1m

// A meter's level for the second that `at` is in.
pub data Reading { at: Moment, loudness: Loudness }

// This includes `from`, but not `to`.
pub data Span { from: Moment, to: Moment }

// `tallies` is by household.
pub type Period { pub readonly start: Moment, tallies: Map<Text, Tally> = Map() }

pub Period is Json

pub fn Period.end(self) -> Moment { @start + period_length }

pub fn Period.has(self, at: Moment) -> Bool { @start <= at < @end() }

const not_begun = Tally()

pub fn Period.tally(self, household: Str) -> read Tally { @tallies.get(household) else not_begun }

fn Period.hear(edit self, household: Str, reading: Reading) {
  claim @start == old @start

  // A reading for a second that has passed is in that second, at its level or a louder one.
  claim if @tallies.get(household) is some(after) and covers(@start, reading.at) {
    every offset, second in after.seconds {
      if (reading.at.micros() - @start.micros()) / 1_000_000 == offset {
        (second.heard else 0) >= reading.loudness
      }
    }
  }

  // A reading touches no period but its own, and no household but its own.
  claim if not covers(@start, reading.at) { identical(self, old self) }
  claim every other: Text {
    other == household or @tallies.get(other) == (old @tallies).get(other)
  }

  if reading.at < @start { return }
  edit tally = @tallies.get(household) else return
  offset = (reading.at - @start) / 1s
  if offset < tally.seconds.size { tally.hear(offset, reading.loudness) }
}

spec fn covers(start: Moment, at: Moment) -> Bool {
  start.micros() <= at.micros() < start.micros() + 900_000_000
}

pub type Ledger { pub readonly periods: List<Period> = [] }
  // Periods begin on the quarter hour, and none is open twice.
  claim every period in @periods { period.start.micros() % 900_000_000 == 0 }
  // allow(slow-guard): there are two periods, or more only while the record can't be written
  claim every i, a in @periods {
    every j, b in @periods { i == j or a.start != b.start }
  }

pub Ledger is Json

pub fn Ledger.new() -> Ledger { Ledger {} }

// **One period for each reading.** No two of the periods cover the same moment.
pub proof fn periods_never_overlap(ledger: Ledger, i: Size, j: Size, at: Moment) {
  require i < j < ledger.periods.size
  claim not (covers(ledger.periods[i].start, at) and covers(ledger.periods[j].start, at))
}

// Opens the period that `now` is in, unless it's open already.
pub fn Ledger.open(edit self, now: Moment) {
  require now >= Moment.epoch()
  claim any period in @periods { covers(period.start, now) }

  start = now.round_down(period_length)
  if not @periods.any(period => period.start == start) { @periods.push(Period { start }) }
}

pub fn Ledger.current(self, now: Moment) -> read Period {
  @periods.first_where(period => period.has(now)) else panic("the current period has been opened")
}

// Gives this forecast to each second that has passed since the last call.
pub fn Ledger.advance(edit self, household: Str, now: Moment, forecast: Forecast) {
  for edit period in @periods {
    if now < period.start { continue }  // The clock has been set back.
    elapsed = min((now - period.start) / 1s, period_seconds)
    period.tallies.get_or_insert(household, Tally()).advance(elapsed, forecast)
  }
}

// A reading is left out if its second hasn't passed yet, or if its period isn't open.
pub fn Ledger.hear(edit self, household: Str, reading: Reading) {
  for edit period in @periods { period.hear(household, reading) }
}

// Returns what to ask a household's meter for: each period from its first missing second on.
pub fn Ledger.gaps(self, household: Str, now: Moment) -> List<Span> {
  @periods.filter_map(period => {
    seconds = period.tally(household).seconds
    first_missing = seconds.find_where(second => second.heard is none) else seconds.size
    span = Span { from: period.start + 1s * first_missing, to: min(now, period.end()) }
    if span.from < span.to { span } else { none }
  })
}

// Returns the seconds of this span that were measured, whichever periods they're in.
pub fn Ledger.measured_in(self, household: Str, span: Span) -> List<Second> {
  var measured = List<Second>()
  for period in @periods {
    for offset, second in period.tally(household).seconds {
      if second.heard is not none and span.from <= period.start + 1s * offset < span.to {
        measured.push(second)
      }
    }
  }

  measured
}

// Removes and returns the earliest period that ended by this time.
pub fn Ledger.close_earliest(edit self, ended_by: Moment) -> Period? {
  earliest = try @periods.find_min_by(period => period.start)
  if @periods[earliest].end() > ended_by { return none }
  @periods.remove(earliest)
}
