// The quarter hours that haven't been recorded yet, and the readings that belong to each.
import json { Json }
import ./energy { Loudness }
import ./rounds { round_seconds }
import ./tally {
  Counted, Counting, Forecast, Second, Tally, counted_in, differ_only_in_background, is_set_aside,
  period_seconds,
}
import ./watched { Watched }

pub const period_length = 1s * period_seconds

// A period stays open this long after it ends, for readings that come late.
pub const late_allowance = 1m

// All that a meter heard in the second that `at` is in, and the mine's part of it, if it says.
pub data Reading { at: Moment, loudness: Loudness, mine: Loudness? = none }

// This includes `from`, but not `to`.
pub data Span { from: Moment, to: Moment }

pub type Period {
  pub readonly start: Moment,
  pub readonly households: List<Watched> = [],  // those of the last run that watched any of it
  tallies: Map<Text, Tally> = Map(),            // by household
}

pub Period is Json

pub fn Period.end(self) -> Moment {
  // A Moment stops at the year 20237.
  claim result.micros() == min(@start.micros() + 900_000_000, 1 << 59)

  @start + period_length
}

pub fn Period.has(self, at: Moment) -> Bool { @start <= at < @end() }

const not_begun = Tally()

pub fn Period.tally(self, household: Str) -> read Tally { @tallies.get(household) else not_begun }

fn Period.awaits_readings(self) -> Bool {
  claim result == not has_every_reading(self)

  @households.any(household => {
    seconds = @tally(household.name).seconds
    has_gap = seconds.size < period_seconds or seconds.any(second => second.heard is none)
    has_gap and not household.is_settled()
  })
}

// A round's new seconds have a call to themselves, and each minute's older ones share another.
fn Period.gaps(self, household: Str, now: Moment) -> List<Span> {
  claim asks_for_missing(result, self, household, now)
  claim every span in result { is_light_call(span.from.micros(), span.to.micros(), now) }

  seconds = @tally(household).seconds
  passed = (now - @start) / 1s
  first_new = passed - round_seconds
  var spans = List<Span>(), call_ends = 0
  for offset in 0..min(passed, period_seconds) {
    invariant if offset < call_ends {
      spans.last() is some(last)
        and last.from < last.to
        and last.to.micros() <= start_of(self, offset)
        and is_light_call(last.from.micros(), start_of(self, call_ends), now)
    }

    if seconds.get(offset)?.heard is not none { continue }
    second = Span { from: @start + 1s * offset, to: @start + 1s * (offset + 1) }
    if offset < call_ends {
      spans[spans.size - 1].to = second.to
    } else {
      spans.push(second)
      call_ends = if offset < first_new {
        min(offset - offset % 60 + 60, first_new)
      } else {
        passed
      }
    }
  }

  spans
}

fn Period.set_background(edit self, household: Str, background: Loudness) {
  claim has_same_readings(old self, self, household)

  if edit @tallies.get(household) is some(tally) { tally.set_background(background) }
}

fn Period.hear(edit self, household: Str, reading: Reading) {
  claim @start == old @start
  claim has_heard(old self, self, household, reading)

  // A reading for a second that has passed is in that second, at its level or a louder one.
  claim if @tallies.get(household) is some(after) and covers(@start, reading.at) {
    every offset, second in after.seconds {
      if (reading.at.micros() - @start.micros()) / 1_000_000 == offset {
        (second.heard else 0) >= reading.loudness
      }
    }
  }

  // A reading touches no period but its own, and no household but its own.
  claim if not covers(@start, reading.at) { identical(self, old self) }
  claim every other: Text {
    other == household or @tallies.get(other) == (old @tallies).get(other)
  }

  if reading.at < @start { return }
  edit tally = @tallies.get(household) else return
  offset = (reading.at - @start) / 1s
  if offset < tally.seconds.size { tally.hear(offset, reading.loudness, reading.mine) }
}

pub type Ledger { pub readonly periods: List<Period> = [] }
  // Periods begin on the quarter hour, and none is open twice.
  claim every period in @periods { period.start.micros() % 900_000_000 == 0 }
  // allow(slow-guard): there are two periods, or more only while the record can't be written
  claim every i, a in @periods {
    every j, b in @periods { i == j or a.start != b.start }
  }

pub Ledger is Json

pub fn Ledger.new() -> Ledger { Ledger {} }

// **One period for each reading.** No two of the periods cover the same moment.
pub proof fn periods_never_overlap(ledger: Ledger, i: Size, j: Size, at: Moment) {
  require i < j < ledger.periods.size
  claim not (covers(ledger.periods[i].start, at) and covers(ledger.periods[j].start, at))
}

// And no two of their seconds do, so `Ledger.hear` changes one second at most.
pub proof fn seconds_never_overlap(ledger: Ledger, i: Size, j: Size, a: Size, b: Size, at: Moment) {
  require max(i, j) < ledger.periods.size, max(a, b) < 900
  require is_in_second(ledger.periods[i], a, at), is_in_second(ledger.periods[j], b, at)
  claim i == j and a == b
}

// Opens the period that `now` is in, unless it's open already, and watches it for these households.
pub fn Ledger.open(edit self, now: Moment, households: [Watched]) {
  require now >= Moment.epoch()
  claim any period in @periods { covers(period.start, now) }

  // Nothing is lost, and a new period is empty.
  claim (old @periods).size <= @periods.size <= (old @periods).size + 1
  claim every i, period in @periods {
    if i < (old @periods).size {
      identical(period, Period { ..(old @periods)[i], households: period.households })
    } else {
      covers(period.start, now) and period.tallies.is_empty()
    }
  }

  // **The past keeps its households (rule 10).**
  claim every i, period in @periods {
    if covers(period.start, now) {
      period.households == households
    } else {
      (old @periods).get(i)?.households == period.households
    }
  }

  start = now.round_down(period_length)
  if not @periods.any(period => period.start == start) { @periods.push(Period { start }) }
  for edit period in @periods {
    if period.start == start { period.households = households }
  }
}

// Gives these households to each period that an older keeper saved without any. That keeper counted
// all noise, and had no day's limits.
pub fn Ledger.fill_in_households(edit self, households: [Watched]) {
  for edit period in @periods {
    if period.households.is_empty() {
      period.households = households.map(household => household.without_settings())
    }
  }
}

// Call this as a run for these households begins, with the forecasts that the last one left.
pub fn Ledger.take_over(edit self, households: [Watched], forecasts: Map<Text, Forecast>) {
  for edit period in @periods {
    for edit household in period.households {
      so_far = period.tallies.get(household.name) else not_begun
      household.leave_off(so_far, forecasts.get(household.name), households)
    }
  }
}

pub fn Ledger.current(self, now: Moment) -> read Period {
  claim covers(result.start, now) and any period in @periods { identical(period, result) }
  claim every household: Text {
    seconds_of(result, household) == @seconds_so_far(household, now)
  }

  @periods.first_where(period => period.has(now)) else panic("the current period has been opened")
}

// Gives this forecast to each second that has passed since the last call.
pub fn Ledger.advance(edit self, household: Str, now: Moment, forecast: Forecast) {
  claim @periods.size == (old @periods).size
  claim every i, period in @periods {
    has_advanced((old @periods)[i], period, household, now, forecast)
  }

  for edit period in @periods {
    if now < period.start { continue }  // The clock has been set back.
    elapsed = min((now - period.start) / 1s, period_seconds)
    period.tallies.get_or_insert(household, Tally()).advance(elapsed, forecast)
  }
}

// Gives this background to each second of the periods that begin in this span.
pub fn Ledger.set_background(edit self, household: Str, span: Span, background: Loudness) {
  claim @periods.size == (old @periods).size
  claim every i, period in @periods { has_same_readings((old @periods)[i], period, household) }

  for edit period in @periods {
    if span.from <= period.start < span.to { period.set_background(household, background) }
  }
}

// A reading is left out if its second hasn't passed yet, or if its period isn't open.
pub fn Ledger.hear(edit self, household: Str, reading: Reading) {
  // **One second of one period.** The periods don't overlap, so no other second changes.
  claim @periods.size == (old @periods).size
  claim every i, period in @periods { has_heard((old @periods)[i], period, household, reading) }

  for edit period in @periods { period.hear(household, reading) }
}

// Returns the calls to make to a household's meter.
pub fn Ledger.gaps(self, household: Str, now: Moment) -> List<Span> {
  // Each second that has passed with no reading is asked for.
  claim every period in @periods { asks_for_missing(result, period, household, now) }

  // **A gap hides nothing new (rule 13).**
  claim every span in result { is_light_call(span.from.micros(), span.to.micros(), now) }

  @periods.flat_map(period => period.gaps(household, now))
}

// Whether this second is missing from a period that's due to be recorded.
pub fn Ledger.is_overdue(self, household: Str, at: Moment, now: Moment) -> Bool {
  period = @periods.first_where(each => each.has(at)) else return false
  second = period.tally(household).seconds.get((at - period.start) / 1s)
  period.end() <= now - late_allowance and second?.heard is none
}

// Returns the seconds of this span that count as measured, whichever periods they're in.
pub fn Ledger.measured_in(self, household: Str, counting: Counting, span: Span) -> List<Counted> {
  claim result.is_empty()
    == not has_reading_in(self, household, counting, span.from.micros(), span.to.micros())
  claim every second in result { second.level is not none }
  claim result == readings_in(@periods, household, counting, span)

  var measured = List<Counted>()
  for index, period in @periods {
    so_far = period.tally(household)
    is_lasting = so_far.has_lasting_noise(counting)
    for offset, second in so_far.seconds {
      invariant measured
        == readings_in(@periods[..index], household, counting, span)
          + readings_before(period, offset, household, counting, span)

      if span.from <= period.start + 1s * offset < span.to {
        counted = second.counted(counting, is_lasting)
        if counted.level is not none { measured.push(counted) }
      }
    }
  }

  measured
}

// Returns the end of the latest second that has passed and counts as measured.
pub fn Ledger.measured_until(self, household: Str, counting: Counting, now: Moment) -> Moment? {
  claim every period in @periods {
    every offset, second in counted_of(period, household, counting) {
      if second.level is not none and start_of(period, offset + 1) <= now.micros() {
        result is some(end) and start_of(period, offset + 1) <= end.micros()
      }
    }
  }

  claim if result is some(end) {
    has_reading_in(self, household, counting, end.micros() - 1_000_000, now.micros() - 999_999)
  }

  ends = @periods.filter_map(period => {
    passed = max((now - period.start) / 1s, 0)
    offset = try period.tally(household).find_last_counted(counting, passed)
    period.start + 1s * (offset + 1)
  })

  ends.max()
}

pub fn Ledger.is_latest_set_aside(self, household: Str, counting: Counting, now: Moment) -> Bool {
  claim result or has_noise_passed(self, household, counting, now)

  read_until = @measured_until(household, Counting { ..counting, passing: none }, now)
  @measured_until(household, counting, now) != read_until
}

// Returns `now`, or the start of the first period that more readings could change, if that's
// earlier.
pub fn Ledger.complete_until(self, now: Moment) -> Moment {
  claim result <= now
  claim every period in @periods { has_every_reading(period) or result <= period.start }

  waiting =
    @periods.filter_map(period => if period.awaits_readings() { period.start } else { none })
  min(now, waiting.min() else now)
}

// Removes and returns the earliest period that ended by this time.
pub fn Ledger.close_earliest(edit self, ended_by: Moment) -> Period? {
  // **Handed over once.** A period leaves just as it was, only when it has ended, and the others
  // stay.
  claim if result is some(closed) {
    closed.end() <= ended_by
      and (every period in @periods { closed.start < period.start })
      and any i, period in old @periods {
        identical(period, closed) and identical(@periods[..], (old @periods).without(i))
      }
  } else {
    identical(self, old self) and every period in @periods { period.end() > ended_by }
  }

  earliest = try @periods.find_min_by(period => period.start)
  if @periods[earliest].end() > ended_by { return none }
  @periods.remove(earliest)
}

// ## Terms for claims

pub spec fn covers(start: Moment, at: Moment) -> Bool {
  start.micros() <= at.micros() < start.micros() + 900_000_000
}

pub spec fn seconds_of(period: Period, household: Str) -> [Second] {
  if period.tallies.get(household) is some(tally) { tally.seconds } else { [] }
}

// Each meter that's still in the site file has given all 900 seconds.
pub spec fn has_every_reading(period: Period) -> Bool {
  every household in period.households {
    seconds = seconds_of(period, household.name)
    household.is_settled()
      or (seconds.size == 900 and every second in seconds { second.heard is not none })
  }
}

// A household's seconds in the period that `now` is in.
pub spec fn Ledger.seconds_so_far(self, household: Str, now: Moment) -> [Second] {
  current = @periods.first_where(period => covers(period.start, now)) else return []
  seconds_of(current, household)
}

// When a second of a period begins, in microseconds.
pub spec fn start_of(period: Period, offset: Int) -> Int {
  period.start.micros() + offset * 1_000_000
}

pub spec fn is_in_second(period: Period, offset: Int, at: Moment) -> Bool {
  start_of(period, offset) <= at.micros() < start_of(period, offset + 1)
}

spec fn asks_for(spans: [Span], at: Int) -> Bool {
  any span in spans { span.from.micros() <= at < span.to.micros() }
}

spec fn asks_for_missing(spans: [Span], period: Period, household: Str, now: Moment) -> Bool {
  every offset in 0..900 {
    if start_of(period, offset + 1) <= now.micros()
        and seconds_of(period, household).get(offset)?.heard is none {
      asks_for(spans, start_of(period, offset))
    }
  }
}

// It's for a minute at most, and doesn't mix any of the last five whole seconds with older ones.
spec fn is_light_call(from: Int, to: Int, now: Moment) -> Bool {
  to - from <= 60_000_000 and (to <= now.micros() - 5_000_000 or from > now.micros() - 6_000_000)
}

spec fn counted_of(period: Period, household: Str, counting: Counting) -> [Counted] {
  counted_in(seconds_of(period, household), counting)
}

pub spec fn has_reading_in(
  ledger: Ledger,
  household: Str,
  counting: Counting,
  from: Int,
  to: Int,
) -> Bool {
  any period in ledger.periods {
    any offset, second in counted_of(period, household, counting) {
      second.level is not none and from <= start_of(period, offset) < to
    }
  }
}

// Each second that's over and is set aside has been followed by one that counts.
pub spec fn has_noise_passed(
  ledger: Ledger,
  household: Str,
  counting: Counting,
  now: Moment,
) -> Bool {
  opaque
  every period in ledger.periods {
    seconds = seconds_of(period, household)
    every offset, second in seconds {
      if is_set_aside(second, seconds, counting) and start_of(period, offset + 1) <= now.micros() {
        has_reading_in(
          ledger,
          household,
          counting,
          start_of(period, offset),
          now.micros() - 999_999,
        )
      }
    }
  }
}

// The seconds of this span that count as measured.
pub spec fn readings_in(
  periods: [Period],
  household: Str,
  counting: Counting,
  span: Span,
) -> [Counted] {
  last = periods.last() else return []
  readings_in(periods[..periods.size - 1], household, counting, span)
    + readings_before(last, seconds_of(last, household).size, household, counting, span)
}

spec fn readings_before(
  period: Period,
  end: Int,
  household: Str,
  counting: Counting,
  span: Span,
) -> [Counted] {
  second = counted_of(period, household, counting).get(end - 1) else return []
  is_wanted =
    second.level is not none and span.from.micros() <= start_of(period, end - 1) < span.to.micros()
  readings_before(period, end - 1, household, counting, span)
    + if is_wanted { [second] } else { [] }
}

pub spec fn others_are_alike(before: Period, after: Period, household: Str) -> Bool {
  after.start == before.start and after.households == before.households and every other: Text {
    other == household or after.tallies.get(other) == before.tallies.get(other)
  }
}

pub spec fn has_same_readings(before: Period, after: Period, household: Str) -> Bool {
  others_are_alike(before, after, household)
    and differ_only_in_background(seconds_of(before, household), seconds_of(after, household))
}

// The second that the reading is in has the louder of it and what it had. No other has changed.
spec fn has_heard(before: Period, after: Period, household: Str, reading: Reading) -> Bool {
  seconds = seconds_of(after, household)
  others_are_alike(before, after, household)
    and seconds.size == seconds_of(before, household).size
    and every offset, was in seconds_of(before, household) {
      if is_in_second(before, offset, reading.at) {
        seconds[offset].forecast == was.forecast
          and seconds[offset].heard == max(reading.loudness, was.heard else reading.loudness)
          and (seconds[offset].mine_level() else 0)
            == max(reading.mine else reading.loudness, was.mine_level() else 0)
      } else {
        seconds[offset] == was
      }
    }
}

// Each second that has passed has the loudest of these readings that's in it, or what it had if
// that's louder. With neither, it's missing. That goes for all its noise, and for the mine's level.
pub spec fn has_counted(
  earlier: [Second],
  after: Period,
  household: Str,
  readings: [Reading],
  now: Moment,
) -> Bool {
  seconds = seconds_of(after, household)
  seconds.size == max(seconds_passed(after, now), earlier.size)
    and every offset, second in seconds {
      (second.heard else 0)
          == max(earlier.get(offset)?.heard else 0, loudest_in(readings, start_of(after, offset)))
        and (second.mine_level() else 0) == max(
          earlier.get(offset)?.mine_level() else 0,
          loudest_of_mine_in(readings, start_of(after, offset)),
        )
    }
}

spec fn loudest_in(readings: [Reading], second: Int) -> Int {
  last = readings.last() else return 0
  others = loudest_in(readings[..readings.size - 1], second)
  if second <= last.at.micros() < second + 1_000_000 { max(others, last.loudness) } else { others }
}

spec fn loudest_of_mine_in(readings: [Reading], second: Int) -> Int {
  last = readings.last() else return 0
  others = loudest_of_mine_in(readings[..readings.size - 1], second)
  level = last.mine else last.loudness
  if second <= last.at.micros() < second + 1_000_000 { max(others, level) } else { others }
}

spec fn seconds_passed(period: Period, now: Moment) -> Int {
  min((now.micros() - period.start.micros()) / 1_000_000, 900)
}

// There's an entry for each second that has passed. A new one is missing, and has this forecast.
spec fn has_advanced(
  before: Period,
  after: Period,
  household: Str,
  now: Moment,
  forecast: Forecast,
) -> Bool {
  earlier = seconds_of(before, household)
  others_are_alike(before, after, household)
    and seconds_of(after, household).size == max(seconds_passed(before, now), earlier.size)
    and every offset, second in seconds_of(after, household) {
      if offset < earlier.size { second == earlier[offset] } else { second == Second { forecast } }
    }
}

pub proof fn counts_outlast_background(
  earlier: [Second],
  before: Period,
  after: Period,
  household: Str,
  readings: [Reading],
  now: Moment,
) {
  require has_counted(earlier, before, household, readings, now)
  require has_same_readings(before, after, household)
  claim has_counted(earlier, after, household, readings, now)
}
