// What one household has heard in one quarter hour, second by second.
import json { Json }
import ./energy { Energy, Loudness }

pub const period_seconds = 900

// Noise that takes up more of a period's seconds than this isn't just passing.
const max_set_aside = 60

// What a second should sound like: the table's figure for the machines, and everything else.
// `machines` is the most that they may be making, and `quietest_machines` the least (room.stet).
pub data Forecast { machines: Energy, background: Loudness, quietest_machines: Energy = 0 }

pub Forecast is Json { quietest_machines as "machines_at_least" }

// A second's level under `mine_only`. It isn't of the mine alone if it came from a reading's `db`.
pub data MineLevel { level: Loudness, is_alone: Bool }

// `heard` is all that the meter heard. `mine` is kept whatever the household's settings, since a
// later run may change them.
pub data Second { forecast: Forecast, heard: Loudness? = none, mine: MineLevel? = none }

pub fn Second.mine_level(self) -> Loudness? { @mine?.level else @heard }

pub fn Second.is_mine_alone(self) -> Bool { @mine?.is_alone == true }

fn Second.hear(edit self, loudness: Loudness, mine: Loudness?) {
  reported = mine else loudness
  level = max(reported, @mine_level() else reported)
  is_alone = mine == level or (@is_mine_alone() and @mine_level() == level)
  if mine is not none or @mine is not none { @mine = MineLevel { level, is_alone } }
  @heard = max(loudness, @heard else loudness)
}

// A household's settings for which noise counts.
pub data Counting { is_mine_only: Bool = false, passing: Loudness? = none }

pub const all_noise = Counting {}

pub fn Second.level(self, counting: Counting) -> Loudness? {
  if counting.is_mine_only { @mine_level() } else { @heard }
}

fn Second.is_passing(self, counting: Counting) -> Bool {
  counting.passing is some(passing) and @level(counting) is some(level) and level > passing
}

// A second as it counts for a household. It has no level if it's missing or set aside.
pub data Counted { forecast: Forecast, level: Loudness? }

// `is_lasting` is whether its period has lasting noise.
pub fn Second.counted(self, counting: Counting, is_lasting: Bool) -> Counted {
  is_aside = @is_passing(counting) and not is_lasting
  Counted { forecast: @forecast, level: if is_aside { none } else { @level(counting) } }
}

// There's an entry for each second of the period that has passed.
pub type Tally { pub readonly seconds: List<Second> = [] } where seconds.size <= period_seconds

pub Tally is Json

pub fn Tally.new() -> Tally { Tally {} }

// Lets time pass, until this many of the period's seconds are over.
pub fn Tally.advance(edit self, elapsed: Int, forecast: Forecast) {
  require 0 <= elapsed <= period_seconds
  claim @seconds.size == max(elapsed, (old @seconds).size)
  claim every at, second in old @seconds { @seconds[at] == second }
  claim every at in (old @seconds).size..@seconds.size { @seconds[at] == Second { forecast } }

  if elapsed > @seconds.size {
    @seconds.grow_by(elapsed - @seconds.size, Second { forecast })
  }
}

// A second that's reported twice counts once, and keeps the louder of each of its figures.
pub fn Tally.hear(edit self, offset: Size, loudness: Loudness, mine: Loudness? = none) {
  require offset < @seconds.size
  claim @seconds.size == (old @seconds).size
  claim @seconds[offset].heard == max(loudness, (old @seconds)[offset].heard else loudness)
  claim (@seconds[offset].mine_level() else 0)
    == max(mine else loudness, (old @seconds)[offset].mine_level() else 0)
  claim @seconds[offset].forecast == (old @seconds)[offset].forecast
  claim every at, second in old @seconds { at == offset or @seconds[at] == second }

  @seconds[offset].hear(loudness, mine)
}

// Lets the period end, with this forecast for every second from `offset` on.
pub fn Tally.forecast_rest(edit self, offset: Size, forecast: Forecast) {
  @advance(period_seconds, forecast)
  for at in offset..period_seconds { @seconds[at].forecast = forecast }
}

pub fn Tally.set_background(edit self, background: Loudness) {
  claim differ_only_in_background(old @seconds, @seconds)

  for edit second in @seconds { second.forecast.background = background }
}

pub fn Tally.seconds_left(self) -> Size { period_seconds - @seconds.size }

// Whether so many seconds are above the passing level that none is set aside.
pub fn Tally.has_lasting_noise(self, counting: Counting) -> Bool {
  counting.passing is not none
    and @seconds.count(second => second.is_passing(counting)) > max_set_aside
}

pub fn Tally.counted(self, counting: Counting) -> List<Counted> {
  claim result == counted_in(@seconds, counting)

  // **Never less than its level (rule 2).** A second that the meter read counts in full, unless
  // it's one of at most 60 that are above the passing level.
  claim every at, second in @seconds {
    result[at].level == level_of(second, counting)
      or (result[at].level is none
        and counting.passing is some(passing)
        and (level_of(second, counting) else 0) > passing)
  }

  claim result.count(second => second.level is none)
    <= @seconds.count(second => second.heard is none) + 60

  // With neither setting, all that was heard counts.
  claim if not counting.is_mine_only and counting.passing is none {
    every at, second in @seconds { result[at].level == second.heard }
  }

  proof only_passing_is_left_out(@seconds, counted_in(@seconds, counting), counting)
  is_lasting = @has_lasting_noise(counting)
  @seconds.map(second => second.counted(counting, is_lasting))
}

proof fn only_passing_is_left_out(seconds: [Second], counted: [Counted], counting: Counting) {
  require counted.size == seconds.size
  require every at, second in seconds {
    counted[at].level is not none or second.heard is none or is_above_passing(second, counting)
  }

  claim counted.count(second => second.level is none)
    <= seconds.count(second => second.heard is none)
      + seconds.count(each => is_above_passing(each, counting))

  last = seconds.size - 1
  if last >= 0 {
    only_passing_is_left_out(seconds[..last], counted[..last], counting)
  }
}

// Returns the offset of the latest second before `end` whose level counts.
pub fn Tally.find_last_counted(self, counting: Counting, end: Size) -> Size? {
  spec counted = counted_in(@seconds, counting)
  claim if result is some(last) {
    last < min(end, @seconds.size) and counted[last].level is not none
  }

  claim every at, second in counted {
    if at < end and second.level is not none { result is some(last) and at <= last }
  }

  is_lasting = @has_lasting_noise(counting)
  passed = @seconds.first_items(end)
  passed.find_last_where(second => second.counted(counting, is_lasting).level is not none)
}

pub data Usage {
  measured_seconds: Size,
  missing_seconds: Size,
  measured: Energy,
  estimated: Energy,  // for the missing seconds
}

pub fn Usage.total(self) -> Energy { @measured + @estimated }

// A second that's set aside is missing here, and a missing one counts as the louder of its forecast
// and the average of the measured ones.
pub fn Tally.usage(self, counting: Counting) -> Usage {
  spec counted = counted_in(@seconds, counting)
  claim result.measured == counted.sum(second => second.level else 0)
  claim result.missing_seconds == counted.count(second => second.level is none)
  claim result.measured_seconds + result.missing_seconds == @seconds.size
  claim result.measured + result.estimated == spent_in(@seconds, counting)

  // **Never silence.** The missing seconds have at least the energy that was forecast for them.
  claim result.estimated >= counted.sum(second => forecast_if_missing(second))
  claim result.estimated >= result.missing_seconds

  // A gap never pulls the average below that of the seconds that were measured.
  claim result.estimated * result.measured_seconds >= result.measured * result.missing_seconds

  seconds = @counted(counting)
  measured = seconds.sum(second => second.level else 0)
  missing_seconds = seconds.count(second => second.level is none)
  measured_seconds = seconds.size - missing_seconds
  average = if measured_seconds == 0 { 0 } else { measured.ceil_div(measured_seconds) }
  prove average == measured_average(seconds)

  var estimated = 0
  for at, second in seconds {
    invariant estimated >= average * seconds[..at].count(each => each.level is none)
    invariant estimated == estimate(seconds[..at], average)

    if second.level is none {
      estimated += max(second.forecast.machines + second.forecast.background, average)
    }
  }

  proof gaps_keep_the_average(measured, measured_seconds, estimated, missing_seconds, average)
  Usage { measured_seconds, missing_seconds, measured, estimated }
}

proof fn gaps_keep_the_average(measured: Int, heard: Int, estimated: Int, missed: Int, level: Int) {
  require heard >= 0, missed >= 0, level * heard >= measured, estimated >= level * missed
  claim estimated * heard >= measured * missed
}

pub spec fn differ_only_in_background(before: [Second], after: [Second]) -> Bool {
  after.size == before.size and every at, second in after {
    (second.heard, second.mine, second.forecast.machines)
      == (before[at].heard, before[at].mine, before[at].forecast.machines)
  }
}

spec fn forecast_if_missing(second: Counted) -> Int {
  if second.level is none { second.forecast.machines + second.forecast.background } else { 0 }
}

spec fn estimate_if_missing(second: Counted, average: Int) -> Int {
  if second.level is none { max(forecast_if_missing(second), average) } else { 0 }
}

// The energy of these seconds, with an estimate for each one that's missing.
pub spec fn spent_in(seconds: [Second], counting: Counting) -> Int {
  opaque
  energy_in(counted_in(seconds, counting))
}

spec fn energy_in(seconds: [Counted]) -> Int {
  seconds.sum(second => second.level else 0) + estimate(seconds, measured_average(seconds))
}

spec fn estimate(seconds: [Counted], average: Int) -> Int {
  seconds.sum(second => estimate_if_missing(second, average))
}

spec fn measured_average(seconds: [Counted]) -> Int {
  count = seconds.size - seconds.count(second => second.level is none)
  if count <= 0 { 0 } else { seconds.sum(second => second.level else 0).ceil_div(count) }
}

pub spec fn level_of(second: Second, counting: Counting) -> Loudness? {
  if counting.is_mine_only and second.mine is some(mine) { mine.level } else { second.heard }
}

spec fn is_above_passing(second: Second, counting: Counting) -> Bool {
  counting.passing is some(passing) and (level_of(second, counting) else 0) > passing
}

// `seconds` is all of its period's.
pub spec fn is_set_aside(second: Second, seconds: [Second], counting: Counting) -> Bool {
  is_above_passing(second, counting)
    and seconds.count(each => is_above_passing(each, counting)) <= 60
}

pub spec fn counted_in(seconds: [Second], counting: Counting) -> [Counted] {
  seconds.map(second => Counted {
    forecast: second.forecast,
    level: if is_set_aside(second, seconds, counting) { none } else { level_of(second, counting) },
  })
}
