// The hours in which a household may have a higher limit.
import time { TimeOfDay }
import zone { Zone }
import ./tally { period_seconds }

// As the site file gives it. These sort as the times do.
pub type QuarterHour = Text
  where is_quarter_hour(it), "must be HH:MM on a quarter hour, from 00:00 to 23:45"

fn is_quarter_hour(text: Str) -> Bool {
  text.size == "HH:MM".size and TimeOfDay.parse(text) is some(at) and at.minute % 15 == 0
}

// This includes `from`, but not `to`.
pub data Day { from: TimeOfDay, to: TimeOfDay, local: Zone }

pub fn Day.new(from: QuarterHour, to: QuarterHour, local: Zone) -> Day {
  Day { from: time_of(from), to: time_of(to), local }
}

fn time_of(text: QuarterHour) -> TimeOfDay {
  TimeOfDay.parse(text) else panic("it was checked as it was read")
}

// Whether the quarter hour that `at` is in begins in the day.
pub fn Day.has(self, at: Moment) -> Bool {
  claim result == @shows_day(quarter_hour_of(at))

  @from <= @local.to_local(at.round_down(1s * period_seconds)).time < @to
}

// ## Terms for claims

pub spec fn quarter_hour_of(at: Moment) -> Moment { at.round_down(15m) }

pub spec fn Day.shows_day(self, at: Moment) -> Bool {
  opaque
  clock = @local.to_local(at).time
  not (clock < @from) and clock < @to
}
