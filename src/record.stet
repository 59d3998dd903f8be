// The community liaison's record, which has a file for each night and an entry for each period.
import io
import json { Json }
import zone { Offset, Zone }
import ./disk
import ./energy { Loudness }
import ./events { Event }
import ./ledger { Period }
import ./other_noise { OtherNoise }
import ./tally { Usage, period_seconds }
import ./watched { Watched }

pub table Verdict | words: Str {
  within          | "within the limit"
  over            | "OVER the limit"
  probably_within | "estimated to be within the limit"
  probably_over   | "estimated to be OVER the limit"
  not_measured    | "NOT MEASURED"
}

pub fn verdict(usage: Usage, limit: Loudness) -> Verdict {
  // **An honest verdict.** Only a period that was measured in full is said to be within its limit,
  // and one whose measured seconds break the limit always says so.
  claim (result is :within) == (usage.measured_seconds == 900 and usage.measured <= limit * 900)
  claim (result is :over) == (usage.measured > limit * 900)
  claim if result is :probably_within { usage.measured + usage.estimated <= limit * 900 }

  allowance = limit * period_seconds
  if usage.measured > allowance { return :over }
  if usage.measured_seconds == period_seconds { return :within }
  if usage.measured_seconds == 0 { return :not_measured }
  if usage.total() > allowance { :probably_over } else { :probably_within }
}

// This rounds up, so that more than the allowance never shows as 100%.
pub fn percent_used(total: Int, limit: Loudness) -> Int {
  Int((i128(total) * 100 + limit * period_seconds - 1) / (limit * period_seconds))
}

pub fn decibels(total: Int, seconds: Int = period_seconds) -> Text {
  "{energy.average_decibels(total, seconds).to_fixed(1)} dB"
}

fn summary(household: Watched, usage: Usage, noise: OtherNoise?) -> Text {
  result = verdict(usage, household.limit)
  headline = "{household.name}: {result.words}."
  if result is :not_measured {
    if noise is some(other) and not other.set_aside.is_empty() {
      return "{headline} Every reading was set aside."
    }

    return "{headline} The meter gave no readings."
  }

  average = "Average {decibels(usage.total())}, limit {decibels(household.limit, 1)}"
  share = "{percent_used(usage.total(), household.limit)}% of the allowance"
  if usage.missing_seconds == 0 { return "{headline} {average}, {share}." }
  "{headline} {average}, {share}, with {usage.missing_seconds} of 900 seconds estimated."
}

fn describe(noise: OtherNoise, start: Moment, offset: Offset) -> List<Text> {
  var lines = List<Text>()
  if noise.heard_seconds > 0 {
    average = decibels(noise.heard, noise.heard_seconds)
    lines.push("all noise averaged {average}, over {noise.heard_seconds} of 900 seconds.")
  }

  if noise.mixed_seconds > 0 {
    lines.push("{noise.mixed_seconds} of 900 seconds had no reading of the mine alone.")
  }

  for run in noise.set_aside {
    from = offset.format("%H:%M:%S", start + 1s * run.from)
    to = offset.format("%H:%M:%S", start + 1s * run.to)
    highest = decibels(run.highest, 1)
    lines.push("passing noise was set aside from {from} to {to}, at up to {highest}.")
  }

  lines
}

// All that's known of a period that has ended.
pub data Finished {
  period: Period,
  events: List<Event>,
  held: List<Text>,
  held_at: Moment,        // after a stop, this can be long after the period
  previous_end: Moment?,  // where the entry before it ended
}

// `night` is the local date on which the night began.
pub data Entry is Json { night: Text, text: Text }

pub fn Entry.new(finished: Finished, local: Zone) -> Entry {
  period = finished.period

  // The clocks may change just as the period ends.
  offset = local.offset_at(period.start)
  var lines: List<Text> = [
    "{offset.format("%Y-%m-%d %H:%M", period.start)} to {offset.format("%H:%M (UTC%z)", period.end())}",
  ]
  if finished.previous_end is some(end) and end != period.start {
    since = local.format("%Y-%m-%d %H:%M", end)
    lines.push(
      if end < period.start {
        "Nothing was watched between {since} and this quarter hour."
      } else {
        "The clock was set back. The entry before this one ended at {since}."
      }
    )
  }

  for household in period.households {
    heard = period.tally(household.name)
    noise = household.other_noise(heard)
    lines.push(summary(household, household.usage(heard), noise))
    if noise is some(other) {
      lines += describe(other, period.start, offset).map(line => "{household.name}: {line}")
    }
  }

  for event in finished.events { lines.push(event.line(local)) }
  if not finished.held.is_empty() {
    lines.push(
      "Held at {local.format("%Y-%m-%d %H:%M", finished.held_at)}: {finished.held.join(", ")}."
    )
  }

  // A night runs from noon to noon, so that midnight doesn't split it.
  evening = local.to_local(period.start).plus(-12h) else panic("the year is after 0")
  Entry { night: "{evening.date}", text: lines.join("\n  ") + "\n\n" }
}

// Adds the entry to its night's file, unless it's there already. So it's safe to repeat after a
// crash.
pub fn write(folder: Path, entry: Entry) {
  disk.in_time(() => {
    io.update("{folder}/night-of-{entry.night}.txt", contents => {
      earlier = contents else []
      if earlier.contains(entry.text) { copy earlier } else { concat([earlier, entry.text]) }
    })
  })
}
