// Makes one round's calls to a meter. A slow one may not have time for them all, so their order
// matters.
import tasks
import ./devices { Answer, Meter }
import ./ledger { Ledger, Reading, Span, period_length }
import ./rounds { round_length }

// A meter may answer one call at a time, and go on with those that have timed out. With more than
// this, it could still be busy with them when the next round's new readings are due.
const max_calls_at_once = 6

// Returns all the readings that the meter gave for these gaps, and the first problem that it had.
pub fn ask(meter: Meter, gaps: [Span], now: Moment) -> Answer<List<Reading>> {
  in_order = in_calling_order(gaps, now)
  answers = tasks.limit_waits(devices.time_limit, () => {
    tasks.map(in_order, max_tasks: max_calls_at_once, gap => call(meter, gap))
  })

  Answer {
    value: answers.flat_map(answer => answer.value),
    problem: answers.filter_map(answer => answer.problem).first(),
  }
}

// The last minute's gaps come first, newest first. The older ones follow, a period at a time.
fn in_calling_order(gaps: [Span], now: Moment) -> List<Span> {
  recent = gaps.filter(gap => gap.to > now - 1m)
  older = gaps.filter(gap => gap.to <= now - 1m)
  recent.sorted_by(gap => now - gap.from)
    + older.sorted_by(gap => (gap.from.round_down(period_length), turn_of(gap, now)))
}

// Some gaps will never be filled, and mustn't always come first. So a period's minutes take turns,
// and each round begins with the one that was last in the round before.
fn turn_of(gap: Span, now: Moment) -> Int {
  minute = (gap.from - Moment.epoch()) / 1m
  round = (now - Moment.epoch()) / round_length
  (minute + round) % (period_length / 1m)
}

fn call(meter: Meter, gap: Span) -> Answer<List<Reading>> {
  // A call that's begun late would time out, and keep the meter busy into the next round.
  if tasks.deadline_left() < devices.time_limit / 2 {
    return Answer { value: [], problem: "it's too slow to give every reading at once" }
  }

  readings = meter.readings(gap) catch e {
    return Answer { value: [], problem: e.operator_message() }
  }

  Answer { value: readings }
}

// Whether the meter gave some overdue seconds, but failed other calls, so that another round may
// get more. Call this before the ledger has the answer's readings.
pub fn is_catching_up(
  answer: Answer<List<Reading>>,
  open: Ledger,
  household: Str,
  now: Moment,
) -> Bool {
  answer.problem is not none
    and answer.value.any(reading => open.is_overdue(household, reading.at, now))
}
