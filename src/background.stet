// A household's background, which is whatever its meter hears beyond the table's figure.
part of keeper

// The noise that the table doesn't explain is averaged over this long.
const background_window = 1m

// Neither an earlier run nor a reading says anything of the background once it's this old.
const background_life = 15m

// ## In each round

// `earlier` is the household's `progress` from before the round's readings.
fn Keeper.update_background(edit self, household: Household, earlier: Progress, now: Moment) {
  claim @background(household.name) >= household.background
  claim every other: Text {
    other == household.name or @background(other) == (old self).background(other)
  }

  claim @ledger.periods.size == (old @ledger).periods.size
  claim every at, period in @ledger.periods {
    ledger.has_same_readings((old @ledger).periods[at], period, household.name)
  }

  // This goes by the meter's own last minute, or its last few seconds would come to stand for all.
  has_news = @progress(household, now) != earlier
  unexplained = if has_news { @unexplained_lately(household, now) } else { none }
  previous = @forecast(household)
  background = max(unexplained else previous.background, household.background)
  @forecasts[household.name] = Forecast { ..previous, background }
  if unexplained is not none { @replace_inherited(household.name, background, now) }
}

// The seconds that had an earlier run's background get the first one that this run works out.
fn Keeper.replace_inherited(edit self, household: Str, background: Loudness, now: Moment) {
  from = @inherited_from.swap_remove(household) else return
  @ledger.set_background(household, Span { from, to: now }, background)
}

// This changes with a newer level that counts, or when seconds that were set aside come to count.
data Progress { measured_until: Moment?, periods_with_lasting_noise: Int }

fn Keeper.progress(self, household: Household, now: Moment) -> Progress {
  (name, counting) = (household.name, household.counting)
  lasting = @ledger.periods.count(period => period.tally(name).has_lasting_noise(counting))
  Progress {
    measured_until: @ledger.measured_until(name, counting, now),
    periods_with_lasting_noise: lasting,
  }
}

// What the meter heard beyond the table's figure, in the minute up to its latest level that counts.
fn Keeper.unexplained_lately(self, household: Household, now: Moment) -> Int? {
  end = try @ledger.measured_until(household.name, household.counting, now)
  if now - end >= background_life { return none }
  @recent_average(household, end, second => (second.level else 0) - second.forecast.machines)
}

// Averages `figure` over the measured seconds of the minute before `end`, if there are any. It's
// inline so that a caller's proof can see its own `figure`.
inline fn Keeper.recent_average(
  self,
  household: Household,
  end: Moment,
  figure: fn(Counted) -> Int,
) -> Int? {
  minute = Span { from: end - background_window, to: end }
  seconds = @ledger.measured_in(household.name, household.counting, minute)
  if seconds.is_empty() {
    none
  } else {
    seconds.sum(second => figure(second)).ceil_div(seconds.size)
  }
}

// ## As a run begins

// Call this as a run begins. In the quarter hours that the last one didn't watch, its backgrounds
// only stand in until the meters give newer readings.
fn Keeper.inherit_forecasts(edit self, mine: Site, now: Moment) {
  if now - @watched_until >= background_life { @forecasts.clear() }

  // One that was kept for a household that's gone could be any age when it's put back.
  @forecasts.retain((name, _) => mine.households.any(household => household.name == name))

  @inherited_from = Map.of(@forecasts.keys(), name => (name, @first_inherited_period(name, now)))
}

// Returns the start of the first quarter hour whose background the meter's next reading replaces.
// That's the present one, unless the last run watched some of it with a background of its own.
// Those seconds keep the background from when they passed, so then it's the next. A run that ended
// while an inherited one was still standing in had none of its own.
fn Keeper.first_inherited_period(self, household: Str, now: Moment) -> Moment {
  begun = now.round_down(period_length)
  was_watched = @watched_until.round_down(period_length) == begun
  was_standing_in = @inherited_from.get(household) is some(from) and from <= begun
  if was_watched and not was_standing_in { begun + period_length } else { begun }
}

// Call this when a household's settings have changed, since its background went by the old ones.
fn Keeper.redo_background(edit self, household: Household, now: Moment) {
  unexplained = @unexplained_lately(household, now) else return
  edit forecast = @forecasts.get(household.name) else return
  forecast.background = max(unexplained, household.background)
}
