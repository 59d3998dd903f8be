// The first half of a step, which takes in the wind, the reports and the readings.
part of keeper

// The noise that the table doesn't explain is averaged over this long.
const background_window = 1m

// Neither an earlier run nor a reading says anything of the background once it's this old.
const background_life = 15m

// A meter is lost when it has no reading this recent.
const meter_life = 30s

fn Keeper.observe_wind(edit self, latest: Observation?, now: Moment) {
  claim adds_no_blame_or_request(old @events, @events)
  claim if latest is some(seen) and now - 2m <= seen.at <= now {
    @winds.to_plan_for().has(seen.wind)
  }

  @winds.update(latest, now)
  is_lost = not @winds.is_known()
  if is_lost != @is_wind_lost {
    @log(if is_lost { :wind_lost } else { :wind_back }, now)
  }

  @is_wind_lost = is_lost
}

fn Keeper.observe_fleet(edit self, reports: Map<Text, Report>, now: Moment) {
  claim adds_no_blame_or_request(old @events, @events)

  is_lost = reports.is_empty()
  if replace(edit @is_fleet_lost, is_lost) != is_lost {
    @log(if is_lost { :fleet_lost } else { :fleet_back }, now)
  }
}

fn Keeper.listen_to_meters(edit self, mine: Site, readings: Map<Text, List<Reading>>, now: Moment) {
  claim adds_no_blame_or_request(old @events, @events)
  claim keeps_households(old self, self)
  claim keeps_periods(old self, self)
  claim every household in mine.households {
    has_listened(old self, self, household, readings.get(household.name) else [], now)
  }

  for index, household in mine.households {
    invariant keeps_households(old self, self)
    invariant keeps_periods(old self, self) and @ledger.periods.size == (old @ledger).periods.size
    invariant every at, each in mine.households {
      if at < index {
        has_listened(old self, self, each, readings.get(each.name) else [], now)
      } else {
        is_untouched(old self, self, each.name)
      }
    }

    @listen(mine, index, readings.get(household.name) else [], now)
  }
}

fn Keeper.listen(edit self, mine: Site, index: Size, readings: [Reading], now: Moment) {
  claim adds_no_blame_or_request(old @events, @events)
  claim keeps_households(old self, self)
  claim keeps_periods(old self, self) and @ledger.periods.size == (old @ledger).periods.size
  claim has_listened(old self, self, mine.households[index], readings, now)
  claim every other: Text {
    other == mine.households[index].name or is_untouched(old self, self, other)
  }

  // **Never silence (rule 2).** A second that's missing has at least the table's figure, for the
  // machines as they were last seen.
  claim every at, period in @ledger.periods {
    earlier = seconds_of((old @ledger).periods[at], mine.households[index].name)
    every offset, second in seconds_of(period, mine.households[index].name) {
      offset < earlier.size
        or second.forecast.machines
          >= table_rate(mine, index, @winds.to_plan_for(), (old self).running_modes(mine))
    }
  }

  household = mine.households[index]
  name = household.name
  machines = @machine_noise(mine, index)
  quietest_machines = @quietest_machine_noise(mine, index)
  previous = @forecasts.get(name) else Forecast { machines, background: household.background }
  earlier_progress = @progress(household, now)

  // A machine may have changed at any time since the last poll, so the louder figure counts.
  @ledger.advance(name, now, Forecast {
    ..previous,
    machines: max(machines, previous.machines),
    quietest_machines: max(quietest_machines, previous.quietest_machines),
  })

  for count, reading in readings {
    invariant @ledger.periods.size == (old @ledger).periods.size
    invariant every at, period in @ledger.periods {
      was = (old @ledger).periods[at]
      others_are_alike(was, period, name)
        and has_counted(seconds_of(was, name), period, name, readings[..count], now)
    }

    invariant every at, period in @ledger.periods {
      every offset, second in seconds_of(period, name) {
        offset < seconds_of((old @ledger).periods[at], name).size
          or second.forecast.machines >= machines
      }
    }

    @ledger.hear(name, reading)
  }

  // This goes by the meter's own last minute, or its last few seconds would come to stand for all.
  has_news = @progress(household, now) != earlier_progress
  unexplained = if has_news { @unexplained_lately(household, now) } else { none }
  background = max(unexplained else previous.background, household.background)
  @forecasts[name] = Forecast { machines, background, quietest_machines }
  if unexplained is not none and @inherited_from.swap_remove(name) is some(from) {
    @ledger.set_background(name, Span { from, to: now }, background)
  }

  @check_meter(name, now)
}

// This changes with a newer level that counts, or when seconds that were set aside come to count.
fn Keeper.progress(self, household: Household, now: Moment) -> (Moment?, Int) {
  (name, counting) = (household.name, household.counting)
  lasting = @ledger.periods.count(period => period.tally(name).has_lasting_noise(counting))
  (@ledger.measured_until(name, counting, now), lasting)
}

// What the meter heard beyond the table's figure, in the minute up to its latest level that counts.
fn Keeper.unexplained_lately(self, household: Household, now: Moment) -> Int? {
  end = try @ledger.measured_until(household.name, household.counting, now)
  if now - end >= background_life { return none }
  @recent_average(household, end, second => (second.level else 0) - second.forecast.machines)
}

// Call this as a run begins. In the quarter hours that the last one didn't watch, its backgrounds
// only stand in until the meters give newer readings.
fn Keeper.inherit_forecasts(edit self, mine: Site, now: Moment) {
  if now - @watched_until >= background_life { @forecasts.clear() }

  // One that was kept for a household that's gone could be any age when it's put back.
  @forecasts.retain((name, _) => mine.households.any(household => household.name == name))

  begun = now.round_down(period_length)
  is_watched = @watched_until.round_down(period_length) == begun
  @inherited_from = Map.of(@forecasts.keys(), name => {
    was_standing_in = @inherited_from.get(name) is some(from) and from <= begun
    (name, if is_watched and not was_standing_in { begun + period_length } else { begun })
  })
}

// Call this when a household's settings have changed, since its background went by the old ones.
fn Keeper.redo_background(edit self, household: Household, now: Moment) {
  unexplained = @unexplained_lately(household, now) else return
  edit forecast = @forecasts.get(household.name) else return
  forecast.background = max(unexplained, household.background)
}

fn Keeper.is_measured(self, household: Str, now: Moment) -> Bool {
  claim result == @has_working_meter(household, now)

  not @ledger.measured_in(household, all_noise, Span { from: now - meter_life, to: now }).is_empty()
}

fn Keeper.check_meter(edit self, household: Str, now: Moment) {
  // A keeper that starts as a period begins has had no seconds to ask for yet.
  has_had_time = @ledger.periods.any(period => period.has(now - meter_life))
  if @is_measured(household, now) {
    if @lost_meters.swap_remove(household) { @log(:meter_back(household), now) }
  } else if has_had_time and @lost_meters.add(household) {
    @log(:meter_lost(household), now)
  }
}

// The table's figure for a household, with the machines as they were last seen.
fn Keeper.machine_noise(self, mine: Site, index: Size) -> Int {
  claim result == table_rate(mine, index, @winds.to_plan_for(), @running_modes(mine))

  levels = mine.contributions.at(index, @winds.possible())
  spec modes = @running_modes(mine)
  var noise = 0
  for at, machine in mine.machines {
    invariant noise == table_rate(mine, index, @winds.to_plan_for(), modes[..at])

    noise += levels[at].at(@standing(machine.name).running())
    proof table_rate_adds_up(mine, index, @winds.to_plan_for(), modes, at)
  }

  noise
}

// Averages `energy` over the measured seconds of the minute before `end`, if there are any. It's
// inline so that a caller's proof can see its own `energy`.
inline fn Keeper.recent_average(
  self,
  household: Household,
  end: Moment,
  energy: fn(Counted) -> Int,
) -> Int? {
  minute = Span { from: end - background_window, to: end }
  seconds = @ledger.measured_in(household.name, household.counting, minute)
  if seconds.is_empty() {
    none
  } else {
    seconds.sum(second => energy(second)).ceil_div(seconds.size)
  }
}
