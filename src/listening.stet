// Takes in the wind and the readings, and notes when a device is lost or comes back.
part of keeper

// A meter is lost when it has no reading this recent.
const meter_life = 30s

fn Keeper.observe_wind(edit self, latest: Observation?, now: Moment) {
  claim adds_no_blame_or_request(old @events, @events)
  claim if latest is some(seen) and now - 2m <= seen.at <= now {
    @winds.to_plan_for().has(seen.wind)
  }

  @winds.update(latest, now)
  is_lost = not @winds.is_known()
  if is_lost != @is_wind_lost {
    @log(if is_lost { :wind_lost } else { :wind_back }, now)
  }

  @is_wind_lost = is_lost
}

fn Keeper.observe_fleet(edit self, reports: Map<Text, Report>, now: Moment) {
  claim adds_no_blame_or_request(old @events, @events)

  is_lost = reports.is_empty()
  if replace(edit @is_fleet_lost, is_lost) != is_lost {
    @log(if is_lost { :fleet_lost } else { :fleet_back }, now)
  }
}

fn Keeper.listen_to_meters(edit self, mine: Site, readings: Map<Text, List<Reading>>, now: Moment) {
  claim adds_no_blame_or_request(old @events, @events)
  claim keeps_households(old self, self)
  claim keeps_periods(old self, self)
  claim every household in mine.households {
    has_listened(old self, self, household, readings.get(household.name) else [], now)
  }

  for index, household in mine.households {
    invariant keeps_households(old self, self)
    invariant keeps_periods(old self, self) and @ledger.periods.size == (old @ledger).periods.size
    invariant every at, each in mine.households {
      if at < index {
        has_listened(old self, self, each, readings.get(each.name) else [], now)
      } else {
        is_untouched(old self, self, each.name)
      }
    }

    @listen(mine, index, readings.get(household.name) else [], now)
  }
}

fn Keeper.listen(edit self, mine: Site, index: Size, readings: [Reading], now: Moment) {
  claim adds_no_blame_or_request(old @events, @events)
  claim keeps_households(old self, self)
  claim keeps_periods(old self, self) and @ledger.periods.size == (old @ledger).periods.size
  claim has_listened(old self, self, mine.households[index], readings, now)
  claim every other: Text {
    other == mine.households[index].name or is_untouched(old self, self, other)
  }

  // **Never silence (rule 2).** A second that's missing has at least the table's figure, for the
  // machines as they were last seen.
  claim every at, period in @ledger.periods {
    earlier = seconds_of((old @ledger).periods[at], mine.households[index].name)
    every offset, second in seconds_of(period, mine.households[index].name) {
      offset < earlier.size
        or second.forecast.machines
          >= table_rate(mine, index, @winds.to_plan_for(), (old self).running_modes(mine))
    }
  }

  household = mine.households[index]
  earlier_progress = @progress(household, now)
  since_last_round = @renew_forecast(mine, index)
  @count_readings(household.name, readings, since_last_round, now)
  spec counted = @ledger.periods
  @update_background(household, earlier_progress, now)
  prove every at, period in @ledger.periods {
    has_counted((old self).seconds_in(at, household.name), period, household.name, readings, now)
  } by {
    ledger.counts_outlast_background(
      (old self).seconds_in(at, household.name),
      counted[at],
      period,
      household.name,
      readings,
      now,
    )
  }

  prove every at, period in @ledger.periods {
    every offset, second in seconds_of(period, household.name) {
      offset < seconds_of((old @ledger).periods[at], household.name).size
        or second.forecast.machines >= since_last_round.machines
    }
  }

  @check_meter(household.name, now)
}

fn Keeper.forecast(self, household: Household) -> Forecast {
  @forecasts.get(household.name) else panic("every household has been listened to")
}

// Gives the household's forecast the table's present figures, and returns the forecast for the
// seconds since the last round.
fn Keeper.renew_forecast(edit self, mine: Site, index: Size) -> Forecast {
  claim result.machines
    >= table_rate(mine, index, @winds.to_plan_for(), (old self).running_modes(mine))
  claim every other: Text {
    other == mine.households[index].name or @background(other) == (old self).background(other)
  }

  household = mine.households[index]
  machines = @machine_noise(mine, index)
  quietest_machines = @quietest_machine_noise(mine, index)
  previous = @forecasts.get(household.name)
    else Forecast { machines, background: household.background }
  @forecasts[household.name] = Forecast { ..previous, machines, quietest_machines }

  // A machine may have changed at any time since the last round, so the louder figure counts.
  //
  // That goes for the quietest figure too, though the lower one would be the true bound. With that,
  // some of a reported machine's noise would pass for background whenever it changed, and could
  // delay a release. The price is that up to one round of that change is missing from the
  // background of the minute, in `outlook_if_obeyed`.
  Forecast {
    ..previous,
    machines: max(machines, previous.machines),
    quietest_machines: max(quietest_machines, previous.quietest_machines),
  }
}

// Gives `forecast` to the seconds that have just passed, and puts each reading in its own second.
fn Keeper.count_readings(
  edit self,
  name: Str,
  readings: [Reading],
  forecast: Forecast,
  now: Moment,
) {
  claim @ledger.periods.size == (old @ledger).periods.size
  claim every at, period in @ledger.periods {
    was = (old @ledger).periods[at]
    others_are_alike(was, period, name)
      and has_counted(seconds_of(was, name), period, name, readings, now)
  }

  claim every at, period in @ledger.periods {
    every offset, second in seconds_of(period, name) {
      offset < seconds_of((old @ledger).periods[at], name).size
        or second.forecast.machines >= forecast.machines
    }
  }

  @ledger.advance(name, now, forecast)
  for count, reading in readings {
    invariant every at, period in @ledger.periods {
      was = (old @ledger).periods[at]
      others_are_alike(was, period, name)
        and has_counted(seconds_of(was, name), period, name, readings[..count], now)
    }

    @ledger.hear(name, reading)
  }
}

fn Keeper.is_measured(self, household: Str, now: Moment) -> Bool {
  claim result == @has_working_meter(household, now)

  not @ledger.measured_in(household, all_noise, Span { from: now - meter_life, to: now }).is_empty()
}

fn Keeper.check_meter(edit self, household: Str, now: Moment) {
  // A keeper that starts as a period begins has had no seconds to ask for yet.
  has_had_time = @ledger.periods.any(period => period.has(now - meter_life))
  if @is_measured(household, now) {
    if @lost_meters.swap_remove(household) { @log(:meter_back(household), now) }
  } else if has_had_time and @lost_meters.add(household) {
    @log(:meter_lost(household), now)
  }
}

// The table's figure for a household, with the machines as they were last seen.
fn Keeper.machine_noise(self, mine: Site, index: Size) -> Int {
  claim result == table_rate(mine, index, @winds.to_plan_for(), @running_modes(mine))

  levels = mine.contributions.at(index, @winds.possible())
  spec modes = @running_modes(mine)
  var noise = 0
  for at, machine in mine.machines {
    invariant noise == table_rate(mine, index, @winds.to_plan_for(), modes[..at])

    noise += levels[at].at(@standing(machine.name).running())
    proof table_rate_adds_up(mine, index, @winds.to_plan_for(), modes, at)
  }

  noise
}
