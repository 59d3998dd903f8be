// The terms for the keeper's claims. They read the ledger and the table, and not the outlooks that
// the planners are given.
part of keeper

// ## A household's quarter hour

// What a household hears of a machine in a mode, by the table, in the worst of the recent winds.
spec fn Keeper.level(self, mine: Site, household: Int, machine: Int, mode: Mode) -> Int {
  mine.contributions.worst(household, machine, @winds.to_plan_for(), mode)
}

spec fn Keeper.background(self, household: Str) -> Int {
  @forecasts.get(household)?.background else 0
}

spec fn Keeper.has_working_meter(self, household: Str, now: Moment) -> Bool {
  ledger.has_reading_in(@ledger, household, all_noise, (now - 30s).micros(), now.micros())
}

spec fn Keeper.is_outlook(self, outlook: Outlook, mine: Site, index: Int, now: Moment) -> Bool {
  household = mine.households.get(index) else return false
  seconds = @ledger.seconds_so_far(household.name, now)
  outlook.spent == spent_in(seconds, household.counting)
    and outlook.seconds_left == 900 - seconds.size
    and every machine in 0..mine.machines.size {
      every mode: Mode {
        level_in(outlook, machine, mode) == @level(mine, index, machine, mode)
      }
    }
}

// The energy per second at a household, with the machines in these modes.
spec fn Keeper.rate(self, mine: Site, index: Int, modes: [Mode]) -> Int {
  household = mine.households.get(index) else return 0
  @background(household.name) + table_rate(mine, index, @winds.to_plan_for(), modes)
}

spec fn table_rate(mine: Site, household: Int, winds: [wind.Wind], modes: [Mode]) -> Int {
  opaque
  range_list(0, modes.size)
    .sum(i => mine.contributions.worst(household, i, winds, modes.get(i) else :full))
}

// The energy of the whole quarter hour, if the rest of it is at this rate.
spec fn Keeper.projection(self, household: Household, rate: Int, now: Moment) -> Int {
  seconds = @ledger.seconds_so_far(household.name, now)
  spent_in(seconds, household.counting) + (900 - seconds.size) * rate
}

spec fn Keeper.exceeds_target(self, mine: Site, index: Int, rate: Int, now: Moment) -> Bool {
  household = mine.households.get(index) else return false
  @projection(household, rate, now) > mine.limits(household, now).target * 900
}

spec fn has_kept_limits(before: Keeper, after: Keeper, mine: Site, now: Moment) -> Bool {
  every at, period in after.ledger.periods {
    if ledger.covers(period.start, now) {
      are_limits_at(period.households, mine, now)
    } else {
      before.ledger.periods.get(at)?.households == period.households
    }
  }
}

spec fn are_limits_at(kept: [Watched], mine: Site, now: Moment) -> Bool {
  opaque
  kept.size == mine.households.size and every index, household in mine.households {
    kept[index].name == household.name and kept[index].limit == mine.limits(household, now).limit
  }
}

// ## Listening

spec fn keeps_households(before: Keeper, after: Keeper) -> Bool {
  every at, period in after.ledger.periods {
    before.ledger.periods.get(at)?.households == period.households
  }
}

spec fn keeps_periods(before: Keeper, after: Keeper) -> Bool {
  before.ledger.periods.size <= after.ledger.periods.size
    and every at, period in before.ledger.periods { after.ledger.periods[at].start == period.start }
}

spec fn Keeper.seconds_in(self, period: Int, household: Str) -> [tally.Second] {
  found = @ledger.periods.get(period) else return []
  seconds_of(found, household)
}

spec fn has_listened(
  before: Keeper,
  after: Keeper,
  household: Household,
  readings: [Reading],
  now: Moment,
) -> Bool {
  name = household.name
  after.background(name) >= household.background and every at, period in after.ledger.periods {
    has_counted(before.seconds_in(at, name), period, name, readings, now)
  }
}

spec fn is_untouched(before: Keeper, after: Keeper, household: Str) -> Bool {
  after.background(household) == before.background(household)
    and every at in 0..after.ledger.periods.size {
      after.seconds_in(at, household) == before.seconds_in(at, household)
    }
}

spec fn Keeper.running_modes(self, mine: Site) -> [Mode] {
  mine.machines.map(machine => @standing(machine.name).running())
}

// ## Requests

spec fn sent_to(requests: [Request], machine: Str) -> Mode? {
  requests.first_where(request => request.machine == machine)?.mode
}

// So `sent_to` covers every request.
spec fn has_one_each_at_most(requests: [Request], mine: Site) -> Bool {
  requests.all_distinct(request => request.machine) and every request in requests {
    any machine in mine.machines { machine.name == request.machine }
  }
}

spec fn has_made_request(
  before: Keeper,
  after: Keeper,
  mine: Site,
  reports: Map<Text, Report>,
  planned: [Mode],
  sending: [Sending],
  requests: [Request],
  index: Int,
) -> Bool {
  machine = mine.machines.get(index) else return false
  mode = planned.get(index) else return false
  how = sending.get(index) else return false
  name = machine.name
  has_requested(
    before.standing(name),
    after.standing(name),
    mode,
    reports.get(name),
    how,
    sent_to(requests, name),
  )
}

// ## Standing down

spec fn may_have_stood_down(before: Standing, after: Standing, now: Moment) -> Bool {
  after == before or has_stood_down(before, after, after.asked, now)
}

spec fn Keeper.counted_modes(self, mine: Site) -> [Mode] {
  mine.machines.map(machine => @standing(machine.name).counted())
}

// Whether a household is heading over its target, were it to hear this much more than is counted.
spec fn Keeper.is_over(self, mine: Site, index: Int, extra: Int, now: Moment) -> Bool {
  @exceeds_target(mine, index, @rate(mine, index, @counted_modes(mine)) + extra, now)
}

spec fn Keeper.is_protected(self, mine: Site, household: Int, now: Moment) -> Bool {
  if @is_over(mine, household, 0, now) {
    every index, machine in mine.machines {
      held = @standing(machine.name)
      @level(mine, household, index, held.counted()) == 0 or held.asked is :stopped
    }
  }
}

// The household would hear this machine's change of mode, and be over its target.
spec fn Keeper.would_be_over(
  self,
  mine: Site,
  household: Int,
  machine: Int,
  from: Mode,
  to: Mode,
  now: Moment,
) -> Bool {
  rise = @level(mine, household, machine, to) - @level(mine, household, machine, from)
  rise > 0 and @is_over(mine, household, rise, now)
}

spec fn Keeper.is_too_mild(
  self,
  mine: Site,
  machine: Int,
  from: Mode,
  to: Mode,
  now: Moment,
) -> Bool {
  any household, _ in mine.households { @would_be_over(mine, household, machine, from, to, now) }
}

// The machine's request is stricter than `earlier`. If it were left as it's running, or asked for
// less, a household that hears the difference would be over its target.
spec fn Keeper.is_needed(self, mine: Site, index: Int, earlier: Mode, now: Moment) -> Bool {
  machine = mine.machines.get(index) else return false
  held = @standing(machine.name)
  running = held.running()
  held.asked.rank < min(earlier.rank, running.rank) and every milder: Mode {
    if milder == running or held.asked.rank < milder.rank < min(earlier.rank, running.rank) {
      @is_too_mild(mine, index, held.asked, milder, now)
    }
  }
}

// ## A machine that's left out

// The machine isn't reported, and the fleet system may not have its hold. Without that, nobody who
// hears it is heading over.
spec fn Keeper.would_be_held_for_nothing(
  self,
  mine: Site,
  index: Int,
  reports: Map<Text, Report>,
  now: Moment,
) -> Bool {
  opaque
  machine = mine.machines.get(index) else return false
  held = @standing(machine.name)
  if reports.has(machine.name) or held.asked.rank >= held.sure_hold().rank { return false }
  unheld = louder(held.sure_hold(), held.running())
  @leaves_nobody_over(mine, @counted_modes(mine), index, held.counted(), unheld, now)
}

spec fn Keeper.sending_with_reports(
  self,
  mine: Site,
  index: Int,
  reports: Map<Text, Report>,
  planned: Mode,
  now: Moment,
) -> Sending {
  is_held = planned == @standing(mine.machines.get(index)?.name else "").asked
  if is_held and @would_be_held_for_nothing(mine, index, reports, now) {
    :withheld
  } else {
    :as_planned
  }
}

spec fn Keeper.leaves_nobody_over(
  self,
  mine: Site,
  modes: [Mode],
  machine: Int,
  from: Mode,
  to: Mode,
  now: Moment,
) -> Bool {
  every household, _ in mine.households {
    rise = @level(mine, household, machine, to) - @level(mine, household, machine, from)
    @level(mine, household, machine, :full) == 0
      or not @exceeds_target(mine, household, @rate(mine, household, modes) + rise, now)
  }
}

// ## An outage

// The average of a meter's last five readings that count, or the forecast if it's lost or has none.
spec fn Keeper.meter_level(self, household: Household, now: Moment) -> Int {
  name = household.name
  forecast = (@forecasts.get(name)?.machines else 0) + @background(name)
  earlier = if @has_working_meter(name, now) {
    @latest_since(household, Moment.epoch(), now)
  } else {
    none
  }

  @latest_since(household, now - 30s, now) else earlier else forecast
}

spec fn Keeper.latest_since(self, household: Household, from: Moment, now: Moment) -> Int? {
  span = Span { from, to: now }
  latest_average(ledger.readings_in(@ledger.periods, household.name, household.counting, span))
}

spec fn latest_average(readings: [Counted]) -> Int? {
  opaque
  latest = readings[max(readings.size - 5, 0)..]
  if latest.size == 0 { return none }
  latest.sum(second => second.level else 0).ceil_div(latest.size)
}

spec fn Keeper.is_over_at_meter(self, mine: Site, index: Int, now: Moment) -> Bool {
  household = mine.households.get(index) else return false
  @exceeds_target(mine, index, @meter_level(household, now), now)
}

spec fn Keeper.is_heard_by_one_over_at_meter(self, mine: Site, machine: Int, now: Moment) -> Bool {
  any household, _ in mine.households {
    @level(mine, household, machine, :full) > 0 and @is_over_at_meter(mine, household, now)
  }
}

spec fn Keeper.obeying_modes(self, mine: Site, now: Moment) -> [Mode] {
  mine.machines.map(machine => @standing(machine.name).hold_in_force(mine.grace, now - 5s))
}

// What the meter hears beyond the figures for obedient machines.
spec fn Keeper.unexplained(self, mine: Site, index: Int, now: Moment) -> Int {
  household = mine.households.get(index) else return 0
  max(@meter_level(household, now) - @rate(mine, index, @obeying_modes(mine, now)), 0)
}

spec fn Keeper.outage_rate(self, mine: Site, index: Int, modes: [Mode], now: Moment) -> Int {
  @rate(mine, index, modes) + @unexplained(mine, index, now)
}

spec fn Keeper.is_outage_outlook(
  self,
  outlook: Outlook,
  mine: Site,
  index: Int,
  now: Moment,
) -> Bool {
  household = mine.households.get(index) else return false
  @is_over_at_meter(mine, index, now)
    and @is_outlook(outlook, mine, index, now)
    and outlook.background == @background(household.name) + @unexplained(mine, index, now)
    and outlook.ceiling == mine.limits(household, now).target
}

spec fn Keeper.would_be_over_in_outage(
  self,
  mine: Site,
  household: Int,
  modes: [Mode],
  machine: Int,
  to: Mode,
  now: Moment,
) -> Bool {
  rise = @level(mine, household, machine, to)
    - @level(mine, household, machine, modes.get(machine) else to)
  @is_over_at_meter(mine, household, now)
    and rise > 0
    and @exceeds_target(mine, household, @outage_rate(mine, household, modes, now) + rise, now)
}

spec fn Keeper.is_too_mild_in_outage(
  self,
  mine: Site,
  modes: [Mode],
  machine: Int,
  to: Mode,
  now: Moment,
) -> Bool {
  any household, _ in mine.households {
    @would_be_over_in_outage(mine, household, modes, machine, to, now)
  }
}

// These modes are enough for each household that's over at its meter, if any are. None eases a hold
// that the fleet system has, and none beyond those could be milder.
spec fn Keeper.is_what_meters_need(self, mine: Site, modes: [Mode], now: Moment) -> Bool {
  modes.size == mine.machines.size
    and (every household in 0..mine.households.size {
      if @is_over_at_meter(mine, household, now)
          and @exceeds_target(mine, household, @outage_rate(mine, household, modes, now), now) {
        every index, mode in modes { @level(mine, household, index, mode) == 0 }
      }
    })
    and every index, machine in mine.machines {
      hold = @standing(machine.name).sure_hold()
      modes[index].rank <= hold.rank and every milder: Mode {
        if modes[index].rank < milder.rank <= hold.rank {
          @is_too_mild_in_outage(mine, modes, index, milder, now)
        }
      }
    }
}

// ## Releasing

// With no reports, a hold may go in a milder form. That's no release if the fleet system can't have
// more.
spec fn is_release(before: Standing, after: Standing, poll: Poll, sent: Mode) -> Bool {
  sent.rank > after.asked.rank
    and not (poll.reports.is_empty() and sent.rank <= before.strictest_possible().rank)
}

// Each household that hears this machine has a working meter, whose latest reading isn't set
// aside. It's within its release mark, both in this quarter hour and in a whole one at the same
// rate.
spec fn Keeper.would_have_room(self, mine: Site, machine: Int, modes: [Mode], now: Moment) -> Bool {
  every index, household in mine.households {
    rate = @rate(mine, index, modes)
    if @level(mine, index, machine, :full) > 0 {
      @has_working_meter(household.name, now)
        and ledger.has_noise_passed(@ledger, household.name, household.counting, now)
        and rate <= mine.limits(household, now).release_mark
        and @projection(household, rate, now) <= mine.limits(household, now).release_mark * 900
    }
  }
}

spec fn Keeper.has_room_for(self, mine: Site, machine: Int, now: Moment) -> Bool {
  @would_have_room(mine, machine, mine.machines.map(each => @standing(each.name).loudest(now)), now)
}

spec fn Keeper.loudest_after(self, mine: Site, planned: [Mode], now: Moment) -> [Mode] {
  range_list(0, mine.machines.size).map(i => {
    held = @standing(mine.machines.get(i)?.name else "")
    mode = planned.get(i) else held.asked
    if mode == held.asked { held.loudest(now) } else { mode }
  })
}

spec fn Keeper.loudest_if_obeyed_after(self, mine: Site, planned: [Mode], now: Moment) -> [Mode] {
  range_list(0, mine.machines.size).map(i => {
    held = @standing(mine.machines.get(i)?.name else "")
    mode = planned.get(i) else held.asked
    if mode == held.asked { held.loudest_if_obeyed(now) } else { mode }
  })
}

// The meter's last minute, brought up to date by the table, less the least that the machines make.
spec fn Keeper.background_if_obeyed(self, mine: Site, index: Int, now: Moment) -> Int {
  opaque
  household = mine.households.get(index) else return 0
  minute = Span { from: now - 1m, to: now }
  seconds = ledger.readings_in(@ledger.periods, household.name, household.counting, minute)
  if seconds.size == 0 { return 0 }
  least = @forecasts.get(household.name)?.quietest_machines else 0
  heard = seconds.sum(second => (second.level else 0) + least - second.forecast.quietest_machines)
  heard.ceil_div(seconds.size)
    - table_rate(mine, index, @winds.to_plan_for(), @quietest_modes(mine))
}

spec fn Keeper.is_for_release(
  self,
  given: release.Household,
  mine: Site,
  index: Int,
  now: Moment,
) -> Bool {
  household = mine.households.get(index) else return false
  @is_outlook(given.if_ignored, mine, index, now)
    and given.if_ignored.background >= @background(household.name)
    and given.if_ignored.ceiling == mine.limits(household, now).release_mark
    and @is_outlook(given.if_obeyed, mine, index, now)
    and given.if_obeyed.background >= @background_if_obeyed(mine, index, now)
    and given.if_obeyed.ceiling == mine.limits(household, now).release_mark
    and if given.is_measured {
      @has_working_meter(household.name, now)
        and ledger.has_noise_passed(@ledger, household.name, household.counting, now)
    }
}

spec fn Keeper.rate_if_obeyed(self, mine: Site, index: Int, modes: [Mode], now: Moment) -> Int {
  @background_if_obeyed(mine, index, now) + table_rate(mine, index, @winds.to_plan_for(), modes)
}

spec fn Keeper.would_have_room_if_obeyed(
  self,
  mine: Site,
  machine: Int,
  modes: [Mode],
  now: Moment,
) -> Bool {
  every index, household in mine.households {
    @level(mine, index, machine, :full) == 0
      or @is_within_mark(mine, household, @rate_if_obeyed(mine, index, modes, now), now)
  }
}

spec fn Keeper.is_within_mark(
  self,
  mine: Site,
  household: Household,
  rate: Int,
  now: Moment,
) -> Bool {
  mark = mine.limits(household, now).release_mark
  rate <= mark and @projection(household, rate, now) <= mark * 900
}

// ## The record

spec fn adds_no_hold(before: Keeper, after: Keeper, machine: Str, report: Report?) -> Bool {
  is_borne_out(before.account(machine), after.account(machine), report?.asked)
}

spec fn adds_no_blame_or_request(before: [Event], after: [Event]) -> Bool {
  before.is_prefix_of(after) and every at in before.size..after.size {
    after[at].what is not :checked(_, _, _, :ignored) | :stood_down(_, _, _)
  }
}

spec fn adds_fair_events(before: Keeper, after: Keeper, mine: Site) -> Bool {
  before.events.is_prefix_of(after.events) and every at in before.events.size..after.events.size {
    if after.events[at].what is :checked(name, asked, _, :ignored) {
      after.standing(name).is_at_fault(asked, mine.grace)
        and any machine in mine.machines { machine.name == name }
    } else {
      after.events[at].what is not :stood_down(_, _, _)
    }
  }
}

// A report that shows a machine to be at fault over the keeper's request is in the record, unless
// that says so already.
spec fn reports_fault(
  before: Keeper,
  after: Keeper,
  machine: Text,
  report: Report?,
  grace: Duration,
  instant: Moment,
) -> Bool {
  latest = report else return true
  now = instant.round_down(1s)
  was = before.standing(machine)
  if was.carried_over(report, now) == latest.asked
      and after.standing(machine).is_at_fault(latest.asked, grace)
      and was.compliance is not :ignored {
    after.events.has(Event {
      at: now,
      what: :checked(machine, latest.asked, latest.mode, :ignored),
    })
  }
}

// ## Lemmas

proof fn Keeper.rate_is_the_tables(
  self,
  outlook: Outlook,
  mine: Site,
  index: Int,
  modes: [Mode],
  now: Moment,
) {
  require @is_outlook(outlook, mine, index, now), modes.size == mine.machines.size
  claim rate_of(outlook, modes)
    == outlook.background + table_rate(mine, index, @winds.to_plan_for(), modes)
}

proof fn table_rate_adds_up(
  mine: Site,
  household: Int,
  winds: [wind.Wind],
  modes: [Mode],
  at: Int,
) {
  require 0 <= at < modes.size
  claim table_rate(mine, household, winds, modes[..at + 1])
    == table_rate(mine, household, winds, modes[..at])
      + mine.contributions.worst(household, at, winds, modes[at])
}

proof fn Keeper.outlooks_show_who_is_over(
  self,
  outlooks: [Outlook],
  rates: [Int],
  mine: Site,
  modes: [Mode],
  machine: Int,
  to: Mode,
  now: Moment,
) {
  require outlooks.size == mine.households.size, rates.size == outlooks.size
  require 0 <= machine < modes.size, modes.size == mine.machines.size
  require every at in 0..mine.households.size {
    @is_outlook(outlooks[at], mine, at, now)
      and outlooks[at].ceiling == mine.limits(mine.households[at], now).target
      and rates[at] == @rate(mine, at, modes)
  }

  claim exceeds_no_ceiling(outlooks, rates, machine, modes[machine], to)
    == @leaves_nobody_over(mine, modes, machine, modes[machine], to, now)
}

proof fn needs_outlast_requests(
  before: Keeper,
  after: Keeper,
  mine: Site,
  reports: Map<Text, Report>,
  now: Moment,
) {
  require identical(before.ledger, after.ledger), identical(before.winds, after.winds)
  require identical(before.forecasts, after.forecasts)
  require before.counted_modes(mine) == after.counted_modes(mine)
  claim every index, machine in mine.machines {
    (was, held) = (before.standing(machine.name), after.standing(machine.name))
    if (was.asked, was.sure_hold(), was.running(), was.counted())
        == (held.asked, held.sure_hold(), held.running(), held.counted()) {
      before.would_be_held_for_nothing(mine, index, reports, now)
        == after.would_be_held_for_nothing(mine, index, reports, now)
    }
  }
}
