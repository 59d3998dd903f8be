// Everything that the keeper knows, and what it makes of each poll. Nothing here uses a port.
import json { Json }
import ./events { Event, Happening }
import ./ledger { Ledger, Reading, Span, has_counted, others_are_alike, seconds_of }
import ./mode { Mode, louder }
import ./outlook { Outlook, level_in, rate_of }
import ./record { Finished }
import ./release
import ./site { Household, Site }
import ./stand_down
import ./standing {
  Report, Standing, has_acknowledged, has_requested, has_stood_down, has_taken_in, is_up_to_date,
  remembers,
}
import ./tally { Forecast, spent_in }
import ./wind { Observation, RecentWinds }

part promises

// The noise that the table doesn't explain is averaged over this long.
const background_window = 1m

// A meter is lost when it has no reading this recent.
const meter_life = 30s

// A meter's present level is the average of this many of its latest readings, which is one round's.
const present_readings = 5

// What the devices said. One that didn't answer is simply missing.
pub data Poll {
  readings: Map<Text, List<Reading>> = Map(),  // by household
  wind: Observation? = none,
  reports: Map<Text, Report> = Map(),  // by machine
}

pub data Request { machine: Text, mode: Mode }

// Households and machines go by name, so that the site file may change between runs.
pub type Keeper {
  pub readonly ledger: Ledger = Ledger(),
  pub readonly events: List<Event> = [],
  pub readonly watched_until: Moment = Moment.epoch(),  // the time of the last step
  winds: RecentWinds = RecentWinds(),
  standings: Map<Text, Standing> = Map(),
  forecasts: Map<Text, Forecast> = Map(),
  lost_meters: Set<Text> = Set(),
  is_wind_lost: Bool = false,
  finished_until: Moment? = none,
}

pub Keeper is Json

pub fn Keeper.new() -> Keeper { Keeper {} }

pub fn Keeper.open_period(edit self, now: Moment) { @ledger.open(now) }

pub fn Keeper.standing(self, machine: Str) -> Standing { @standings.get(machine) else Standing() }

// Takes in a poll, and returns the requests to send to the fleet system.
pub fn Keeper.step(edit self, mine: Site, poll: Poll, now: Moment) -> List<Request> {
  claim has_one_each_at_most(result, mine)

  // **Each reading counts once (rule 3),** in its own second, and no period is lost or moved.
  claim keeps_periods(old self, self)
  claim every household in mine.households {
    has_listened(old self, self, household, poll.readings.get(household.name) else [], now)
  }

  // The plan allows for the wind that was just observed.
  claim if poll.wind is some(latest) and now - 2m <= latest.at <= now {
    @winds.to_plan_for().has(latest.wind)
  }

  // **Protection (rule 4).** A household is left heading over its target only if no machine can
  // help.
  claim every index in 0..mine.households.size { @is_protected(mine, index, now) }

  // **Nothing needless or stale (rules 4 and 9).** After a gap, the plan starts from what the fleet
  // system has, and any request beyond where it starts is one that this round's figures call for.
  claim every index, machine in mine.machines {
    carried = (old self).standing(machine.name).carried_over(poll.reports.get(machine.name), now)
    @standing(machine.name).asked == carried or @is_needed(mine, index, carried, now)
  }

  // **Safe release (rule 5).** Everyone who hears a released machine has room, with every machine
  // at the loudest that this round's requests, or an earlier one's, may have left it.
  claim every index, machine in mine.machines {
    if sent_to(result, machine.name) is some(mode)
        and is_release((old self).standing(machine.name), @standing(machine.name), poll, mode) {
      mode == @standing(machine.name).loudest(now) and @has_room_for(mine, index, now)
    }
  }

  // **No hold is lifted or delayed (rule 10).** Whatever eases the hold that the fleet system has,
  // or may have, is such a release. A hold that it doesn't show goes in any round with reports.
  claim every index, machine in mine.machines {
    (was, held) = ((old self).standing(machine.name), @standing(machine.name))
    report = poll.reports.get(machine.name)
    if sent_to(result, machine.name) is some(mode) {
      hold = report?.asked else louder(was.asked, was.strictest_possible())
      mode.rank >= held.asked.rank and (mode.rank <= hold.rank or @has_room_for(mine, index, now))
    } else {
      poll.reports.is_empty() or held.asked is :full or report?.asked == held.asked
    }
  }

  // **With no reports (rule 9),** a new hold goes only for a household that hears the machine, and
  // is heading over by its own meter.
  claim every index, machine in mine.machines {
    if poll.reports.is_empty()
        and sent_to(result, machine.name) is some(mode)
        and mode.rank < (old self).standing(machine.name).sure_hold().rank {
      @is_heard_by_one_over_at_meter(mine, index, now)
    }
  }

  // **No credit without compliance (rule 6).** This also carries the rules from one step to the
  // next.
  claim every machine in mine.machines {
    (was, held) = ((old self).standing(machine.name), @standing(machine.name))
    report = poll.reports.get(machine.name)
    is_up_to_date(was, held, report, mine.grace, now)
      and remembers(was, held, report, sent_to(result, machine.name))
  }

  // **Fair blame (rules 6 and 8).** The record blames a machine when it's at fault, and only then.
  claim adds_fair_events(old self, self, mine)
  claim every machine in mine.machines {
    reports_fault(old self, self, machine.name, poll.reports.get(machine.name), mine.grace, now)
  }

  @open_period(now)
  @watched_until = now
  @observe_wind(poll.wind, now)
  taken_back = @check_machines(mine, poll.reports, now)
  @listen_to_meters(mine, poll.readings, now)
  @stand_machines_down(mine, taken_back, now)

  releases = @choose_releases(mine, now)
  needed: List<Mode>? = if poll.reports.is_empty() { @needed_unseen(mine, now) } else { none }
  spec counted = @counted_modes(mine)
  spec loudest = @loudest_after(mine, releases, now)
  requests = @make_requests(mine, poll.reports, releases, needed)

  prove counted == @counted_modes(mine)
  prove loudest == mine.machines.map(each => @standing(each.name).loudest(now))
  requests
}

// Call this when the fleet system answers that it has taken a request.
pub fn Keeper.acknowledge(edit self, request: Request, at: Moment) {
  claim has_acknowledged(
    (old self).standing(request.machine),
    @standing(request.machine),
    request.mode,
    at,
  )
  claim every other: Text {
    other == request.machine or @standing(other) == (old self).standing(other)
  }

  @standings.get_or_insert(request.machine, Standing()).acknowledge(request.mode, at)
}

// Closes the earliest period that ended by this time, and hands it over with its events.
pub fn Keeper.finish_period(edit self, mine: Site, ended_by: Moment) -> Finished? {
  // The period and each event are handed over or kept, and never both.
  claim if result is some(finished) {
    (any i, period in (old @ledger).periods {
      identical(period, finished.period)
        and identical(@ledger.periods[..], (old @ledger).periods.without(i))
    })
      and finished.events == (old @events).filter(event => event.at < finished.period.end())
      and @events == (old @events).filter(event => event.at >= finished.period.end())
  } else {
    identical(self, old self) and every period in @ledger.periods { period.end() > ended_by }
  }

  period = try @ledger.close_earliest(ended_by)
  end = period.end()
  own_events = @events.filter(event => event.at < end)
  @events.retain(event => event.at >= end)
  Finished {
    period,
    events: own_events,
    held: @held(mine),
    held_at: @watched_until,
    previous_end: replace(edit @finished_until, end),
  }
}

// Describes each machine that has been asked to slow or stop.
pub fn Keeper.held(self, mine: Site) -> List<Text> {
  mine.machines.filter_map(machine => {
    asked = @standing(machine.name).asked
    if asked is :full { none } else { "{machine.name} (asked to {asked.verb})" }
  })
}

pub fn Keeper.note(edit self, take what: Happening, now: Moment) {
  @open_period(now)  // The event goes into that period's entry.
  @log(what, now)
}

// This is for a step, which has opened its period already.
fn Keeper.log(edit self, take what: Happening, now: Moment) {
  @events.push(Event { at: now, what })
}

// ## Taking in a poll

fn Keeper.observe_wind(edit self, latest: Observation?, now: Moment) {
  claim adds_no_blame(old @events, @events)

  @winds.update(latest, now)
  is_lost = not @winds.is_known()
  if is_lost != @is_wind_lost {
    @log(if is_lost { :wind_lost } else { :wind_back }, now)
  }

  @is_wind_lost = is_lost
}

// Returns the requests that are to be decided afresh in this round, by machine.
fn Keeper.check_machines(
  edit self,
  mine: Site,
  reports: Map<Text, Report>,
  now: Moment,
) -> Map<Text, Mode> {
  claim every machine in mine.machines {
    has_taken_in(
      (old self).standing(machine.name),
      @standing(machine.name),
      reports.get(machine.name),
      mine.grace,
      now,
    )
  }

  claim adds_fair_events(old self, self, mine)
  claim every machine in mine.machines {
    reports_fault(old self, self, machine.name, reports.get(machine.name), mine.grace, now)
  }

  var taken_back = Map<Text, Mode>()
  for index, machine in mine.machines {
    invariant (old @events).is_prefix_of(@events)
    invariant every event in @events[(old @events).size..] {
      if event.what is :checked(name, asked, _, :ignored) {
        @standing(name).is_at_fault(asked, mine.grace)
          and any at in 0..index { mine.machines[at].name == name }
      }
    }

    invariant every at, each in mine.machines {
      at >= index
        or reports_fault(old self, self, each.name, reports.get(each.name), mine.grace, now)
    }

    invariant every at, each in mine.machines {
      if at < index {
        has_taken_in(
          (old self).standing(each.name),
          @standing(each.name),
          reports.get(each.name),
          mine.grace,
          now,
        )
      } else {
        @standing(each.name) == (old self).standing(each.name)
      }
    }

    undone = @check_machine(machine.name, reports.get(machine.name), mine.grace, now) else continue
    taken_back[machine.name] = undone
  }

  taken_back
}

// Returns the machine's request if that was taken back.
fn Keeper.check_machine(
  edit self,
  name: Text,
  report: Report?,
  grace: Duration,
  now: Moment,
) -> Mode? {
  claim has_taken_in((old self).standing(name), @standing(name), report, grace, now)
  claim every other: Text {
    other == name or @standing(other) == (old self).standing(other)
  }

  claim reports_fault(old self, self, name, report, grace, now)
  claim (old @events).is_prefix_of(@events)
  claim every event in @events[(old @events).size..] {
    if event.what is :checked(blamed, asked, _, :ignored) {
      blamed == name and @standing(name).is_at_fault(asked, grace)
    }
  }

  var machine = @standing(name)
  undone = if report is some(latest) { machine.take_back(latest, now) } else { none }
  was_asked = machine.asked
  change = machine.check(report, grace, now)
  if was_asked.is_quieter_than(machine.asked) { @log(:released(name, machine.asked), now) }

  if machine.asked.is_quieter_than(was_asked) {
    @log(:checked(name, machine.asked, machine.running(), :waiting), now)
  }

  // Full speed is no request, so there's nothing to comply with. One that's taken late is waited
  // for again, which isn't news.
  if change is some(compliance) and compliance is not :waiting and machine.asked is not :full {
    @log(:checked(name, machine.asked, machine.running(), compliance), now)
  }

  @standings[name] = machine
  undone
}

fn Keeper.listen_to_meters(edit self, mine: Site, readings: Map<Text, List<Reading>>, now: Moment) {
  claim adds_no_blame(old @events, @events)
  claim keeps_periods(old self, self)
  claim every household in mine.households {
    has_listened(old self, self, household, readings.get(household.name) else [], now)
  }

  for index, household in mine.households {
    invariant keeps_periods(old self, self) and @ledger.periods.size == (old @ledger).periods.size
    invariant every at, each in mine.households {
      if at < index {
        has_listened(old self, self, each, readings.get(each.name) else [], now)
      } else {
        is_untouched(old self, self, each.name)
      }
    }

    @listen(mine, index, readings.get(household.name) else [], now)
  }
}

fn Keeper.listen(edit self, mine: Site, index: Size, readings: [Reading], now: Moment) {
  claim adds_no_blame(old @events, @events)
  claim keeps_periods(old self, self) and @ledger.periods.size == (old @ledger).periods.size
  claim has_listened(old self, self, mine.households[index], readings, now)
  claim every other: Text {
    other == mine.households[index].name or is_untouched(old self, self, other)
  }

  // **Never silence (rule 2).** A second that's missing has at least the table's figure, for the
  // machines as they were last seen.
  claim every at, period in @ledger.periods {
    earlier = seconds_of((old @ledger).periods[at], mine.households[index].name)
    every offset, second in seconds_of(period, mine.households[index].name) {
      offset < earlier.size
        or second.forecast.machines
          >= table_rate(mine, index, @winds.to_plan_for(), (old self).running_modes(mine))
    }
  }

  household = mine.households[index]
  name = household.name
  machines = @machine_noise(mine, index)
  previous = @forecasts.get(name) else Forecast { machines, background: household.background }

  // A machine may have changed at any time since the last poll, so the louder figure counts.
  @ledger.advance(name, now, Forecast { ..previous, machines: max(machines, previous.machines) })
  for count, reading in readings {
    invariant @ledger.periods.size == (old @ledger).periods.size
    invariant every at, period in @ledger.periods {
      was = (old @ledger).periods[at]
      others_are_alike(was, period, name)
        and has_counted(seconds_of(was, name), period, name, readings[..count], now)
    }

    invariant every at, period in @ledger.periods {
      every offset, second in seconds_of(period, name) {
        offset < seconds_of((old @ledger).periods[at], name).size
          or second.forecast.machines >= machines
      }
    }

    @ledger.hear(name, reading)
  }

  unexplained =
    @recent_average(name, now, second => (second.heard else 0) - second.forecast.machines)
  background = max(unexplained else previous.background, household.background)
  @forecasts[name] = Forecast { machines, background }
  @check_meter(name, now)
}

fn Keeper.is_measured(self, household: Str, now: Moment) -> Bool {
  claim result == @has_working_meter(household, now)

  not @ledger.measured_in(household, Span { from: now - meter_life, to: now }).is_empty()
}

fn Keeper.check_meter(edit self, household: Str, now: Moment) {
  // A keeper that starts as a period begins has had no seconds to ask for yet.
  has_had_time = @ledger.periods.any(period => period.has(now - meter_life))
  if @is_measured(household, now) {
    if @lost_meters.swap_remove(household) { @log(:meter_back(household), now) }
  } else if has_had_time and @lost_meters.add(household) {
    @log(:meter_lost(household), now)
  }
}

// The table's figure for a household, with the machines as they were last seen.
fn Keeper.machine_noise(self, mine: Site, index: Size) -> Int {
  claim result == table_rate(mine, index, @winds.to_plan_for(), @running_modes(mine))

  levels = mine.contributions.at(index, @winds.possible())
  spec modes = @running_modes(mine)
  var noise = 0
  for at, machine in mine.machines {
    invariant noise == table_rate(mine, index, @winds.to_plan_for(), modes[..at])

    noise += levels[at].at(@standing(machine.name).running())
    proof table_rate_adds_up(mine, index, @winds.to_plan_for(), modes, at)
  }

  noise
}

// Averages `energy` over the measured seconds of the last minute, if there are any.
fn Keeper.recent_average(
  self,
  household: Str,
  now: Moment,
  energy: fn(tally.Second) -> Int,
) -> Int? {
  seconds = @ledger.measured_in(household, Span { from: now - background_window, to: now })
  if seconds.is_empty() {
    none
  } else {
    seconds.sum(second => energy(second)).ceil_div(seconds.size)
  }
}

// ## Deciding

fn Keeper.forecast(self, household: Household) -> Forecast {
  @forecasts.get(household.name) else panic("every household has been listened to")
}

// Call this only after a step at `now`.
pub fn Keeper.outlook(self, mine: Site, index: Size, now: Moment) -> Outlook {
  claim @is_outlook(result, mine, index, now)
  claim result.background == @background(mine.households[index].name)
  claim result.ceiling == mine.households[index].target

  household = mine.households[index]
  so_far = @ledger.current(now).tally(household.name)
  Outlook {
    spent: so_far.usage().total(),
    seconds_left: so_far.seconds_left(),
    background: @forecast(household).background,
    levels: mine.contributions.at(index, @winds.possible()),
    ceiling: household.target,
  }
}

fn Keeper.stand_machines_down(edit self, mine: Site, taken_back: Map<Text, Mode>, now: Moment) {
  claim adds_no_blame(old @events, @events)
  claim every machine in mine.machines {
    may_have_stood_down((old self).standing(machine.name), @standing(machine.name), now)
  }

  claim every index in 0..mine.households.size { @is_protected(mine, index, now) }
  claim every index, machine in mine.machines {
    earlier = (old self).standing(machine.name).asked
    @standing(machine.name).asked == earlier or @is_needed(mine, index, earlier, now)
  }

  outlooks = List.filled_by(mine.households.size, index => @outlook(mine, index, now))
  machines = mine.machines.map(machine => {
    held = @standing(machine.name)
    stand_down.Machine {
      asked: held.asked,
      counted: held.counted(),
      production: machine.production,
    }
  })

  before = machines.map(machine => machine.counted)
  is_over = outlooks.map(each => each.is_over(each.rate(before)))

  modes = stand_down.choose_modes(outlooks, machines)
  prove every index, outlook in outlooks {
    rate_of(outlook, modes) == @rate(mine, index, modes)
  } by {
    @rate_is_the_tables(outlook, mine, index, modes, now)
  }

  for index, to in modes {
    invariant adds_no_blame(old @events, @events)
    invariant every at, each in mine.machines {
      if at < index and modes[at] != before[at] {
        has_stood_down((old self).standing(each.name), @standing(each.name), modes[at], now)
      } else {
        @standing(each.name) == (old self).standing(each.name)
      }
    }

    name = mine.machines[index].name
    is_request = to != before[index]
    if taken_back.get(name) is some(undone) and not (is_request and to == undone) {
      @log(:withdrawn(name, undone), now)
    }

    if not is_request { continue }
    var helped = List<Text>()
    for at, household in mine.households {
      if is_over[at] and outlooks[at].change(index, before[index], to) < 0 {
        helped.push(household.name)
      }
    }

    @standings.get_or_insert(name, Standing()).stand_down(to, now)
    @log(:stood_down(name, to, helped), now)
  }

  prove modes == @counted_modes(mine)
  prove every index, machine in machines {
    every milder: Mode {
      if stand_down.is_milder(machine, modes[index], milder) {
        @is_too_mild(mine, index, modes[index], milder, now)
      }
    }
  } by {
    prove every household, outlook in outlooks {
      if stand_down.would_be_over(outlook, modes, index, milder) {
        @would_be_over(mine, household, index, modes[index], milder, now)
          and @is_too_mild(mine, index, modes[index], milder, now)
      }
    }
  }
}

// With no reports, the plan has every machine at full speed, and a fleet system that came back in
// mid-round would take all of it. But it may also be taking requests without reporting. So this
// finds what the meters call for, beyond the holds that it's known to have.
fn Keeper.needed_unseen(self, mine: Site, now: Moment) -> List<Mode> {
  claim @is_what_meters_need(mine, result, now)
  claim every index, machine in mine.machines {
    result[index] == @standing(machine.name).sure_hold()
      or @is_heard_by_one_over_at_meter(mine, index, now)
  }

  since = now - 1s * present_readings
  obeying =
    mine.machines.map(machine => @standing(machine.name).loudest_if_obeying(mine.grace, since))
  var outlooks = List<Outlook>()
  spec var sources: [Int] = []  // the household that each outlook is for
  for index, household in mine.households {
    invariant sources.size == outlooks.size
    invariant every at, source in sources {
      0 <= source < index and @is_unseen_outlook(outlooks[at], mine, source, now)
    }

    invariant every earlier in 0..index {
      sources.has(earlier) or not @is_over_at_meter(mine, earlier, now)
    }

    outlook = @outlook(mine, index, now)
    level = @present_level(household, now)
    if not outlook.is_over(level) { continue }
    proof @rate_is_the_tables(outlook, mine, index, obeying, now)
    unexplained = max(level - outlook.rate(obeying), 0)
    outlooks.push(Outlook { ..outlook, background: outlook.background + unexplained })
    spec sources += [index]
  }

  machines = mine.machines.map(machine => {
    hold = @standing(machine.name).sure_hold()
    stand_down.Machine { asked: hold, counted: hold, production: machine.production }
  })

  modes = stand_down.choose_modes(outlooks, machines)
  prove every at, outlook in outlooks {
    rate_of(outlook, modes) == @unseen_rate(mine, sources[at], modes, now)
  } by {
    @rate_is_the_tables(outlook, mine, sources[at], modes, now)
  }

  prove every source in sources {
    if @exceeds_target(mine, source, @unseen_rate(mine, source, modes, now), now) {
      every index, mode in modes { @level(mine, source, index, mode) == 0 }
    }
  }

  prove every index, machine in machines {
    every milder: Mode {
      if stand_down.is_milder(machine, modes[index], milder) {
        @is_too_mild_unseen(mine, modes, index, milder, now)
      }
    }
  } by {
    prove every at, outlook in outlooks {
      if stand_down.would_be_over(outlook, modes, index, milder) {
        @would_be_over_unseen(mine, sources[at], modes, index, milder, now)
          and @is_too_mild_unseen(mine, modes, index, milder, now)
      }
    }
  }

  modes
}

// A lost meter is taken to hear its forecast.
fn Keeper.present_level(self, household: Household, now: Moment) -> Int {
  claim result == @meter_level(household.name, now)

  measured = @ledger.measured_in(household.name, Span { from: now - meter_life, to: now })
  latest = measured.last_items(present_readings)
  if latest.is_empty() {
    Forecast { machines, background } = @forecast(household)
    return machines + background
  }

  latest.sum(second => second.heard else 0).ceil_div(latest.size)
}

fn Keeper.choose_releases(self, mine: Site, now: Moment) -> List<Mode> {
  claim result.size == mine.machines.size
  claim every index, machine in mine.machines {
    held = @standing(machine.name)
    result[index] == held.asked
      or (result[index].rank > held.asked.rank
        and result[index].rank >= held.loudest(now).rank
        and held.has_rested(now)
        and @would_have_room(mine, index, @loudest_after(mine, result, now), now))
  }

  households = List.filled_by(mine.households.size, index => release.Household {
    outlook: @cautious_outlook(mine, index, now),
    is_measured: @is_measured(mine.households[index].name, now),
  })

  machines = mine.machines.map(machine => {
    held = @standing(machine.name)
    release.Machine {
      asked: held.asked,
      counted: held.loudest(now),
      has_rested: held.has_rested(now),
      production: machine.production,
    }
  })

  planned = release.choose_requests(households, machines)
  spec modes = @loudest_after(mine, planned, now)
  prove modes == release.running(machines, planned)
  prove every index, each in households {
    rate_of(each.outlook, modes) >= @rate(mine, index, modes)
  } by {
    @rate_is_the_tables(each.outlook, mine, index, modes, now)
  }

  planned
}

// The outlook that a release has to fit. It's never quieter than the meter's last minute, so the
// table can't make room that the meter hasn't shown.
fn Keeper.cautious_outlook(self, mine: Site, index: Size, now: Moment) -> Outlook {
  claim result.ceiling <= mine.households[index].limit
  claim @is_outlook(result, mine, index, now)
  claim result.background >= @background(mine.households[index].name)
  claim result.ceiling == mine.households[index].release_mark

  household = mine.households[index]
  Forecast { machines, background } = @forecast(household)
  heard = @recent_average(household.name, now, second => second.heard else 0)
  Outlook {
    ..@outlook(mine, index, now),
    background: if heard is some(level) { max(background, level - machines) } else { background },
    ceiling: household.release_mark,
  }
}

fn Keeper.make_requests(
  edit self,
  mine: Site,
  reports: Map<Text, Report>,
  planned: [Mode],
  needed: List<Mode>?,
) -> List<Request> {
  claim has_one_each_at_most(result, mine)
  claim every index in 0..mine.machines.size {
    has_made_request(old self, self, mine, reports, planned, needed, result, index)
  }

  var requests = List<Request>()
  for index, machine in mine.machines {
    invariant has_one_each_at_most(requests, mine)
    invariant every at, each in mine.machines {
      if at < index {
        has_made_request(old self, self, mine, reports, planned, needed, requests, at)
      } else {
        @standing(each.name) == (old self).standing(each.name)
          and sent_to(requests, each.name) is none
      }
    }

    edit held = @standings.get_or_insert(machine.name, Standing())
    called_for = needed.map(modes => modes[index])
    mode = held.request(planned[index], reports.get(machine.name), called_for) else continue
    requests.push(Request { machine: machine.name, mode })
  }

  requests
}
