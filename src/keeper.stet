// Everything that the keeper knows, and what it makes of each poll. Nothing here uses a port.
import json { Json }
import ./account { Account, is_borne_out }
import ./energy { Loudness }
import ./events { Event, Happening }
import ./ledger { Ledger, Reading, Span, has_counted, others_are_alike, period_length, seconds_of }
import ./mode { Mode, louder, quieter }
import ./outlook { Outlook, exceeds_no_ceiling, level_in, rate_of, suits_all_who_hear_it }
import ./record { Finished }
import ./release
import ./rounds { round_length, round_seconds }
import ./site { Household, Site }
import ./stand_down
import ./standing {
  Finding, Report, Sending, Standing, has_dated, has_requested, has_stood_down, has_taken_in,
  is_up_to_date, remembers,
}
import ./tally { Counted, Forecast, all_noise, spent_in }
import ./watched { Watched }
import ./wind { Observation, RecentWinds }

part runs, requests, listening, background, deciding, room, outage, left_out, telling, promises

// What the devices said. One that didn't answer is simply missing.
pub data Poll {
  readings: Map<Text, List<Reading>> = Map(),  // by household
  wind: Observation? = none,
  reports: Map<Text, Report> = Map(),  // by machine
}

pub data Request { machine: Text, mode: Mode }

// Households and machines go by name, so that the site file may change between runs.
pub type Keeper {
  pub readonly ledger: Ledger = Ledger(),
  pub readonly events: List<Event> = [],
  pub readonly watched_until: Moment = Moment.epoch(),  // the time of the last step
  pub readonly accounts: Map<Text, Account> = Map(),
  households: List<Watched> = [],  // this run's, with the night's limits
  winds: RecentWinds = RecentWinds(),
  standings: Map<Text, Standing> = Map(),
  held_for: Map<Text, List<Text>> = Map(),  // the households that each machine's hold would help
  forecasts: Map<Text, Forecast> = Map(),
  inherited_from: Map<Text, Moment> = Map(),  // an earlier run's background stands in from then on
  lost_meters: Set<Text> = Set(),
  gone_machines: Set<Text> = Set(),  // those that this run found to be missing from the site file
  is_wind_lost: Bool = false,
  is_fleet_lost: Bool = false,
  finished_until: Moment? = none,
}

pub Keeper is Json

pub fn Keeper.new() -> Keeper { Keeper {} }

// The period keeps its limits, so its entry gives them whenever it's written.
pub fn Keeper.open_period(edit self, mine: Site, now: Moment) {
  @ledger.open(now, mine.households.map(each => Watched(each, mine.limits(each, now).limit)))
}

pub fn Keeper.standing(self, machine: Str) -> Standing { @standings.get(machine) else Standing() }

// Takes in a poll, and returns the requests to send to the fleet system. Only the time to comply
// goes by the exact `instant`, and all else by its whole second.
pub fn Keeper.step(edit self, mine: Site, poll: Poll, instant: Moment) -> List<Request> {
  spec now = instant.round_down(1s)
  claim has_one_each_at_most(result, mine)

  // **Each reading counts once (rule 3),** in its own second, and no period is lost or moved.
  claim keeps_periods(old self, self)
  claim every household in mine.households {
    has_listened(old self, self, household, poll.readings.get(household.name) else [], now)
  }

  // **One limit (rule 10).** This quarter hour keeps the limits that the round goes by, for
  // its entry, and no other's change.
  claim has_kept_limits(old self, self, mine, now)

  // The plan allows for the wind that was just observed.
  claim if poll.wind is some(latest) and now - 2m <= latest.at <= now {
    @winds.to_plan_for().has(latest.wind)
  }

  // **Protection (rule 4).** A household is left heading over its target only if no machine can
  // help.
  claim every index in 0..mine.households.size { @is_protected(mine, index, now) }

  // **Nothing needless or stale (rule 4).** After a gap, the plan starts from what the fleet
  // system has, and any request beyond where it starts is one that this round's figures call for.
  claim every index, machine in mine.machines {
    carried = (old self).standing(machine.name).carried_over(poll.reports.get(machine.name), now)
    @standing(machine.name).asked == carried or @is_needed(mine, index, carried, now)
  }

  // **Safe release (rule 5).** Everyone who hears a released machine has room, with every machine
  // at the loudest that this round's requests, or an earlier one's, may have left it.
  claim every index, machine in mine.machines {
    if sent_to(result, machine.name) is some(mode)
        and is_release((old self).standing(machine.name), @standing(machine.name), poll, mode) {
      mode == @standing(machine.name).loudest(now) and @has_room_for(mine, index, now)
    }
  }

  // **No hold is lifted or delayed (rule 8).** Whatever eases the hold that the fleet system has,
  // or may have, is such a release. A hold that it doesn't show goes in any round with reports,
  // unless they leave the machine out, and nobody needs it held.
  claim every index, machine in mine.machines {
    (was, held) = ((old self).standing(machine.name), @standing(machine.name))
    report = poll.reports.get(machine.name)
    if sent_to(result, machine.name) is some(mode) {
      hold = report?.asked else louder(was.asked, was.strictest_possible())
      mode.rank >= held.asked.rank and (mode.rank <= hold.rank or @has_room_for(mine, index, now))
    } else {
      poll.reports.is_empty()
        or held.asked is :full
        or report?.asked == held.asked
        or @would_be_held_for_nothing(mine, index, poll.reports, now)
    }
  }

  // **Not held again for nothing (rule 4),** though the reports leave the machine out.
  claim every index, machine in mine.machines {
    if not poll.reports.is_empty()
        and sent_to(result, machine.name) == @standing(machine.name).asked {
      not @would_be_held_for_nothing(mine, index, poll.reports, now)
    }
  }

  // **With no reports (rule 4),** a new hold goes only for a household that hears the machine, and
  // is heading over by its own meter.
  claim every index, machine in mine.machines {
    if poll.reports.is_empty()
        and sent_to(result, machine.name) is some(mode)
        and mode.rank < (old self).standing(machine.name).known_hold().rank {
      @is_heard_by_one_over_at_meter(mine, index, now)
    }
  }

  // **No credit without compliance (rule 6).** This also carries the rules from one step to the
  // next.
  claim every machine in mine.machines {
    (was, held) = ((old self).standing(machine.name), @standing(machine.name))
    report = poll.reports.get(machine.name)
    is_up_to_date(was, held, report, mine.grace, instant)
      and remembers(was, held, report, sent_to(result, machine.name))
  }

  // **No hold that's only planned (rule 9).** The record's holds come from reports and earlier
  // calls.
  claim every machine in mine.machines {
    adds_no_hold(old self, self, machine.name, poll.reports.get(machine.name))
  }

  // **Fair blame (rule 6).** The record blames a machine when it's at fault, and only then.
  // And a step never says that one was asked (rule 9), since nothing has been sent yet.
  claim adds_fair_events(old self, self, mine)
  claim every machine in mine.machines {
    reports_fault(old self, self, machine.name, poll.reports.get(machine.name), mine.grace, instant)
  }

  second = instant.round_down(1s)
  @open_period(mine, second)
  @watched_until = second
  @observe_wind(poll.wind, second)
  @observe_fleet(poll.reports, second)
  unarrived = @check_machines(mine, poll.reports, instant)
  @listen_to_meters(mine, poll.readings, second)
  @stand_machines_down(mine, second)
  spec counted = @counted_modes(mine)
  @withdraw_dropped(unarrived, second)
  if poll.reports.is_empty() { @name_households_in_outage(mine, second) }

  releases = @choose_releases(mine, second)
  sending = if poll.reports.is_empty() {
    @needed_in_outage(mine, second).map(mode => Sending.in_outage(mode))
  } else {
    @withhold_needless(mine, poll.reports, releases, second)
  }

  spec loudest = @loudest_after(mine, releases, second)
  spec decided = self
  requests = @make_requests(mine, poll.reports, releases, sending)

  prove counted == @counted_modes(mine)
  proof needs_outlast_requests(decided, self, mine, poll.reports, second)
  prove loudest == mine.machines.map(each => @standing(each.name).loudest(second))
  requests
}

// Call this before a step, if the clock has been set forward since the last one.
pub fn Keeper.allow_for_skip(edit self, skipped: Duration, instant: Moment) {
  for _, edit held in @standings { held.allow_for_skip(skipped, instant) }
}

// Closes the earliest period that ended by this time, and hands it over with its events.
pub fn Keeper.finish_period(edit self, mine: Site, ended_by: Moment) -> Finished? {
  // The period and each event are handed over or kept, and never both.
  claim if result is some(finished) {
    (any i, period in (old @ledger).periods {
      identical(period, finished.period)
        and identical(@ledger.periods[..], (old @ledger).periods.without(i))
    })
      and finished.events == (old @events).filter(event => event.at < finished.period.end())
      and @events == (old @events).filter(event => event.at >= finished.period.end())
  } else {
    identical(self, old self) and every period in @ledger.periods { period.end() > ended_by }
  }

  period = try @ledger.close_earliest(ended_by)
  end = period.end()
  own_events = @events.filter(event => event.at < end)
  @events.retain(event => event.at >= end)
  Finished {
    period,
    events: own_events,
    held: @held(mine),
    held_at: @watched_until,
    previous_end: replace(edit @finished_until, end),
  }
}

fn Keeper.note(edit self, mine: Site, take what: Happening, now: Moment) {
  @open_period(mine, now)  // The event goes into that period's entry.
  @log(what, now)
}

// This is for a step, which has opened its period already.
fn Keeper.log(edit self, take what: Happening, now: Moment) {
  @events.push(Event { at: now, what })
}
