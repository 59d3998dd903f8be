// The second half of a step, which stands machines down, releases them and makes the requests.
part of keeper

// A meter's present level is the average of this many of its latest readings, which is one round's.
const present_readings = 5

fn Keeper.forecast(self, household: Household) -> Forecast {
  @forecasts.get(household.name) else panic("every household has been listened to")
}

// Call this only after a step at `now`.
pub fn Keeper.outlook(self, mine: Site, index: Size, now: Moment) -> Outlook {
  claim @is_outlook(result, mine, index, now)
  claim result.background == @background(mine.households[index].name)
  claim result.ceiling == mine.limits(mine.households[index], now).target

  household = mine.households[index]
  so_far = @ledger.current(now).tally(household.name)
  Outlook {
    spent: so_far.usage(household.counting).total(),
    seconds_left: so_far.seconds_left(),
    background: @forecast(household).background,
    levels: mine.contributions.at(index, @winds.possible()),
    ceiling: mine.limits(household, now).target,
  }
}

fn Keeper.stand_machines_down(edit self, mine: Site, now: Moment) {
  claim @events == old @events
  claim every machine in mine.machines {
    may_have_stood_down((old self).standing(machine.name), @standing(machine.name), now)
  }

  claim before stand_down.choose_modes(_, given) {
    given.map(machine => machine.production) == mine.machines.map(machine => machine.production)
  }

  claim every index in 0..mine.households.size { @is_protected(mine, index, now) }
  claim every index, machine in mine.machines {
    earlier = (old self).standing(machine.name).asked
    @standing(machine.name).asked == earlier or @is_needed(mine, index, earlier, now)
  }

  outlooks = List.filled_by(mine.households.size, index => @outlook(mine, index, now))
  machines = mine.machines.map(machine => {
    held = @standing(machine.name)
    stand_down.Machine {
      asked: held.asked,
      counted: held.counted(),
      production: machine.production,
    }
  })

  before = machines.map(machine => machine.counted)
  is_over = outlooks.map(each => each.is_over(each.rate(before)))

  modes = stand_down.choose_modes(outlooks, machines)
  prove every index, outlook in outlooks {
    rate_of(outlook, modes) == @rate(mine, index, modes)
  } by {
    @rate_is_the_tables(outlook, mine, index, modes, now)
  }

  for index, to in modes {
    invariant every at, each in mine.machines {
      if at < index and modes[at] != before[at] {
        has_stood_down((old self).standing(each.name), @standing(each.name), modes[at], now)
      } else {
        @standing(each.name) == (old self).standing(each.name)
      }
    }

    name = mine.machines[index].name
    if to == before[index] { continue }
    var helped = List<Text>()
    for at, household in mine.households {
      if is_over[at] and outlooks[at].change(index, before[index], to) < 0 {
        helped.push(household.name)
      }
    }

    @standings.get_or_insert(name, Standing()).stand_down(to, now)

    // The invariant is only just proved without this.
    prove has_stood_down((old self).standing(name), @standing(name), to, now)
    @held_for[name] = helped
  }

  prove modes == @counted_modes(mine)
  prove every index, machine in machines {
    every milder: Mode {
      if stand_down.is_milder(machine, modes[index], milder) {
        @is_too_mild(mine, index, modes[index], milder, now)
      }
    }
  } by {
    prove every household, outlook in outlooks {
      if stand_down.would_be_over(outlook, modes, index, milder) {
        @would_be_over(mine, household, index, modes[index], milder, now)
          and @is_too_mild(mine, index, modes[index], milder, now)
      }
    }
  }
}

// With no reports, the plan has every machine at full speed, and a fleet system that came back in
// mid-round would take all of it. But it may also be taking requests without reporting. So this
// finds what the meters call for, beyond the holds that it's known to have.
fn Keeper.needed_unseen(self, mine: Site, now: Moment) -> List<Mode> {
  claim @is_what_meters_need(mine, result, now)
  claim every index, machine in mine.machines {
    result[index] == @standing(machine.name).sure_hold()
      or @is_heard_by_one_over_at_meter(mine, index, now)
  }

  since = now - 1s * present_readings
  obeying = mine.machines.map(machine => @standing(machine.name).hold_in_force(mine.grace, since))
  var outlooks = List<Outlook>()
  spec var sources: [Int] = []  // the household that each outlook is for
  for index, household in mine.households {
    invariant sources.size == outlooks.size
    invariant every at, source in sources {
      0 <= source < index and @is_unseen_outlook(outlooks[at], mine, source, now)
    }

    invariant every earlier in 0..index {
      sources.has(earlier) or not @is_over_at_meter(mine, earlier, now)
    }

    outlook = @outlook(mine, index, now)
    level = @present_level(household, now)
    if not outlook.is_over(level) { continue }
    proof @rate_is_the_tables(outlook, mine, index, obeying, now)
    unexplained = max(level - outlook.rate(obeying), 0)
    outlooks.push(Outlook { ..outlook, background: outlook.background + unexplained })
    spec sources += [index]
  }

  machines = mine.machines.map(machine => {
    hold = @standing(machine.name).sure_hold()
    stand_down.Machine { asked: hold, counted: hold, production: machine.production }
  })

  modes = stand_down.choose_modes(outlooks, machines)
  prove every at, outlook in outlooks {
    rate_of(outlook, modes) == @unseen_rate(mine, sources[at], modes, now)
  } by {
    @rate_is_the_tables(outlook, mine, sources[at], modes, now)
  }

  prove every source in sources {
    if @exceeds_target(mine, source, @unseen_rate(mine, source, modes, now), now) {
      every index, mode in modes { @level(mine, source, index, mode) == 0 }
    }
  }

  prove every index, machine in machines {
    every milder: Mode {
      if stand_down.is_milder(machine, modes[index], milder) {
        @is_too_mild_unseen(mine, modes, index, milder, now)
      }
    }
  } by {
    prove every at, outlook in outlooks {
      if stand_down.would_be_over(outlook, modes, index, milder) {
        @would_be_over_unseen(mine, sources[at], modes, index, milder, now)
          and @is_too_mild_unseen(mine, modes, index, milder, now)
      }
    }
  }

  modes
}

// A machine that the reports leave out may have a hold in the plan that the fleet system doesn't:
// one that was planned in an outage, or whose release went unanswered. This gives `:full` for each
// such machine that nobody needs held, and none for the rest.
fn Keeper.needed_if_left_out(
  self,
  mine: Site,
  reports: Map<Text, Report>,
  planned: [Mode],
  now: Moment,
) -> List<Mode?> {
  require planned.size == mine.machines.size
  claim result.size == mine.machines.size
  claim every index, mode in planned {
    result[index] == @need_if_left_out(mine, index, reports, mode, now)
  }

  outlooks = List.filled_by(mine.households.size, index => @outlook(mine, index, now))
  prove every at in 0..mine.households.size {
    @is_outlook(outlooks[at], mine, at, now)
      and outlooks[at].ceiling == mine.limits(mine.households[at], now).target
  }

  counted = mine.machines.map(machine => @standing(machine.name).counted())
  rates = outlooks.map(outlook => outlook.rate(counted))
  prove every at, outlook in outlooks { rates[at] == @rate(mine, at, counted) } by {
    @rate_is_the_tables(outlook, mine, at, counted, now)
  }

  var needed = List<Mode?>()
  for index, machine in mine.machines {
    invariant needed.size == index
    invariant every at in 0..index {
      needed[at] == @need_if_left_out(mine, at, reports, planned[at], now)
    }

    held = @standing(machine.name)
    if reports.has(machine.name)
        or planned[index] != held.asked
        or not held.asked.is_quieter_than(held.sure_hold()) {
      needed.push(none)
      continue
    }

    unheld = louder(held.sure_hold(), held.running())
    is_needless = troubles_nobody(outlooks, rates, index, counted[index], unheld)
    proof @outlooks_show_who_is_over(outlooks, rates, mine, counted, index, unheld, now)
    needed.push(if is_needless { some(Mode.full) } else { none })
  }

  needed
}

// Whether each household that hears the machine would be within its ceiling after this change.
fn troubles_nobody(outlooks: [Outlook], rates: [Int], machine: Size, from: Mode, to: Mode) -> Bool {
  require rates.size == outlooks.size
  claim result == exceeds_no_ceiling(outlooks, rates, machine, from, to)

  for at, outlook in outlooks {
    rate = rates[at] + outlook.change(machine, from, to)
    if outlook.levels[machine].full > 0 and outlook.is_over(rate) { return false }
  }

  true
}

// A meter that's lost, or has no level that counts, is taken to hear its forecast.
fn Keeper.present_level(self, household: Household, now: Moment) -> Int {
  claim result == @meter_level(household, now)

  (name, counting) = (household.name, household.counting)
  var measured = @ledger.measured_in(name, counting, Span { from: now - meter_life, to: now })

  // Its readings have all been set aside lately, so it isn't lost, and earlier ones have to do.
  if measured.is_empty() and @is_measured(name, now) {
    measured = @ledger.measured_in(name, counting, Span { from: Moment.epoch(), to: now })
  }

  latest = measured.last_items(present_readings)
  if latest.is_empty() {
    Forecast { machines, background, .. } = @forecast(household)
    return machines + background
  }

  latest.sum(second => second.level else 0).ceil_div(latest.size)
}

fn Keeper.make_requests(
  edit self,
  mine: Site,
  reports: Map<Text, Report>,
  planned: [Mode],
  needed: [Mode?],
) -> List<Request> {
  claim has_one_each_at_most(result, mine)
  claim every index in 0..mine.machines.size {
    has_made_request(old self, self, mine, reports, planned, needed, result, index)
  }

  claim every name: Text {
    (before, after) = ((old self).account(name), @account(name))
    after.hold == before.hold and after.confirmed == before.confirmed
  }

  var requests = List<Request>()
  for index, machine in mine.machines {
    invariant has_one_each_at_most(requests, mine)
    invariant every at, each in mine.machines {
      if at < index {
        has_made_request(old self, self, mine, reports, planned, needed, requests, at)
      } else {
        @standing(each.name) == (old self).standing(each.name)
          and sent_to(requests, each.name) is none
      }
    }

    edit held = @standings.get_or_insert(machine.name, Standing())
    mode = held.request(planned[index], reports.get(machine.name), needed[index]) else continue
    @accounts.get_or_insert(machine.name, Account()).prepare(mode)
    requests.push(Request { machine: machine.name, mode })
  }

  requests
}
