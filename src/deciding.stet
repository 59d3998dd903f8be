// Stands machines down for the households that are heading over, and makes the round's requests.
part of keeper

// Call this only after a step at `now`.
pub fn Keeper.outlook(self, mine: Site, index: Size, now: Moment) -> Outlook {
  claim @is_outlook(result, mine, index, now)
  claim result.background == @background(mine.households[index].name)
  claim result.ceiling == mine.limits(mine.households[index], now).target

  household = mine.households[index]
  so_far = @ledger.current(now).tally(household.name)
  Outlook {
    spent: so_far.usage(household.counting).total(),
    seconds_left: so_far.seconds_left(),
    background: @forecast(household).background,
    levels: mine.contributions.at(index, @winds.possible()),
    ceiling: mine.limits(household, now).target,
  }
}

fn Keeper.stand_machines_down(edit self, mine: Site, now: Moment) {
  claim @events == old @events
  claim every machine in mine.machines {
    may_have_stood_down((old self).standing(machine.name), @standing(machine.name), now)
  }

  claim before stand_down.choose_modes(_, given) {
    given.map(machine => machine.production) == mine.machines.map(machine => machine.production)
  }

  claim every index in 0..mine.households.size { @is_protected(mine, index, now) }
  claim every index, machine in mine.machines {
    earlier = (old self).standing(machine.name).asked
    @standing(machine.name).asked == earlier or @is_needed(mine, index, earlier, now)
  }

  outlooks = List.filled_by(mine.households.size, index => @outlook(mine, index, now))
  machines = mine.machines.map(machine => {
    held = @standing(machine.name)
    stand_down.Machine {
      asked: held.asked,
      counted: held.counted(),
      production: machine.production,
    }
  })

  before = machines.map(machine => machine.counted)
  is_over = outlooks.map(each => each.is_over(each.rate(before)))

  modes = stand_down.choose_modes(outlooks, machines)
  prove every index, outlook in outlooks {
    rate_of(outlook, modes) == @rate(mine, index, modes)
  } by {
    @rate_is_the_tables(outlook, mine, index, modes, now)
  }

  for index, to in modes {
    invariant every at, each in mine.machines {
      if at < index and modes[at] != before[at] {
        has_stood_down((old self).standing(each.name), @standing(each.name), modes[at], now)
      } else {
        @standing(each.name) == (old self).standing(each.name)
      }
    }

    name = mine.machines[index].name
    if to == before[index] { continue }
    var helped = List<Text>()
    for at, household in mine.households {
      if is_over[at] and outlooks[at].change(index, before[index], to) < 0 {
        helped.push(household.name)
      }
    }

    @standings.get_or_insert(name, Standing()).stand_down(to, now)

    // The invariant is only just proved without this.
    prove has_stood_down((old self).standing(name), @standing(name), to, now)
    @held_for[name] = helped
  }

  prove modes == @counted_modes(mine)
  prove every index, machine in machines {
    every milder: Mode {
      if stand_down.is_milder(machine, modes[index], milder) {
        @is_too_mild(mine, index, modes[index], milder, now)
      }
    }
  } by {
    prove every household, outlook in outlooks {
      if stand_down.would_be_over(outlook, modes, index, milder) {
        @would_be_over(mine, household, index, modes[index], milder, now)
          and @is_too_mild(mine, index, modes[index], milder, now)
      }
    }
  }
}

fn Keeper.make_requests(
  edit self,
  mine: Site,
  reports: Map<Text, Report>,
  planned: [Mode],
  sending: [Sending],
) -> List<Request> {
  claim has_one_each_at_most(result, mine)
  claim every index in 0..mine.machines.size {
    has_made_request(old self, self, mine, reports, planned, sending, result, index)
  }

  claim every name: Text {
    (before, after) = ((old self).account(name), @account(name))
    after.hold == before.hold and after.confirmed == before.confirmed
  }

  var requests = List<Request>()
  for index, machine in mine.machines {
    invariant has_one_each_at_most(requests, mine)
    invariant every at, each in mine.machines {
      if at < index {
        has_made_request(old self, self, mine, reports, planned, sending, requests, at)
      } else {
        @standing(each.name) == (old self).standing(each.name)
          and sent_to(requests, each.name) is none
      }
    }

    edit held = @standings.get_or_insert(machine.name, Standing())
    mode = held.request(planned[index], reports.get(machine.name), sending[index]) else continue
    @accounts.get_or_insert(machine.name, Account()).prepare(mode)
    requests.push(Request { machine: machine.name, mode })
  }

  requests
}
