// What to send in an outage, which is a round with no report of any machine. If the reports lack
// only some, those are left out, and left_out.stet deals with them. A machine is unreported in
// either case.
part of keeper

// With no reports, the plan has every machine at full speed, and a fleet system that came back in
// mid-round would take all of it. But it may also be taking requests without reporting. So this
// finds what the meters call for, beyond the holds that it's known to have.
fn Keeper.needed_in_outage(self, mine: Site, now: Moment) -> List<Mode> {
  claim @is_what_meters_need(mine, result, now)
  claim every index, machine in mine.machines {
    result[index] == @standing(machine.name).sure_hold()
      or @is_heard_by_one_over_at_meter(mine, index, now)
  }

  since = now - round_length
  obeying = mine.machines.map(machine => @standing(machine.name).hold_in_force(mine.grace, since))
  var outlooks = List<Outlook>()
  spec var sources: [Int] = []  // the household that each outlook is for
  for index, household in mine.households {
    invariant sources.size == outlooks.size
    invariant every at, source in sources {
      0 <= source < index and @is_outage_outlook(outlooks[at], mine, source, now)
    }

    invariant every earlier in 0..index {
      sources.has(earlier) or not @is_over_at_meter(mine, earlier, now)
    }

    outlook = @outlook(mine, index, now)
    level = @present_level(household, now)
    if not outlook.is_over(level) { continue }
    proof @rate_is_the_tables(outlook, mine, index, obeying, now)
    unexplained = max(level - outlook.rate(obeying), 0)
    outlooks.push(Outlook { ..outlook, background: outlook.background + unexplained })
    spec sources += [index]
  }

  machines = mine.machines.map(machine => {
    hold = @standing(machine.name).sure_hold()
    stand_down.Machine { asked: hold, counted: hold, production: machine.production }
  })

  modes = stand_down.choose_modes(outlooks, machines)
  prove every at, outlook in outlooks {
    rate_of(outlook, modes) == @outage_rate(mine, sources[at], modes, now)
  } by {
    @rate_is_the_tables(outlook, mine, sources[at], modes, now)
  }

  prove every source in sources {
    if @exceeds_target(mine, source, @outage_rate(mine, source, modes, now), now) {
      every index, mode in modes { @level(mine, source, index, mode) == 0 }
    }
  }

  prove every index, machine in machines {
    every milder: Mode {
      if stand_down.is_milder(machine, modes[index], milder) {
        @is_too_mild_in_outage(mine, modes, index, milder, now)
      }
    }
  } by {
    prove every at, outlook in outlooks {
      if stand_down.would_be_over(outlook, modes, index, milder) {
        @would_be_over_in_outage(mine, sources[at], modes, index, milder, now)
          and @is_too_mild_in_outage(mine, modes, index, milder, now)
      }
    }
  }

  modes
}

// The average of a round's worth of the meter's latest readings. A meter that's lost, or has no
// level that counts, is taken to hear its forecast.
fn Keeper.present_level(self, household: Household, now: Moment) -> Int {
  claim result == @meter_level(household, now)

  (name, counting) = (household.name, household.counting)
  var measured = @ledger.measured_in(name, counting, Span { from: now - meter_life, to: now })

  // Its readings have all been set aside lately, so it isn't lost, and earlier ones have to do.
  if measured.is_empty() and @is_measured(name, now) {
    measured = @ledger.measured_in(name, counting, Span { from: Moment.epoch(), to: now })
  }

  latest = measured.last_items(round_seconds)
  if latest.is_empty() {
    Forecast { machines, background, .. } = @forecast(household)
    return machines + background
  }

  latest.sum(second => second.level else 0).ceil_div(latest.size)
}
