// Whether the households have room for a release.
//
// A meter can't tell a machine from the background, which is taken to be whatever the table doesn't
// explain. So if a held machine isn't being reported, there are two ways to read what the meter
// heard, and a release has to fit both:
// - The machine ignored its hold. It's at full speed, and its noise is in the readings already.
// - It obeyed. The meter heard that much more background, and a release will add to it.
//
// The second goes by the quietest that the machines may have been, which leaves the most noise to
// the background. `Standing.quietest` gives that mode for one machine, and `quietest_modes` for
// all. `quietest_machine_noise` is the table's figure for those, and each second keeps it as its
// forecast's `quietest_machines`. `outlook_if_obeyed` then takes it from what the meter heard.
part of keeper

fn Keeper.choose_releases(self, mine: Site, now: Moment) -> List<Mode> {
  claim result.size == mine.machines.size
  claim every index, machine in mine.machines {
    held = @standing(machine.name)
    result[index] == held.asked
      or (result[index].rank > held.asked.rank
        and result[index].rank >= held.loudest(now).rank
        and held.has_rested(now)
        and @would_have_room(mine, index, @loudest_after(mine, result, now), now))
  }

  // **Room either way (rule 5).** This goes by the meter, and not by the forecast's background.
  claim every index, machine in mine.machines {
    result[index] == @standing(machine.name).asked
      or @would_have_room_if_obeyed(mine, index, @loudest_if_obeyed_after(mine, result, now), now)
  }

  spec count = mine.households.size
  households = @households_for_release(mine, now)
  machines = mine.machines.map(machine => {
    held = @standing(machine.name)
    release.Machine {
      asked: held.asked,
      counted: held.loudest(now),
      loudest_if_obeyed: held.loudest_if_obeyed(now),
      has_rested: held.has_rested(now),
      production: machine.production,
    }
  })

  planned = release.choose_requests(households, machines)
  spec modes = @loudest_after(mine, planned, now)
  prove modes == release.running(machines, planned, false)
  spec obeying = @loudest_if_obeyed_after(mine, planned, now)
  prove obeying == release.running(machines, planned, true)
  prove every index in 0..mine.households.size {
    rate_of(households[index].outlook, modes) >= @rate(mine, index, modes)
  } by {
    @rate_is_the_tables(households[index].outlook, mine, index, modes, now)
  }

  prove every index in 0..mine.households.size {
    rate_of(households[count + index].outlook, obeying)
      >= @rate_if_obeyed(mine, index, obeying, now)
  } by {
    @rate_is_the_tables(households[count + index].outlook, mine, index, obeying, now)
  }

  prove every at, machine in machines {
    every index, household in mine.households {
      if planned[at] != machine.asked and @level(mine, index, at, :full) > 0 {
        @is_within_mark(mine, household, @rate_if_obeyed(mine, index, obeying, now), now)
      }
    }
  } by {
    prove @is_within_mark(mine, household, rate_of(households[count + index].outlook, obeying), now)
  }

  planned
}

// Returns each household as the machines are counted, and then each as though they had all obeyed.
fn Keeper.households_for_release(self, mine: Site, now: Moment) -> List<release.Household> {
  spec count = mine.households.size
  claim result.size == 2 * count
  claim every index in 0..count { @is_for_release(result[index], false, mine, index, now) }
  claim every index in 0..count {
    @is_for_release(result[count + index], true, mine, index, now)
  }

  var as_counted = List<release.Household>(), if_obeyed = List<release.Household>()
  for index, household in mine.households {
    invariant as_counted.size == index and if_obeyed.size == index
    invariant every at, each in if_obeyed { @is_for_release(each, true, mine, at, now) }

    (outlook, is_measured) =
      (@cautious_outlook(mine, index, now), @can_hear_the_mine(household, now))
    obeyed = @outlook_if_obeyed(mine, index, outlook, now)
    as_counted.push(release.Household { outlook, is_measured })
    if_obeyed.push(release.Household { outlook: obeyed, is_measured, supposes_obedience: true })
  }

  as_counted + if_obeyed
}

// Passing noise hides the mine from a meter, though it isn't lost.
fn Keeper.can_hear_the_mine(self, household: Household, now: Moment) -> Bool {
  @is_measured(household.name, now)
    and not @ledger.is_latest_set_aside(household.name, household.counting, now)
}

// The outlook that a release has to fit. It's never quieter than the meter's last minute, so the
// table can't make room that the meter hasn't shown.
fn Keeper.cautious_outlook(self, mine: Site, index: Size, now: Moment) -> Outlook {
  claim result.ceiling <= mine.limits(mine.households[index], now).limit
  claim @is_outlook(result, mine, index, now)
  claim result.background >= @background(mine.households[index].name)
  claim result.ceiling == mine.limits(mine.households[index], now).release_mark

  household = mine.households[index]
  Forecast { machines, background, .. } = @forecast(household)
  heard = @recent_average(household, now, second => second.level else 0)
  Outlook {
    ..@outlook(mine, index, now),
    background: if heard is some(level) { max(background, level - machines) } else { background },
    ceiling: mine.limits(household, now).release_mark,
  }
}

// A release has to fit this outlook too. If the unreported machines have obeyed, less of what the
// meter heard was theirs, and more is background. Nor has it heard all of one that has just sped
// up.
fn Keeper.outlook_if_obeyed(
  self,
  mine: Site,
  index: Size,
  cautious: Outlook,
  now: Moment,
) -> Outlook {
  proved require @is_outlook(cautious, mine, index, now)
  claim result == Outlook { ..cautious, background: result.background }
  claim result.background >= @background_if_obeyed(mine, index, now)

  household = mine.households[index]
  quietest = @forecast(household).quietest_machines

  // The table brings each second up to date with the machines that have changed since.
  heard = @recent_average(household, now, second => {
    (second.level else 0) + quietest - second.forecast.quietest_machines
  }) else return cautious

  proof @rate_is_the_tables(cautious, mine, index, @quietest_modes(mine), now)
  unexplained = max(heard - cautious.rate(@quietest_modes(mine)), 0)
  Outlook { ..cautious, background: cautious.background + unexplained }
}

fn Keeper.quietest_modes(self, mine: Site) -> List<Mode> {
  mine.machines.map(machine => @standing(machine.name).quietest())
}

// The table's figure in the latest wind, with each machine as quiet as it may be.
fn Keeper.quietest_machine_noise(self, mine: Site, index: Size) -> Int {
  levels = mine.contributions.at(index, [@winds.latest() else :calm])
  var noise = 0
  for at, mode in @quietest_modes(mine) { noise += levels[at].at(mode) }

  noise
}
