// Whether the households have room for a release.
//
// A meter can't tell a machine from the background, which is taken to be whatever the table doesn't
// explain. So if a held machine isn't being reported, there are two ways to read what the meter
// heard, and a release has to fit both:
// - The machine ignored its hold. It's at full speed, and its noise is in the readings already.
// - It obeyed. The meter heard that much more background, and a release will add to it.
//
// The second goes by the quietest that the machines may have been, which leaves the most noise to
// the background. `Standing.quietest` gives that mode for one machine, and `quietest_modes` for
// all. `quietest_machine_noise` is the table's figure for those, and each second keeps it as its
// forecast's `quietest_machines`. `outlook_if_obeyed` then takes it from what the meter heard.
part of keeper

fn Keeper.choose_releases(self, mine: Site, now: Moment) -> List<Mode> {
  claim result.size == mine.machines.size
  claim every index, machine in mine.machines {
    held = @standing(machine.name)
    result[index] == held.asked
      or (result[index].rank > held.asked.rank
        and result[index].rank >= held.loudest(now).rank
        and held.has_rested(now)
        and @would_have_room(mine, index, @loudest_after(mine, result, now), now))
  }

  // **Room either way (rule 5).** This goes by the meter, and not by the forecast's background.
  claim every index, machine in mine.machines {
    result[index] == @standing(machine.name).asked
      or @would_have_room_if_obeyed(mine, index, @loudest_if_obeyed_after(mine, result, now), now)
  }

  households =
    List.filled_by(mine.households.size, index => @household_for_release(mine, index, now))
  machines = mine.machines.map(machine => {
    held = @standing(machine.name)
    release.Machine {
      asked: held.asked,
      loudest_if_ignored: held.loudest(now),
      loudest_if_obeyed: held.loudest_if_obeyed(now),
      has_rested: held.has_rested(now),
      production: machine.production,
    }
  })

  planned = release.choose_requests(households, machines)
  spec modes = @loudest_after(mine, planned, now)
  prove modes == release.running(machines, planned, :ignored)
  spec obeying = @loudest_if_obeyed_after(mine, planned, now)
  prove obeying == release.running(machines, planned, :obeyed)
  prove every index in 0..mine.households.size {
    rate_of(households[index].if_ignored, modes) >= @rate(mine, index, modes)
  } by {
    @rate_is_the_tables(households[index].if_ignored, mine, index, modes, now)
  }

  prove every index in 0..mine.households.size {
    rate_of(households[index].if_obeyed, obeying) >= @rate_if_obeyed(mine, index, obeying, now)
  } by {
    @rate_is_the_tables(households[index].if_obeyed, mine, index, obeying, now)
  }

  prove every at, machine in machines {
    every index, household in mine.households {
      if planned[at] != machine.asked and @level(mine, index, at, :full) > 0 {
        households[index].is_measured
          and @is_within_mark(mine, household, @rate(mine, index, modes), now)
          and @is_within_mark(mine, household, @rate_if_obeyed(mine, index, obeying, now), now)
      }
    }
  } by {
    prove level_in(households[index].if_ignored, at, :full) > 0
    prove level_in(households[index].if_obeyed, at, :full) > 0
    prove households[index].is_measured
    prove @is_within_mark(mine, household, rate_of(households[index].if_ignored, modes), now)
    prove @is_within_mark(mine, household, rate_of(households[index].if_obeyed, obeying), now)
  }

  prove every at, machine in machines {
    planned[at] == machine.asked or @would_have_room(mine, at, modes, now)
  }

  planned
}

fn Keeper.household_for_release(self, mine: Site, index: Size, now: Moment) -> release.Household {
  claim @is_for_release(result, mine, index, now)

  if_ignored = @outlook_if_ignored(mine, index, now)
  if_obeyed = @outlook_if_obeyed(mine, index, if_ignored, now)
  is_measured = @can_hear_the_mine(mine.households[index], now)
  release.Household { if_ignored, if_obeyed, is_measured }
}

// Passing noise hides the mine from a meter, though it isn't lost.
fn Keeper.can_hear_the_mine(self, household: Household, now: Moment) -> Bool {
  @is_measured(household.name, now)
    and not @ledger.is_latest_set_aside(household.name, household.counting, now)
}

// This has the unreported machines at full speed. It's never quieter than the meter's last minute,
// so the table can't make room that the meter hasn't shown.
fn Keeper.outlook_if_ignored(self, mine: Site, index: Size, now: Moment) -> Outlook {
  claim result.ceiling <= mine.limits(mine.households[index], now).limit
  claim @is_outlook(result, mine, index, now)
  claim result.background >= @background(mine.households[index].name)
  claim result.ceiling == mine.limits(mine.households[index], now).release_mark

  household = mine.households[index]
  Forecast { machines, background, .. } = @forecast(household)
  heard = @recent_average(household, now, second => second.level else 0)
  Outlook {
    ..@outlook(mine, index, now),
    background: if heard is some(level) { max(background, level - machines) } else { background },
    ceiling: mine.limits(household, now).release_mark,
  }
}

// If the unreported machines have obeyed, less of what the meter heard was theirs, and more is
// background. Nor has it heard all of one that has just sped up.
fn Keeper.outlook_if_obeyed(
  self,
  mine: Site,
  index: Size,
  if_ignored: Outlook,
  now: Moment,
) -> Outlook {
  proved require @is_outlook(if_ignored, mine, index, now)
  claim result == Outlook { ..if_ignored, background: result.background }
  claim result.background >= @background_if_obeyed(mine, index, now)

  household = mine.households[index]
  quietest = @forecast(household).quietest_machines

  // The table brings each second up to date with the machines that have changed since.
  heard = @recent_average(household, now, second => {
    (second.level else 0) + quietest - second.forecast.quietest_machines
  }) else return if_ignored

  proof @rate_is_the_tables(if_ignored, mine, index, @quietest_modes(mine), now)
  unexplained = max(heard - if_ignored.rate(@quietest_modes(mine)), 0)
  Outlook { ..if_ignored, background: if_ignored.background + unexplained }
}

fn Keeper.quietest_modes(self, mine: Site) -> List<Mode> {
  mine.machines.map(machine => @standing(machine.name).quietest())
}

// The table's figure in the latest wind, with each machine as quiet as it may be.
fn Keeper.quietest_machine_noise(self, mine: Site, index: Size) -> Int {
  levels = mine.contributions.at(index, [@winds.latest() else :calm])
  var noise = 0
  for at, mode in @quietest_modes(mine) { noise += levels[at].at(mode) }

  noise
}
