// How a run takes over from the last one, and how it ends. The site file may change in between.
part of keeper

// Call this as a run begins.
pub fn Keeper.start(edit self, mine: Site, now: Moment) {
  this_runs = mine.households.map(household => Watched(household, household.by_night.limit))
  last_runs = replace(edit @households, this_runs)
  @upgrade_older_state()

  // The last run's periods are estimated from its own forecasts, so this comes before any changes.
  @ledger.take_over(@households, @forecasts)
  for household in mine.households {
    before = last_runs.first_where(each => each.name == household.name)?.counting else all_noise
    if household.counting != before { @redo_background(household, now) }
  }

  @inherit_forecasts(mine, now)
  @note(mine, :started, now)
  @mention_gone_machines(mine, now)
}

// An older keeper saved no households with its periods, and no accounts.
fn Keeper.upgrade_older_state(edit self) {
  @ledger.fill_in_households(@households)
  for name, held in @standings { _ = @accounts.get_or_insert(name, held.to_account()) }
}

// Call this as a run ends.
pub fn Keeper.stop(edit self, mine: Site, now: Moment) {
  for machine in mine.machines { @tell_without_report(machine.name, now) }

  @note(mine, :stopped, now)
}
