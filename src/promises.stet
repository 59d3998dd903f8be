// The terms for the keeper's claims. They read the ledger and the table, and not the outlooks that
// the planners are given.
part of keeper

// ## A household's quarter hour

// What a household hears of a machine in a mode, by the table, in the worst of the recent winds.
spec fn Keeper.level(self, mine: Site, household: Int, machine: Int, mode: Mode) -> Int {
  mine.contributions.worst(household, machine, @winds.to_plan_for(), mode)
}

spec fn Keeper.background(self, household: Str) -> Int {
  @forecasts.get(household)?.background else 0
}

spec fn Keeper.has_working_meter(self, household: Str, now: Moment) -> Bool {
  ledger.has_reading_in(@ledger, household, (now - 30s).micros(), now.micros())
}

spec fn Keeper.is_outlook(self, outlook: Outlook, mine: Site, index: Int, now: Moment) -> Bool {
  household = mine.households.get(index) else return false
  seconds = @ledger.seconds_so_far(household.name, now)
  outlook.spent == spent_in(seconds)
    and outlook.seconds_left == 900 - seconds.size
    and every machine in 0..mine.machines.size {
      every mode: Mode {
        level_in(outlook, machine, mode) == @level(mine, index, machine, mode)
      }
    }
}
