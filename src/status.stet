// The operator's view of the period so far.
import zone { Zone }
import ./keeper { Keeper }
import ./record { decibels, percent_used }
import ./site { Site }

// Returns a line for each household. Call this only after a step at `now`.
pub fn lines(watch: Keeper, mine: Site, local: Zone, now: Moment) -> List<Text> {
  modes = mine.machines.map(machine => watch.standing(machine.name).counted())
  List.filled_by(mine.households.size, index => {
    household = mine.households[index]
    outlook = watch.outlook(mine, index, now)
    promised = mine.limits(household, now).limit
    used = "{percent_used(outlook.spent, promised)}% of the allowance used"
    heading = "heading for {decibels(outlook.projection(outlook.rate(modes)))}"
    limit = "limit {decibels(promised, 1)}"
    "{local.format("%H:%M:%S", now)} {household.name}: {used}, {heading}, {limit}."
  })
}
