// What to send to a machine that the reports leave out, while they have others.
part of keeper

// A machine that the reports leave out may have a hold in the plan that the fleet system doesn't:
// one that was planned in an outage, or whose release went unanswered. This gives `:full` for each
// such machine that nobody needs held, and none for the rest.
fn Keeper.needed_if_left_out(
  self,
  mine: Site,
  reports: Map<Text, Report>,
  planned: [Mode],
  now: Moment,
) -> List<Mode?> {
  require planned.size == mine.machines.size
  claim result.size == mine.machines.size
  claim every index, mode in planned {
    result[index] == @need_if_left_out(mine, index, reports, mode, now)
  }

  outlooks = List.filled_by(mine.households.size, index => @outlook(mine, index, now))
  prove every at in 0..mine.households.size {
    @is_outlook(outlooks[at], mine, at, now)
      and outlooks[at].ceiling == mine.limits(mine.households[at], now).target
  }

  counted = mine.machines.map(machine => @standing(machine.name).counted())
  rates = outlooks.map(outlook => outlook.rate(counted))
  prove every at, outlook in outlooks { rates[at] == @rate(mine, at, counted) } by {
    @rate_is_the_tables(outlook, mine, at, counted, now)
  }

  var needed = List<Mode?>()
  for index, machine in mine.machines {
    invariant needed.size == index
    invariant every at in 0..index {
      needed[at] == @need_if_left_out(mine, at, reports, planned[at], now)
    }

    held = @standing(machine.name)
    if reports.has(machine.name)
        or planned[index] != held.asked
        or not held.asked.is_quieter_than(held.sure_hold()) {
      needed.push(none)
      continue
    }

    unheld = louder(held.sure_hold(), held.running())
    is_needless = suits_all_who_hear_it(outlooks, rates, index, counted[index], unheld)
    proof @outlooks_show_who_is_over(outlooks, rates, mine, counted, index, unheld, now)
    needed.push(if is_needless { some(Mode.full) } else { none })
  }

  needed
}
