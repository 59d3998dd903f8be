// What to send to a machine that the reports leave out, while they have others.
part of keeper

// A machine that the reports leave out may have a hold in the plan that the fleet system doesn't:
// one that was planned in an outage, or whose release went unanswered. Such a hold is withheld if
// nobody needs it, and all else goes as planned.
fn Keeper.withhold_needless(
  self,
  mine: Site,
  reports: Map<Text, Report>,
  planned: [Mode],
  now: Moment,
) -> List<Sending> {
  require planned.size == mine.machines.size
  claim result.size == mine.machines.size
  claim every index, mode in planned {
    result[index] == @sending_with_reports(mine, index, reports, mode, now)
  }

  outlooks = List.filled_by(mine.households.size, index => @outlook(mine, index, now))
  prove every at in 0..mine.households.size {
    @is_outlook(outlooks[at], mine, at, now)
      and outlooks[at].ceiling == mine.limits(mine.households[at], now).target
  }

  counted = mine.machines.map(machine => @standing(machine.name).counted())
  rates = outlooks.map(outlook => outlook.rate(counted))
  prove every at, outlook in outlooks { rates[at] == @rate(mine, at, counted) } by {
    @rate_is_the_tables(outlook, mine, at, counted, now)
  }

  var sending = List<Sending>()
  for index, machine in mine.machines {
    invariant sending.size == index
    invariant every at in 0..index {
      sending[at] == @sending_with_reports(mine, at, reports, planned[at], now)
    }

    held = @standing(machine.name)
    if reports.has(machine.name)
        or planned[index] != held.asked
        or not held.asked.is_quieter_than(held.sure_hold()) {
      sending.push(:as_planned)
      continue
    }

    unheld = louder(held.sure_hold(), held.running())
    is_needless = suits_all_who_hear_it(outlooks, rates, index, counted[index], unheld)
    proof @outlooks_show_who_is_over(outlooks, rates, mine, counted, index, unheld, now)
    sending.push(if is_needless { :withheld } else { :as_planned })
  }

  sending
}
