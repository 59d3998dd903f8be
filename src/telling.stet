// What the record and the output are told of the machines: what was sent, and not what was planned.
part of keeper

fn Keeper.account(self, machine: Str) -> Account { @accounts.get(machine) else Account() }

// Their standings and accounts are kept, in case they're put back.
fn Keeper.mention_gone_machines(edit self, mine: Site, now: Moment) {
  gone = @accounts.keys().filter(name => not mine.machines.any(machine => machine.name == name))
  already_gone = replace(edit @gone_machines, Set.of(gone))
  for name in gone {
    if already_gone.has(name) { continue }
    @tell_without_report(name, now)
    hold = @account(name).hold
    if hold is not :full { @log(:left_held(name, hold), now) }
  }
}

// Describes each machine that has been asked to slow or stop.
pub fn Keeper.held(self, mine: Site) -> List<Text> {
  mine.machines.filter_map(machine => {
    hold = @account(machine.name).hold
    if hold is :full { none } else { "{machine.name} (asked to {hold.verb})" }
  })
}

// Brings the record up to date, once the plan has taken in the round's report. Returns the
// machine's request if that was sent but never arrived, and the plan no longer has it.
fn Keeper.tell_of_report(
  edit self,
  name: Text,
  report: Report?,
  finding: Finding,
  now: Moment,
) -> Mode? {
  planned = @standing(name).asked
  unarrived = if report is some(latest) { @account(name).unarrived(latest.asked) } else { none }
  if report is some(latest) {
    // A hold that's lost between two reports is just sent again, unless the machine has sped up.
    is_pursued = not (finding.has_lapsed or @account(name).hold.is_quieter_than(planned))
    news = @accounts.get_or_insert(name, Account()).see(latest.asked, is_pursued)
    @tell(name, news, now)
  } else {
    @tell_without_report(name, now)
  }

  // A request that's taken late is waited for again, which isn't news.
  if finding.change is some(compliance)
      and compliance is not :waiting
      and @account(name).has(planned) {
    @log(:checked(name, planned, @standing(name).running(), compliance), now)
  }

  if unarrived is some(sent) and sent.is_quieter_than(planned) { sent } else { none }
}

// Records a release that the fleet system took, if that was waiting for the machine's next report.
fn Keeper.tell_without_report(edit self, machine: Text, now: Moment) {
  news = @accounts.get_or_insert(machine, Account()).stop_waiting()
  @tell(machine, news, now)
}

fn Keeper.tell(edit self, machine: Text, news: account.News?, now: Moment) {
  what: Happening = match news {
    none => return
    some(:found(mode)) => :hold_found(machine, mode)
    some(:released(to)) => :released(machine, to)
    some(:lost(mode)) => :hold_lost(machine, mode)
  }

  @log(what, now)
}

// Of the requests that were decided afresh, withdraws those that were dropped or changed.
fn Keeper.withdraw_dropped(edit self, unarrived: Map<Text, Mode>, now: Moment) {
  claim adds_no_blame_or_request(old @events, @events)
  claim every name: Text {
    (before, after) = ((old self).account(name), @account(name))
    after.confirmed == before.confirmed
      and (after.hold == before.hold or after.hold == after.confirmed)
  }

  for name, sent in unarrived {
    if @standing(name).asked == sent { continue }
    @accounts.get_or_insert(name, Account()).withdraw()
    @log(:withdrawn(name, sent), now)
  }
}

// With no reports, a hold is sent for the households that are heading over at their own meters,
// whoever it was planned for.
fn Keeper.name_households_in_outage(edit self, mine: Site, now: Moment) {
  var over = Map<Text, List<Text>>()
  for index, household in mine.households {
    outlook = @outlook(mine, index, now)
    if not outlook.is_over(@present_level(household, now)) { continue }
    for at, machine in mine.machines {
      if outlook.levels[at].full > 0 { over.get_or_insert(machine.name, []).push(household.name) }
    }
  }

  for machine, households in over { @held_for[machine] = households }
}
