// A request's progress. It's decided, sent, answered, and then shown by a report, and an outage or
// a kill can stop it at any of those. Each machine has two views of how far it has got.
//
// The plan is the machine's `Standing`, and the keeper decides by it. The record is its `Account`,
// and the liaison is told by it. The plan is brought up to date first, and never reads the record.
// They differ in three ways that matter:
// - A hold is in the plan once it's decided, but in the record only once it's sent or reported.
// - A release ends a hold in both when a report shows it. Otherwise each goes by the fleet system's
//   answer, but at its own time, so each has its own flag for that. The plan waits for a round that
//   doesn't report the machine. The record doesn't wait if the machine is unreported already, if
//   the keeper is stopping, or if the machine has left the site file.
// - Only the plan has dates, for the time to comply.
part of keeper

// ## Calls and answers

// Call this once a request has been sent, whatever came of it.
pub fn Keeper.note_sent(edit self, mine: Site, request: Request, at: Moment) {
  claim @account(request.machine).hold
    == quieter((old self).account(request.machine).hold, request.mode)

  // A new request gets one line, and a repeat or a release none.
  claim (old @events).is_prefix_of(@events)
  claim if request.mode.rank < (old self).account(request.machine).hold.rank {
    @events.size == (old @events).size + 1
      and @events.last()?.what is some(:stood_down(name, to, _))
      and name == request.machine
      and to == request.mode
  } else {
    @events.size == (old @events).size
  }

  Request { machine, mode } = request
  if @accounts.get_or_insert(machine, Account()).note_sent(mode) {
    @note(mine, :stood_down(machine, mode, @held_for.get(machine) else []), at)
  }
}

// The fleet system had this request by `at`. Only `note_taken` makes one.
pub type Receipt { pub readonly request: Request, at: Moment }

// Call this next, if the fleet system answered at `taken_at` that it took the request.
pub fn Keeper.note_taken(
  edit self,
  mine: Site,
  request: Request,
  taken_at: Moment,
  now: Moment,
) -> Receipt {
  claim result == Receipt { request, at: taken_at }

  @open_period(mine, now)
  @standings.get_or_insert(request.machine, Standing()).note_taken(request.mode)
  news = @accounts.get_or_insert(request.machine, Account()).confirm(request.mode)
  @tell(request.machine, news, now)
  Receipt { request, at: taken_at }
}

// Starts a new hold's time to comply. Call this after the round's last save, so that the date is
// always saved with the next round. After a kill, the first report dates the request instead.
pub fn Keeper.date_request(edit self, receipt: Receipt) {
  spec name = receipt.request.machine
  claim has_dated((old self).standing(name), @standing(name), receipt.request.mode, receipt.at)
  claim every other: Text {
    other == name or @standing(other) == (old self).standing(other)
  }

  Request { machine, mode } = receipt.request
  @standings.get_or_insert(machine, Standing()).date_request(mode, receipt.at)
}

// ## Reports

// Returns the requests that were sent but never arrived, and are to be decided afresh, by machine.
fn Keeper.check_machines(
  edit self,
  mine: Site,
  reports: Map<Text, Report>,
  instant: Moment,
) -> Map<Text, Mode> {
  claim every machine in mine.machines {
    has_taken_in(
      (old self).standing(machine.name),
      @standing(machine.name),
      reports.get(machine.name),
      mine.grace,
      instant,
    )
  }

  claim every machine in mine.machines {
    adds_no_hold(old self, self, machine.name, reports.get(machine.name))
  }

  claim adds_fair_events(old self, self, mine)
  claim every machine in mine.machines {
    reports_fault(old self, self, machine.name, reports.get(machine.name), mine.grace, instant)
  }

  var unarrived = Map<Text, Mode>()
  for index, machine in mine.machines {
    invariant (old @events).is_prefix_of(@events)
    invariant every event in @events[(old @events).size..] {
      if event.what is :checked(name, asked, _, :ignored) {
        @standing(name).is_at_fault(asked, mine.grace)
          and any at in 0..index { mine.machines[at].name == name }
      } else {
        event.what is not :stood_down(_, _, _)
      }
    }

    invariant every at, each in mine.machines {
      at >= index
        or reports_fault(old self, self, each.name, reports.get(each.name), mine.grace, instant)
    }

    invariant every at, each in mine.machines {
      if at < index {
        has_taken_in(
          (old self).standing(each.name),
          @standing(each.name),
          reports.get(each.name),
          mine.grace,
          instant,
        )
      } else {
        @standing(each.name) == (old self).standing(each.name)
      }
    }

    invariant every at, each in mine.machines {
      if at < index {
        adds_no_hold(old self, self, each.name, reports.get(each.name))
      } else {
        @account(each.name) == (old self).account(each.name)
      }
    }

    sent =
      @check_machine(machine.name, reports.get(machine.name), mine.grace, instant) else continue
    unarrived[machine.name] = sent
  }

  unarrived
}

// Returns the machine's request if that was sent but never arrived, and is to be decided afresh.
fn Keeper.check_machine(
  edit self,
  name: Text,
  report: Report?,
  grace: Duration,
  instant: Moment,
) -> Mode? {
  claim has_taken_in((old self).standing(name), @standing(name), report, grace, instant)
  claim every other: Text {
    other == name or @standing(other) == (old self).standing(other)
  }

  claim adds_no_hold(old self, self, name, report)
  claim every other: Text {
    other == name or @account(other) == (old self).account(other)
  }

  claim reports_fault(old self, self, name, report, grace, instant)
  claim (old @events).is_prefix_of(@events)
  claim every event in @events[(old @events).size..] {
    if event.what is :checked(blamed, asked, _, :ignored) {
      blamed == name and @standing(name).is_at_fault(asked, grace)
    } else {
      event.what is not :stood_down(_, _, _)
    }
  }

  finding = @standings.get_or_insert(name, Standing()).take_in(report, grace, instant)
  @tell_of_report(name, report, finding, instant.round_down(1s))
}
