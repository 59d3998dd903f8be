// The loop. Each round polls every device at once, decides, and sends every request at once. Only
// this task changes the keeper, so the calls share nothing.
import cores
import io
import tasks
import ./devices { Answer }
import ./keeper { Poll, Receipt, Request }
import ./ledger { late_allowance }
import ./meter_calls
import ./rounds { round_length }
import ./setup { Setup }
import ./state { State }
import ./status
import ./troubles { Troubles }
import ./wind
import ./standing

// A disk that hangs is left alone for this long, since each try holds up a round and ties up a
// thread.
const disk_pause = 1m

type Worker {
  state: State,
  folder: Path,
  troubles: Troubles = Troubles(),
  status_minute: Moment? = none,  // when the status was last printed
  last_step: (Moment, MonotonicTime)? = none,
  disk_hung_at: MonotonicTime? = none,
}

// Works until the task is canceled, and fails only if the state can't be saved then. No machine is
// released at the end, since nothing would be watching over its neighbors.
pub fn run(given: Setup, take saved: State, folder: Path) {
  claim never uses files except [io.save, io.update]

  var worker = Worker { state: saved, folder }
  worker.start(given)
  loop {
    began = Clock.monotonic()
    worker.round(given)
    if tasks.sleep(round_length - (Clock.monotonic() - began)) is not :woke { break }
  }

  // Each wait here has its own limit. A shared one may have been used up by the last round's calls.
  tasks.uncanceled(forever, () => worker.shut_down(given))
}

fn exact_time() -> Moment { Clock.now() }

fn whole_second() -> Moment { exact_time().round_down(1s) }

fn Worker.start(edit self, given: Setup) {
  earlier_events = @state.keeper.events.size
  @state.keeper.start(given.mine, whole_second())
  @print(@lines_since(earlier_events, given))
}

fn Worker.lines_since(self, earlier_events: Size, given: Setup) -> List<Text> {
  @state.keeper.events[earlier_events..].map(event => event.line(given.local))
}

fn Worker.round(edit self, given: Setup) {
  // The fleet system is sent nothing but what this round's step decided.
  claim before devices.Fleet.send(_, request) {
    any keeper.Keeper.step returned requests { requests.has(request) }
  }

  claim before keeper.Keeper.date_request(_, receipt) {
    devices.Fleet.send(request: receipt.request) returned _
  }

  Polled { poll, instant, is_catching_up } = @poll(given)

  // A poll that was cut short would look like an outage.
  if tasks.is_canceled() { return }

  earlier_events = @state.keeper.events.size
  requests = @state.keeper.step(given.mine, poll, instant)

  // The households are still protected while the disk is failing.
  @store()
  (saved_accounts, saved_entries) = (@state.keeper.accounts, @state.unwritten.size)
  receipts = @send(given, requests)

  now = instant.round_down(1s)
  var lines = @lines_since(earlier_events, given)
  minute = now.round_down(1m)
  if replace(edit @status_minute, minute) != minute {
    lines += status.lines(@state.keeper, given.mine, given.local, now)
  }

  // An entry that's due waits for a slow meter that's still giving its seconds.
  if not is_catching_up {
    @state.finish_periods(given.mine, given.local, now - late_allowance)
  }

  // What's new for the record is saved at once, so that a kill between rounds loses none of it.
  if @state.keeper.accounts != saved_accounts or @state.unwritten.size != saved_entries { @store() }

  for receipt in receipts { @state.keeper.date_request(receipt) }

  if not lines.is_empty() { @print(lines) }
}

// Reads the clock, and tells the keeper if it has gained on the time that has really passed.
fn Worker.time_of_step(edit self) -> Moment {
  (shown, steady) = (Clock.now(), Clock.monotonic())
  if replace(edit @last_step, (shown, steady)) is some((was_shown, was_steady)) {
    skipped = (shown - was_shown) - (steady - was_steady)
    if skipped > 0s { @state.keeper.allow_for_skip(skipped, shown) }
  }

  shown
}

// A reader that has stalled or gone mustn't stop the keeper. The record has the events anyway.
fn Worker.print(edit self, lines: [Text]) { @troubles.note("the output", problem_printing(lines)) }

fn problem_printing(lines: [Text]) -> Text? {
  tasks.uncanceled(1s, () => io.write_stdout(lines.join("\n") + "\n")) catch e { return "{e}" }
  none
}

fn Worker.store(edit self) {
  if @disk_hung_at is some(at) and Clock.monotonic() - at < disk_pause { return }
  @troubles.note("the records", @problem_storing())
}

fn Worker.problem_storing(edit self) -> Text? {
  @state.store(@folder) catch e {
    if e is not cores.Interrupted(_) { return "{e}" }
    @disk_hung_at = Clock.monotonic()
    return "the disk isn't answering"
  }

  none
}

// The next run may be hours off, so a period that has ended is left to it only if it has seconds to
// ask for.
fn Worker.shut_down(edit self, given: Setup) {
  // **A stop loses no reading (rule 12).**
  claim before State.finish_periods(saved, _, _, ended_by) {
    every period in saved.keeper.ledger.periods {
      ended_by <= period.start or ledger.has_every_reading(period)
    }
  }

  earlier_events = @state.keeper.events.size
  @state.keeper.stop(given.mine, whole_second())
  @print(@lines_since(earlier_events, given))
  complete_until = @state.keeper.ledger.complete_until(@state.keeper.watched_until)
  @state.finish_periods(given.mine, given.local, complete_until)
  held = @state.keeper.held(given.mine)
  if not held.is_empty() { @print(["Still held: {held.join(", ")}."]) }
  @state.store(@folder)
}

data Polled {
  poll: Poll,
  instant: Moment,       // the reports' ages are counted up to this
  is_catching_up: Bool,  // a meter gave some overdue seconds, but hadn't time for them all
}

fn Worker.poll(edit self, given: Setup) -> Polled {
  now = whole_second()
  @state.keeper.open_period(given.mine, now)
  households = given.mine.households
  gaps = households.map(household => @state.keeper.ledger.gaps(household.name, now))
  began = Clock.monotonic()
  (levels, weather, fleet) = tasks.all(
    () => tasks.map_index(
      households.size,
      index => meter_calls.ask(given.meters[index], gaps[index], now),
    ),
    () => ask_station(given),
    () => ask_fleet(given),
  )

  var poll = Poll { wind: weather.value, reports: fleet.value }
  instant = @time_of_step()
  waited = Clock.monotonic() - began
  for _, edit report in poll.reports { report.age = waited }

  @troubles.note("the weather station", weather.problem)
  @troubles.note("the fleet system", fleet.problem)
  var is_catching_up = false
  for index, answer in levels {
    name = households[index].name
    poll.readings[name] = answer.value
    @troubles.note("the meter at {name}", answer.problem)
    if meter_calls.is_catching_up(answer, @state.keeper.ledger, name, instant) {
      is_catching_up = true
    }
  }

  Polled { poll, instant, is_catching_up }
}

fn ask_station(given: Setup) -> Answer<wind.Observation?> {
  observation = given.station.wind() catch e {
    return Answer { value: none, problem: e.operator_message() }
  }

  Answer { value: observation }
}

fn ask_fleet(given: Setup) -> Answer<Map<Text, standing.Report>> {
  var reports = given.fleet.reports() catch e {
    return Answer { value: Map(), problem: e.operator_message() }
  }

  // A report of some other machine mustn't make an outage look like a round with reports.
  names = given.mine.machines.map(machine => machine.name)
  reports.retain((name, _) => names.has(name))
  unlisted = names.filter(name => not reports.has(name))
  if unlisted.is_empty() { return Answer { value: reports } }
  Answer { value: reports, problem: "it has no clear report of {unlisted.join(", ")}" }
}

// Returns a receipt for each request that the fleet system said it took. The next poll shows
// whether the others arrived, so a failure is only logged. A shutdown waits for these calls, so
// that the record can say what came of them.
fn Worker.send(edit self, given: Setup, requests: [Request]) -> List<Receipt> {
  claim every due in requests { devices.Fleet.send(request: due) called }
  claim every receipt in result { devices.Fleet.send(request: receipt.request) returned _ }

  // **Only what was sent (rule 9).**
  claim before keeper.Keeper.note_sent(request: sent) { devices.Fleet.send(request: sent) called }
  claim before keeper.Keeper.note_taken(request: taken) {
    devices.Fleet.send(request: taken) returned _
  }

  began = whole_second()
  answers = tasks.uncanceled(round_length, () => {
    tasks.map(requests, request => tell_fleet(given, request))
  })

  for request in requests { @state.keeper.note_sent(given.mine, request, began) }

  var receipts = List<Receipt>()
  for index, answer in answers {
    invariant every receipt in receipts { devices.Fleet.send(request: receipt.request) returned _ }

    @troubles.note("the request to {requests[index].machine}", answer.problem)
    if answer.value is some(taken_at) {
      receipts.push(@state.keeper.note_taken(given.mine, requests[index], taken_at, whole_second()))
    }
  }

  receipts
}

// The answer's value is when the fleet system said that it took the request.
fn tell_fleet(given: Setup, request: Request) -> Answer<Moment?> {
  claim before exact_time { devices.Fleet.send returned _ }

  given.fleet.send(request) catch e { return Answer { value: none, problem: e.operator_message() } }
  Answer { value: exact_time() }
}
