// The loop. Each round polls every device at once, decides, and sends every request at once. Only
// this task changes the keeper, so the calls share nothing.
import tasks
import ./devices { Meter }
import ./keeper { Keeper, Poll, Request }
import ./ledger { Reading, Span, late_allowance }
import ./record { Entry }
import ./setup { Setup }
import ./troubles { Troubles }
import ./wind
import ./standing

const round_length = 5s

type Worker {
  keeper: Keeper,
  unwritten: List<Entry> = [],
  folder: Path,
  troubles: Troubles = Troubles(),
}

// Works until the task is canceled.
pub fn run(given: Setup, folder: Path) {
  var worker = Worker { keeper: Keeper(), folder }
  loop {
    began = Clock.monotonic()
    worker.round(given)
    if tasks.sleep(round_length - (Clock.monotonic() - began)) is not :woke { break }
  }
}

fn whole_second() -> Moment { Clock.now().round_down(1s) }

fn Worker.round(edit self, given: Setup) {
  poll = @poll(given)

  // A poll that was cut short would look like an outage.
  if tasks.is_canceled() { return }

  already_printed = @keeper.events.size
  now = whole_second()
  requests = @keeper.step(given.mine, poll, now)
  @send(given, requests)
  for event in @keeper.events[already_printed..] { Console.print(event.line(given.local)) }

  while @keeper.finish_period(given.mine, now - late_allowance) is some(finished) {
    @unwritten.push(Entry(finished, given.mine.households, given.local))
  }

  @troubles.note("the record", @problem_writing())
}

// An entry that can't be written is kept for the next round, and the households are still
// protected.
fn Worker.problem_writing(edit self) -> Text? {
  while @unwritten.first() is some(entry) {
    record.write(@folder, entry) catch e { return "{e}" }
    _ = @unwritten.remove(0)
  }

  none
}

// What a call gave, and why it failed if it did.
data Answer<T> { value: T, problem: Text? = none }

fn Worker.poll(edit self, given: Setup) -> Poll {
  now = whole_second()
  @keeper.open_period(now)
  households = given.mine.households
  gaps = households.map(household => @keeper.ledger.gaps(household.name, now))
  (levels, weather, fleet) = tasks.all(
    () => tasks.map_index(households.size, index => ask_meter(given.meters[index], gaps[index])),
    () => ask_station(given),
    () => ask_fleet(given),
  )

  var poll = Poll { wind: weather.value, reports: fleet.value }
  @troubles.note("the weather station", weather.problem)
  @troubles.note("the fleet system", fleet.problem)
  for index, answer in levels {
    poll.readings[households[index].name] = answer.value
    @troubles.note("the meter at {households[index].name}", answer.problem)
  }

  poll
}

fn ask_meter(meter: Meter, gaps: [Span]) -> Answer<List<Reading>> {
  answers = tasks.map(gaps, gap => {
    Answer { value: meter.readings(gap) } catch e {
      Answer { value: List<Reading>(), problem: e.operator_message() }
    }
  })

  Answer {
    value: answers.flat_map(answer => answer.value),
    problem: answers.filter_map(answer => answer.problem).first(),
  }
}

fn ask_station(given: Setup) -> Answer<wind.Observation?> {
  observation = given.station.wind() catch e {
    return Answer { value: none, problem: e.operator_message() }
  }

  Answer { value: observation }
}

fn ask_fleet(given: Setup) -> Answer<Map<Text, standing.Report>> {
  reports = given.fleet.reports() catch e {
    return Answer { value: Map(), problem: e.operator_message() }
  }

  unlisted = given.mine.machines.map(machine => machine.name).filter(name => not reports.has(name))
  if unlisted.is_empty() { return Answer { value: reports } }
  Answer { value: reports, problem: "it has no clear report of {unlisted.join(", ")}" }
}

// The next poll shows whether a request arrived, so a failure here is only logged.
fn Worker.send(edit self, given: Setup, requests: [Request]) {
  problems = tasks.map(requests, request => problem_sending(given, request))
  for index, problem in problems {
    @troubles.note("the request to {requests[index].machine}", problem)
  }
}

fn problem_sending(given: Setup, request: Request) -> Text? {
  given.fleet.send(request) catch e { return e.operator_message() }
  none
}
