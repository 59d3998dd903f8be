// Where a household's quarter hour is heading, for any choice of modes.
import ./energy { Energy }
import ./mode { ByMode, Mode }
import ./tally { period_seconds }

// `background`, `levels` and `ceiling` are energy per second.
pub data Outlook {
  spent: Energy,
  seconds_left: Size,
  background: Energy,
  levels: List<ByMode>,  // one for each machine
  ceiling: Energy,       // the average to stay within
}

// The energy per second with the machines in these modes.
pub fn Outlook.rate(self, modes: [Mode]) -> Int {
  require modes.size == @levels.size
  claim result == rate_of(self, modes)

  var rate = @background
  for machine, mode in modes { rate += @levels[machine].at(mode) }

  rate
}

// The whole period's energy, if the rest of it is at this rate.
pub fn Outlook.projection(self, rate: Int) -> Int { @spent + @seconds_left * rate }

pub fn Outlook.is_over(self, rate: Int) -> Bool { @projection(rate) > @ceiling * period_seconds }

// How much the rate rises when one machine changes its mode.
pub fn Outlook.change(self, machine: Size, from: Mode, to: Mode) -> Int {
  @levels[machine].at(to) - @levels[machine].at(from)
}

// Whether each household that this change makes louder would be within its ceiling. One that's over
// anyway has no say, if it hears no difference.
pub fn suits_all_who_hear_more(
  outlooks: [Outlook],
  rates: [Int],
  machine: Size,
  from: Mode,
  to: Mode,
) -> Bool {
  require rates.size == outlooks.size
  claim result == every household, outlook in outlooks {
    rise = level_in(outlook, machine, to) - level_in(outlook, machine, from)
    rise <= 0 or not exceeds(outlook, rates[household] + rise)
  }

  for household, outlook in outlooks {
    rise = outlook.change(machine, from, to)
    if rise > 0 and outlook.is_over(rates[household] + rise) { return false }
  }

  true
}

// This is stricter. Each household that hears the machine at all has a say, even if the change
// makes no difference to it.
pub fn suits_all_who_hear_it(
  outlooks: [Outlook],
  rates: [Int],
  machine: Size,
  from: Mode,
  to: Mode,
) -> Bool {
  require rates.size == outlooks.size
  claim result == exceeds_no_ceiling(outlooks, rates, machine, from, to)

  for at, outlook in outlooks {
    rate = rates[at] + outlook.change(machine, from, to)
    if outlook.levels[machine].full > 0 and outlook.is_over(rate) { return false }
  }

  true
}

// ## Terms for claims

// What the household hears of a machine in a mode.
pub spec fn level_in(outlook: Outlook, machine: Int, mode: Mode) -> Int {
  level = outlook.levels.get(machine) else return 0
  if mode is :full { level.full } else if mode is :slow { level.slow } else { 0 }
}

pub spec fn level_of(outlook: Outlook, machine: Int, modes: [Mode]) -> Int {
  running = modes.get(machine) else return 0
  level_in(outlook, machine, running)
}

pub spec fn rate_of(outlook: Outlook, modes: [Mode]) -> Int {
  outlook.background + range_list(0, modes.size).sum(i => level_of(outlook, i, modes))
}

pub spec fn exceeds(outlook: Outlook, rate: Int) -> Bool {
  outlook.spent + outlook.seconds_left * rate > outlook.ceiling * 900
}

pub proof fn one_machine_changes(outlook: Outlook, before: [Mode], after: [Mode], machine: Int) {
  require before.size == after.size, 0 <= machine < before.size
  require every i in 0..before.size { i == machine or before[i] == after[i] }
  claim rate_of(outlook, after) - rate_of(outlook, before)
    == level_of(outlook, machine, after) - level_of(outlook, machine, before)
}

pub spec fn exceeds_no_ceiling(
  outlooks: [Outlook],
  rates: [Int],
  machine: Int,
  from: Mode,
  to: Mode,
) -> Bool {
  every at, outlook in outlooks {
    rise = level_in(outlook, machine, to) - level_in(outlook, machine, from)
    level_in(outlook, machine, :full) == 0 or not exceeds(outlook, (rates.get(at) else 0) + rise)
  }
}
