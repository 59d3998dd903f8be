// Where a household's quarter hour is heading, for any choice of modes.
import ./energy { Energy }
import ./mode { ByMode, Mode }
import ./tally { period_seconds }

// `background`, `levels` and `ceiling` are energy per second.
pub data Outlook {
  spent: Energy,
  seconds_left: Size,
  background: Energy,
  levels: List<ByMode>,  // one for each machine
  ceiling: Energy,       // the average to stay within
}

// The energy per second with the machines in these modes.
pub fn Outlook.rate(self, modes: [Mode]) -> Int {
  require modes.size == @levels.size
  claim result == rate_of(self, modes)

  var rate = @background
  for machine, mode in modes { rate += @levels[machine].at(mode) }

  rate
}

// The whole period's energy, if the rest of it is at this rate.
pub fn Outlook.projection(self, rate: Int) -> Int { @spent + @seconds_left * rate }

pub fn Outlook.is_over(self, rate: Int) -> Bool { @projection(rate) > @ceiling * period_seconds }

// How much the rate rises when one machine changes its mode.
pub fn Outlook.change(self, machine: Size, from: Mode, to: Mode) -> Int {
  @levels[machine].at(to) - @levels[machine].at(from)
}

// ## Terms for claims

// What the household hears of a machine in a mode.
pub spec fn level_in(outlook: Outlook, machine: Int, mode: Mode) -> Int {
  level = outlook.levels.get(machine) else return 0
  if mode is :full { level.full } else if mode is :slow { level.slow } else { 0 }
}

pub spec fn level_of(outlook: Outlook, machine: Int, modes: [Mode]) -> Int {
  running = modes.get(machine) else return 0
  level_in(outlook, machine, running)
}

pub spec fn rate_of(outlook: Outlook, modes: [Mode]) -> Int {
  outlook.background + range_list(0, modes.size).sum(i => level_of(outlook, i, modes))
}

pub spec fn exceeds(outlook: Outlook, rate: Int) -> Bool {
  outlook.spent + outlook.seconds_left * rate > outlook.ceiling * 900
}

pub proof fn one_machine_changes(outlook: Outlook, before: [Mode], after: [Mode], machine: Int) {
  require before.size == after.size, 0 <= machine < before.size
  require every i in 0..before.size { i == machine or before[i] == after[i] }
  claim rate_of(outlook, after) - rate_of(outlook, before)
    == level_of(outlook, machine, after) - level_of(outlook, machine, before)
}
