// The supplied table of how loud each machine is at each household, in each wind.
import csv
import ./energy { Decibels }
import ./mode { ByMode, Mode }
import ./wind { Wind }

// A row with no wind is for every wind that has no row of its own. A machine with no slow level
// can only be stopped.
data Row is csv.Csv {
  machine: Text,
  household: Text,
  wind: Wind?,
  full_db: Decibels,
  slow_db: Decibels?,
}

// What a household hears of a machine, for each of `Wind.all`.
type ByWind = [ByMode; 9]

// It's indexed by household and then by machine, in the order of the lists that `parse` was given.
pub type Contributions { levels: List<List<ByWind>> }

pub data BadTable { reason: Text }

pub fn parse(text: Str, households: [Text], machines: [Text]) -> Contributions {
  rows = csv.decode<Row>(text, ',', csv.RecordOptions { trim_cells: true }) catch e {
    fail BadTable { reason: "{e}" }
  }

  var levels = List.filled(households.size, List.filled(machines.size, [ByMode {}; 9]))
  for (machine, household), group in rows.group_by(row => (row.machine, row.household)) {
    household_index = households.find(household)
      else fail BadTable { reason: "the site has no household called {household}" }
    machine_index = machines.find(machine)
      else fail BadTable { reason: "the site has no machine called {machine}" }
    levels[household_index][machine_index] = by_wind(group) catch e {
      fail BadTable { reason: "{machine} at {household} {e.reason}" }
    }
  }

  // A machine that was left out by mistake would be taken for a silent one.
  for machine in machines {
    if not rows.any(row => row.machine == machine) {
      fail BadTable { reason: "{machine} has no row" }
    }
  }

  // And nothing would be stood down for such a household.
  for household in households {
    if not rows.any(row => row.household == household) {
      fail BadTable { reason: "{household} has no row" }
    }
  }

  // This keeps every projection within an Int.
  for index, household in households {
    together = levels[index].sum(each => i128(loudest(each, Wind.all).full))
    if together > energy.from_decibels(140.0) {
      fail BadTable { reason: "the machines add up to more than 140 dB at {household}" }
    }
  }

  Contributions { levels }
}

// Reads the rows for one machine at one household.
fn by_wind(rows: [Row]) -> ByWind {
  if rows.any(row => rows.count(other => other.wind == row.wind) > 1) {
    fail BadTable { reason: "has two rows for the same wind" }
  }

  var levels = [ByMode {}; 9]
  for wind in Wind.all {
    row = rows.first_where(each => each.wind == wind)
      else rows.first_where(each => each.wind is none)
      else fail BadTable { reason: "has no row for the wind {wind.name}" }
    full = energy.from_decibels(row.full_db)
    slow = energy.from_decibels(row.slow_db else row.full_db)
    if slow > full { fail BadTable { reason: "is louder when it's slow" } }
    levels[Int(wind)] = ByMode { full, slow }
  }

  levels
}

// Returns each machine's energy per second at this household, in the worst of these winds.
pub fn Contributions.at(self, household: Size, winds: [Wind]) -> List<ByMode> {
  require not winds.is_empty()
  claim every machine in 0..max(result.size, @levels[household].size) {
    result.get(machine) is some(level)
      and level.full == @worst(household, machine, winds, :full)
      and level.slow == @worst(household, machine, winds, :slow)
  }

  @levels[household].map(levels => loudest(levels, winds))
}

fn loudest(levels: ByWind, winds: [Wind]) -> ByMode {
  claim result.full == worst_of(levels, winds, :full)
    and result.slow == worst_of(levels, winds, :slow)

  var worst = ByMode {}
  for wind in winds {
    level = levels[Int(wind)]
    worst = ByMode { full: max(worst.full, level.full), slow: max(worst.slow, level.slow) }
  }

  worst
}

// ## Terms for claims

// The table's figure for a machine at a household, in the worst of these winds.
pub spec fn Contributions.worst(
  self,
  household: Int,
  machine: Int,
  winds: [Wind],
  mode: Mode,
) -> Int {
  row = @levels.get(household) else return 0
  levels = row.get(machine) else return 0
  worst_of(levels, winds, mode)
}

spec fn worst_of(levels: ByWind, winds: [Wind], mode: Mode) -> Int {
  claim result >= 0 and every wind in winds { figure(levels, wind, mode) <= result }
  claim result == 0 or any wind in winds { figure(levels, wind, mode) == result }

  last = winds.last() else return 0
  max(worst_of(levels, winds[..winds.size - 1], mode), figure(levels, last, mode))
}

spec fn figure(levels: ByWind, wind: Wind, mode: Mode) -> Int {
  level = levels[Int(wind)]
  if mode is :full { level.full } else if mode is :slow { level.slow } else { 0 }
}
