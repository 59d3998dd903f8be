// The site file, which lists the households and the machines.
import codec
import json { Json }
import sha256
import system
import zone { Zone }
import ./contributions { Contributions }
import ./day { Day, QuarterHour, quarter_hour_of }
import ./energy { Decibels, Energy, Loudness }
import ./mode { ByMode }
import ./tally { Counting }
import ./wind { Wind }

// A name goes into the liaison's record as it is.
type Name = Text where is_name(it), "must be one line of text, with no space at either end"

fn is_name(text: Str) -> Bool {
  not text.is_empty() and text == text.trim() and not text.chars.any(c => c.is_unsafe_to_print())
}

// A machine's name is part of an address at the fleet system too.
type MachineName = Name where is_path_segment(it), "can't be . or .., or have a slash"

fn is_path_segment(text: Str) -> Bool {
  text != "." and text != ".." and not text.contains("/") and not text.contains("\\")
}

type GraceSeconds = Int where 1 <= it <= 900

pub data SiteFile {
  weather_station: system.Setting,
  households: List<HouseholdEntry>,
  machines: List<MachineEntry>,
  margin_db: Decibels = 0.5,
  comply_seconds: GraceSeconds = 30,
  day_from: QuarterHour? = none,
  day_to: QuarterHour? = none,
}
  where not households.is_empty(), "there has to be a household",
    Set.of(households.map(each => each.name)).size == households.size,
    "two households have the same name",
    Set.of(machines.map(each => each.name)).size == machines.size,
    "two machines have the same name",
    day_from is none or day_to is not none, "day_to is missing",
    day_to is none or day_from is not none, "day_from is missing",
    not (day_from is some(from) and day_to is some(to) and from >= to),
    "day_from has to be before day_to",
    day_from is not none or households.all(each => each.day_limit_db is none),
    "day_limit_db needs day_from and day_to"

pub SiteFile is Json

pub data HouseholdEntry {
  name: Name,
  meter: system.Setting,
  limit_db: Decibels,
  day_limit_db: Decibels? = none,
  background_db: Decibels,
  mine_only: Bool = false,
  passing_db: F64? = none,
}
  where background_db < limit_db, "background_db has to be below limit_db",
    (day_limit_db else limit_db) >= limit_db, "day_limit_db can't be below limit_db"

pub data MachineEntry { name: MachineName, production: Size, slow_production: Size = 0 }
  where slow_production <= production, "slow_production can't be above production"

// Machines are stood down above `target`, and released only within `release_mark`. The first gap
// leaves them time to respond, and the second keeps them from being released and held in turn.
pub type Limits {
  pub readonly limit: Loudness,
  pub readonly target: Loudness,
  pub readonly release_mark: Loudness,
}
  claim @release_mark <= @target <= @limit

const release_margin_db = 0.5

fn Limits.new(limit_db: Decibels, margin: Decibels) -> Limits {
  limit = energy.from_decibels(limit_db)
  target = energy.lowered(limit, margin)
  Limits { limit, target, release_mark: energy.lowered(target, release_margin_db) }
}

pub type Household {
  pub readonly name: Text,
  pub readonly meter_id: Text,  // a digest of its address, which may have a key in it
  pub readonly by_night: Limits,
  pub readonly by_day: Limits?,  // with none, the night's apply around the clock
  pub readonly background: Loudness,
  pub readonly counting: Counting,
}

pub data Machine { name: Text, production: ByMode }

pub type Site {
  pub readonly households: List<Household>,
  pub readonly machines: List<Machine>,
  pub readonly contributions: Contributions,
  pub readonly grace: Duration,
  pub readonly day: Day?,
}
  // The keeper's state goes by name.
  claim @households.all_distinct(each => each.name) and @machines.all_distinct(each => each.name)

pub fn Site.new(file: SiteFile, table_text: Str, local: Zone) -> Site {
  machines = file.machines.map(entry => Machine {
    name: entry.name,
    production: ByMode { full: entry.production, slow: entry.slow_production },
  })

  levels = contributions.parse(
    table_text,
    file.households.map(each => each.name),
    machines.map(each => each.name),
  )
  var households = List<Household>()
  for index, entry in file.households {
    invariant households.size == index
    invariant every at, each in households { each.name == file.households[at].name }

    machines_at_most = levels.at(index, Wind.all).sum(level => level.full)
    households.push(household(entry, file.margin_db, machines_at_most))
  }

  grace = 1s * file.comply_seconds
  Site { households, machines, contributions: levels, grace, day: file.day(local) }
}

fn SiteFile.day(self, local: Zone) -> Day? { Day(try @day_from, try @day_to, local) }

// A household's limits in the quarter hour that `at` is in.
pub fn Site.limits(self, household: Household, at: Moment) -> Limits {
  claim if @day is some(hours) and hours.shows_day(quarter_hour_of(at)) {
    result == (household.by_day else household.by_night)
  }

  // **Never the day's limit at night,** nor for a household that wasn't promised one.
  claim if result != household.by_night {
    result == household.by_day and @day is some(hours) and hours.shows_day(quarter_hour_of(at))
  }

  if household.by_day is some(higher) and @day is some(hours) and hours.has(at) { return higher }
  household.by_night
}

// **One limit for each quarter hour (rule 10).**
pub proof fn Site.has_one_limit(self, household: Household, start: Moment, at: Moment) {
  require start.micros() >= 0, start.micros() % 900_000_000 == 0
  require start.micros() <= at.micros() < start.micros() + 900_000_000
  claim @limits(household, at) == @limits(household, start)
}

fn household(entry: HouseholdEntry, margin: Decibels, machines_at_most: Energy) -> Household {
  Household {
    name: entry.name,
    meter_id: codec.hex(sha256.sha256(entry.meter)),
    by_night: Limits(entry.limit_db, margin),
    by_day: entry.day_limit_db.map(limit_db => Limits(limit_db, margin)),
    background: energy.from_decibels(entry.background_db),
    counting: Counting {
      is_mine_only: entry.mine_only,
      passing: passing_level(entry, machines_at_most),
    },
  }
}

// This keeps the mine's own noise from being set aside, even if the table understates it a little.
const passing_margin_db = 5.0

// In floats, 35.3 less 30.3 is a hair under 5.
const float_error = 1e-9

pub data BadPassingLevel { reason: Text }

fn passing_level(entry: HouseholdEntry, machines_at_most: Energy) -> Loudness? {
  given = try entry.passing_db
  subject = "passing_db at {entry.name}"
  most = energy.average_decibels(machines_at_most + energy.from_decibels(entry.background_db), 1)
  if given - max(entry.limit_db, most) < passing_margin_db - float_error {
    fail BadPassingLevel {
      reason: "{subject} has to be at least 5 dB above both limit_db and the {most.to_fixed(2)} dB that the table allows there",
    }
  }

  level = Decibels.of(given) else fail BadPassingLevel { reason: "{subject} can't be above 140" }
  energy.from_decibels(level)
}
