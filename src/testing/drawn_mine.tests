// A mine and a night that are drawn from a seed. It knows what really happened, and shares no
// arithmetic with the keeper. Times are from 22:00, and every limit is 35 dB.
import json
import random { Rng }
import ./demo_mine { energy_of }
import ../mode { Mode }
import ./times
import ../site { HouseholdEntry, MachineEntry, Site, SiteFile }
import ../standing { Report }

// A machine at one household. A west wind makes it louder, and slowing makes it quieter.
data Level { calm_db: Int, west_adds: Int, slowing_takes: Int }

pub data Machine {
  name: Text,
  production: Int,
  slow_production: Int,
  time_to_obey: Duration?,  // none if it ignores every request
  levels: List<Level?>,     // by household
}

pub table FleetState | reports: Bool | takes: Bool | answers: Bool {
  up                 | true          | true        | true
  out                | false         | false       | false
  refusing           | true          | false       | false
  not_reporting      | false         | true        | true
  losing_answers     | true          | true        | false
  silently_taking    | false         | true        | false
}

pub data Spell {
  until: Duration,
  is_west: Bool,
  fleet: FleetState = :up,
  left_out: List<Int> = [],  // the machines that the reports don't have
  lost_meter: Int? = none,   // it still has its readings when it's back
  is_keeper_dead: Bool = false,
}

// A request that the keeper sent, whether or not it was taken.
pub data Call { at: Duration, mode: Mode, is_taken: Bool }

pub data DrawnMine {
  households: List<Text>,
  machines: List<Machine>,
  begins: Duration,
  spells: List<Spell>,
  calls: List<List<Call>>,    // by machine
  background_db: F64 = 24.0,  // the real one, though the site file always gives 24
}

pub fn DrawnMine.new(seed: u32, begins: Duration, ends: Duration) -> DrawnMine {
  var rng = random.new(seed)
  households = List.filled_by(rng.between(1, 3), index => "House {index}")
  var machines =
    List.filled_by(rng.between(1, 6), index => draw_machine(edit rng, index, households.size))

  // A household that hears nothing would be refused.
  for household in 0..households.size {
    if machines.all(machine => machine.levels[household] is none) {
      machines[0].levels[household] = draw_level(edit rng)
    }
  }

  var spells = List<Spell>(), until = begins, is_west = false
  while until < ends {
    until = min(until + 5s * rng.between(1, if rng.chance(0.5) { 4 } else { 30 }), ends)
    if not spells.is_empty() and rng.chance(0.1) {
      spells.push(Spell { until, is_west, is_keeper_dead: true })
      continue
    }

    if rng.chance(0.3) { is_west = not is_west }
    spells.push(Spell {
      until,
      is_west,
      fleet: if rng.chance(0.4) { :up } else { FleetState.all[rng.below(FleetState.all.size)] },
      left_out: List.filled_by(max(rng.between(-5, 2), 0), _ => rng.below(machines.size)),
      lost_meter: if rng.chance(0.15) { rng.below(households.size) } else { none },
    })
  }

  spells.push(Spell { until: ends + 10s, is_west })  // All is well at the end.
  DrawnMine { households, machines, begins, spells, calls: machines.map(_ => List<Call>()) }
}

fn draw_machine(edit rng: Rng, index: Int, households: Int) -> Machine {
  nearest = rng.below(households)
  production = 100 * rng.below(6)
  Machine {
    name: "Machine {index}",
    production,
    slow_production: production * rng.below(5) / 4,
    time_to_obey: if rng.chance(0.1) { none } else { 1s * rng.between(1, 30) },
    levels: List.filled_by(households, household => {
      if household != nearest and rng.chance(0.4) { return none }
      draw_level(edit rng)
    }),
  }
}

fn draw_level(edit rng: Rng) -> Level {
  Level { calm_db: rng.between(22, 32), west_adds: rng.below(7), slowing_takes: rng.below(9) }
}

// ## What the operator supplies

pub fn DrawnMine.site(self) -> Site { @site_from(@site_file()) }

pub fn DrawnMine.site_from(self, file: SiteFile) -> Site {
  Site(file, @table_text(), times.local())
}

pub fn DrawnMine.site_file(self) -> SiteFile {
  SiteFile {
    weather_station: "http://weather.example",
    households: @households.map(name => {
      HouseholdEntry { name, meter: "http://meter.example", limit_db: 35.0, background_db: 24.0 }
    }),
    machines: @machines.map(each => MachineEntry {
      name: each.name,
      production: each.production,
      slow_production: each.slow_production,
    }),
  }
}

pub fn DrawnMine.site_text(self, address: Str) -> Text {
  households = List.filled_by(@households.size, index => {
    entry = json.object().put("name", @households[index]).put("meter", "{address}/meters/{index}")
    entry.put("limit_db", 35).put("background_db", 24).finish()
  })

  machines = @machines.map(machine => {
    entry = json.object().put("name", machine.name).put("production", machine.production)
    entry.put("slow_production", machine.slow_production).finish()
  })

  site = json.object().put("weather_station", "{address}/station")
  site.raw_list("households", households).raw_list("machines", machines).finish()
}

pub fn DrawnMine.table_text(self) -> Text {
  var rows = "machine,household,wind,full_db,slow_db\n"
  for machine in @machines {
    for index, household in @households {
      level = machine.levels[index] else continue
      for (wind, full) in [("", level.calm_db), ("w", level.calm_db + level.west_adds)] {
        rows.add("{machine.name},{household},{wind},{full},{full - level.slowing_takes}\n")
      }
    }
  }

  rows
}

// ## What happens

pub fn DrawnMine.spell(self, at: Duration) -> read Spell {
  @spells.first_where(spell => at < spell.until) else @spells[@spells.size - 1]
}

// The times of all the rounds, including those that the keeper is dead for.
pub fn DrawnMine.rounds(self) -> List<Duration> {
  ends = @spells[@spells.size - 1].until
  List.filled_by((ends - @begins) / 5s, round => @begins + 5s * round)
}

// Returns whether the fleet system answers that it took the request.
pub fn DrawnMine.request(edit self, name: Str, mode: Mode, at: Duration) -> Bool {
  machine = @machines.find_where(each => each.name == name) else panic("it's one of the mine's")
  fleet = @spell(at).fleet
  @calls[machine].push(Call { at, mode, is_taken: fleet.takes })
  fleet.answers
}

// The fleet system loses every hold, as when it restarts or someone lifts them by hand.
pub fn DrawnMine.forget(edit self, at: Duration) {
  for edit calls in @calls { calls.push(Call { at, mode: :full, is_taken: true }) }
}

// The request that the fleet system had at this time, as it first took it.
pub fn DrawnMine.request_at(self, machine: Int, at: Duration) -> Call {
  var latest = Call { at: 0s, mode: :full, is_taken: true }
  for call in @calls[machine] {
    if call.is_taken and call.at <= at and call.mode != latest.mode { latest = call }
  }

  latest
}

pub fn DrawnMine.running(self, machine: Int, at: Duration) -> Mode {
  delay = @machines[machine].time_to_obey else return :full
  @request_at(machine, at - delay).mode
}

pub fn DrawnMine.is_reported(self, machine: Int, at: Duration) -> Bool {
  spell = @spell(at)
  at >= @begins
    and spell.fleet.reports
    and not spell.left_out.has(machine)
    and not spell.is_keeper_dead
}

pub fn DrawnMine.reports(self, at: Duration) -> Map<Text, Report> {
  var reports = Map<Text, Report>()
  for index, machine in @machines {
    if not @is_reported(index, at) { continue }
    reports[machine.name] = Report { mode: @running(index, at), asked: @request_at(index, at).mode }
  }

  reports
}

// The energy of one second at a household, with each machine in the mode that's given for it.
pub fn DrawnMine.rate(self, household: Int, is_west: Bool, mode_of: fn(Int) -> Mode) -> F64 {
  var total = energy_of(@background_db)
  for index, machine in @machines {
    level = machine.levels[household] else continue
    full = level.calm_db + if is_west { level.west_adds } else { 0 }
    total += match mode_of(index) {
      :full => energy_of(F64(full))
      :slow => energy_of(F64(full - level.slowing_takes))
      :stopped => 0.0
    }
  }

  total
}

pub fn DrawnMine.heard(self, household: Int, at: Duration) -> F64 {
  @rate(household, @spell(at).is_west, machine => @running(machine, at))
}
