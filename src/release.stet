// Chooses which machines may run harder again.
import ./mode { ByMode, Mode, louder }
import ./outlook { Outlook, exceeds, level_in, one_machine_changes, rate_of }

// What the unreported machines have done with their holds. A release has to fit either way, as
// room.stet explains.
pub type Supposition = ignored | obeyed

// The outlooks differ in how much of what the meter heard is background. `is_measured` is whether
// the meter is working, and isn't drowned by passing noise.
pub data Household { if_ignored: Outlook, if_obeyed: Outlook, is_measured: Bool }

fn Household.outlook(self, supposed: Supposition) -> read Outlook {
  match supposed {
    :ignored => @if_ignored
    :obeyed => @if_obeyed
  }
}

fn Household.has_levels_for(self, machines: [Machine]) -> Bool {
  @if_ignored.levels.size == machines.size and @if_obeyed.levels.size == machines.size
}

// `has_rested` is whether the machine's last request is old enough to be changed.
pub data Machine {
  asked: Mode,
  loudest_if_ignored: Mode,
  loudest_if_obeyed: Mode,
  has_rested: Bool,
  production: ByMode,
} where loudest_if_obeyed.rank <= loudest_if_ignored.rank

// Returns what to ask of each machine. A mode that differs from `asked` is a release.
pub fn choose_requests(households: [Household], machines: [Machine]) -> List<Mode> {
  require every household in households { household.has_levels_for(machines) }
  claim only_releases(machines, result)

  // **Safe release.** With all of the releases made, each household that hears a released machine
  // is within its ceiling, in this period and in a whole period at the same rate.
  claim every household in households {
    is_safe_for(household, :ignored, machines, result)
      and is_safe_for(household, :obeyed, machines, result)
  }

  // No machine is kept waiting that could be released.
  claim none_can_go(households, machines, result)

  var requests = machines.map(machine => machine.asked)
  while best_release(households, machines, requests) is some(next) {
    spec before = requests
    requests[next.machine] = next.to
    prove every household in households {
      every supposed: Supposition { is_safe_for(household, supposed, machines, requests) }
    } by {
      one_machine_changes(
        outlook_of(household, supposed),
        running(machines, before, supposed),
        running(machines, requests, supposed),
        next.machine,
      )
    }
  }

  requests
}

data Release { machine: Size, to: Mode, worth: F64 }

// Returns the safe release that regains the most production for the noise that it adds.
fn best_release(households: [Household], machines: [Machine], requests: [Mode]) -> Release? {
  require requests.size == machines.size
  require every household in households { household.has_levels_for(machines) }
  claim if result is some(next) {
    can_go(households, machines, requests, next.machine, next.to)
  } else {
    none_can_go(households, machines, requests)
  }

  if_ignored = Prospect(households, machines, requests, :ignored)
  if_obeyed = Prospect(households, machines, requests, :obeyed)
  var best: Release? = none
  for index, machine in machines {
    invariant if best is some(next) {
      can_go(households, machines, requests, next.machine, next.to)
    } else {
      every i in 0..index {
        not can_go(households, machines, requests, i, :slow)
          and not can_go(households, machines, requests, i, :full)
      }
    }

    asked = requests[index]
    to: Mode = if machine.may_rise(asked, :full)
        and if_ignored.fits(households, index, :full)
        and if_obeyed.fits(households, index, :full) {
      :full
    } else if machine.may_rise(asked, :slow)
        and if_ignored.fits(households, index, :slow)
        and if_obeyed.fits(households, index, :slow) {
      :slow
    } else {
      continue
    }

    worth = worth_of(households, machine.production, index, if_obeyed.modes[index], to)
    if best is some(other) and other.worth >= worth { continue }
    best = Release { machine: index, to, worth }
  }

  best
}

// One that isn't being released counts as it is, so a parked machine takes up no room.
fn Machine.loudest_given(self, request: Mode, supposed: Supposition) -> Mode {
  as_it_is = match supposed {
    :ignored => @loudest_if_ignored
    :obeyed => @loudest_if_obeyed
  }

  if request == @asked { as_it_is } else { louder(request, as_it_is) }
}

// A machine that ignored a stop isn't "released" to a mode that it would have to slow down for.
fn Machine.may_rise(self, asked: Mode, to: Mode) -> Bool {
  @has_rested and asked.is_quieter_than(to) and not to.is_quieter_than(@loudest_if_ignored)
}

// Each machine's mode and each household's rate, on one supposition, with the releases so far.
data Prospect { supposed: Supposition, modes: List<Mode>, rates: List<Int> }

fn Prospect.new(
  households: [Household],
  machines: [Machine],
  requests: [Mode],
  supposed: Supposition,
) -> Prospect {
  require requests.size == machines.size
  claim result.supposed == supposed and result.modes == running(machines, requests, supposed)
  claim result.rates.size == households.size
  claim every at, household in households {
    result.rates[at]
      == rate_of(outlook_of(household, supposed), running(machines, requests, supposed))
  }

  modes = List.filled_by(machines.size, i => machines[i].loudest_given(requests[i], supposed))
  rates = households.map(household => household.outlook(supposed).rate(modes))
  Prospect { supposed, modes, rates }
}

// Whether everyone who hears the machine has room for it in this mode.
fn Prospect.fits(self, households: [Household], machine: Size, to: Mode) -> Bool {
  require @rates.size == households.size, machine < @modes.size
  claim result == every at, household in households {
    leaves_room(household, @supposed, @rates[at], machine, @modes[machine], to)
  }

  for at, household in households {
    outlook = household.outlook(@supposed)
    if outlook.levels[machine].full == 0 { continue }

    // Near the end of a period almost anything fits in it, so the rate has to be one that can last.
    rate = @rates[at] + outlook.change(machine, @modes[machine], to)
    if not household.is_measured or outlook.is_over(rate) or rate > outlook.ceiling { return false }
  }

  true
}

fn worth_of(
  households: [Household],
  production: ByMode,
  machine: Size,
  from: Mode,
  to: Mode,
) -> F64 {
  noise = households.sum(household => household.if_obeyed.change(machine, from, to))
  if noise == 0 { return F64.infinity() }
  F64(production.at(to) - production.at(from)) / F64(noise)
}

// ## Terms for claims

pub spec fn running(machines: [Machine], requests: [Mode], supposed: Supposition) -> [Mode] {
  range_list(0, min(machines.size, requests.size))
    .map(i => mode_under(machines[i], requests[i], supposed))
}

spec fn mode_under(machine: Machine, request: Mode, supposed: Supposition) -> Mode {
  mode = if supposed is :obeyed { machine.loudest_if_obeyed } else { machine.loudest_if_ignored }
  if request != machine.asked and request.rank > mode.rank { request } else { mode }
}

spec fn only_releases(machines: [Machine], requests: [Mode]) -> Bool {
  requests.size == machines.size and every i, machine in machines {
    requests[i] == machine.asked
      or (machine.has_rested
        and requests[i].rank > machine.asked.rank
        and requests[i].rank >= machine.loudest_if_ignored.rank)
  }
}

spec fn outlook_of(household: Household, supposed: Supposition) -> Outlook {
  if supposed is :obeyed { household.if_obeyed } else { household.if_ignored }
}

spec fn hears_a_release(outlook: Outlook, machines: [Machine], requests: [Mode]) -> Bool {
  any i in 0..min(machines.size, requests.size) {
    requests[i] != machines[i].asked and level_in(outlook, i, :full) > 0
  }
}

spec fn has_room(household: Household, supposed: Supposition, rate: Int) -> Bool {
  outlook = outlook_of(household, supposed)
  household.is_measured and not exceeds(outlook, rate) and rate <= outlook.ceiling
}

spec fn is_safe_for(
  household: Household,
  supposed: Supposition,
  machines: [Machine],
  requests: [Mode],
) -> Bool {
  outlook = outlook_of(household, supposed)
  if hears_a_release(outlook, machines, requests) {
    has_room(household, supposed, rate_of(outlook, running(machines, requests, supposed)))
  }
}

spec fn leaves_room(
  household: Household,
  supposed: Supposition,
  rate: Int,
  machine: Int,
  from: Mode,
  to: Mode,
) -> Bool {
  outlook = outlook_of(household, supposed)
  rise = level_in(outlook, machine, to) - level_in(outlook, machine, from)
  level_in(outlook, machine, :full) == 0 or has_room(household, supposed, rate + rise)
}

spec fn can_go(
  households: [Household],
  machines: [Machine],
  requests: [Mode],
  i: Int,
  to: Mode,
) -> Bool {
  0 <= i < min(machines.size, requests.size)
    and machines[i].has_rested
    and requests[i].rank < to.rank
    and machines[i].loudest_if_ignored.rank <= to.rank
    and suits_everyone(households, :ignored, running(machines, requests, :ignored), i, to)
    and suits_everyone(households, :obeyed, running(machines, requests, :obeyed), i, to)
}

spec fn suits_everyone(
  households: [Household],
  supposed: Supposition,
  modes: [Mode],
  i: Int,
  to: Mode,
) -> Bool {
  from = modes.get(i) else return false
  every household in households {
    leaves_room(household, supposed, rate_of(outlook_of(household, supposed), modes), i, from, to)
  }
}

spec fn none_can_go(households: [Household], machines: [Machine], requests: [Mode]) -> Bool {
  every i in 0..machines.size {
    not can_go(households, machines, requests, i, :slow)
      and not can_go(households, machines, requests, i, :full)
  }
}
