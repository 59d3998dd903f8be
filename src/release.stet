// Chooses which machines may run harder again.
import ./mode { ByMode, Mode, louder }
import ./outlook { Outlook, exceeds, level_in, one_machine_changes, rate_of }

// `is_measured` is whether the household's meter is working, and isn't drowned by passing noise.
// What it heard is more or less background, depending on what the unreported machines have done. So
// a household may be given twice, with and without `supposes_obedience`.
pub data Household { outlook: Outlook, is_measured: Bool, supposes_obedience: Bool = false }

// `counted` is the loudest that the machine may be running, and `loudest_if_obeyed` the loudest if
// it has obeyed its holds. `has_rested` is whether its last request is old enough to be changed.
pub data Machine {
  asked: Mode,
  counted: Mode,
  loudest_if_obeyed: Mode,
  has_rested: Bool,
  production: ByMode,
} where loudest_if_obeyed.rank <= counted.rank

// Returns what to ask of each machine. A mode that differs from `asked` is a release.
pub fn choose_requests(households: [Household], machines: [Machine]) -> List<Mode> {
  require every household in households { household.outlook.levels.size == machines.size }
  claim only_releases(machines, result)

  // **Safe release.** With all of the releases made, each household that hears a released machine
  // is within its ceiling, in this period and in a whole period at the same rate.
  claim every household in households {
    if hears_a_release(household, machines, result) {
      has_room(
        household,
        rate_of(household.outlook, running(machines, result, household.supposes_obedience)),
      )
    }
  }

  // No machine is kept waiting that could be released.
  claim none_can_go(households, machines, result)

  var requests = machines.map(machine => machine.asked)
  while best_release(households, machines, requests) is some(next) {
    spec before = requests
    requests[next.machine] = next.to
    prove every household in households {
      if hears_a_release(household, machines, requests) {
        has_room(
          household,
          rate_of(household.outlook, running(machines, requests, household.supposes_obedience)),
        )
      }
    } by {
      one_machine_changes(
        household.outlook,
        running(machines, before, household.supposes_obedience),
        running(machines, requests, household.supposes_obedience),
        next.machine,
      )
    }
  }

  requests
}

data Release { machine: Size, to: Mode, worth: F64 }

// Returns the safe release that regains the most production for the noise that it adds.
fn best_release(households: [Household], machines: [Machine], requests: [Mode]) -> Release? {
  require requests.size == machines.size
  require every household in households { household.outlook.levels.size == machines.size }
  claim if result is some(next) {
    can_go(households, machines, requests, next.machine, next.to)
  } else {
    none_can_go(households, machines, requests)
  }

  modes = List.filled_by(machines.size, i => machines[i].loudest_given(requests[i], false))
  obeying = List.filled_by(machines.size, i => machines[i].loudest_given(requests[i], true))
  prove modes == running(machines, requests, false)
  prove obeying == running(machines, requests, true)
  rates =
    households.map(each => each.outlook.rate(if each.supposes_obedience { obeying } else { modes }))
  var best: Release? = none
  for index, machine in machines {
    invariant if best is some(next) {
      can_go(households, machines, requests, next.machine, next.to)
    } else {
      every i in 0..index {
        not can_go(households, machines, requests, i, :slow)
          and not can_go(households, machines, requests, i, :full)
      }
    }

    asked = requests[index]
    to: Mode = if machine.may_rise(asked, :full)
        and machine.fits(households, rates, index, asked, :full) {
      :full
    } else if machine.may_rise(asked, :slow)
        and machine.fits(households, rates, index, asked, :slow) {
      :slow
    } else {
      continue
    }

    worth = worth_of(households, machine.production, index, obeying[index], to)
    if best is some(other) and other.worth >= worth { continue }
    best = Release { machine: index, to, worth }
  }

  best
}

// One that isn't being released counts as it is, so a parked machine takes up no room.
fn Machine.loudest_given(self, request: Mode, is_obeying: Bool) -> Mode {
  as_it_is = if is_obeying { @loudest_if_obeyed } else { @counted }
  if request == @asked { as_it_is } else { louder(request, as_it_is) }
}

// A machine that ignored a stop isn't "released" to a mode that it would have to slow down for.
fn Machine.may_rise(self, asked: Mode, to: Mode) -> Bool {
  @has_rested and asked.is_quieter_than(to) and not to.is_quieter_than(@counted)
}

fn Machine.fits(
  self,
  households: [Household],
  rates: [Int],
  index: Size,
  asked: Mode,
  to: Mode,
) -> Bool {
  require rates.size == households.size
  claim result == every at, household in households {
    leaves_room(
      household,
      rates[at],
      index,
      mode_under(self, asked, household.supposes_obedience),
      to,
    )
  }

  for at, Household { outlook, is_measured, supposes_obedience } in households {
    if outlook.levels[index].full == 0 { continue }

    // Near the end of a period almost anything fits in it, so the rate has to be one that can last.
    rate = rates[at] + outlook.change(index, @loudest_given(asked, supposes_obedience), to)
    if not is_measured or outlook.is_over(rate) or rate > outlook.ceiling { return false }
  }

  true
}

fn worth_of(
  households: [Household],
  production: ByMode,
  machine: Size,
  from: Mode,
  to: Mode,
) -> F64 {
  noise = households.sum(household => household.outlook.change(machine, from, to))
  if noise == 0 { return F64.infinity() }
  F64(production.at(to) - production.at(from)) / F64(noise)
}

// ## Terms for claims

pub spec fn running(machines: [Machine], requests: [Mode], are_obeying: Bool) -> [Mode] {
  range_list(0, min(machines.size, requests.size))
    .map(i => mode_under(machines[i], requests[i], are_obeying))
}

spec fn mode_under(machine: Machine, request: Mode, is_obeying: Bool) -> Mode {
  mode = if is_obeying { machine.loudest_if_obeyed } else { machine.counted }
  if request != machine.asked and request.rank > mode.rank { request } else { mode }
}

spec fn only_releases(machines: [Machine], requests: [Mode]) -> Bool {
  requests.size == machines.size and every i, machine in machines {
    requests[i] == machine.asked
      or (machine.has_rested
        and requests[i].rank > machine.asked.rank
        and requests[i].rank >= machine.counted.rank)
  }
}

spec fn hears_a_release(household: Household, machines: [Machine], requests: [Mode]) -> Bool {
  any i in 0..min(machines.size, requests.size) {
    requests[i] != machines[i].asked and level_in(household.outlook, i, :full) > 0
  }
}

spec fn has_room(household: Household, rate: Int) -> Bool {
  household.is_measured
    and not exceeds(household.outlook, rate)
    and rate <= household.outlook.ceiling
}

spec fn leaves_room(household: Household, rate: Int, machine: Int, from: Mode, to: Mode) -> Bool {
  rise = level_in(household.outlook, machine, to) - level_in(household.outlook, machine, from)
  level_in(household.outlook, machine, :full) == 0 or has_room(household, rate + rise)
}

spec fn can_go(
  households: [Household],
  machines: [Machine],
  requests: [Mode],
  i: Int,
  to: Mode,
) -> Bool {
  0 <= i < min(machines.size, requests.size)
    and machines[i].has_rested
    and requests[i].rank < to.rank
    and machines[i].counted.rank <= to.rank
    and every household in households {
      modes = running(machines, requests, household.supposes_obedience)
      leaves_room(household, rate_of(household.outlook, modes), i, modes[i], to)
    }
}

spec fn none_can_go(households: [Household], machines: [Machine], requests: [Mode]) -> Bool {
  every i in 0..machines.size {
    not can_go(households, machines, requests, i, :slow)
      and not can_go(households, machines, requests, i, :full)
  }
}
