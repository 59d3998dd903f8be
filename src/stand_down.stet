// Chooses which machines to slow or stop.
import ./mode { ByMode, Mode }
import ./outlook {
  Outlook, exceeds, level_in, level_of, one_machine_changes, rate_of, suits_all_who_hear_more,
}

// `counted` is the mode that the projections assume, which isn't `asked` if the machine is parked
// or hasn't complied.
pub data Machine { asked: Mode, counted: Mode, production: ByMode }

// Asking again for a mode that a machine has ignored would bring no relief.
fn Machine.can_be_asked(self, to: Mode) -> Bool {
  to.is_quieter_than(@asked) and to.is_quieter_than(@counted)
}

// Returns a mode for each machine. One that differs from `counted` is a new request.
pub fn choose_modes(outlooks: [Outlook], machines: [Machine]) -> List<Mode> {
  require every outlook in outlooks { outlook.levels.size == machines.size }
  claim only_stands_down(machines, result)

  // **Protection.** A household is left over its ceiling only if no machine can help it.
  claim every outlook in outlooks { is_protected(outlook, machines, result) }

  // **Nothing needless.** If a request were dropped or eased, a household that hears the difference
  // would be over its ceiling.
  claim none_is_needless(outlooks, machines, result)
  claim every i, machine in machines {
    every milder: Mode {
      if is_milder(machine, result[i], milder) {
        any outlook in outlooks { would_be_over(outlook, result, i, milder) }
      }
    }
  }

  var modes = machines.map(machine => machine.counted)
  while best_step(outlooks, machines, modes) is some(step) { modes[step.machine] = step.to }

  // A later, larger step can make an earlier one needless.
  while costliest_needless(outlooks, machines, modes) is some(easing) {
    spec before = modes
    modes[easing.machine] = easing.to
    prove every outlook in outlooks { is_protected(outlook, machines, modes) } by {
      one_machine_changes(outlook, before, modes, easing.machine)
    }
  }

  prove every i, machine in machines {
    modes[i] == machine.counted or not is_needless(outlooks, machines, modes, i, machine.counted)
  }

  modes
}

data Step { machine: Size, to: Mode, relief: Int, loss: Int }

// Returns the step with the most relief per unit of lost production. Relief is the energy that it
// spares the households that are over their ceilings. A tie goes to the step with more relief.
fn best_step(outlooks: [Outlook], machines: [Machine], modes: [Mode]) -> Step? {
  require modes.size == machines.size
  require every outlook in outlooks { outlook.levels.size == machines.size }
  proved require only_stands_down(machines, modes)
  claim if result is some(step) {
    step.machine < machines.size and machines[step.machine].can_be_asked(step.to)
  } else {
    every outlook in outlooks { is_protected(outlook, machines, modes) }
  }

  // **Best first.** Nothing that could be asked of any machine has a better ratio.
  claim if result is some(best) {
    is_on_offer(outlooks, machines, modes, best.machine, best.to)
      and best.relief == relief_of(outlooks, modes, best.machine, best.to)
      and best.loss == loss_of(machines, modes, best.machine, best.to)
  }

  claim if result is some(best) {
    every i in 0..machines.size {
      every to: Mode {
        if is_on_offer(outlooks, machines, modes, i, to) {
          best.relief * loss_of(machines, modes, i, to)
            >= relief_of(outlooks, modes, i, to) * best.loss
        }
      }
    }
  }

  over = outlooks.filter(outlook => outlook.is_over(outlook.rate(modes)))
  var steps = List<Step>()
  for index, machine in machines {
    invariant every step in steps {
      step.machine < machines.size and machines[step.machine].can_be_asked(step.to)
    }

    invariant every step in steps {
      is_on_offer(outlooks, machines, modes, step.machine, step.to)
        and step.relief == relief_of(outlooks, modes, step.machine, step.to)
        and step.loss == loss_of(machines, modes, step.machine, step.to)
    }

    invariant every i in 0..index {
      every to: Mode {
        if is_on_offer(outlooks, machines, modes, i, to) {
          any step in steps { step.machine == i and step.to == to }
        }
      }
    }

    invariant steps.size > 0 or every outlook in over {
      every i in 0..index {
        level_of(outlook, i, modes) == 0 or machines[i].asked is :stopped
      }
    }

    if machine.step(over, index, modes[index], :slow) is some(step) { steps.push(step) }
    if machine.step(over, index, modes[index], :stopped) is some(step) { steps.push(step) }
  }

  best_of(steps)
}

// Returns none if the step can't be asked for, or helps none of the households that are over.
fn Machine.step(self, over: [Outlook], index: Size, from: Mode, to: Mode) -> Step? {
  claim if result is none and @can_be_asked(to) {
    every outlook in over {
      level_in(outlook, index, from) <= level_in(outlook, index, to)
    }
  }

  claim if result is some(step) {
    step.machine == index and step.to == to and @can_be_asked(to) and step.relief > 0
  }

  spec spared = over.sum(outlook => level_in(outlook, index, from) - level_in(outlook, index, to))
  claim (result is not none)
    == (to.rank < min(min(@asked.rank, @counted.rank), from.rank) and spared > 0)
  claim if result is some(step) {
    step.relief == spared and step.loss == output_in(self, from) - output_in(self, to)
  }

  if not (@can_be_asked(to) and to.is_quieter_than(from)) { return none }
  var relief = 0
  for outlook in over { relief += outlook.change(index, to, from) }

  if relief == 0 { return none }
  Step { machine: index, to, relief, loss: @production.at(from) - @production.at(to) }
}

fn best_of(steps: [Step]) -> Step? {
  require every step in steps { step.relief > 0 and step.loss >= 0 }
  claim (result is none) == steps.is_empty()
  claim if result is some(best) {
    steps.has(best) and every step in steps { best.relief * step.loss >= step.relief * best.loss }
  }

  var best = try steps.first()
  for step in steps {
    // Cross-multiplying is exact, and puts a step that loses nothing first.
    lead = i128(step.relief) * best.loss - i128(best.relief) * step.loss
    if lead > 0 or (lead == 0 and step.relief > best.relief) { best = step }
  }

  best
}

data Easing { machine: Size, to: Mode, gain: Int }

// Of the new requests that could be dropped or eased, returns the one that costs most production.
fn costliest_needless(outlooks: [Outlook], machines: [Machine], modes: [Mode]) -> Easing? {
  require modes.size == machines.size
  require every outlook in outlooks { outlook.levels.size == machines.size }
  claim if result is some(easing) {
    is_needless(outlooks, machines, modes, easing.machine, easing.to)
  } else {
    none_is_needless(outlooks, machines, modes)
  }

  rates = outlooks.map(outlook => outlook.rate(modes))
  var costliest: Easing? = none
  for index, machine in machines {
    invariant if costliest is some(easing) {
      is_needless(outlooks, machines, modes, easing.machine, easing.to)
    } else {
      every i in 0..index {
        not is_needless(outlooks, machines, modes, i, :slow)
          and not is_needless(outlooks, machines, modes, i, :full)
      }
    }

    from = modes[index]
    to: Mode = if machine.can_ease(from, :full)
        and suits_all_who_hear_more(outlooks, rates, index, from, :full) {
      :full
    } else if machine.can_ease(from, :slow)
        and suits_all_who_hear_more(outlooks, rates, index, from, :slow) {
      :slow
    } else {
      continue
    }

    gain = machine.production.at(to) - machine.production.at(from)
    if costliest is some(other) and other.gain >= gain { continue }
    costliest = Easing { machine: index, to, gain }
  }

  costliest
}

fn Machine.can_ease(self, from: Mode, to: Mode) -> Bool {
  from.is_quieter_than(to) and (to == @counted or @can_be_asked(to))
}

// ## Terms for claims

spec fn is_allowed(machine: Machine, mode: Mode) -> Bool {
  mode == machine.counted or mode.rank < min(machine.asked.rank, machine.counted.rank)
}

spec fn only_stands_down(machines: [Machine], modes: [Mode]) -> Bool {
  modes.size == machines.size and every i, machine in machines { is_allowed(machine, modes[i]) }
}

// The energy per second that a step spares the households that are over their ceilings.
spec fn relief_of(outlooks: [Outlook], modes: [Mode], i: Int, to: Mode) -> Int {
  outlooks
    .filter(outlook => exceeds(outlook, rate_of(outlook, modes)))
    .sum(outlook => level_of(outlook, i, modes) - level_in(outlook, i, to))
}

spec fn output_in(machine: Machine, mode: Mode) -> Int {
  if mode is :full {
    machine.production.full
  } else if mode is :slow {
    machine.production.slow
  } else {
    0
  }
}

spec fn loss_of(machines: [Machine], modes: [Mode], i: Int, to: Mode) -> Int {
  machine = machines.get(i) else return 0
  output_in(machine, modes.get(i) else to) - output_in(machine, to)
}

spec fn is_on_offer(
  outlooks: [Outlook],
  machines: [Machine],
  modes: [Mode],
  i: Int,
  to: Mode,
) -> Bool {
  0 <= i < min(machines.size, modes.size)
    and to.rank < modes[i].rank
    and is_allowed(machines[i], to)
    and relief_of(outlooks, modes, i, to) > 0
}

spec fn is_protected(outlook: Outlook, machines: [Machine], modes: [Mode]) -> Bool {
  if exceeds(outlook, rate_of(outlook, modes)) {
    every i, machine in machines {
      level_of(outlook, i, modes) == 0 or machine.asked is :stopped
    }
  }
}

// `chosen` is a new request, and the machine could be asked for `milder` instead, or left to run
// so.
pub spec fn is_milder(machine: Machine, chosen: Mode, milder: Mode) -> Bool {
  chosen != machine.counted
    and chosen.rank < milder.rank
    and (milder.rank >= machine.counted.rank or is_allowed(machine, milder))
}

// The household would hear this machine's change of mode, and be over its ceiling.
pub spec fn would_be_over(outlook: Outlook, modes: [Mode], i: Int, to: Mode) -> Bool {
  rise = level_in(outlook, i, to) - level_of(outlook, i, modes)
  rise > 0 and exceeds(outlook, rate_of(outlook, modes) + rise)
}

spec fn is_needless(
  outlooks: [Outlook],
  machines: [Machine],
  modes: [Mode],
  i: Int,
  to: Mode,
) -> Bool {
  0 <= i < min(machines.size, modes.size)
    and modes[i].rank < to.rank
    and is_allowed(machines[i], to)
    and every outlook in outlooks {
      rise = level_in(outlook, i, to) - level_of(outlook, i, modes)
      rise == 0 or not exceeds(outlook, rate_of(outlook, modes) + rise)
    }
}

spec fn none_is_needless(outlooks: [Outlook], machines: [Machine], modes: [Mode]) -> Bool {
  every i in 0..machines.size {
    not is_needless(outlooks, machines, modes, i, :slow)
      and not is_needless(outlooks, machines, modes, i, :full)
  }
}
