// A household at the start of a period, which hears each machine at these (full, slow) rates.
fn hearing(ceiling: Size, levels: [(Int, Int)]) -> Outlook {
  Outlook {
    spent: 0,
    seconds_left: 900,
    background: 0,
    levels: levels.map(((full, slow)) => ByMode { full, slow }),
    ceiling,
  }
}

fn working(full: Int, slow: Int = 0) -> Machine {
  Machine { asked: :full, counted: :full, production: ByMode { full, slow } }
}

test "nothing is stood down for a household that's exactly at its ceiling" {
  expect choose_modes([hearing(100, [(60, 30), (40, 20)])], [working(10), working(10)])
    == [:full, :full]
}

test "the most relief per unit of production goes first, and not the loudest machine" {
  expect choose_modes([hearing(100, [(90, 90), (40, 40)])], [working(1000), working(100)])
    == [:full, :stopped]
}

test "a machine is slowed when that's enough" {
  expect choose_modes([hearing(50, [(100, 40)])], [working(100, 70)]) == [:slow]
  expect choose_modes([hearing(39, [(100, 40)])], [working(100, 70)]) == [:stopped]
}

test "a cheap stop is dropped when a larger one is needed anyway" {
  expect choose_modes([hearing(50, [(10, 10), (100, 100)])], [working(1), working(1000)])
    == [:full, :stopped]
}

test "a cheap stop is eased to a slow when a larger one leaves room for that" {
  expect choose_modes([hearing(5, [(10, 5), (100, 100)])], [working(2), working(1000)])
    == [:slow, :stopped]
}

test "relief for a household that's within its ceiling counts for nothing" {
  outlooks = [hearing(100, [(60, 60), (50, 50)]), hearing(9000, [(0, 0), (8000, 8000)])]
  expect choose_modes(outlooks, [working(10), working(10)]) == [:stopped, :full]
}

test "when the allowance is gone, only the machines that the household hears are stopped" {
  outlook = Outlook { ..hearing(100, [(5, 2), (0, 0)]), spent: 100_000, seconds_left: 300 }
  expect choose_modes([outlook], [working(10, 5), working(0)]) == [:stopped, :full]
}

test "others make up for a machine that won't stop, and one that won't slow is asked to stop" {
  outlook = hearing(100, [(80, 10), (40, 40)])
  refusing = Machine { ..working(10, 9), asked: :stopped }
  expect choose_modes([outlook], [refusing, working(500)]) == [:full, :stopped]
  expect choose_modes([outlook], [Machine { ..refusing, asked: :slow }, working(500)])
    == [:stopped, :full]
}

type Small = Int where 0 <= it <= 6

// Each amount is what slowing takes off, and then what's left.
data Sample { near: (Small, Small), far: (Small, Small), production: (Small, Small) }

test "the first step has the best ratio of any" (samples: List<Sample>, near: Small, far: Small) {
  outlooks = [
    hearing(near * 4, samples.map(each => (each.near.0 + each.near.1, each.near.1))),
    hearing(far * 4, samples.map(each => (each.far.0 + each.far.1, each.far.1))),
  ]
  machines = samples.map(each => working(each.production.0 + each.production.1, each.production.1))
  near_counts = if samples.sum(each => each.near.0 + each.near.1) > near * 4 { 1 } else { 0 }
  far_counts = if samples.sum(each => each.far.0 + each.far.1) > far * 4 { 1 } else { 0 }

  var ratios = Map<(Int, Mode), F64>()
  for index, each in samples {
    slowing = near_counts * each.near.0 + far_counts * each.far.0
    stopping = slowing + near_counts * each.near.1 + far_counts * each.far.1
    if slowing > 0 {
      ratios[(index, :slow)] = F64(slowing) / F64(each.production.0)
    }

    if stopping > 0 {
      ratios[(index, :stopped)] = F64(stopping) / F64(each.production.0 + each.production.1)
    }
  }

  if best_step(outlooks, machines, machines.map(machine => machine.counted)) is some(step) {
    chosen = ratios.get((step.machine, step.to)) else panic("the step brings relief")
    expect ratios.values().all(ratio => ratio <= chosen)
  } else {
    expect ratios.is_empty()
  }
}

// ## A plain version of the whole plan

data Plan { outlooks: List<Outlook>, machines: List<Machine>, modes: List<Mode> }

fn Plan.is_over(self, outlook: Outlook) -> Bool {
  indexes(@modes).sum(i => outlook.levels[i].at(@modes[i])) > outlook.ceiling
}

fn indexes(modes: [Mode]) -> List<Int> { List.filled_by(modes.size, i => i) }

// Every plan that differs from this one at one machine, and what that does to the production.
fn Plan.neighbors(self) -> List<(Plan, Int)> {
  var neighbors = List<(Plan, Int)>()
  for i, machine in @machines {
    for to in [Mode.full, :slow, :stopped] {
      is_new_request = to.rank < machine.asked.rank and to.rank < machine.counted.rank
      if to == @modes[i] or not (is_new_request or to == machine.counted) { continue }
      var next = copy self
      next.modes[i] = to
      neighbors.push((next, machine.production.at(to) - machine.production.at(@modes[i])))
    }
  }

  neighbors
}

fn Plan.rise(self, next: Plan, outlook: Outlook) -> Int {
  indexes(@modes).sum(i => outlook.levels[i].at(next.modes[i]) - outlook.levels[i].at(@modes[i]))
}

fn Plan.after_best_step(self) -> Plan? {
  over = @outlooks.filter(outlook => @is_over(outlook))
  steps = @neighbors().filter_map(((next, gain)) => {
    relief = -over.sum(outlook => @rise(next, outlook))
    if relief > 0 { (next, F64(relief) / F64(-gain), relief) } else { none }
  })

  best = try steps.min_by(step => (-step.1, -step.2))
  best.0
}

fn Plan.without_costliest_needless(self) -> Plan? {
  easings = @neighbors().filter(((next, _)) => {
    next.modes.sum(mode => mode.rank) > @modes.sum(mode => mode.rank)
      and @outlooks.all(outlook => @rise(next, outlook) == 0 or not next.is_over(outlook))
  })

  costliest = try easings.min_by(easing => -easing.1)
  costliest.0
}

// Each machine, with what it has been asked and what it's counted as.
type Fleet = List<(Sample, Mode, Mode)> where it.size <= 10

test "the whole plan is a plain version's, which tries every step" (
  samples: Fleet,
  near: Small,
  far: Small,
  is_fresh: Bool,
) {
  outlooks: List<Outlook> = [
    hearing(near * 4, samples.map(((each, _, _)) => (each.near.0 + each.near.1, each.near.1))),
    hearing(far * 4, samples.map(((each, _, _)) => (each.far.0 + each.far.1, each.far.1))),
  ]
  machines = samples.map(((each, asked, counted)) => {
    fresh = working(each.production.0 + each.production.1, each.production.1)
    if is_fresh { fresh } else { Machine { ..fresh, asked, counted } }
  })

  var plan = Plan { outlooks, machines, modes: machines.map(machine => machine.counted) }
  while plan.after_best_step() is some(next) { plan = next }
  while plan.without_costliest_needless() is some(next) { plan = next }
  expect choose_modes(outlooks, machines) == plan.modes
}

test "of two requests that could each be dropped, but not both, the costlier one is" {
  outlook = hearing(10, [(10, 10), (10, 10), (100, 100)])
  expect choose_modes([outlook], [working(1), working(2), working(1000)])
    == [:stopped, :full, :stopped]
  expect choose_modes([outlook], [working(2), working(1), working(1000)])
    == [:full, :stopped, :stopped]
}
