// A household at the start of a period, which hears each machine at these (full, slow) rates.
fn hearing(ceiling: Size, levels: [(Int, Int)]) -> Outlook {
  Outlook {
    spent: 0,
    seconds_left: 900,
    background: 0,
    levels: levels.map(((full, slow)) => ByMode { full, slow }),
    ceiling,
  }
}

fn working(full: Int, slow: Int = 0) -> Machine {
  Machine { asked: :full, counted: :full, production: ByMode { full, slow } }
}

test "nothing is stood down for a household that's exactly at its ceiling" {
  expect choose_modes([hearing(100, [(60, 30), (40, 20)])], [working(10), working(10)])
    == [:full, :full]
}

test "the most relief per unit of production goes first, and not the loudest machine" {
  expect choose_modes([hearing(100, [(90, 90), (40, 40)])], [working(1000), working(100)])
    == [:full, :stopped]
}

test "a machine is slowed when that's enough" {
  expect choose_modes([hearing(50, [(100, 40)])], [working(100, 70)]) == [:slow]
  expect choose_modes([hearing(39, [(100, 40)])], [working(100, 70)]) == [:stopped]
}

test "a cheap stop is dropped when a larger one is needed anyway" {
  expect choose_modes([hearing(50, [(10, 10), (100, 100)])], [working(1), working(1000)])
    == [:full, :stopped]
}

test "a cheap stop is eased to a slow when a larger one leaves room for that" {
  expect choose_modes([hearing(5, [(10, 5), (100, 100)])], [working(2), working(1000)])
    == [:slow, :stopped]
}

test "relief for a household that's within its ceiling counts for nothing" {
  outlooks = [hearing(100, [(60, 60), (50, 50)]), hearing(9000, [(0, 0), (8000, 8000)])]
  expect choose_modes(outlooks, [working(10), working(10)]) == [:stopped, :full]
}

test "when the allowance is gone, only the machines that the household hears are stopped" {
  outlook = Outlook { ..hearing(100, [(5, 2), (0, 0)]), spent: 100_000, seconds_left: 300 }
  expect choose_modes([outlook], [working(10, 5), working(0)]) == [:stopped, :full]
}

test "others make up for a machine that won't stop, and one that won't slow is asked to stop" {
  outlook = hearing(100, [(80, 10), (40, 40)])
  refusing = Machine { ..working(10, 9), asked: :stopped }
  expect choose_modes([outlook], [refusing, working(500)]) == [:full, :stopped]
  expect choose_modes([outlook], [Machine { ..refusing, asked: :slow }, working(500)])
    == [:stopped, :full]
}

type Small = Int where 0 <= it <= 6

// Each amount is what slowing takes off, and then what's left.
data Sample { near: (Small, Small), far: (Small, Small), production: (Small, Small) }

test "the first step has the best ratio of any" (samples: List<Sample>, near: Small, far: Small) {
  outlooks = [
    hearing(near * 4, samples.map(each => (each.near.0 + each.near.1, each.near.1))),
    hearing(far * 4, samples.map(each => (each.far.0 + each.far.1, each.far.1))),
  ]
  machines = samples.map(each => working(each.production.0 + each.production.1, each.production.1))
  near_counts = if samples.sum(each => each.near.0 + each.near.1) > near * 4 { 1 } else { 0 }
  far_counts = if samples.sum(each => each.far.0 + each.far.1) > far * 4 { 1 } else { 0 }

  var ratios = Map<(Int, Mode), F64>()
  for index, each in samples {
    slowing = near_counts * each.near.0 + far_counts * each.far.0
    stopping = slowing + near_counts * each.near.1 + far_counts * each.far.1
    if slowing > 0 {
      ratios[(index, :slow)] = F64(slowing) / F64(each.production.0)
    }

    if stopping > 0 {
      ratios[(index, :stopped)] = F64(stopping) / F64(each.production.0 + each.production.1)
    }
  }

  if best_step(outlooks, machines, machines.map(machine => machine.counted)) is some(step) {
    chosen = ratios.get((step.machine, step.to)) else panic("the step brings relief")
    expect ratios.values().all(ratio => ratio <= chosen)
  } else {
    expect ratios.is_empty()
  }
}
