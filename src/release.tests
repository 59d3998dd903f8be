// A household with a ceiling of 100, which hears each machine at these (full, slow) rates.
fn hearing(levels: [(Int, Int)], spent: Size = 0, seconds_left: Size = 900) -> Household {
  outlook = Outlook {
    spent,
    seconds_left,
    background: 0,
    levels: levels.map(((full, slow)) => ByMode { full, slow }),
    ceiling: 100,
  }

  Household { if_ignored: outlook, if_obeyed: outlook, is_measured: true }
}

fn stopped(production: Size = 10) -> Machine {
  Machine {
    asked: :stopped,
    loudest_if_ignored: :stopped,
    loudest_if_obeyed: :stopped,
    has_rested: true,
    production: ByMode { full: production, slow: production / 2 },
  }
}

test "a machine goes to the loudest mode that suits every household" {
  expect choose_requests([hearing([(100, 5)]), hearing([(100, 5)])], [stopped()]) == [:full]
  expect choose_requests([hearing([(100, 5)]), hearing([(101, 5)])], [stopped()]) == [:slow]
  expect choose_requests([hearing([(100, 5)]), hearing([(200, 101)])], [stopped()]) == [:stopped]
}

test "of two machines that don't fit together, the more productive one goes" {
  expect choose_requests([hearing([(60, 60), (60, 60)])], [stopped(10), stopped(20)])
    == [:stopped, :full]
}

test "a household that's over holds only the machines that it hears" {
  households = [hearing([(1, 1), (0, 0)], 90_001, 400), hearing([(1, 1), (50, 50)])]
  expect choose_requests(households, [stopped(), stopped()]) == [:stopped, :full]
}

test "a machine isn't released just for the last seconds of a period" {
  expect choose_requests([hearing([(500, 500)], 0, 10)], [stopped()]) == [:stopped]
}

test "nothing is released past a dead meter, or before it has rested" {
  household = hearing([(1, 1)])
  expect choose_requests([Household { ..household, is_measured: false }], [stopped()]) == [:stopped]
  expect choose_requests([household], [Machine { ..stopped(), has_rested: false }]) == [:stopped]
}

test "a machine that ignored its request uses up the room" {
  refusing = Machine { ..stopped(), loudest_if_ignored: :full }
  expect choose_requests([hearing([(101, 10), (5, 5)])], [refusing, stopped()])
    == [:stopped, :stopped]
}

test "an unreported machine has to fit whether or not it has obeyed" {
  (background, request) = each<(Size, Mode)>((40, :full), (41, :stopped))
  var household = hearing([(60, 60)])
  household.if_obeyed.background = background
  expect choose_requests([household], [Machine { ..stopped(), loudest_if_ignored: :full }])
    == [request]
}
