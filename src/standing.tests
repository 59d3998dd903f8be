const start = Moment.from_seconds(1_800_000_000)

fn asked_to_stop() -> Standing {
  var standing = Standing()
  standing.stand_down(:stopped, start)
  standing.date_request(:stopped, start)
  standing
}

fn Standing.see(edit self, running: Mode, elapsed: Duration) -> Compliance? {
  @check(Report { mode: running, asked: @asked }, 30s, start + elapsed)
}

test "a machine is counted on for its grace period, and no longer" {
  var standing = asked_to_stop()
  expect standing.see(:full, 29s) is none
  expect standing.counted() == :stopped and standing.loudest(start + 29s) == :full

  expect standing.see(:slow, 30s) == :ignored
  expect standing.counted() == :slow
  expect standing.see(:slow, 35s) is none
  expect standing.see(:stopped, 40s) == :complied
}

test "a machine that complies and then starts again gets no second grace period" {
  var standing = asked_to_stop()
  expect standing.see(:stopped, 5s) == :complied
  expect standing.see(:full, 10s) == :doubted and standing.counted() == :full
  expect standing.see(:full, 29s) is none
  expect standing.see(:full, 30s) == :ignored
}

test "a grace period runs from the fleet system's answer, or else from the report that shows it" {
  (answered, time_up) = each<(Duration?, Duration)>((3s, 33s), (none, 35s))
  var standing = Standing()
  standing.stand_down(:stopped, start)
  if answered is some(delay) { standing.date_request(:stopped, start + delay) }
  expect standing.see(:full, 5s) is none and standing.see(:full, time_up - 1s) is none
  expect standing.see(:full, time_up) == :ignored
}

test "a grace period is exact, and goes by when the report was asked for" {
  report = Report { mode: :full, asked: :stopped, age: 0.5s }
  var standing = Standing()
  standing.stand_down(:stopped, start)
  if each(false, true) { standing.date_request(:stopped, start + 0.9s) }
  expect standing.check(report, 30s, start + 0.9s) is none
  expect standing.check(report, 30s, start + 31.4s - 1us) is none
  expect standing.check(report, 30s, start + 31.4s) == :ignored
}

test "a fleet system that says yes to a request, and never shows it, is reported once" {
  var standing = asked_to_stop()
  for round in 1..=12 {
    change = standing.check(Report { mode: :full, asked: :full }, 30s, start + 5s * round)
    expect change == if round == 6 { :undelivered } else { none }
    standing.date_request(:stopped, start + 5s * round)
  }
}

test "a machine that's no longer reported counts as at full speed" {
  var standing = asked_to_stop()
  _ = standing.see(:stopped, 5s)
  expect standing.check(none, 30s, start + 15s) is none
  expect standing.check(none, 30s, start + 20s) == :unconfirmed
  expect standing.counted() == :full
}

test "setting the clock back doesn't lengthen a grace period" {
  var standing = asked_to_stop()
  expect standing.see(:full, -1h) == :doubted and standing.counted() == :full
  expect standing.see(:full, -1h + 30s) == :ignored
}

test "a hold that only the fleet system knows of is taken over" {
  var standing = Standing()
  _ = standing.check(Report { mode: :stopped, asked: :stopped }, 30s, start)
  expect standing.asked == :stopped
  expect not standing.has_rested(start + 119s) and standing.has_rested(start + 2m)
}

test "a released machine's room is kept for five minutes" {
  var standing = asked_to_stop()
  _ = standing.see(:stopped, 5s)
  standing.offer_release(:full)
  expect standing.check(Report { mode: :stopped, asked: :full }, 30s, start + 2m) is none
  expect standing.asked == :full
  expect standing.loudest(start + 419s) == :full and standing.loudest(start + 420s) == :stopped
  expect standing.loudest(start - 1h) == :full
}

test "a release that didn't arrive leaves the machine held, even if it arrives later" {
  var standing = asked_to_stop()
  standing.offer_release(:full)
  _ = standing.see(:stopped, 2m)
  expect standing.check(Report { mode: :full, asked: :full }, 30s, start + 125s) == :undelivered
  expect standing.asked == :stopped
}

// A machine that was seen to slow, and was asked to stop after 20 seconds with no report.
fn stopped_unreported() -> Standing {
  var standing = Standing()
  standing.stand_down(:slow, start)
  standing.date_request(:slow, start)
  _ = standing.see(:slow, 5s)
  _ = standing.check(none, 30s, start + 25s)
  standing.stand_down(:stopped, start + 25s)
  standing
}

test "taking a request back leaves the hold before it as old as it was" {
  var standing = stopped_unreported()
  standing.take_back(Report { mode: :slow, asked: :slow }, start + 1m)
  expect standing.asked == :slow
  expect not standing.has_rested(start + 119s) and standing.has_rested(start + 2m)
}

test "a request that arrived in an outage isn't taken back, even if its answer was lost" {
  var standing = stopped_unreported()
  standing.take_back(Report { mode: :slow, asked: :stopped }, start + 1m)
  expect standing.asked == :stopped
  expect standing.see(:slow, 1m) is none and standing.counted() == :stopped
}

test "one lost poll takes back a request that was planned in it, but not one that was refused" {
  (planned, left) = each<(Duration, Mode)>((0s, :stopped), (10s, :full))
  report = Report { mode: :full, asked: :full }
  var standing = Standing()
  _ = standing.check(report, 30s, start + 5s)
  standing.stand_down(:stopped, start + planned)
  standing.take_back(report, start + 15s)
  expect standing.asked == left
}

test "with no reports, a milder request is sent only if the stop can't have arrived" {
  var standing = Standing()
  standing.stand_down(:stopped, start)
  expect standing.request_in_outage(:stopped, :full) is none
  expect standing.request_in_outage(:stopped, :slow) == :slow

  standing.note_sending(:stopped)
  expect standing.request_in_outage(:stopped, :slow) == :stopped
}

test "with no reports, a hold that the fleet system took is still repeated" {
  expect asked_to_stop().request_in_outage(:stopped, :stopped) == :stopped
}

test "a standing that was saved before requests were dated keeps its hold" {
  var standing = json.decode<Standing>(`{"asked":"stopped","compliance":"complied"}`)
  expect standing.request_in_outage(:stopped, :slow) == :stopped

  report = Report { mode: :stopped, asked: :stopped }
  standing.take_back(report, start)
  expect standing.asked == :stopped and standing.check(report, 30s, start) is none
  expect standing.asked == :stopped and standing.has_rested(start)
}

test "an older keeper's standing gives an account of what was sent, and not of the plan" {
  var standing = stopped_unreported()
  expect standing.to_account() == Account(:slow, :slow)

  standing.note_sending(:stopped)
  expect standing.to_account() == Account(:stopped, :slow)

  standing.offer_release(:full)
  standing.date_request(:full, start + 3m)
  expect standing.to_account() == Account(:slow, :slow, Release { to: :full, is_due: true })
}

test "a held machine's room is kept while the fleet system doesn't have its hold" {
  var standing = asked_to_stop()
  _ = standing.see(:stopped, 10m)
  expect standing.loudest(start + 10m) == :stopped

  _ = standing.check(Report { mode: :stopped, asked: :full }, 30s, start + 605s)
  expect standing.loudest(start + 605s) == :full
}

test "a hold that's sent again after its release has its whole time, even if the answer is lost" {
  var standing = asked_to_stop()
  _ = standing.see(:stopped, 5s)
  standing.offer_release(:full)
  standing.note_sending(:full)
  _ = standing.check(none, 30s, start + 3m)

  standing.note_sending(:stopped)
  standing.take_back(Report { mode: :full, asked: :stopped }, start + 185s)
  expect standing.asked == :stopped
  expect standing.see(:full, 185s) == :waiting and standing.counted() == :stopped
  expect standing.see(:full, 214s) is none
  expect standing.see(:full, 215s) == :ignored
}

test "a release that's refused doesn't give a machine its time again" {
  var standing = asked_to_stop()
  expect standing.see(:full, 30s) == :ignored
  standing.offer_release(:full)
  standing.note_sending(:full)
  expect standing.see(:full, 3m) is none and standing.compliance == :ignored
}
