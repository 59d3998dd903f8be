// Judges a drawn night by what really happened. It shares no arithmetic with the keeper.
import ../mode { Mode, louder, quieter }
import ./demo_mine { decibels }
import ./drawn_mine { Call, DrawnMine }
import ./liaison { entry_in, lines_for }
import ./times { clock }

// `lines` is what the keeper printed. `totals` has each household's energy up to each second.
// `patience` is how long it takes for a round to come that's a whole time to comply after another.
data Night {
  mine: DrawnMine,
  lines: List<Text>,
  record: Text,
  totals: List<List<F64>>,
  patience: Duration,
}

fn Night.new(
  mine: DrawnMine,
  take lines: List<Text>,
  take record: Text,
  patience: Duration = 30s,
) -> Night {
  rounds = mine.rounds()
  totals = List.filled_by(mine.households.size, household => {
    var sums: List<F64> = [0.0]
    for second in 0..rounds[rounds.size - 1].seconds() {
      sums.push(sums[second] + mine.heard(household, 1s * second))
    }

    sums
  })

  Night { mine, lines, record, totals, patience }
}

// ## Whole nights

// Judges every round and every entry, by every rule.
pub fn judge_night(
  mine: DrawnMine,
  take lines: List<Text>,
  take record: Text,
  patience: Duration = 30s,
) {
  rounds = mine.rounds()
  night = Night(mine, lines, record, patience)
  for now in rounds {
    for machine in 0..mine.machines.size {
      night.check_blame(machine, now)
      night.check_release(machine, now)
    }

    // With a machine unreported or a meter lost, the keeper can only guess at what's needed.
    if mine.reports(now).size < mine.machines.size { continue }
    for household in 0..mine.households.size {
      if mine.spell(now).lost_meter != household { night.check_protection(household, now) }
    }

    if mine.spell(now).lost_meter is not none { continue }
    for machine in 0..mine.machines.size {
      night.check_need(machine, now)
      night.check_waiting(machine, now)
    }
  }

  for period in 0..(rounds[rounds.size - 1] - 1m) / 15m { night.check_entry(15m * period) }
  mine.check_story(night.lines, night.record)
}

// Each release has to leave everyone who hears it within `mark_db`.
pub fn judge_releases(mine: DrawnMine, take lines: List<Text>, take record: Text, mark_db: F64) {
  night = Night(mine, lines, record)
  for now in mine.rounds() {
    for machine in 0..mine.machines.size { night.check_release(machine, now, 34.5) }
  }
}

// A machine that has been released may be held again only if someone needs it. The keeper has to
// count every machine as at full speed, even for the seconds that a lost meter hasn't given.
pub fn judge_holds_after_releases(mine: DrawnMine, take lines: List<Text>, take record: Text) {
  mine.check_story(lines, record)
  night = Night(mine, lines, record)
  for machine, calls in mine.calls {
    release = calls.first_where(call => call.is_taken and call.mode is :full) else continue
    for hold in calls.filter(call => call.at > release.at) {
      if not hold.mode.is_quieter_than(mine.request_at(machine, hold.at - 1s).mode) { continue }
      expect List.filled_by(mine.households.size, household => household).any(household => {
        loudest = mine.rate(household, night.was_west_lately(hold.at), _ => :full)
        heard_until = mine.last_heard(household, hold.at)
        night.hears(household, machine) and night.heading(household, heard_until, loudest) > 34.49
      })
    }
  }
}

// The record has to tell a request that never arrived from one that the fleet system has lost.
pub fn judge_lost_holds(mine: DrawnMine, lines: [Text], record: Str) {
  mine.check_story(lines, record)
  for now in mine.rounds() {
    said = lines.filter(line => line.starts_with(clock(now)))
    for index, machine in mine.machines {
      for mode in [Mode.slow, Mode.stopped] {
        request = "request to {machine.name} to {mode.verb}"
        if said.any(line => line.contains("{request} was withdrawn. It never reached")) {
          expect not mine.has_owned_to(lines, index, mode, now)
        }

        if said.any(line => line.contains("no longer has the {request}")) {
          expect mode.is_quieter_than(mine.request_at(index, now - 1s).mode)
          expect mine.has_owned_to(lines, index, mode, now)
        }

        refusal = "NOT taken the request to {mode.verb}"
        if said.any(line => line.contains(machine.name) and line.contains(refusal)) {
          reported = mine.rounds().last_where(at => at < now and mine.is_reported(index, at))
          expect not mine.has_shown(index, mode, reported else 0s)
        }
      }
    }
  }
}

// ## Each rule

// The quarter hour's average, if the rest of it is at this rate.
fn Night.heading(self, household: Int, now: Duration, rate: F64) -> F64 {
  passed = now.seconds() % 900
  spent = @totals[household][now.seconds()] - @totals[household][now.seconds() - passed]
  decibels((spent + rate * F64(900 - passed)) / 900.0)
}

fn Night.hears(self, household: Int, machine: Int) -> Bool {
  @mine.machines[machine].levels[household] is not none
}

// What the keeper sent in this round, or else the request that the fleet system had.
fn Night.wanted(self, machine: Int, now: Duration) -> Mode {
  @mine.calls[machine].first_where(call => call.at == now)?.mode
    else @mine.request_at(machine, now).mode
}

fn Night.is_disobeying(self, machine: Int, now: Duration) -> Bool {
  request = @mine.request_at(machine, now - 1s)
  request.at + 30s <= now and request.mode.is_quieter_than(@mine.running(machine, now))
}

// If answers are lost, the keeper can only be sure of that 30 seconds after a report.
fn Night.is_plainly_disobeying(self, machine: Int, now: Duration) -> Bool {
  @is_disobeying(machine, now)
    and @mine.is_reported(machine, now - @patience)
    and @mine.is_reported(machine, now)
    and not @mine.calls[machine].any(call => now - @patience <= call.at < now)
}

// Rule 6.
fn Night.check_blame(self, machine: Int, now: Duration) {
  request = @mine.request_at(machine, now - 1s)
  blame = "{@mine.machines[machine].name} has NOT complied with the request to "
  opening = "{clock(now)} {blame}"
  if @lines.first_where(line => line.starts_with(opening)) is some(line) {
    expect @is_disobeying(machine, now) and @mine.is_reported(machine, now)
    expect line.starts_with(opening + request.mode.verb)
  } else if @is_plainly_disobeying(machine, now) {
    expect @lines.any(line => line.contains(blame) and clock(request.at) < line < clock(now))
  }
}

// Rules 5 and 8: whatever eases a hold that the fleet system has leaves everyone room.
fn Night.check_release(self, machine: Int, now: Duration, mark_db: F64 = 34.0) {
  if @wanted(machine, now).rank <= @mine.request_at(machine, now - 1s).mode.rank { return }
  for household in 0..@mine.households.size {
    if not @hears(household, machine) { continue }
    expect [0s, 5s, 10s, 15s, 20s, 25s].any(back => {
      spell = @mine.spell(now - back)
      spell.lost_meter != household and not spell.is_keeper_dead
    })

    rate = @mine.rate(household, @mine.spell(now).is_west, other => {
      allowed = louder(@wanted(other, now), @mine.request_at(other, now).mode)
      is_known = @mine.is_reported(other, now) or @mine.machines[other].time_to_obey is none
      if is_known { louder(allowed, @mine.running(other, now)) } else { allowed }
    })

    expect decibels(rate) < mark_db + 0.01 and @heading(household, now, rate) <= 35.0
  }
}

// Rules 4, 6 and 8. The target is 34.5 dB, and the keeper's rounding is worth up to 0.01.
fn Night.check_protection(self, household: Int, now: Duration) {
  rate = @mine.rate(household, @mine.spell(now).is_west, machine => {
    (wanted, running) = (@wanted(machine, now), @mine.running(machine, now))
    is_new = wanted != @mine.request_at(machine, now - 1s).mode
    if is_new or not @is_plainly_disobeying(machine, now) {
      quieter(wanted, running)
    } else {
      running
    }
  })

  if @heading(household, now, rate) < 34.51 { return }
  for machine in 0..@mine.machines.size {
    if @hears(household, machine) {
      expect @wanted(machine, now) is :stopped or @mine.running(machine, now) is :stopped
    }
  }
}

// One that the fleet system was refusing while it reported isn't decided afresh.
fn Night.has_new_hold(self, machine: Int, now: Duration) -> Bool {
  @wanted(machine, now).is_quieter_than(@mine.request_at(machine, now - 1s).mode)
    and not @mine.calls[machine].any(call => {
      now - 15s < call.at < now and not call.is_taken and @mine.is_reported(machine, call.at)
    })
}

// Rule 4: with a milder request, someone who hears the difference would be heading over.
fn Night.check_need(self, machine: Int, now: Duration) {
  if not @has_new_hold(machine, now) or @may_have_sped_up_unreported(now) { return }
  running = @mine.running(machine, now)
  could_slow =
    @wanted(machine, now) is :stopped and @mine.request_at(machine, now - 1s).mode is :full
  milder = if could_slow { quieter(:slow, running) } else { running }

  is_west = @was_west_lately(now)
  expect List.filled_by(@mine.households.size, household => household).any(household => {
    rate = @mine.rate(household, is_west, other => {
      if other == machine { return milder }
      if @has_new_hold(other, now) { @wanted(other, now) } else { @mine.running(other, now) }
    })

    @hears(household, machine) and @heading(household, now, rate) > 34.49
  })
}

// Rule 4: a hold that has stood for two minutes is lifted once there's plainly room.
fn Night.check_waiting(self, machine: Int, now: Duration) {
  if @wanted(machine, now) is :full or @may_have_sped_up_unreported(now) { return }
  has_stood = List.filled_by(26, round => now - 5s * round).all(at => {
    @mine.is_reported(machine, at) and not @mine.calls[machine].any(call => call.at == at)
  })

  if not has_stood { return }
  is_west = @was_west_lately(now)
  expect List.filled_by(@mine.households.size, household => household).any(household => {
    released = @mine.rate(household, is_west, other => {
      if other == machine { return :full }
      allowed = louder(@wanted(other, now), @mine.request_at(other, now - 1s).mode)
      louder(allowed, @mine.running(other, now))
    })

    // The table can't make room that the meter hasn't shown for a minute.
    last_minute =
      (@totals[household][now.seconds()] - @totals[household][now.seconds() - 60]) / 60.0
    present = @mine.rate(household, is_west, other => @mine.running(other, now))
    unsure = present - @mine.rate(household, is_west, other => @least_unreported(other, now))
    rate = released + max(last_minute - present, 0.0) + unsure
    @hears(household, machine) and max(decibels(rate), @heading(household, now, rate)) > 33.99
  })
}

// If a machine went unreported in the last minute, its noise may have been background. That's so if
// it had or was sent a hold in the five minutes before, or its release hadn't been answered by
// then.
fn Night.least_unreported(self, machine: Int, now: Duration) -> Mode {
  var least = @mine.running(machine, now)
  minute = List.filled_by(14, round => now - 5s * round)
  unreported_at = minute.last_where(at => not @mine.is_reported(machine, at)) else return least
  known_at = @mine.rounds().last_where(at => {
    is_answered = @mine.spell(at).fleet.answers and @mine.call_at(machine, at) is not none
    (at < unreported_at and @mine.is_reported(machine, at))
      or (at < unreported_at - 5m and is_answered)
  }) else 0s

  least = quieter(least, @mine.request_at(machine, known_at).mode)
  if @mine.is_reported(machine, known_at) {
    least = quieter(least, @mine.running(machine, known_at))
  }

  for call in @mine.calls[machine] {
    if known_at <= call.at < now { least = quieter(least, call.mode) }
  }

  least
}

// A wind counts for two minutes.
fn Night.was_west_lately(self, now: Duration) -> Bool {
  List.filled_by(25, round => now - 5s * round).any(at => @mine.spell(at).is_west)
}

// The noise of a machine that speeds up while it isn't reported is taken for background for a
// minute.
fn Night.may_have_sped_up_unreported(self, now: Duration) -> Bool {
  List.filled_by(13, round => now - 5s * round).any(at => {
    List.filled_by(@mine.machines.size, machine => machine).any(machine => {
      not @mine.is_reported(machine, at)
        and @mine.running(machine, at - 5s).is_quieter_than(@mine.running(machine, at))
    })
  })
}

// Rules 1, 2, 3 and 7.
fn Night.check_entry(self, from: Duration) {
  begins = clock(from).first_bytes(5)
  entry = entry_in(@record, begins)
  expect entry.starts_with("2027-03-01 {begins} to ")
  closed = @mine.rounds().first_where(at => at >= from + 16m and not @mine.spell(at).is_keeper_dead)
    else panic("the night goes on until then")
  for index, household in @mine.households {
    line = lines_for(household, entry)[0]
    if @mine.last_heard(index, closed) < from + 15m {
      expect not line.starts_with("within")
      continue
    }

    first = from.seconds()
    average = decibels((@totals[index][first + 900] - @totals[index][first]) / 900.0)
    recorded =
      (line.cut_text("Average ").1 else "").first_bytes(4).to_float() else panic("it's a level")
    expect (recorded - average).abs() < 0.06 and not line.contains("estimated")
    if (average - 35.0).abs() > 0.01 { expect line.starts_with("within") == (average < 35.0) }
  }
}

// Rule 9. This follows the lines as a neighbor would, and compares them with the calls.
fn DrawnMine.check_story(self, lines: [Text], record: Str) {
  var holds = @machines.map(_ => Mode.full), was_out = false
  var recorded_at = @begins.round_down(15m) + 16m
  for now in @rounds() {
    if @spell(now).is_keeper_dead { continue }
    stamp = "{clock(now)} "
    said = lines.filter_map(line => line.strip_prefix(stamp).map(rest => copy rest))
    is_out = @reports(now).is_empty()
    expect said.has("The fleet system has stopped giving reports.") == (is_out and not was_out)
    expect said.has("The fleet system is giving reports again.") == (was_out and not is_out)
    was_out = is_out

    var held = List<Text>()
    for index, machine in @machines {
      for line in said.filter(each => each.contains(machine.name)) {
        holds[index] = @hold_after(line, index, holds[index], now)
      }

      @check_nothing_is_untold(index, holds[index], now)
      if holds[index] is not :full { held.push("{machine.name} (asked to {holds[index].verb})") }
    }

    if now < recorded_at { continue }
    recorded_at += 15m
    opening = "Held at 2027-03-01 {clock(now).first_bytes(5)}: "
    expect record.contains(opening) == not held.is_empty()
    expect held.is_empty() or record.contains("{opening}{held.join(", ")}.\n")
  }
}

// Checks a line about a machine that was said to have this hold, and returns the one it leaves.
fn DrawnMine.hold_after(self, line: Str, machine: Int, hold: Mode, now: Duration) -> Mode {
  mode = Mode.all.first_where(each => {
    line.contains("to {each.verb}") or line.contains("may {each.verb}")
  }) else hold

  if line.contains("was asked") {
    expect @call_at(machine, now)?.mode == mode and mode.is_quieter_than(hold)
    for index, household in @households {
      if line.contains(household) { expect @machines[machine].levels[index] is not none }
    }

    return mode
  }

  if line.contains("already had") {
    expect @has_shown(machine, mode, now) and mode.is_quieter_than(hold)
    return mode
  }

  if line.contains("was released") {
    expect @rounds().any(at => at <= now and @call_at(machine, at)?.mode == mode)
    last_round = @rounds().last_where(at => at < now and not @spell(at).is_keeper_dead) else now
    expect [last_round, now - 1s, now].any(at => @request_at(machine, at).mode == mode)
    expect hold.is_quieter_than(mode)
    return mode
  }

  expect mode is not :full and @calls[machine].any(call => call.at < now and call.mode == mode)
  is_over = line.contains("withdrawn") or line.contains("no longer has")
  if not is_over { expect not mode.is_quieter_than(hold) }
  if is_over and mode == hold { @request_at(machine, now - 1s).mode } else { hold }
}

// `hold` is what the lines have left a machine with, at the end of this round.
fn DrawnMine.check_nothing_is_untold(self, machine: Int, hold: Mode, now: Duration) {
  if @call_at(machine, now) is some(call) {
    expect not call.mode.is_quieter_than(hold)
    if @spell(now).fleet.answers and not @is_reported(machine, now) { expect hold == call.mode }
  } else if @is_reported(machine, now) {
    expect @has_shown(machine, hold, now)
  }
}

// ## What the keeper could have known

// The last round up to `now` in which the household's meter answered.
fn DrawnMine.last_heard(self, household: Int, now: Duration) -> Duration {
  @rounds().last_where(at => {
    at <= now and @spell(at).lost_meter != household and not @spell(at).is_keeper_dead
  }) else 0s
}

fn DrawnMine.call_at(self, machine: Int, now: Duration) -> Call? {
  @calls[machine].first_where(call => call.at == now)
}

// Whether the fleet system reported this request in this round.
fn DrawnMine.has_shown(self, machine: Int, mode: Mode, at: Duration) -> Bool {
  @is_reported(machine, at) and @request_at(machine, at - 1s).mode == mode
}

// Whether a report or an answer has told the keeper of this request, since it was last made.
fn DrawnMine.has_owned_to(self, lines: [Text], machine: Int, mode: Mode, now: Duration) -> Bool {
  asking = "{@machines[machine].name} was asked to {mode.verb}"
  earlier = @rounds().filter(at => at < now)
  since = earlier.last_where(at => lines.any(line => line.starts_with("{clock(at)} {asking}")))
  earlier.filter(at => at >= (since else 0s)).any(at => {
    @has_shown(machine, mode, at)
      or (@spell(at).fleet.answers and @call_at(machine, at)?.mode == mode)
  })
}
