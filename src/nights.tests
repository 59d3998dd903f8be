// These run the keeper through drawn nights at drawn mines, and judge it by what really happened.
import random
import server/scenarios { Peers, peer_address }
import ./site { SiteFile }
import ./testing/drawn_mine { DrawnMine, Spell }
import ./testing/judge { judge_holds_after_releases, judge_lost_holds, judge_night, judge_releases }
import ./testing/keeper_driver { run_keeper, run_keeper_with }
import ./testing/liaison { entries_in, lines_for, the_record }
import ./testing/main_driver { DrawnDevices, run_main }
import ./testing/operator { with_site }

// ## The keeper alone, which is quick enough for many long nights

test "the rules hold through any night at any mine" (seed: u32) {
  set_time_limit(120s)
  var mine = DrawnMine(seed, 1m * (seed % 15), if seed % 4 == 0 { 32m } else { 20m })
  (lines, record) = run_keeper(edit mine)
  judge_night(mine, lines, record)
}

// The wind is west until 22:02, and the same machines are left out of the reports from 22:01.
// Meters are often lost, once that wind has been forgotten.
fn night_with_machines_left_out(seed: u32) -> DrawnMine {
  var mine = DrawnMine(seed, 0s, 14m), rng = random.new(seed)
  left_out = List.filled_by(mine.machines.size, machine => machine).filter(_ => rng.chance(0.6))
  later = mine.spells.filter(spell => spell.until > 4m).map(spell => Spell {
    ..spell,
    is_west: false,
    left_out,
    lost_meter: if rng.chance(0.4) { rng.below(mine.households.size) } else { none },
  })

  mine.spells = [
    Spell { until: 1m, is_west: true },
    Spell { until: 2m, is_west: true, left_out },
    Spell { until: 4m, is_west: false, left_out },
  ]
  mine.spells += later
  mine
}

test "however loud the background, a release leaves everyone room" (seed: u32, has_long_gap: Bool) {
  set_time_limit(120s)
  check_loud_night(seed, has_long_gap)
}

test "a machine that started up unreported takes up room in the first round that reports it" {
  check_loud_night(1609664613, false)
}

// A machine that speeds up between two reports is taken to have done so at the first. That hides a
// twelfth of its noise in the minute's background at most, so this goes by the target.
fn check_loud_night(seed: u32, has_long_gap: Bool) {
  var mine = if has_long_gap {
    night_with_machines_left_out(seed)
  } else {
    DrawnMine(seed, 0s, 20m)
  }

  mine.background_db = 26.0 + F64(seed % 17) / 2.0
  (lines, record) = run_keeper(edit mine)
  judge_releases(mine, lines, record, 34.5)
}

test "a machine that has been released is held again only if someone needs it" (seed: u32) {
  set_time_limit(120s)
  check_holds_after_releases(seed)
}

test "a hold that was planned in an outage isn't sent for nothing to a machine that's left out" {
  check_holds_after_releases(4)
}

fn check_holds_after_releases(seed: u32) {
  var mine = night_with_machines_left_out(seed)
  (lines, record) = run_keeper(edit mine)
  judge_holds_after_releases(mine, lines, record)
}

type Rise = Int where 0 <= it <= 8

// The day is one quarter hour, so the night crosses both of its ends.
test "a day's limit does just what changing limit_db on the quarter hour would" (
  seed: u32,
  rise: Rise?,
) {
  set_time_limit(120s)
  var mine = DrawnMine(seed, 12m, 35m), twin = DrawnMine(seed, 12m, 35m)
  var with_day = SiteFile { ..mine.site_file(), day_from: "22:15", day_to: "22:30" }
  var raised = mine.site_file()
  if rise is some(db) {
    with_day.households[0].day_limit_db = 35.0 + F64(db)
    raised.households[0].limit_db = 35.0 + F64(db)
  }

  (given, by_day, by_night) = (mine.site_from(with_day), mine.site_from(raised), mine.site())
  (lines, record) = run_keeper_with(edit mine, _ => given)
  expect (lines, record)
    == run_keeper_with(edit twin, now => if 15m <= now < 30m { by_day } else { by_night })
  expect mine.calls == twin.calls

  for entry in entries_in(record) {
    limit = if entry.starts_with("2027-03-01 22:15") { 35 + (rise else 0) } else { 35 }
    verdict = lines_for(mine.households[0], entry)[0]
    expect verdict.contains("limit {limit}.0 dB") or verdict.contains("NOT MEASURED")
  }
}

test "whatever holds the fleet system loses, the record is true to what it has said" (seed: u32) {
  set_time_limit(120s)
  check_forgetful_night(seed)
}

test "a stop that's sent again after a release was recorded gets a new line" {
  check_forgetful_night(2818056)
}

fn check_forgetful_night(seed: u32) {
  var mine = DrawnMine(seed, 0s, 10m), rng = random.new(seed)
  (lines, record) = run_keeper(edit mine, mine.rounds().filter(_ => rng.chance(0.05)))
  judge_lost_holds(mine, lines, record)
}

// ## The real main, from shortly before a quarter hour ends

test "the real main keeps the rules through any night at any mine" (seed: u32)
    with scenarios, Peers = DrawnDevices {} {
  set_time_limit(120s)
  mine = DrawnMine(seed, 12m, 17m)
  Peers.mine = mine
  with_site(mine.site_text(peer_address("devices")), mine.table_text(), () => {
    lines = run_main(mine)
    judge_night(Peers.mine, lines, the_record(), patience: 35s)  // Real calls take a little time.
  })
}
