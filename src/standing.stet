// The plan for one machine: what the keeper wants of it, and whether it's doing that. requests.stet
// says how this differs from its `Account`.
//
// A machine's time to comply is exact, and so are the `instant`s that it's worked out from. Every
// other time is counted in whole seconds, so that a round's jitter doesn't put it off by a round.
import json { Json }
import time
import ./account { Account, Release }
import ./mode { Mode, louder, quieter }

// What the fleet system says of a machine. `asked` is the last noise request that it took.
// `age` is how long ago it was asked for, since a round waits for its slowest device.
pub data Report { mode: Mode, asked: Mode, age: time.Seconds = 0s } where age >= 0s

pub Report is Json { removed = ["seconds_old"] }

pub type Compliance =
  | waiting  // its grace period isn't over
  | complied
  | ignored
  | undelivered  // the fleet system doesn't have the request
  | unconfirmed  // the fleet system doesn't say what it's doing
  | doubted      // its grace period was cut short, but it's too soon to blame it

// The last request that the fleet system is known to have taken. It had it by `at`.
data Taken {
  mode: Mode = :full,
  at: Moment = Moment.epoch(),
  has_grace: Bool = true,
  may_be_newer: Bool = false,  // it may have been released since, and then taken again
}

// A report is believed for this long, so that one lost poll changes nothing.
const report_life = 15s

// A request stands at least this long, so that a machine isn't stopped and started over and over.
const shortest_hold = 2m

// A released machine may take this long to get going, and its room is kept for it meanwhile.
const start_up = 5m

pub type Standing {
  pub readonly asked: Mode = :full,
  pub readonly compliance: Compliance = :complied,
  pub readonly seen: Report? = none,
  offered: Mode? = none,         // a release that no report has shown
  is_offer_taken: Bool = false,  // the fleet system has just answered that it took that
  taken: Taken = Taken {},
  strictest: Mode = :stopped,     // the most that the fleet system may have, if every call arrived
  quietest_lately: Mode = :full,  // the least that it may have done since the last round
  asked_at: Moment = Moment.epoch(),
  seen_at: Moment = Moment.epoch(),
}

pub Standing is Json {
  removed = ["has_arrived"]
  quietest_lately as "quietest"
}

// `strictest` has its cautious default only for a saved state that doesn't give it.
pub fn Standing.new() -> Standing { Standing { strictest: :full } }

// Works out what was sent or reported, for a saved state that has no account of it.
pub fn Standing.to_account(self) -> Account {
  hold = quieter(@taken.mode, louder(@asked, @strictest))
  if @offered is some(to) and @taken.mode.is_quieter_than(to) {
    return Account(hold, @taken.mode, Release { to, is_due: @strictest == to })
  }

  Account(hold, @taken.mode)
}

// A time in the future, which is left by setting the clock back, isn't recent.
fn is_recent(at: Moment, limit: Duration, now: Moment) -> Bool { now - limit < at <= now }

fn Standing.has_fresh_report(self, now: Moment) -> Bool {
  is_recent(@seen_at.round_down(1s), report_life, now)
}

pub fn Standing.stand_down(edit self, to: Mode, now: Moment) {
  (@asked, @asked_at, @compliance) = (to, now, :waiting)
}

// The machine is still held until the fleet system confirms the release. So one that was lost is
// decided afresh, and is never sent again on an old projection.
fn Standing.offer_release(edit self, to: Mode) { @offered = to }

// The fleet system has answered that it took this request. If that's the release, it's remembered
// for the next `take_in`.
pub fn Standing.note_taken(edit self, mode: Mode) { @is_offer_taken = @offered == mode }

// The request that the fleet system has, if any release that was offered has arrived.
pub fn Standing.sure_hold(self) -> Mode {
  claim result.rank == max(@taken.mode.rank, @offered?.rank else 0)

  louder(@taken.mode, @offered else @taken.mode)
}

// The hold that the machine had had its whole time to obey by `at`.
pub fn Standing.hold_in_force(self, grace: Duration, at: Moment) -> Mode {
  if at < @taken.at + grace { :full } else { @sure_hold() }
}

// How much of a machine's plan goes to the fleet system in this round.
pub type Sending =
  | as_planned
  | withheld                 // the reports leave the machine out, and nobody needs its hold
  | in_outage(needed: Mode)  // there are no reports, and this is what the meters call for

// Returns what to send in this round. `planned` is the machine's request, or a release from it.
pub fn Standing.request(edit self, planned: Mode, report: Report?, sending: Sending) -> Mode? {
  require not planned.is_quieter_than(@asked)
  claim has_requested(old self, self, planned, report, sending, result)

  if planned != @asked {
    @offer_release(planned)
  } else if planned is :full or report?.asked == planned {
    return none  // A hold is sent in every round until the fleet system shows that it has it.
  }

  mode = match sending {
    :as_planned => planned
    :withheld => return none
    :in_outage(needed) => try @request_in_outage(planned, needed)
  }

  @note_sending(mode)
  mode
}

// Returns what to send in place of `planned` in an outage, when the meters call for `needed`.
fn Standing.request_in_outage(self, planned: Mode, needed: Mode) -> Mode? {
  require not planned.is_quieter_than(@asked)

  // A new hold goes only if the meters call for one, and never eases one that may have arrived.
  claim if planned == @asked and planned != @sure_hold() {
    (result is not none) == (max(planned.rank, needed.rank) < @sure_hold().rank)
  }

  claim if planned == @asked and result is some(sent) {
    sent == planned or planned.rank < sent.rank <= min(needed.rank, @strictest.rank)
  }

  is_release = planned != @asked
  if is_release {
    return if @taken.mode.is_quieter_than(planned) { planned } else { none }
  }

  if planned == @sure_hold() { return planned }  // The fleet system may have lost it.
  if not louder(planned, needed).is_quieter_than(@sure_hold()) { return none }
  louder(planned, quieter(needed, @strictest))
}

// A call may arrive even if it seems to fail.
fn Standing.note_sending(edit self, mode: Mode) {
  @strictest = quieter(@strictest, mode)
  if @offered is some(release) and mode.is_quieter_than(release) { @taken.may_be_newer = true }
}

// The fleet system had taken this request by `at`. That dates a new hold, which the next report may
// still deny.
pub fn Standing.date_request(edit self, mode: Mode, at: Moment) {
  claim has_dated(old self, self, mode, at)

  @strictest = mode
  if not mode.is_quieter_than(@sure_hold()) { return }
  (@taken, @offered) = (Taken { mode, at }, none)

  // A hold that was planned with no report may have been kept back, so it stands from now.
  if @asked_at > @seen_at { @asked_at = at.round_down(1s) }
}

// The clock has jumped forward by `skipped`, to `instant`. That doesn't count as time to comply.
pub fn Standing.allow_for_skip(edit self, skipped: Duration, instant: Moment) {
  @taken.at = min(@taken.at + skipped, instant)
}

// What a round's report, or its having none, has shown.
pub data Finding {
  change: Compliance?,  // the machine's compliance, if that has changed
  has_lapsed: Bool,     // the last report showed its hold, but that's gone and it has sped up
}

// Brings the plan up to date. Call this once in each round.
pub fn Standing.take_in(edit self, report: Report?, grace: Duration, instant: Moment) -> Finding {
  claim has_taken_in(old self, self, report, grace, instant)

  last_shown = @seen?.asked
  if report is some(latest) {
    @take_back(latest, instant.round_down(1s))
  } else {
    @release_if_offer_taken(instant)
  }

  change = @check(report, grace, instant)
  Finding { change, has_lapsed: change == :undelivered and last_shown == @asked }
}

// With no report to show a release, the fleet system's answer to it has to do.
fn Standing.release_if_offer_taken(edit self, instant: Moment) {
  if replace(edit @is_offer_taken, false) and @offered.take() is some(to) {
    (@asked, @asked_at) = (to, instant.round_down(1s))
    (@taken, @strictest) = (Taken { mode: to, at: instant }, to)
  }
}

// If the machine has gone unreported, and the fleet system doesn't have its request, this undoes
// the request, so that it's decided afresh.
fn Standing.take_back(edit self, report: Report, now: Moment) {
  // **Nothing stale.** A request that was planned with no report, or that has outlived the last
  // one, is kept only if the fleet system has it, or shows the keeper's release of it.
  claim if (old @asked_at) > (old @seen_at) or now - (old @seen_at) >= 15s {
    @asked.rank >= report.asked.rank or (old @offered) == report.asked
  }

  // **No hold is lifted.** What the fleet system has is never taken back.
  claim identical(self, old self)
    or ((old @asked).rank < report.asked.rank and @asked.rank <= report.asked.rank)

  was_unreported = @asked_at > @seen_at or not @has_fresh_report(now)
  if not (was_unreported and @asked.is_quieter_than(report.asked)) { return }

  // A release that arrived is left for `check`, along with the hold that it eased.
  earlier = if @offered == report.asked { quieter(@taken.mode, report.asked) } else { report.asked }
  if earlier == @asked { return }
  @asked_at = if @taken.mode == earlier { @taken.at.round_down(1s) } else { now }
  @asked = earlier
}

// Judges the machine by its latest report, and returns its compliance if that has changed.
fn Standing.check(edit self, report: Report?, grace: Duration, instant: Moment) -> Compliance? {
  // A machine has complied only if it was seen to, and only the keeper can ease a request.
  claim if @compliance is :complied { (@seen?.mode else :full).rank <= @asked.rank }
  claim if @compliance is :waiting { @is_within_time(report, grace, instant) }

  claim @asked.rank <= (old @asked).rank or (old @offered) == @asked
  claim if report is some(latest) { @asked.rank <= latest.asked.rank }

  // **No blame before its time.** A machine is blamed only on a report that came after the fleet
  // system had had the request for the whole grace period.
  claim if @compliance is :ignored {
    @seen is some(last)
      and last.mode.rank > @asked.rank
      and @taken.mode == @asked
      and @taken.at + grace <= @seen_at - last.age
      and @seen_at.round_down(1s) <= instant
  }

  // **Its whole time.** A report from before that was up leaves the machine counted on.
  claim if report is some(latest) and @taken.mode == @asked and @taken.has_grace {
    @taken.at + grace <= instant - latest.age or @compliance is :waiting
  }

  // It loses the rest of that time only by complying, or by the clock's being set back.
  claim if (old @taken).has_grace or @taken.mode != (old @taken).mode {
    @taken.has_grace or @compliance is :complied or instant < (old @taken).at
  }

  // A request that a report is the first to show has the whole of that period ahead of it.
  claim if report is some(latest) and latest.asked != (old @taken).mode { @taken.at == instant }
  claim if report is not none and (old @taken).may_be_newer { @taken.at == instant }

  now = instant.round_down(1s)
  @quietest_lately = @quietest_since_last_round(report, now)
  if report is some(latest) {
    (@seen, @seen_at, @strictest) = (latest, instant, latest.asked)
    @is_offer_taken = false
    if @offered.take() == latest.asked { (@asked, @asked_at) = (latest.asked, now) }

    // The fleet system has a hold that the keeper has lost track of, as after a crash.
    if latest.asked.is_quieter_than(@asked) { @stand_down(latest.asked, now) }
    if latest.asked != @taken.mode or @taken.may_be_newer {
      @taken = Taken { mode: latest.asked, at: instant }
    }
  } else if not @has_fresh_report(now) {
    @seen = none
  }

  // The clock has been set back, so there's no telling how long the machine has had.
  if instant < @taken.at { (@taken.at, @taken.has_grace) = (instant, false) }

  before = @compliance
  @compliance = @judge(grace, report?.age else 0s, instant)
  if @compliance is :complied and @taken.mode == @asked { @taken.has_grace = false }

  if @compliance == before { none } else { @compliance }
}

// An unreported machine may obey any hold that's sent, and stay so until it has had time to start.
fn Standing.quietest_since_last_round(self, report: Report?, now: Moment) -> Mode {
  if report is some(latest) and @has_fresh_report(now) { return latest.mode }
  has_started = @asked_at <= now - start_up and (@asked is :full or @taken.at > @seen_at)
  unreported = if has_started { @strictest } else { quieter(@quietest_lately, @strictest) }
  quieter(unreported, report?.mode else :full)
}

// `age` is that of this round's report, which can't show what has happened since it was asked for.
fn Standing.judge(self, grace: Duration, age: Duration, instant: Moment) -> Compliance {
  if not @asked.is_quieter_than(@running()) { return :complied }
  if @is_in_grace(grace, age, instant) { return :waiting }
  last = @seen else return :unconfirmed
  if @taken.mode != @asked { return :undelivered }
  if instant - age - @taken.at < grace { return :doubted }

  // It may have obeyed since a report that came before its time was up.
  if @seen_at - last.age < @taken.at + grace { :unconfirmed } else { :ignored }
}

// The fleet system has a grace period to take a request, and then the machine has one to obey it.
fn Standing.is_in_grace(self, grace: Duration, age: Duration, instant: Moment) -> Bool {
  if @taken.mode == @asked {
    return @taken.has_grace and instant - age < @taken.at + grace
  }

  now = instant.round_down(1s)
  @compliance is :waiting and @asked_at <= now and now - age.round_down(1s) < @asked_at + grace
}

// A machine that isn't reported is taken to be at full speed.
pub fn Standing.running(self) -> Mode { @seen?.mode else :full }

// The mode to plan on when standing machines down.
pub fn Standing.counted(self) -> Mode {
  // **No credit without compliance.** Once its time is up, a machine counts as it was seen.
  claim if @compliance is not :waiting { result == (@seen?.mode else :full) }
  claim if @compliance is :waiting { result.rank == min(@asked.rank, @seen?.mode.rank else 2) }

  if @compliance is :waiting { quieter(@asked, @running()) } else { @running() }
}

// The mode to plan on when releasing machines.
pub fn Standing.loudest(self, now: Moment) -> Mode {
  claim result.rank >= (@seen?.mode else :full).rank

  // **Room is kept** for a release that may have arrived, and for a hold that hasn't.
  claim if @offered is some(release) and release.rank > @asked.rank { result.rank >= release.rank }
  claim if @taken.mode.rank > @asked.rank { result.rank >= @taken.mode.rank }
  claim if now - 5m < @asked_at { result.rank >= @asked.rank }

  // Otherwise a parked machine takes up none.
  claim if @asked_at <= now - 5m and @sure_hold().rank <= @asked.rank {
    result == (@seen?.mode else :full)
  }

  if @asked.is_quieter_than(@sure_hold()) { return louder(@sure_hold(), @running()) }

  // Setting the clock back mustn't give the room away early.
  if now - start_up < @asked_at { louder(@asked, @running()) } else { @running() }
}

// The least that the machine may be doing. No more than that is sure to have reached the meters.
pub fn Standing.quietest(self) -> Mode { quieter(@quietest_lately, @running()) }

// The same as `loudest`, but an unreported machine is taken to have obeyed each call that was made.
pub fn Standing.loudest_if_obeyed(self, now: Moment) -> Mode {
  claim result.rank <= @loudest(now).rank

  if @seen is not none { return @loudest(now) }
  allowed = louder(@strictest, @offered else @strictest)
  may_speed_up = @asked.is_quieter_than(allowed) or now - start_up < @asked_at
  if may_speed_up { louder(allowed, @quietest_lately) } else { @quietest_lately }
}

pub fn Standing.has_rested(self, now: Moment) -> Bool {
  claim result == (@asked_at <= now - 2m or now < @asked_at)

  not is_recent(@asked_at, shortest_hold, now)
}

// ## Terms for claims

// The release that the fleet system said it took, if there's no report to go by instead.
spec fn Standing.taken_release(self, report: Report?) -> Mode? {
  if report is none and @is_offer_taken { @offered } else { none }
}

// The request that a round's planning starts from. After a gap it's whatever the fleet system has.
pub spec fn Standing.carried_over(self, report: Report?, now: Moment) -> Mode {
  latest = report else return @taken_release(report) else @asked
  is_stale = @asked_at > @seen_at or not (now - 15s < @seen_at.round_down(1s) <= now)
  if is_stale or @offered == latest.asked or latest.asked.rank < @asked.rank {
    latest.asked
  } else {
    @asked
  }
}

// The least that the fleet system is known to have.
pub spec fn Standing.known_hold(self) -> Mode { @taken_release(none) else @sure_hold() }

// The most that the fleet system may have.
pub spec fn Standing.strictest_possible(self) -> Mode { @taken_release(none) else @strictest }

// What `take_in` makes of a round's report, or of its having none.
pub spec fn has_taken_in(
  before: Standing,
  after: Standing,
  report: Report?,
  grace: Duration,
  instant: Moment,
) -> Bool {
  is_up_to_date(before, after, report, grace, instant)
    and after.asked == before.carried_over(report, instant.round_down(1s))
    and after.strictest == (report?.asked else before.strictest_possible())
    and after.offered
      == if report is none and not before.is_offer_taken { before.offered } else { none }
}

// A machine goes by its latest report for under 15 seconds. It's waited for only if it was within
// its time when the round's report was asked for. A request keeps its date unless the clock is set
// back, and one that a report is first to show is dated now. So is an unreported release.
pub spec fn is_up_to_date(
  before: Standing,
  after: Standing,
  report: Report?,
  grace: Duration,
  instant: Moment,
) -> Bool {
  now = instant.round_down(1s)
  is_fresh = now - 15s < before.seen_at.round_down(1s) <= now
  release = before.taken_release(report)
  is_news = release is not none
    or (report is some(latest) and (latest.asked != before.taken.mode or before.taken.may_be_newer))
  after.seen == (if report is none and is_fresh { before.seen } else { report })
    and after.seen_at == (if report is none { before.seen_at } else { instant })
    and after.taken.mode == (report?.asked else release else before.taken.mode)
    and after.taken.at == (if is_news { instant } else { min(before.taken.at, instant) })
    and if after.compliance is :waiting {
      after.asked_at == now or after.is_within_time(report, grace, instant)
    }
}

// The report was asked for within the machine's time to comply, or the fleet system's time to take
// the request.
spec fn Standing.is_within_time(self, report: Report?, grace: Duration, instant: Moment) -> Bool {
  age = report?.age else 0s
  if @taken.mode == @asked {
    instant - age < @taken.at + grace
  } else {
    instant.round_down(1s) - age.round_down(1s) < @asked_at + grace
  }
}

// The machine was last seen to be louder than this request, a whole grace period after it was
// taken.
pub spec fn Standing.is_at_fault(self, request: Mode, grace: Duration) -> Bool {
  last = @seen else return false
  @taken.mode == request
    and last.mode.rank > request.rank
    and @taken.at + grace <= @seen_at - last.age
    and @taken.at <= @seen_at - grace  // This only matters in the year 20237, where time stops.
}

// What was sent is never forgotten before a report: neither a hold that may have arrived, nor a
// release.
pub spec fn remembers(before: Standing, after: Standing, report: Report?, sent: Mode?) -> Bool {
  may_have = quieter(report?.asked else before.strictest_possible(), sent else :full)
  after.strictest == may_have
    and if report is none and not before.is_offer_taken and before.offered is some(release) {
      (after.offered?.rank else 0) >= release.rank
    }
    and if after.offered is some(release) and (sent?.rank else 2) < release.rank {
      after.taken.may_be_newer
    }
}

pub spec fn has_stood_down(before: Standing, after: Standing, to: Mode, now: Moment) -> Bool {
  to.rank < min(before.asked.rank, before.counted().rank)
    and after == Standing { ..before, asked: to, asked_at: now, compliance: :waiting }
}

// `sent` is what went to the fleet system, for the arguments of `Standing.request`.
pub spec fn has_requested(
  before: Standing,
  after: Standing,
  planned: Mode,
  report: Report?,
  sending: Sending,
  sent: Mode?,
) -> Bool {
  is_release = planned != before.asked
  is_due = is_release or (planned is not :full and report?.asked != planned)
  is_after_release = after.offered is some(release) and (sent?.rank else 2) < release.rank
  after == Standing {
    ..before,
    offered: if is_release { planned } else { before.offered },
    strictest: quieter(before.strictest, sent else :full),
    taken: Taken { ..before.taken, may_be_newer: before.taken.may_be_newer or is_after_release },
  }
    and if sending is :in_outage(called_for) {
      if sent is some(mode) {
        is_due
          and if is_release or planned == before.sure_hold() {
            mode == planned
          } else {
            max(planned.rank, called_for.rank) < before.sure_hold().rank
              and (mode == planned
                or planned.rank < mode.rank <= min(called_for.rank, before.strictest.rank))
          }
      } else {
        not is_due or is_release or max(planned.rank, called_for.rank) >= before.sure_hold().rank
      }
    } else {
      sent == if is_due and sending is :as_planned { planned } else { none }
    }
}

// An answer dates a new hold, and only a new one. It's no report, so it changes no judgment.
pub spec fn has_dated(before: Standing, after: Standing, mode: Mode, at: Moment) -> Bool {
  (after.asked, after.compliance, after.seen, after.seen_at)
      == (before.asked, before.compliance, before.seen, before.seen_at)
    and after.strictest == mode
    and if mode.rank < before.sure_hold().rank {
      after.taken == Taken { mode, at } and after.offered is none
    } else {
      after.taken == before.taken and after.offered == before.offered
    }
}
