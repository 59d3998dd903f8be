// What a machine has been asked to do, and whether it's doing it.
import json { Json }
import ./mode { Mode, louder, quieter }

// What the fleet system says of a machine. `asked` is the last noise request that it took.
pub data Report { mode: Mode, asked: Mode }

pub type Compliance =
  | waiting  // its grace period isn't over
  | complied
  | ignored
  | undelivered  // the fleet system doesn't have the request
  | unconfirmed  // the fleet system doesn't say what it's doing

// A report is believed for this long, so that one lost poll changes nothing.
const report_life = 15s

// A request stands at least this long, so that a machine isn't stopped and started over and over.
const shortest_hold = 2m

// A released machine may take this long to get going, and its room is kept for it meanwhile.
const start_up = 5m

pub type Standing {
  pub readonly asked: Mode = :full,
  pub readonly compliance: Compliance = :complied,
  pub readonly seen: Report? = none,
  offered: Mode? = none,  // a release that the fleet system hasn't confirmed
  asked_at: Moment = Moment.epoch(),
  seen_at: Moment = Moment.epoch(),
}

pub Standing is Json

pub fn Standing.new() -> Standing { Standing {} }

// A time in the future, which is left by setting the clock back, isn't recent.
fn is_recent(at: Moment, limit: Duration, now: Moment) -> Bool { now - limit < at <= now }

pub fn Standing.stand_down(edit self, to: Mode, now: Moment) {
  (@asked, @asked_at, @compliance, @offered) = (to, now, :waiting, none)
}

// The machine is still held until a report shows the release. So a release that was lost is decided
// afresh, and is never sent again on an old projection.
pub fn Standing.offer_release(edit self, to: Mode) { @offered = to }

// Takes in one poll's report, and returns the machine's compliance if that has changed.
pub fn Standing.check(edit self, report: Report?, grace: Duration, now: Moment) -> Compliance? {
  // A machine has complied only if it was seen to, and only the keeper can ease a request.
  claim if @compliance is :complied { (@seen?.mode else :full).rank <= @asked.rank }
  claim if @compliance is :waiting { now - grace < @asked_at }
  claim @asked.rank <= (old @asked).rank or (old @offered) == @asked

  if report is some(latest) {
    (@seen, @seen_at) = (latest, now)
    if @offered.take() == latest.asked { (@asked, @asked_at) = (latest.asked, now) }

    // The fleet system has a hold that the keeper has lost track of, as after a crash.
    if latest.asked.is_quieter_than(@asked) { @stand_down(latest.asked, now) }
  } else if not is_recent(@seen_at, report_life, now) {
    @seen = none
  }

  before = @compliance
  @compliance = if not @asked.is_quieter_than(@running()) {
    :complied
  } else if before is :waiting and is_recent(@asked_at, grace, now) {
    :waiting
  } else if @seen is some(last) {
    if last.asked == @asked { :ignored } else { :undelivered }
  } else {
    :unconfirmed
  }

  if @compliance == before { none } else { @compliance }
}

// A machine that isn't reported is taken to be at full speed.
pub fn Standing.running(self) -> Mode { @seen?.mode else :full }

// The mode to plan on when standing machines down.
pub fn Standing.counted(self) -> Mode {
  // **No credit without compliance.** Once its time is up, a machine counts as it was seen.
  claim if @compliance is not :waiting { result == (@seen?.mode else :full) }

  if @compliance is :waiting { quieter(@asked, @running()) } else { @running() }
}

// The mode to plan on when releasing machines.
pub fn Standing.loudest(self, now: Moment) -> Mode {
  claim result.rank >= (@seen?.mode else :full).rank

  if is_recent(@asked_at, start_up, now) { louder(@asked, @running()) } else { @running() }
}

pub fn Standing.has_rested(self, now: Moment) -> Bool {
  not is_recent(@asked_at, shortest_hold, now)
}
