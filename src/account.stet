// What the record says of a machine. This goes by the calls and the reports, where a `Standing` has
// the plan. requests.stet says how they differ.
import json { Json }
import ./mode { Mode }

// A release that isn't in the record yet. It's due a line once the fleet system has answered that
// it took it, unless the next report denies that.
pub data Release { to: Mode, is_due: Bool = false }

pub Release is Json { is_due as "is_taken" }

// What the record has to be told.
pub type News =
  | found(Mode)  // the fleet system has a hold that the keeper isn't known to have sent
  | released(to: Mode)
  | lost(Mode)

pub type Account {
  pub readonly hold: Mode = :full,       // the last that was sent or reported, while it stands
  pub readonly confirmed: Mode = :full,  // the last that the fleet system has owned to
  pub readonly release: Release? = none,
  is_reported: Bool = false,  // in the latest round
}

pub Account is Json

pub fn Account.new(
  hold: Mode = :full,
  confirmed: Mode = :full,
  release: Release? = none,
) -> Account {
  Account { hold, confirmed, release }
}

// Whether the record may speak of this request.
pub fn Account.has(self, request: Mode) -> Bool {
  request is not :full and (request == @hold or request == @confirmed)
}

// Returns the hold if this report shows that it never arrived. One that was released while the
// reports went on has simply ended.
pub fn Account.unarrived(self, shown: Mode) -> Mode? {
  if @is_reported and @release?.to == shown { return none }
  if @hold.is_quieter_than(@confirmed) and @hold.is_quieter_than(shown) { @hold } else { none }
}

// Takes in the request that a report shows. `is_pursued` is whether the keeper will simply go on
// sending the hold, if that isn't it.
pub fn Account.see(edit self, shown: Mode, is_pursued: Bool) -> News? {
  claim is_borne_out(old self, self, shown)
  claim @hold.rank <= shown.rank
  claim if result is some(:released(to)) { to == shown and (old @release)?.to == to }
  claim if result is some(:lost(mode)) { mode == old @confirmed and mode.rank < shown.rank }

  is_released = @release.take()?.to == shown
  was_reported = replace(edit @is_reported, true)
  if shown.is_quieter_than(@hold) {
    (@hold, @confirmed) = (shown, shown)
    return :found(shown)
  }

  if is_released and (was_reported or @confirmed.is_quieter_than(shown)) {
    (@hold, @confirmed) = (shown, shown)
    return :released(shown)
  }

  if not @confirmed.is_quieter_than(shown) {
    @confirmed = shown
    return none
  }

  if is_pursued { return none }

  // A later hold that never arrived is left to be withdrawn, or sent again.
  ended = replace(edit @confirmed, shown)
  if @hold == ended { @hold = shown }
  :lost(ended)
}

// There's no report to wait for, so the fleet system's answer to a release has to do.
pub fn Account.stop_waiting(edit self) -> News? {
  claim if old @release is some(Release { to, is_due: true }) {
    result == :released(to) and @hold == to
  } else {
    result is none and @hold == old @hold
  }

  @is_reported = false
  release = try @release
  if not release.is_due { return none }
  (@hold, @confirmed, @release) = (release.to, release.to, none)
  :released(release.to)
}

// Drops a hold that never reached the fleet system.
pub fn Account.withdraw(edit self) { @hold = @confirmed }

// Call this before the state is saved for a call, so that a release is known for one after a crash.
pub fn Account.prepare(edit self, mode: Mode) {
  if @hold.is_quieter_than(mode) { @release = Release { to: mode } }
}

// Call this once the call has been made. Returns whether it was a new request.
pub fn Account.note_sent(edit self, mode: Mode) -> Bool {
  claim result == (mode.rank < (old @hold).rank)
  claim @hold == if result { mode } else { old @hold }

  if not mode.is_quieter_than(@hold) { return false }
  @hold = mode
  true
}

// The fleet system has answered that it took this request.
pub fn Account.confirm(edit self, mode: Mode) -> News? {
  claim @hold == old @hold or (@hold == mode and result == :released(mode))

  if not @hold.is_quieter_than(mode) {
    (@confirmed, @release) = (mode, none)
    return none
  }

  @release = Release { to: mode, is_due: true }
  if @is_reported { none } else { @stop_waiting() }
}

// ## Terms for claims

// Neither of the holds in `after` is new, unless it's the one that a report has shown.
pub spec fn is_borne_out(before: Account, after: Account, shown: Mode?) -> Bool {
  (before.knows_of(after.hold) or shown == after.hold)
    and (before.knows_of(after.confirmed) or shown == after.confirmed)
}

spec fn Account.knows_of(self, mode: Mode) -> Bool {
  mode == @hold or mode == @confirmed or @release == Release { to: mode, is_due: true }
}
