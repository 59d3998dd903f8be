// What's saved in each round, so that a restart forgets no noise, no hold and no entry.
import cores
import io
import json { Json }
import zone { Zone }
import ./disk
import ./keeper { Keeper }
import ./record { Entry }
import ./site { Site }

// An entry waits in `unwritten` until it's in the record. It's saved here first, so after a crash
// the very same text is offered again, and the record can tell that it has it.
pub data State { keeper: Keeper, unwritten: List<Entry> = [] }

pub State is Json { is_saved = true }

pub fn load(folder: Path) -> State {
  saved = io.read("{folder}/state.json") catch io.Error { reason: :missing, .. } {
    return State { keeper: Keeper() }
  }

  json.decode_saved<State>(saved)
}

pub fn State.finish_periods(edit self, mine: Site, local: Zone, ended_by: Moment) {
  // Each period that has ended becomes one entry, after those that were waiting.
  claim every period in @keeper.ledger.periods { period.end() > ended_by }
  claim @unwritten.size + @keeper.ledger.periods.size
    == (old @unwritten).size + (old @keeper).ledger.periods.size
  claim (old @unwritten).is_prefix_of(@unwritten)

  while @keeper.finish_period(mine, ended_by) is some(finished) {
    @unwritten.push(Entry(finished, local))
  }
}

fn State.save(self, folder: Path) {
  text = json.encode(self)
  disk.in_time(() => io.save("{folder}/state.json", text))
}

// Saves the state, and then writes the entries that are waiting.
pub fn State.store(edit self, folder: Path) {
  claim before record.write(_, _) { io.save returned _ }

  // An entry goes on waiting until it has been written.
  claim if succeeds { @unwritten.is_empty() }
  claim every waiting in old @unwritten {
    @unwritten.has(waiting) or record.write(entry: waiting) returned _
  }

  // Unless the disk hangs, a file that can't be written holds up no other.
  claim if not (fails cores.Interrupted(_)) {
    not (io.save returned _) or every waiting in old @unwritten {
      record.write(entry: waiting) returned _
        or any record.write(_, tried) failed { tried.night == waiting.night }
    }
  }

  @save(folder)
  var kept = List<Entry>(), failure: io.Error? = none
  for entry in @unwritten {
    // A night's entries are written in order.
    if kept.any(earlier => earlier.night == entry.night) {
      kept.push(entry)
      continue
    }

    record.write(folder, entry) catch io.Error(e) {
      kept.push(entry)
      failure = e
    }
  }

  if kept.size < @unwritten.size {
    @unwritten = kept
    @save(folder)
  }

  if failure is some(e) { fail e }
}
