// What the record shows beside a verdict that may have left some noise out.
import json { Json }
import ./energy { Energy, Loudness }
import ./tally { Counting, Tally, is_set_aside }

// An unbroken run of a period's seconds that's set aside. It includes `from`, but not `to`.
pub data PassingNoise { from: Size, to: Size, highest: Loudness }

pub data OtherNoise {
  heard: Energy,  // all that the meter heard, whether or not it counted
  heard_seconds: Size,
  mixed_seconds: Size,  // those that needed a reading of the mine alone, and had none
  set_aside: List<PassingNoise>,
}

pub OtherNoise is Json

pub fn OtherNoise.new(so_far: Tally, counting: Counting) -> OtherNoise {
  // **Nothing is hidden (rule 11).** The runs have every second that's set aside, and no other.
  claim result.heard == so_far.seconds.sum(second => second.heard else 0)
  claim result.heard_seconds == so_far.seconds.count(second => second.heard is not none)
  claim every at, second in so_far.seconds {
    is_in_a_run(at, result.set_aside) == is_set_aside(second, so_far.seconds, counting)
  }

  measured = so_far.seconds.filter(second => second.heard is not none)
  OtherNoise {
    heard: so_far.seconds.sum(second => second.heard else 0),
    heard_seconds: measured.size,
    mixed_seconds: measured.count(second => counting.is_mine_only and not second.is_mine_alone()),
    set_aside: set_aside_in(so_far, counting),
  }
}

fn set_aside_in(so_far: Tally, counting: Counting) -> List<PassingNoise> {
  counted = so_far.counted(counting)
  var runs = List<PassingNoise>()
  for at, second in so_far.seconds {
    invariant every run in runs { run.from < run.to <= at }

    level = second.level(counting) else continue
    if counted[at].level is not none { continue }
    if runs.last() is some(run) and run.to == at {
      runs[runs.size - 1] = PassingNoise { ..run, to: at + 1, highest: max(run.highest, level) }
    } else {
      runs.push(PassingNoise { from: at, to: at + 1, highest: level })
    }
  }

  runs
}

spec fn is_in_a_run(at: Int, runs: [PassingNoise]) -> Bool {
  any run in runs { run.from <= at < run.to }
}
