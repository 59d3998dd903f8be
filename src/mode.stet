// The ways that a machine can run.
import json { Json }

pub table Mode | rank: Int | words: Str       | verb: Str {
  stopped      | 0         | "stopped"        | "stop"
  slow         | 1         | "running slowly" | "run slowly"
  full         | 2         | "at full speed"  | "run at full speed"
}

pub Mode is Json

pub fn Mode.is_quieter_than(self, other: Mode) -> Bool { @rank < other.rank }

pub fn quieter(a: Mode, b: Mode) -> Mode {
  claim result.rank == min(a.rank, b.rank)

  if a.is_quieter_than(b) { a } else { b }
}

pub fn louder(a: Mode, b: Mode) -> Mode {
  claim result.rank == max(a.rank, b.rank)

  if a.is_quieter_than(b) { b } else { a }
}

// An amount that depends on a machine's mode, such as its noise or its production.
pub data ByMode { full: Int = 0, slow: Int = 0 } where 0 <= slow <= full

pub fn ByMode.at(self, mode: Mode) -> Int {
  match mode {
    :stopped => 0
    :slow => @slow
    :full => @full
  }
}
