// What the record shows beside a verdict that may have left some noise out.
import json { Json }
import ./energy { Energy }
import ./tally { Counting, Tally }

pub data OtherNoise {
  heard: Energy,  // all that the meter heard, whether or not it counted
  heard_seconds: Size,
  mixed_seconds: Size,  // those that needed a reading of the mine alone, and had none
}

pub OtherNoise is Json

pub fn OtherNoise.new(so_far: Tally, counting: Counting) -> OtherNoise {
  measured = so_far.seconds.filter(second => second.heard is not none)
  OtherNoise {
    heard: so_far.seconds.sum(second => second.heard else 0),
    heard_seconds: measured.size,
    mixed_seconds: measured.count(second => counting.is_mine_only and not second.is_mine_alone()),
  }
}
