// The wind, which decides how much of each machine's noise reaches a household.
import json { Json }

// A compass point is where the wind comes from.
pub type Wind = calm | n | ne | e | se | s | sw | w | nw

pub Wind is Json

pub type Degrees = F64 where 0.0 <= it <= 360.0
pub type MetersPerSecond = F64 where it >= 0.0

const calm_below = 0.5
const compass: [Wind; 8] = [:n, :ne, :e, :se, :s, :sw, :w, :nw]

pub fn classify(from: Degrees, speed: MetersPerSecond) -> Wind {
  if speed < calm_below { return :calm }
  point = (from / 45.0).round().to_int(0, 8) else panic("a circle has eight points")
  compass[point % 8]
}

pub data Observation is Json { at: Moment, wind: Wind }

// Planning for all the recent winds keeps a lull from releasing a machine.
const memory = 2m

// A station's clock may be a little ahead of the keeper's.
const clock_tolerance = 30s

pub type RecentWinds { observations: List<Observation> = [] }

pub RecentWinds is Json

pub fn RecentWinds.new() -> RecentWinds { RecentWinds {} }

pub fn RecentWinds.update(edit self, latest: Observation?, now: Moment) {
  // A wind is kept for two minutes, and no longer.
  claim every each: Observation {
    @observations.has(each)
      == ((latest == each or (old @observations).has(each)) and now - 2m <= each.at <= now + 30s)
  }

  if latest is some(observation) { @observations.push_unique(observation) }
  @observations.retain(each => now - memory <= each.at <= now + clock_tolerance)
}

pub fn RecentWinds.is_known(self) -> Bool { not @observations.is_empty() }

pub fn RecentWinds.latest(self) -> Wind? { @observations.max_by(each => each.at)?.wind }

// Returns the winds to plan for. With no recent observation, it could be any of them.
pub fn RecentWinds.possible(self) -> List<Wind> {
  claim result == @to_plan_for()

  Wind.all.filter(wind => not @is_known() or @observations.any(each => each.wind == wind))
}

pub spec fn RecentWinds.to_plan_for(self) -> [Wind] {
  claim every wind: Wind {
    result.has(wind) == (@observations.size == 0 or any each in @observations { each.wind == wind })
  }

  Wind.all.filter(wind => @observations.size == 0 or @observations.any(each => each.wind == wind))
}
