// What a household's verdict for a quarter hour goes by. It's saved with the period, so that a
// later run's site file and table can't change it.
import json { Json }
import ./energy { Loudness }
import ./other_noise { OtherNoise }
import ./site { Household }
import ./tally { Counting, Forecast, Tally, Usage, all_noise }

// What the run that watched the period left to the next.
type Remainder =
  | estimate(from: Size, forecast: Forecast)  // for the seconds that its meter doesn't give
  | settled(Usage)  // its meter is gone from the site file, so no more readings count

pub type Watched {
  pub readonly name: Text,
  pub readonly limit: Loudness,
  meter_id: Text,
  pub readonly counting: Counting = all_noise,
  remainder: Remainder? = none,
  settled_noise: OtherNoise? = none,  // it's settled along with the usage
}

pub Watched is Json

pub fn Watched.new(household: Household, limit: Loudness) -> Watched {
  Watched {
    name: household.name,
    limit,
    meter_id: household.meter_id,
    counting: household.counting,
  }
}

pub fn Watched.without_settings(self) -> Watched { Watched { ..self, counting: all_noise } }

pub fn Watched.is_settled(self) -> Bool { @remainder is some(:settled(_)) }

// Call this when another run begins, for the households in `next`. There's no `last_forecast` if
// the household has never had a round.
pub fn Watched.leave_off(edit self, so_far: Tally, last_forecast: Forecast?, next: [Watched]) {
  if @remainder is none and last_forecast is some(forecast) {
    @remainder = :estimate(so_far.seconds.size, forecast)
  }

  if not next.any(each => each.name == @name and each.meter_id == @meter_id) {
    @remainder = :settled(@usage(so_far))
    @settled_noise = @other_noise(so_far)
  }
}

// `heard` may have a later run's forecasts and readings, which it needs for its own planning.
pub fn Watched.usage(self, take heard: Tally) -> Usage {
  if @remainder is some(:settled(usage)) { return usage }
  if @remainder is some(:estimate(from, forecast)) { heard.forecast_rest(from, forecast) }
  heard.usage(@counting)
}

// There's none for a household with neither setting, since all its noise counts.
pub fn Watched.other_noise(self, heard: Tally) -> OtherNoise? {
  if @counting == all_noise { return none }
  @settled_noise else OtherNoise(heard, @counting)
}
