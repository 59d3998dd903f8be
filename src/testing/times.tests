// The tests give each time as a Duration from `start`.
import zone { Zone }

// This is 22:00 on 2027-03-01 at the mine, where a scenario's clock begins.
pub const start = Moment.from_seconds(1_803_891_600)

pub const usual_zone = "NZDT-13"

pub fn local() -> Zone { zone.parse_posix(usual_zone) else panic("that's a zone") }

// What the mine's clocks show, in the first hour.
pub fn clock(at: Duration) -> Text {
  "22:{(at / 1m).zero_pad(2)}:{(at.seconds() % 60).zero_pad(2)}"
}
