// The hours in which a household may have a higher limit.
import time { TimeOfDay }

// As the site file gives it. These sort as the times do.
pub type QuarterHour = Text
  where is_quarter_hour(it), "must be HH:MM on a quarter hour, from 00:00 to 23:45"

fn is_quarter_hour(text: Str) -> Bool {
  text.size == "HH:MM".size and TimeOfDay.parse(text) is some(at) and at.minute % 15 == 0
}
