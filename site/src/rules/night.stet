// Times of night. A time counts minutes from the midnight before the evening, so 1 am is 25 hours,
// and a later time is always a larger number.
import json { Json }

pub type Minute = Int

pub const evening: Minute = pm(9)
pub const morning: Minute = am(6)

pub fn pm(hour: Int, minute: Int = 0) -> Minute { (12 + hour) * 60 + minute }
pub fn am(hour: Int, minute: Int = 0) -> Minute { (24 + hour % 12) * 60 + minute }

pub fn time_text(time: Minute) -> Text {
  hour = time / 60 % 24
  half = if hour < 12 { "am" } else { "pm" }
  "{(hour + 11) % 12 + 1}:{(time % 60).zero_pad(2)} {half}"
}

pub fn span_text(minutes: Int) -> Text {
  if minutes < 60 { return "{minutes} min" }
  if minutes % 60 == 0 { return "{minutes / 60} h" }
  "{minutes / 60} h {minutes % 60} min"
}

// The town is made up, and so is its clock. It reads nine when the night begins, whatever the real
// time is, and then runs at the real speed.
pub data NightClock { began: Moment, minutes_skipped: u16 = 0 }
pub NightClock is Json

pub fn NightClock.time_at(self, moment: Moment) -> Minute {
  // This holds even if the device's clock has been set back.
  claim result >= evening

  evening + max(0, (moment - @began).ms() / 60_000) + @minutes_skipped
}
