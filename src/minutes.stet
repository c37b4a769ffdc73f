// What an office's clock reads.
import time { Date, TimeOfDay }

pub const minutes_per_day = 24 * 60

pub type MinuteOfDay = Int where 0 <= it < minutes_per_day

pub data Minute { date: Date, of_day: MinuteOfDay }

Minute is Ordered

pub fn Minute.label(self) -> Text {
  "{@date} {(@of_day / 60).zero_pad(2)}:{(@of_day % 60).zero_pad(2)}"
}

// How many minutes this is after the start of `day`.
pub fn Minute.since(self, day: Date) -> Int {
  time.days_between(day, @date) * minutes_per_day + @of_day
}

// Reads just what `label` writes, such as "2027-03-01 09:41".
pub fn Minute.parse(text: Str) -> Minute? {
  (date, some(clock)) = text.cut(' ') else return none
  if clock.size != "09:41".size { return none }
  of_day = try TimeOfDay.parse(clock)
  Minute { date: try Date.parse(date), of_day: of_day.hour * 60 + of_day.minute }
}
