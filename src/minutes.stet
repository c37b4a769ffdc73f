// What an office's clock reads.
import time { Date }

pub const minutes_per_day = 24 * 60

pub type MinuteOfDay = Int where 0 <= it < minutes_per_day

pub data Minute { date: Date, of_day: MinuteOfDay }

Minute is Ordered

pub fn Minute.label(self) -> Text {
  "{@date} {(@of_day / 60).zero_pad(2)}:{(@of_day % 60).zero_pad(2)}"
}
