// A run's time, which every office's clock shows.
import time { Date }
import ./minutes { Minute, minutes_per_day }

pub type RunClock {
  first_day: Date,
  pub readonly now: Int = 0,  // Minutes since the first day began.
}

pub fn RunClock.new(first_day: Date) -> RunClock { RunClock { first_day } }

pub fn RunClock.tick(edit self) { @now += 1 }

pub fn RunClock.reading(self) -> Minute {
  date = @first_day.plus_days(@now / minutes_per_day) else panic("a run ends before the year 9999")
  Minute { date, of_day: @now % minutes_per_day }
}

// What `now` is when the clock reads `minute`.
pub fn RunClock.time_of(self, minute: Minute) -> Int { minute.since(@first_day) }
