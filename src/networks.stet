// A simulated network, which chooses when each message arrives, and how often. Time is in minutes.
import random { Rng }
import ./clusters { MailId }

pub type Percent = Int where 0 <= it <= 100

pub data Faults { drop: Percent = 0, repeat: Percent = 0, max_delay: u16 = 0 }

// `is_last` is false if the same message will arrive again.
pub data Arrival { id: MailId, is_last: Bool }

pub type Network {
  rng: Rng,
  faults: Faults,
  schedule: Map<Int, List<Arrival>> = Map(),
  // Everything that has been sent so far will have arrived by this minute.
  pub readonly last_arrival: Int = 0,
  pub readonly dropped: Int = 0,
  pub readonly repeated: Int = 0,
}

pub fn Network.new(take rng: Rng, faults: Faults) -> Network { Network { rng, faults } }

// Returns false if the message is dropped. Otherwise it takes a minute, plus any delay.
pub fn Network.send(edit self, id: MailId, now: Int) -> Bool {
  if @rng.below(100) < @faults.drop {
    @dropped += 1
    return false
  }

  is_repeated = @rng.below(100) < @faults.repeat
  first = @arrive_after(now, Arrival { id, is_last: not is_repeated })
  if is_repeated {
    @repeated += 1
    _ = @arrive_after(first, Arrival { id, is_last: true })
  }

  true
}

fn Network.arrive_after(edit self, start: Int, arrival: Arrival) -> Int {
  minute = start + 1 + @rng.below(Int(@faults.max_delay) + 1)
  @schedule.get_or_insert(minute, []).push(arrival)
  @last_arrival = max(@last_arrival, minute)
  minute
}

pub fn Network.has_arrivals(self, now: Int) -> Bool { @schedule.has(now) }

// Call this for every minute that has arrivals, in turn.
pub fn Network.take_arrivals(edit self, now: Int) -> List<Arrival> {
  @schedule.swap_remove(now) else []
}

// Messages that are already on their way keep their delays.
pub fn Network.stop_faults(edit self) { @faults = Faults {} }
