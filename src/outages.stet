// The offices that are in one kind of outage, such as a crash or a cut. Time is in minutes.
import ./places { County }

// An outage lasts until it's ended, even once that's due.
pub type Outages { pub readonly ends: Map<County, Int> = Map() }

pub fn Outages.new() -> Outages { Outages {} }

pub fn Outages.has(self, county: County) -> Bool { @ends.has(county) }

// Keeps the office out until that minute at least. Returns false if this joins an earlier outage.
pub fn Outages.begin(edit self, county: County, until: Int) -> Bool {
  claim result == not (old @ends).has(county)

  // Neither outage ends early.
  claim @ends.get(county) == max(until, (old @ends).get(county) else until)

  earlier = @ends.get(county)
  @ends[county] = max(until, earlier else until)
  earlier is none
}

pub fn Outages.end(edit self, county: County) { @ends.swap_remove(county) }

// Ends every outage that's due, and returns their counties in order.
pub fn Outages.end_all_due(edit self, now: Int) -> List<County> {
  var due = @ends.filter_map((county, until) => if until <= now { county } else { none })
  for county in due { @end(county) }
  due.sort()
  due
}

pub fn Outages.next_end(self) -> Int? {
  var next: Int? = none
  for _, until in @ends { next = min(until, next else until) }
  next
}
