// Crashes, which are random or come from a script, and a script's cuts.
part of runs

const longest_outage = 12 * 60

// Picks offices at random, to crash in their next step.
fn Run.fail_offices(edit self, count: Int) {
  for _ in 0..count {
    county = County(@rng.between(1, @plan.counties))
    if not @crashes.has(county) { @failing.add(county) }
  }
}

// A random crash.
fn Run.crash(edit self, county: County) {
  @failing.swap_remove(county)
  @go_down(county, @clock.now + @rng.between(1, longest_outage))
}

// A script's crash. It joins any that the office is in already, or was about to have.
fn Run.keep_down(edit self, county: County, until: Int) {
  // Neither crash ends early.
  claim @crashes.ends.get(county) is some(restart)
    and restart >= max(until, (old @crashes).ends.get(county) else until)

  if @failing.has(county) { @crash(county) }
  @go_down(county, until)
}

fn Run.go_down(edit self, county: County, until: Int) {
  if not @crashes.begin(county, until) { return }
  @crash_count += 1
  @log(county, "crashes")
}

fn Run.cut_off(edit self, county: County, until: Int) {
  claim @cuts.ends.get(county) == max(until, (old @cuts).ends.get(county) else until)

  if @cuts.begin(county, until) { @log(county, "is cut off") }
}

fn Run.end_cuts(edit self) {
  for county in @cuts.end_all_due(@clock.now) { @log(county, "is reconnected") }
}
