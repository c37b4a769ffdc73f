// Plays one minute: each office's papers and sync, and then the mail that arrives.
part of runs

const sync_interval = 60

// `enter` takes the paper at the front of the office's desk.
type Work = enter | deliver(MailId) | sync

fn Run.play_minute(edit self) {
  claim if Run.step failed _ { fails }

  if not @cuts.ends.is_empty() { @end_cuts() }
  for number in 1..=@plan.counties { @tend_office(County(number)) }
  for arrival in @network.take_arrivals(@clock.now) {
    county = @cluster.in_flight[arrival.id].to
    if not @cuts.has(county) { _ = @attempt(county, :deliver(arrival.id)) }
    if arrival.is_last { @cluster.discard(arrival.id) }
  }

  @clock.tick()
}

fn Run.tend_office(edit self, county: County) {
  claim if Run.step failed _ { fails }

  if @crashes.ends.get(county) is some(restart) {
    if @clock.now < restart { return }
    @crashes.end(county)
    @log(county, "restarts")
  }

  while not @desks.papers[county].is_empty() {
    if not @attempt(county, :enter) { return }
  }

  // The offices take turns.
  if (@clock.now + Int(county)) % sync_interval == 0 { _ = @attempt(county, :sync) }
}

// Returns whether the office saved the step. A crash either comes before the save, and so loses the
// step, or comes after it, and loses the messages that hadn't been sent yet.
fn Run.attempt(edit self, county: County, work: Work) -> Bool {
  claim if Run.step failed _ { fails }

  // An office does nothing while it's down, and sends nothing while it's cut off.
  claim if (old @crashes).has(county) { Run.step never called }
  claim if (old @cuts).has(county) { Network.send never called }

  if @crashes.has(county) { return false }
  is_failing = @failing.has(county)
  if is_failing and @rng.chance(0.5) {
    @crash(county)
    return false
  }

  mail = @step(county, work)
  sent_count = if is_failing { @rng.between(0, mail.size) } else { mail.size }
  for at, id in mail {
    if at < sent_count and not @cuts.has(county) { @send(id) } else { @cluster.discard(id) }
  }

  if is_failing { @crash(county) }
  true
}

// This is only for mail that has survived the crashes and cuts, since an ask that's held back goes
// out later. It doesn't reach the network until then, so it draws none of the seed's faults.
fn Run.send(edit self, id: MailId) {
  if @desks.line_to_hold(@cluster.in_flight[id].message) is some(move_line) {
    @desks.hold(move_line, id, edit @cluster)
  } else if not @network.send(id, @clock.now) {
    @cluster.discard(id)
  }
}

fn Run.log(self, county: County, event: Str) { @trace.log(@clock, county, event) }

// Has the office do the work, and has that traced and checked. Returns the mail that it wrote.
fn Run.step(edit self, county: County, work: Work) -> List<MailId> {
  claim if succeeds {
    every clusters.active_count(_, _) returned count { count <= 1 }
  }

  // A sync changes no file, so there's nothing to watch.
  voter = @voter_of(county, work) else return @perform(county, work)
  view = @trace.watch(@cluster.offices[county], voter)
  was_active = checks.is_active(@cluster.offices[county], voter)
  mail = @perform(county, work)
  @trace.log_changes(@clock, view, @cluster.offices[county])
  checks.check_step(@cluster.offices, county, voter, was_active)
  mail
}

fn Run.voter_of(self, county: County, work: Work) -> VoterKey? {
  match work {
    :enter => @desks.next_voter(county)
    :deliver(id) => @cluster.in_flight[id].message.voter()
    :sync => none
  }
}

fn Run.perform(edit self, county: County, work: Work) -> List<MailId> {
  @step_count += 1
  match work {
    :enter => @enter_next(county)
    :deliver(id) => @cluster.deliver(id)
    :sync => @cluster.sync(county)
  }
}

fn Run.enter_next(edit self, county: County) -> List<MailId> {
  Entered { identity, filing, mail } = @desks.enter_next(county, edit @cluster)
  @trace.log_taking(@clock, filing)
  @taken.get_or_insert(identity, []).push(filing)
  mail
}
