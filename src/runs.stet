// Plays out registration days a minute at a time, with crashes and a faulty network. Then it stops
// the faults, lets the offices reconcile, and audits them.
import random { Rng }
import ./audits
import ./checks { Finding }
import ./clocks { RunClock }
import ./clusters { Cluster, MailId }
import ./desks { Desks, Entered }
import ./forms { Filing }
import ./minutes { minutes_per_day }
import ./networks { Network }
import ./outages { Outages }
import ./places { County }
import ./plans { Plan }
import ./records { VoterKey }
import ./rolls
import ./scripts { Line }
import ./traces { Trace }
import ./visitors { Identity, Visit, Visitors }

part runs/playback

const opening_time = 9 * 60
const closing_time = 17 * 60
const sync_interval = 60
const longest_outage = 12 * 60

// `enter` takes the paper at the front of the office's desk.
type Work = enter | deliver(MailId) | sync

pub type Run {
  pub readonly plan: Plan,
  pub readonly cluster: Cluster,
  pub readonly network: Network,
  // Each real person's filings, as the offices took them.
  pub readonly taken: Map<Identity, List<Filing>> = Map(),
  pub readonly desks: Desks,
  pub readonly step_count: Int = 0,
  pub readonly crash_count: Int = 0,
  visitors: Visitors,
  upcoming: Deque<Line>,         // The script's lines whose time hasn't come.
  failing: Set<County> = Set(),  // The offices that will crash partway through their next step.
  crashes: Outages = Outages(),
  cuts: Outages = Outages(),
  rng: Rng,
  clock: RunClock,
  trace: Trace,
}

// The same plan always gives the same run.
pub fn Run.new(plan: Plan) -> Run {
  Run {
    plan,
    cluster: Cluster.new(plan.counties),
    network: Network.new(random.stream(plan.seed, 0), plan.faults),
    visitors: Visitors.new(random.stream(plan.seed, 1), plan.counties),
    upcoming: Deque.of(plan.script?.lines else []),
    desks: Desks.new(plan.counties, plan.script?.lines else []),
    rng: random.stream(plan.seed, 2),
    clock: RunClock(plan.first_day),
    trace: Trace { is_on: plan.is_traced },
  }
}

// Stops at the first rule that's found to be broken.
pub fn Run.play(edit self) fails Finding {
  // No check's finding is dropped on its way out.
  claim if Run.step failed _ { fails }
  claim if succeeds {
    every audits.check_voter(_, _) returned violation { violation is none }
  }

  // A run only passes if there's no work left.
  claim if succeeds {
    every line in @upcoming { line.event is not :form(_) | :withdraw(_) }
  }

  claim if succeeds {
    every _, desk in @desks.papers { desk.is_empty() }
  }

  claim if succeeds {
    every _, office in @cluster.offices { office.is_reconciled() }
  }

  for _ in 0..@plan.days {
    if @plan.script is none { @play_made_up_day() } else { @play_scripted_day() }
  }

  @reconcile()
  checks.audit_voters(@cluster.offices, @taken)
  if checks.unfinished_work(@cluster.offices, @desks, @upcoming) is some(finding) { fail finding }
}

// This skips no minute, since the summary counts even an empty sync as a step.
fn Run.play_made_up_day(edit self) {
  claim if Run.step failed _ { fails }

  visits = @scatter(@plan.forms_per_day, opening_time, closing_time)
  failures = @draw_failures()
  for minute in 0..minutes_per_day {
    for _ in 0..visits[minute] { @desks.add(@visitors.next(@clock.reading())) }
    @fail_offices(failures[minute])
    @play_minute()
  }
}

// How many offices begin to fail in each minute of a day.
fn Run.draw_failures(edit self) -> List<Int> { @scatter(@plan.crashes_per_day, 0, minutes_per_day) }

// Spreads events over the minutes from `start` up to `end`, and counts each minute's.
fn Run.scatter(edit self, count: Int, start: Int, end: Int) -> List<Int> {
  var counts = List.filled(minutes_per_day, 0)
  for _ in 0..count { counts[@rng.between(start, end - 1)] += 1 }
  counts
}

// Ends when there's no work left, or after a whole day without progress.
fn Run.reconcile(edit self) {
  @network.stop_faults()
  last_delayed = @network.last_arrival
  while @clock.now <= last_delayed { @play_minute() }

  var backlog = @backlog()
  while backlog != (0, 0) {
    for _ in 0..minutes_per_day { @play_minute() }
    left = @backlog()
    if left >= backlog { return }
    backlog = left
  }
}

// How many forms are waiting, and how many receipts. Deciding a form can add to the second.
fn Run.backlog(self) -> (Int, Int) {
  var forms = 0, receipts = 0
  for county, office in @cluster.offices {
    forms += @desks.papers[county].size
    for _, waiting in office.pending { forms += waiting.size }
    for _, behind in office.unsynced { receipts += behind.size }
  }

  (forms, receipts)
}

fn Run.play_minute(edit self) {
  claim if Run.step failed _ { fails }

  for county in @cuts.end_all_due(@clock.now) { @log(county, "is reconnected") }
  for number in 1..=@plan.counties { @tend_office(County(number)) }
  for arrival in @network.take_arrivals(@clock.now) {
    county = @cluster.in_flight[arrival.id].to
    if not @cuts.has(county) { _ = @attempt(county, :deliver(arrival.id)) }
    if arrival.is_last { @cluster.discard(arrival.id) }
  }

  @clock.tick()
}

fn Run.tend_office(edit self, county: County) {
  claim if Run.step failed _ { fails }

  if @crashes.has(county) {
    if not @crashes.end_if_due(county, @clock.now) { return }
    @log(county, "restarts")
  }

  while not @desks.papers[county].is_empty() {
    if not @attempt(county, :enter) { return }
  }

  // The offices take turns.
  if (@clock.now + Int(county)) % sync_interval == 0 { _ = @attempt(county, :sync) }
}

// Returns whether the office saved the step. A crash either comes before the save, and so loses the
// step, or comes after it, and loses the messages that hadn't been sent yet.
fn Run.attempt(edit self, county: County, work: Work) -> Bool {
  claim if Run.step failed _ { fails }

  // An office does nothing while it's down, and sends nothing while it's cut off.
  claim if (old @crashes).has(county) { Run.step never called }
  claim if (old @cuts).has(county) { Network.send never called }

  if @crashes.has(county) { return false }
  is_failing = @failing.has(county)
  if is_failing and @rng.chance(0.5) {
    @crash(county)
    return false
  }

  mail = @step(county, work)
  sent_count = if is_failing { @rng.between(0, mail.size) } else { mail.size }
  for at, id in mail {
    if at < sent_count and not @cuts.has(county) { @send(id) } else { @cluster.discard(id) }
  }

  if is_failing { @crash(county) }
  true
}

// This is only for mail that has survived the crashes and cuts, since an ask that's held back goes
// out later. It doesn't reach the network until then, so it draws none of the seed's faults.
fn Run.send(edit self, id: MailId) {
  if @desks.line_to_hold(@cluster.in_flight[id].message) is some(move_line) {
    @desks.hold(move_line, id, edit @cluster)
  } else if not @network.send(id, @clock.now) {
    @cluster.discard(id)
  }
}

// Picks offices at random, to crash in their next step.
fn Run.fail_offices(edit self, count: Int) {
  for _ in 0..count {
    county = County(@rng.between(1, @plan.counties))
    if not @crashes.has(county) { @failing.add(county) }
  }
}

// A random crash.
fn Run.crash(edit self, county: County) {
  @failing.swap_remove(county)
  @go_down(county, @clock.now + @rng.between(1, longest_outage))
}

// A script's crash. It joins any that the office is in already, or was about to have.
fn Run.keep_down(edit self, county: County, until: Int) {
  // Neither crash ends early.
  claim @crashes.ends.get(county) is some(restart)
    and restart >= max(until, (old @crashes).ends.get(county) else until)

  if @failing.has(county) { @crash(county) }
  @go_down(county, until)
}

fn Run.go_down(edit self, county: County, until: Int) {
  if not @crashes.begin(county, until) { return }
  @crash_count += 1
  @log(county, "crashes")
}

fn Run.cut_off(edit self, county: County, until: Int) {
  claim @cuts.ends.get(county) == max(until, (old @cuts).ends.get(county) else until)

  if @cuts.begin(county, until) { @log(county, "is cut off") }
}

fn Run.log(self, county: County, event: Str) { @trace.log(@clock, county, event) }

// Has the office do the work, and has that traced and checked. Returns the mail that it wrote.
fn Run.step(edit self, county: County, work: Work) -> List<MailId> {
  claim if succeeds {
    every clusters.active_count(_, _) returned count { count <= 1 }
  }

  // A sync changes no file, so there's nothing to watch.
  voter = @voter_of(county, work) else return @perform(county, work)
  view = @trace.watch(@cluster.offices[county], voter)
  was_active = checks.is_active(@cluster.offices[county], voter)
  mail = @perform(county, work)
  @trace.log_changes(@clock, view, @cluster.offices[county])
  checks.check_step(@cluster.offices, county, voter, was_active)
  mail
}

fn Run.voter_of(self, county: County, work: Work) -> VoterKey? {
  match work {
    :enter => @desks.next_voter(county)
    :deliver(id) => @cluster.in_flight[id].message.voter()
    :sync => none
  }
}

fn Run.perform(edit self, county: County, work: Work) -> List<MailId> {
  @step_count += 1
  match work {
    :enter => @enter_next(county)
    :deliver(id) => @cluster.deliver(id)
    :sync => @cluster.sync(county)
  }
}

fn Run.enter_next(edit self, county: County) -> List<MailId> {
  Entered { identity, filing, mail } = @desks.enter_next(county, edit @cluster)
  @trace.log_taking(@clock, filing)
  @taken.get_or_insert(identity, []).push(filing)
  mail
}
