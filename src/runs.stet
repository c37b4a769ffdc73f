// Plays out registration days a minute at a time, with crashes and a faulty network. Then it stops
// the faults, lets the offices reconcile, and audits them.
import random { Rng }
import ./audits
import ./checks { Finding }
import ./clocks { RunClock }
import ./clusters { Cluster, MailId }
import ./desks { Desks, Entered }
import ./forms { Filing }
import ./minutes { minutes_per_day }
import ./networks { Network }
import ./outages { Outages }
import ./places { County }
import ./plans { Plan }
import ./records { VoterKey }
import ./rolls
import ./scripts { Line }
import ./traces { Trace }
import ./visitors { Identity, Visit, Visitors }

part runs/steps, runs/crashes, runs/playback

const opening_time = 9 * 60
const closing_time = 17 * 60

pub type Run {
  pub readonly plan: Plan,
  pub readonly cluster: Cluster,
  pub readonly network: Network,
  // Each real person's filings, as the offices took them.
  pub readonly taken: Map<Identity, List<Filing>> = Map(),
  pub readonly desks: Desks,
  pub readonly step_count: Int = 0,
  pub readonly crash_count: Int = 0,
  visitors: Visitors,
  upcoming: Deque<Line>,         // The script's lines whose time hasn't come.
  failing: Set<County> = Set(),  // The offices that will crash partway through their next step.
  crashes: Outages = Outages(),
  cuts: Outages = Outages(),
  rng: Rng,
  clock: RunClock,
  trace: Trace,
}

// The same plan always gives the same run.
pub fn Run.new(plan: Plan) -> Run {
  Run {
    plan,
    cluster: Cluster.new(plan.counties),
    network: Network.new(random.stream(plan.seed, 0), plan.faults),
    visitors: Visitors.new(random.stream(plan.seed, 1), plan.counties),
    upcoming: Deque.of(plan.script?.lines else []),
    desks: Desks.new(plan.counties, plan.script?.lines else []),
    rng: random.stream(plan.seed, 2),
    clock: RunClock(plan.first_day),
    trace: Trace { is_on: plan.is_traced },
  }
}

// Stops at the first rule that's found to be broken.
pub fn Run.play(edit self) fails Finding {
  // No check's finding is dropped on its way out.
  claim if Run.step failed _ { fails }
  claim if succeeds {
    every audits.check_voter(_, _) returned violation { violation is none }
  }

  // A run only passes if there's no work left.
  claim if succeeds {
    every line in @upcoming { line.event is not :form(_) | :withdraw(_) }
  }

  claim if succeeds {
    every _, desk in @desks.papers { desk.is_empty() }
  }

  claim if succeeds {
    every _, office in @cluster.offices { office.is_reconciled() }
  }

  for _ in 0..@plan.days {
    if @plan.script is none { @play_made_up_day() } else { @play_scripted_day() }
  }

  @reconcile()
  checks.audit_voters(@cluster.offices, @taken)
  if checks.unfinished_work(@cluster.offices, @desks, @upcoming) is some(finding) { fail finding }
}

// This skips no minute, since the summary counts even an empty sync as a step.
fn Run.play_made_up_day(edit self) {
  claim if Run.step failed _ { fails }

  visits = @scatter(@plan.forms_per_day, opening_time, closing_time)
  failures = @draw_failures()
  for minute in 0..minutes_per_day {
    for _ in 0..visits[minute] { @desks.add(@visitors.next(@clock.reading())) }
    @fail_offices(failures[minute])
    @play_minute()
  }
}

// How many offices begin to fail in each minute of a day.
fn Run.draw_failures(edit self) -> List<Int> { @scatter(@plan.crashes_per_day, 0, minutes_per_day) }

// Spreads events over the minutes from `start` up to `end`, and counts each minute's.
fn Run.scatter(edit self, count: Int, start: Int, end: Int) -> List<Int> {
  var counts = List.filled(minutes_per_day, 0)
  for _ in 0..count { counts[@rng.between(start, end - 1)] += 1 }
  counts
}

// Ends when there's no work left, or after a whole day without progress.
fn Run.reconcile(edit self) {
  @network.stop_faults()
  last_delayed = @network.last_arrival
  while @clock.now <= last_delayed { @play_minute() }

  var backlog = @backlog()
  while backlog != (0, 0) {
    for _ in 0..minutes_per_day { @play_minute() }
    left = @backlog()
    if left >= backlog { return }
    backlog = left
  }
}

// How many forms are waiting, and how many receipts. Deciding a form can add to the second.
fn Run.backlog(self) -> (Int, Int) {
  var forms = 0, receipts = 0
  for county, office in @cluster.offices {
    forms += @desks.papers[county].size
    for _, waiting in office.pending { forms += waiting.size }
    for _, behind in office.unsynced { receipts += behind.size }
  }

  (forms, receipts)
}
