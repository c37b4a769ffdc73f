import time { Date }
import ./carriers
import ./clusters
import ./forms { Action, Form, FormId, Outcome }
import ./networks { Faults }
import ./offices { Office }
import ./places { Address }
import ./records { Person }
import ./samples { Delay, ann, for_ann, march, move, register }
import ./script_model { Entries }
import ./visitors
import ./voter_files { Standing }

type Few = Int where 1 <= it <= 4

const stormy = Plan {
  seed: 1,
  counties: 3,
  days: 3,
  forms_per_day: 20,
  crashes_per_day: 4,
  faults: Faults { drop: 30, repeat: 30, max_delay: 180 },
}

// Nobody visits and nothing goes wrong, except as a test arranges.
const quiet = Plan {
  seed: 1,
  counties: 3,
  days: 1,
  forms_per_day: 0,
  crashes_per_day: 0,
  faults: Faults {},
}

fn play(plan: Plan) -> Run {
  var run = Run.new(plan)
  run.play()
  run
}

fn finding(work: fn() fails Finding) -> Finding? {
  work() catch found { return found }
  none
}

fn visit(county: Int, action: Action, day: Int) -> Visit {
  Visit {
    identity: :made_up(visitors.some_citizen()),
    county: County(county),
    request: for_ann(action, day),
  }
}

// Has the office take Ann's form, and gives the mail time to arrive.
fn Run.complete(edit self, county: Int, action: Action, day: Int) {
  @desks.add(visit(county, action, day))
  _ = @attempt(County(county), :enter)
  for _ in 0..5 { @play_minute() }
}

// Ann has moved from county 1 to county 2 and retired there. County 1 has then been restored from a
// backup in which she's active, which its next sync with county 2 would put right.
fn restored_from_backup() -> Run {
  var run = Run.new(quiet)
  run.complete(1, register(1), 1)
  backup = copy run.cluster.offices[County(1)]
  run.complete(2, move(1), 2)
  run.complete(2, :retire, 3)
  run.cluster = clusters.with_office(run.cluster, backup)
  run
}

// Ann is about to register again in county 2, before that sync.
pub fn briefly_active_twice() -> Run {
  var run = restored_from_backup()
  run.desks.add(visit(2, register(1), 4))
  run
}

// Ann's home office is down for good, and another has taken her registration.
pub fn stranded() -> Run {
  var run = Run.new(quiet)
  run.go_down(County(1), Int.max_value())
  run.complete(2, register(1), 1)
  run
}

fn taken_count(run: Run) -> Int { run.taken.values().sum(filings => filings.size) }

test "any plan passes its audit, and enters every form" (
  seed: Int,
  counties: Few,
  days: Few,
  crashes_per_day: u8,
  drop: networks.Percent,
  repeat: networks.Percent,
  max_delay: Delay,
) {
  set_time_limit(120s)
  faults = Faults { drop, repeat, max_delay }
  run = play(Plan { seed, counties, days: u16(days), forms_per_day: 6, crashes_per_day, faults })
  expect taken_count(run) == days * 6
  expect run.cluster.offices.all((_, office) => office.is_reconciled())
}

// What an office has on each voter, and what came of each form.
fn results(
  office: Office,
) -> Map<VoterKey, (Standing, Person?, Date?, Set<Address>, Map<FormId, Outcome>)> {
  Map.of(office.files.values(), file => {
    addresses = Set.of(file.record?.addresses else [])
    outcomes = Map.of(file.history(), decision => (decision.form.id, decision.outcome))
    (file.key, (file.standing, file.record?.person, file.record?.registered, addresses, outcomes))
  })
}

test "the same forms have the same results, whatever the network does" (
  seed: Int,
  counties: Few,
  drop: networks.Percent,
  repeat: networks.Percent,
  max_delay: Delay,
) {
  set_time_limit(120s)
  calm = Plan { ..quiet, seed, counties, days: 2, forms_per_day: 10 }
  faulty = Plan { ..calm, faults: Faults { drop, repeat, max_delay } }
  expect results(play(faulty).cluster.offices[County(1)])
    == results(play(calm).cluster.offices[County(1)])
}

test "a stormy run has every kind of fault, and repeats exactly" {
  run = play(stormy)
  expect run.crash_count > 0 and run.network.dropped > 0 and run.network.repeated > 0
  expect run.cluster.in_flight.is_empty()
  expect play(stormy).cluster.offices == run.cluster.offices
  expect play(Plan { ..stormy, seed: 2 }).cluster.offices != run.cluster.offices
}

test "offices whose every message was dropped catch up afterward" {
  expect taken_count(play(Plan { ..stormy, faults: Faults { drop: 100 } })) == 60
}

test "a run of no days does nothing" { expect play(Plan { ..stormy, days: 0 }).taken.is_empty() }

test "a form that makes a voter active twice stops the run at that step" {
  var run = briefly_active_twice()
  steps_before = run.step_count
  expect finding(() => run.play()) == Finding { key: ann().key, violation: :active_twice }
  expect run.step_count == steps_before + 1
}

test "a message that makes a voter active twice stops the run at that step" {
  var run = restored_from_backup()

  // County 3 has to hear that county 2 is the keeper, so that it doesn't ask county 1.
  run.go_down(County(1), Int.max_value())
  for _ in 0..sync_interval { run.play_minute() }
  run.desks.add(visit(3, register(1), 4))
  expect run.attempt(County(3), :enter)
  run.play_minute()
  run.play_minute()
  expect clusters.active_count(run.cluster.offices, ann().key) == 1

  // The confirmation arrives.
  expect finding(() => run.play_minute()) == Finding { key: ann().key, violation: :active_twice }
}

test "a run that can't reconcile ends, and the audit finds the pending form" {
  var run = stranded()
  expect finding(() => run.play()) == Finding { key: ann().key, violation: :left_pending }
}

test "a run fails if a form is still on the desk of an office that never comes back" {
  var run = Run.new(quiet)
  run.go_down(County(2), Int.max_value())
  run.desks.add(visit(2, register(1), 1))
  expect finding(() => run.play()) == Finding { key: ann().key, violation: :never_entered }
}

test "a run fails if it ends before one of its script's forms" {
  script = scripts.parse("2027-03-01 09:00|1|look\n2027-03-02 00:00|1|retire|Ann Lee|1970-01-01", 3)
  var run = Run.new(Plan { ..quiet.with_script(script), days: 1 })
  expect finding(() => run.play()) == Finding { key: ann().key, violation: :never_entered }
}

test "a run fails if a withdrawal is left in the script or on a desk" {
  text = """
    2027-03-01 09:00|1|move|Ann Lee|1970-01-01|1|1 Elm St
    2027-03-02 09:00|1|withdraw|1
    """

  var run = Run.new(Plan { ..quiet.with_script(scripts.parse(text, 3)), days: 0 })
  run.play_scripted_day()
  if each(true, false) {
    run.go_down(County(1), Int.max_value())
    run.play_scripted_day()
  }

  expect finding(() => run.play()) == Finding { key: ann().key, violation: :never_entered }
}

test "a move doesn't overtake an earlier form by going with its withdrawal" {
  text = """
    2027-03-01 08:00|2|down|2027-03-01 12:00
    2027-03-01 09:00|2|register|Ann Lee|1970-01-01|1|1 Elm St
    2027-03-01 10:00|2|move|Ann Lee|1970-01-01|2|2 Elm St
    2027-03-01 11:00|2|withdraw|3
    """

  var run = Run.new(quiet.with_script(scripts.parse(text, 3)))
  while run.clock.now <= 12 * 60 { run.play_scripted_minute() }

  // Only the withdrawal's ask gets through.
  last_ask = run.cluster.in_flight.keys().last_items(1).map(id => id)
  carriers.deliver_all(edit run.cluster, last_ask)
  file = run.cluster.offices[County(2)].files[ann().key]
  ids = [0, 1].map(serial => FormId { county: County(2), serial })
  expect file.filings.map(filing => filing.id())
    == [:withdrawal(ids[1]), :form(ids[0]), :form(ids[1])]
}

test "a move's ask only goes with its withdrawal if it would have left the office" {
  text = """
    2027-03-01 08:00|2|down|2027-03-01 12:00
    2027-03-01 10:00|2|move|Ann Lee|1970-01-01|2|2 Elm St
    2027-03-01 11:00|2|withdraw|2
    """

  var run = Run.new(quiet.with_script(scripts.parse(text, 3)))
  while run.clock.now < 12 * 60 { run.play_scripted_minute() }
  run.crashes.end(County(2))

  is_lost = each(true, false)
  if is_lost { run.cut_off(County(2), 12 * 60) }
  expect run.attempt(County(2), :enter)

  run.cuts.end(County(2))
  expect run.attempt(County(2), :enter)
  expect run.cluster.in_flight.map((_, envelope) => envelope.message is :ask_both(_))
    == [not is_lost]
}

test "a run fails if the syncs never end, even though the offices agree" {
  var run = Run.new(quiet)
  run.complete(1, register(1), 1)

  // County 3 gets Ann's file, but its receipt is lost, and then it's down for good.
  for id in run.cluster.sync(County(1)) {
    for receipt in run.cluster.deliver(id) { run.cluster.discard(receipt) }
    run.cluster.discard(id)
  }

  run.go_down(County(3), Int.max_value())
  expect finding(() => run.play()) == Finding { key: ann().key, violation: :left_unsynced }
}

test "the audit covers every voter of a run" {
  var run = play(Plan { ..stormy, days: 1 })
  run.plan.days = 0
  for identity, filings in run.taken {
    :form(first) = filings[0] else panic("made-up voters withdraw nothing")

    // This voter's clerk took a form that no office has.
    var tampered = copy run
    tampered.taken[identity].push(:form(Form { ..first, id: FormId { ..first.id, serial: -1 } }))
    expect finding(() => tampered.play())
      == Finding { key: first.person.key, violation: :wrong_history }
  }
}

// Plays until the mail that's in flight has arrived, and lists the offices that have Ann's file.
fn Run.counties_with_file(edit self) -> List<Int> {
  for _ in 0..5 { @play_minute() }
  @cluster.offices.filter_map((county, office) => if office.files.has(ann().key) {
    Int(county)
  } else {
    none
  })
}

test "a crash after a save loses the messages that hadn't been sent" {
  // County 1's sync writes to county 2 and then to county 3.
  var reached = Set<List<Int>>()
  for seed in 0..50 {
    var run = Run.new(Plan { ..quiet, seed })
    run.complete(1, register(1), 1)
    run.failing.add(County(1))
    is_saved = run.attempt(County(1), :sync)
    expect run.cluster.sent_count == if is_saved { 2 } else { 0 }

    counties = run.counties_with_file()
    if is_saved { reached.add(counties) } else { expect counties == [1] }
    expect run.cluster.in_flight.is_empty() and run.network.dropped == 0

    run.play()
    expect run.counties_with_file() == [1, 2, 3]
  }

  expect reached == Set.of<List<Int>>([[1], [1, 2], [1, 2, 3]])
}

test "an office that doesn't crash sends every message" {
  var run = Run.new(Plan { ..quiet, seed: each(0..10) })
  run.complete(1, register(1), 1)
  expect run.attempt(County(1), :sync)
  expect run.counties_with_file() == [1, 2, 3] and run.crash_count == 0
}

test "a crash keeps all of a step or none of it, and the form is entered once either way" {
  var was_saved = Set<Bool>()
  for seed in 0..20 {
    var run = Run.new(Plan { ..quiet, seed })
    run.desks.add(visit(2, register(1), 1))
    run.failing.add(County(2))
    var expected = copy run.cluster.offices[County(2)]
    run.play_minute()
    expect run.crashes.ends[County(2)] <= 12 * 60

    is_saved = run.desks.papers[County(2)].is_empty()
    was_saved.add(is_saved)
    if is_saved { _ = expected.step(:request(for_ann(register(1), 1))) }
    expect run.cluster.offices[County(2)] == expected

    run.play()
    expect taken_count(run) == 1 and run.crash_count == 1
  }

  expect was_saved.size == 2
}

test "an office that's down loses its mail, and enters its paper forms at the restart" {
  var run = Run.new(quiet)
  run.go_down(County(1), 2 * minutes_per_day)
  run.desks.add(visit(1, register(1), 1))
  run.complete(2, register(1), 1)
  expect run.cluster.in_flight.is_empty()
  while run.clock.now < 2 * minutes_per_day { run.play_minute() }
  expect run.cluster.offices[County(1)] == Office.new(County(1), 3)

  run.play_minute()
  expect run.clock.reading().date == march(3)
  expect run.cluster.offices[County(1)].files[ann().key].record?.registered == march(1)
}

test "each office syncs once an hour" {
  var run = Run.new(quiet)
  for hour in 1..=24 {
    for _ in 0..60 { run.play_minute() }
    expect run.step_count == 3 * hour
  }
}

test "an outage lasts up to 12 hours" {
  var run = Run.new(quiet), lengths = List<Int>()
  for _ in 0..10_000 {
    run.crash(County(1))
    lengths.push(run.crashes.ends[County(1)])
    run.crashes = Outages()
  }

  expect lengths.min() == 1 and lengths.max() == 12 * 60
}

test "a script's crash ends no random one early, and they count as one" {
  until = each(1, 300, 2000)
  var alone = Run.new(Plan { ..quiet, seed: each(0..5) })
  var crashed = copy alone, failing = copy alone
  alone.crash(County(1))
  restart = alone.crashes.ends[County(1)]

  crashed.crash(County(1))
  failing.failing.add(County(1))
  var run = each(crashed, failing)
  run.keep_down(County(1), until)
  expect run.crashes.ends[County(1)] == max(restart, until) and run.crash_count == 1
}

// Returns what the work printed.
fn printed(work: fn()) -> List<Text> {
  start = Console.print.calls.size
  work()
  Console.print.calls[start..].map(call => copy call.args.t)
}

// Plays a script's run without skipping a minute.
fn Run.play_every_minute(edit self) {
  for _ in 0..@plan.days {
    for failures in @draw_failures() {
      @fail_offices(failures)
      @play_scripted_minute()
    }
  }

  @plan.days = 0
  @play()
}

test "skipping a script's idle minutes changes nothing but the count of steps" (
  entries: Entries,
  seed: Int,
  crashes_per_day: u8,
  drop: networks.Percent,
  max_delay: Delay,
) {
  set_time_limit(120s)
  faults = Faults { drop, repeat: 10, max_delay }
  plan = Plan { ..quiet, seed, crashes_per_day, faults, is_traced: true }
  var skipping = Run.new(plan.with_script(scripts.parse(script_model.script(entries), 3)))
  var plain = copy skipping
  expect printed(() => skipping.play()) == printed(() => plain.play_every_minute())
  expect skipping.cluster.offices == plain.cluster.offices
  expect skipping.cluster.sent_count == plain.cluster.sent_count
}
