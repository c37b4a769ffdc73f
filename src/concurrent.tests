// Runs three offices as tasks at the same time, each with its own disk, while the simulator crashes
// them, reorders them, and loses, delays and repeats their mail.
import sim
import ./clusters { active_count }
import ./forms { Request, Withdrawal }
import ./offices { Envelope, Input, Office }
import ./places { County, Precinct }
import ./samples { address, ann, for_ann, march, move, precinct, register, withdrawal }

port Disks {
  save(office: Office) keeps
}

port Post {
  send(envelope: Envelope) within 5s -> sent
  receive(county: County) -> Envelope?
}

shared type FakeDisks {
  saved: Map<County, Office> =
    Map.of(places.counties(3), county => (county, Office.new(county, 3))),
}

FakeDisks is Disks {
  fn save(edit self, office: Office) { @saved[office.county] = office }
}

shared type FakePost { mail: List<Envelope> = [] }

FakePost is Post {
  fn send(edit self, envelope: Envelope) -> Post.send {
    @mail.push(envelope)
    :sent
  }

  fn receive(edit self, county: County) -> Envelope? {
    at = try @mail.find_where(envelope => envelope.to == county)
    envelope = @mail.remove(at)
    if sim.should_fail("repeat") { @mail.push(envelope) }
    envelope
  }
}

with Disks = FakeDisks {}, Post = FakePost {}

// What each county's clerk has to enter. A withdrawal comes after its county's forms.
data Desks { requests: List<List<Request>>, regret: Withdrawal? }

fn next_input(office: Office, desks: Desks) -> Input? {
  desk = desks.requests[Int(office.county) - 1]
  if desk.get(office.forms_taken) is some(request) { return :request(request) }
  regret = try desks.regret
  is_due =
    regret.move.county == office.county and not office.withdrawn(regret.voter).has(regret.move)
  if is_due { :withdrawal(regret) } else { none }
}

fn is_finished(desks: Desks) -> Bool {
  Disks.saved.all((_, office) => office.is_reconciled() and next_input(office, desks) is none)
}

fn handle(edit office: Office, input: Input) {
  mail = office.step(input)
  Disks.save(office)
  for envelope in mail { _ = Post.send(envelope) }
}

// After a crash, this starts again from what was saved.
fn run_office(county: County, desks: Desks) {
  var office = copy Disks.saved[county]
  while not is_finished(desks) {
    if next_input(office, desks) is some(input) { handle(edit office, input) }
    while Post.receive(county) is some(envelope) { handle(edit office, :mail(envelope)) }
    handle(edit office, :sync)
    sim.sleep(1m)
  }
}

fn run_offices(requests: List<List<Request>>, regret: Withdrawal? = none) {
  desks = Desks { requests, regret }
  always(
    () => active_count(Disks.saved, ann().key) <= 1,
    () => {
      simulate(
        () => sim.each_index(3, i => sim.with_crashes(() => run_office(County(i + 1), desks)))
      )
    },
  )

  expect Disks.saved.all((_, office) => office.files == Disks.saved[County(1)].files)
  expect Disks.saved[County(1)].files[ann().key].filings.size
    == requests.sum(desk => desk.size) + Int(regret is not none)
}

fn active() -> List<Precinct> {
  Disks.saved.filter_map((_, office) => office.active_precinct(ann().key))
}

test "three counties register one voter at once, and the latest registration stands" {
  run_offices([[for_ann(register(1), 2)], [for_ann(register(1), 3)], [for_ann(register(1), 1)]])

  expect active() == [precinct(2, 1)]
  record = Disks.saved[County(2)].files[ann().key].record else panic("she's registered")
  expect record.registered == march(1)
  expect record.addresses.size == 3
    and every county in 1..=3 { record.addresses.has(address(county, 1)) }
}

// Ann registers in county 1 before the faults begin. Then the other two each take a form.
fn race_after_registering(second: Request, third: Request) {
  first = for_ann(register(1), 1)
  var home = copy Disks.saved[County(1)]
  handle(edit home, :request(first))
  run_offices([[first], [second], [third]])
}

test "two counties ask for one voter at once, and the later move stands" {
  race_after_registering(for_ann(move(2), 2), for_ann(move(3), 3))
  expect active() == [precinct(3, 3)]
}

test "a retirement races an earlier move, and the voter ends up retired" {
  race_after_registering(for_ann(move(2), 3), for_ann(:retire, 4))
  expect active() == []
}

test "a retirement races a later move, and the voter ends up retired" {
  race_after_registering(for_ann(move(2), 4), for_ann(:retire, 3))
  expect active() == []
}

test "two moves race the voter's registration, and the later one stands" {
  run_offices([[for_ann(move(1), 2)], [for_ann(register(1), 1)], [for_ann(move(3), 3)]])
  expect active() == [precinct(3, 3)]
}

test "a withdrawal races its own move and an earlier one, which stands" {
  run_offices(
    [[for_ann(register(1), 1)], [for_ann(move(2), 3)], [for_ann(move(3), 2)]],
    regret: withdrawal(2, 0),
  )

  expect active() == [precinct(3, 3)]
}
