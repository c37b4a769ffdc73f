import ./forms { Action }
import ./records { Person }
import ./samples { address, march, move, on, person, register }

// A county, an action and a day.
type Entry = (Int, Action, Int)

fn ann() -> Person { person("Ann Lee") }

// Decides one of Ann's forms, whose number is its place among the file's forms.
fn VoterFile.add(edit self, entry: Entry) {
  (county, action, day) = entry
  id = FormId { county: County(county), serial: @history().size }
  @decide(:form(Form { id, person: ann(), action, filled_in: on(day) }))
}

fn VoterFile.withdraw(edit self, county: Int, serial: Int) {
  id = FormId { county: County(county), serial }
  @decide(:withdrawal(Withdrawal { voter: ann().key, move: id }))
}

// Decides Ann's forms as they arrive.
fn decided(entries: [Entry]) -> VoterFile {
  var file = VoterFile.blank(ann().key, 3)
  for entry in entries { file.add(entry) }
  file
}

// Forges a file that no keeper would make, for testing the audit.
pub fn with_record(file: VoterFile, record: Record) -> VoterFile { VoterFile { ..file, record } }

fn last_outcome(file: VoterFile) -> Outcome? { file.history().last()?.outcome }

fn outcomes(file: VoterFile) -> List<Outcome> { file.history().map(decision => decision.outcome) }

fn addresses(file: VoterFile) -> List<Address> {
  (file.record?.addresses else []).sorted_by(each => (each.precinct.county, each.precinct.number))
}

test "a move hands the file to the new county, and keeps the old address" {
  file = decided([(1, register(1), 1), (2, move(4), 5)])
  expect file.custody() == Custody { version: 2, keeper: County(2) }
  expect file.standing == :resident(address(2, 4))
  expect file.record?.registered == march(1)
  expect addresses(file) == [address(1, 1), address(2, 4)]
}

test "a second registration is merged, and moves the voter" {
  file = decided([(1, register(1), 1), (2, register(4), 5)])
  expect file.standing == :resident(address(2, 4))
  expect file.record?.registered == march(1)
}

test "an earlier registration that arrives late is merged, and moves nobody" {
  file = decided([(2, register(4), 5), (1, register(1), 1)])
  expect outcomes(file) == [:completed, :completed]
  expect file.standing == :resident(address(2, 4)) and file.keeper == County(2)
  expect file.record?.registered == march(1)
  expect addresses(file) == [address(1, 1), address(2, 4)]
}

test "a move from before the first registration adds its address, but isn't a registration" {
  entries: List<Entry> = [(2, register(4), 5), (1, move(1), 1)]
  file = decided(each(entries, entries.reversed()))
  expect outcomes(file) == [:cancelled(:not_registered), :completed]
  expect file.record?.registered == march(5)
  expect addresses(file) == [address(1, 1), address(2, 4)]
}

test "of forms from one minute, the lower county's come first, and then the lower number" {
  file = decided([(3, move(3), 1), (3, move(1), 1), (2, move(2), 1), (1, register(1), 1)])
  expect file.history().map(decision => decision.form.id.serial) == [3, 2, 0, 1]
  expect file.standing == :resident(address(3, 1))
}

test "a record has the spelling of the day's first registration, whichever arrives first" {
  id = FormId { county: County(2), serial: 0 }
  first = Form { id, person: person("ANN LEE"), action: register(1), filled_in: on(1) }
  second = Form {
    id: FormId { county: County(1), serial: 0 },
    person: person("Ann Lee"),
    action: register(1),
    filled_in: on(1, minute: 1),
  }

  var file = VoterFile.blank(first.person.key, 3)
  for form in each([first, second], [second, first]) { file.decide(:form(form)) }
  expect file.record?.person.name == "ANN LEE"
}

test "someone who isn't registered can't be moved or retired" {
  file = decided([(1, each(move(1), :retire), 1)])
  expect last_outcome(file) == :cancelled(:not_registered)
  expect file.record is none
}

test "a retired voter can't move, but can register again" {
  retired: List<Entry> = [(1, register(1), 1), (2, :retire, 2)]
  expect decided(retired).keeper == County(1)
  expect last_outcome(decided(retired + [(2, move(1), 3)])) == :cancelled(:retired)

  again = decided(retired + [(2, register(1), 3)])
  expect again.standing == :resident(address(2, 1))
  expect again.record?.registered == march(1)
}

test "a late move from before a retirement is completed, and the voter stays retired" {
  file = decided([(1, register(1), 1), (1, :retire, 3), (2, move(1), 2)])
  expect outcomes(file) == [:completed, :completed, :completed]
  expect file.standing == :retired and file.keeper == County(1)
}

test "a late retirement doesn't remove a voter who has registered since" {
  file = decided([(1, register(1), 5), (2, :retire, 4)])
  expect outcomes(file) == [:cancelled(:not_registered), :completed]
  expect file.standing == :resident(address(1, 1))
}

test "a late retirement cancels the moves after it, and the file stays where it is" {
  file = decided([(1, register(1), 1), (2, move(2), 3), (3, move(3), 4), (1, :retire, 2)])
  expect outcomes(file) == [:completed, :completed, :cancelled(:retired), :cancelled(:retired)]
  expect file.standing == :retired and file.keeper == County(3)
  expect addresses(file) == [address(1, 1), address(2, 2), address(3, 3)]
}

test "a late registration completes the move after it, and hands the file to that move's county" {
  file = decided([(3, move(3), 2), (2, register(1), 1)])
  expect outcomes(file) == [:completed, :completed]
  expect file.standing == :resident(address(3, 3)) and file.keeper == County(3)
}

test "a late registration can change just the reason that a move was cancelled" {
  early: List<Entry> = [(1, :retire, 2), (1, move(1), 3)]
  expect last_outcome(decided(early)) == :cancelled(:not_registered)
  expect last_outcome(decided(early + [(2, register(1), 1)])) == :cancelled(:retired)
}

test "a registration from between two retirements leaves the voter retired" {
  file = decided([(1, register(1), 1), (1, :retire, 2), (1, :retire, 4), (2, register(1), 3)])
  expect file.standing == :retired
}

test "a withdrawn move leaves the voter where they were, whichever of the two arrives first" {
  var file = decided([(1, register(1), 1)])
  is_move_first = each(true, false)
  if is_move_first { file.add((2, move(4), 2)) }
  file.withdraw(county: 2, serial: 1)
  if not is_move_first { file.add((2, move(4), 2)) }

  expect outcomes(file) == [:completed, :cancelled(:withdrawn)]
  expect file.standing == :resident(address(1, 1)) and file.keeper == County(1)
  expect addresses(file) == [address(1, 1), address(2, 4)]
}

test "a withdrawal doesn't undo a move that was filled in after the one that it names" {
  var file = decided([(1, register(1), 1), (2, move(2), 2), (3, move(3), 3)])
  file.withdraw(county: 2, serial: 1)
  expect outcomes(file) == [:completed, :cancelled(:withdrawn), :completed]
  expect file.standing == :resident(address(3, 3))
}

test "being withdrawn takes the place of any other reason, and brings nobody back" {
  var unregistered = decided([(2, move(2), 1)])
  unregistered.withdraw(county: 2, serial: 0)
  expect outcomes(unregistered) == [:cancelled(:withdrawn)] and unregistered.record is none

  var retired = decided([(1, register(1), 1), (1, :retire, 2), (2, move(2), 3)])
  retired.withdraw(county: 2, serial: 2)
  expect last_outcome(retired) == :cancelled(:withdrawn) and retired.standing == :retired
}

test "a withdrawal cancels nothing but a move of its own office" {
  (county, serial) = each((1, 0), (2, 1), (1, 2))
  var file = decided([(1, register(1), 1), (1, move(2), 2), (1, :retire, 3)])
  file.withdraw(county, serial)
  expect outcomes(file) == [:completed, :completed, :completed]
}

test "a form that arrives again changes nothing" {
  before = decided([(2, move(1), 1), (1, register(1), 2), (2, move(2), 3)])
  var after = copy before
  after.decide(before.filings[each(0..3)])
  expect after == before
}

test "someone born before 1970 has a home county too" {
  expect home_county(person("Ann", "1969-12-31").key, 3) == County(3)
}
