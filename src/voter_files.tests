import ./forms { Action }
import ./samples { address, march, move, on, person, register }

// Decides Ann's forms in order. Each is a county, an action and a day.
fn decided(entries: [(Int, Action, Int)]) -> VoterFile {
  ann = person("Ann Lee")
  var file = VoterFile.blank(ann.key, 3)
  for serial, (county, action, day) in entries {
    id = FormId { county: County(county), serial }
    file.decide(Form { id, person: ann, action, filled_in: on(day) })
  }

  file
}

// These two forge files that no keeper would make, for testing the audit.
pub fn with_last_outcome(file: VoterFile, outcome: Outcome) -> VoterFile {
  var history = copy file.history
  history[history.size - 1].outcome = outcome
  VoterFile { ..file, history }
}

pub fn with_record(file: VoterFile, record: Record) -> VoterFile { VoterFile { ..file, record } }

fn last_outcome(file: VoterFile) -> Outcome? { file.history.last()?.outcome }

test "a move hands the file to the new county, and keeps the old address" {
  file = decided([(1, register(1), 1), (2, move(4), 5)])
  expect file.custody() == Custody { version: 2, keeper: County(2) }
  expect file.standing == :resident(address(2, 4), march(5))
  expect file.record?.registered == march(1)
  expect file.record?.addresses == [address(1, 1), address(2, 4)]
}

test "a second registration is merged, and moves the voter" {
  file = decided([(1, register(1), 1), (2, register(4), 5)])
  expect file.standing == :resident(address(2, 4), march(5))
  expect file.record?.registered == march(1)
}

test "an earlier registration that arrives late is merged, and moves nobody" {
  file = decided([(2, register(4), 5), (1, register(1), 1)])
  expect last_outcome(file) == :cancelled(:outdated)
  expect file.standing == :resident(address(2, 4), march(5))
  expect file.record?.registered == march(1)
  expect file.record?.addresses == [address(2, 4), address(1, 1)]
}

test "an outdated move adds its address, but isn't a registration" {
  file = decided([(2, register(4), 5), (1, move(1), 1)])
  expect last_outcome(file) == :cancelled(:outdated)
  expect file.record?.registered == march(5)
  expect file.record?.addresses == [address(2, 4), address(1, 1)]
}

test "of two forms with one date, the one that's decided last stands" {
  file = decided([(1, register(1), 1), (2, move(2), 1), (3, move(3), 1)])
  expect file.standing == :resident(address(3, 3), march(1))
}

test "someone who isn't registered can't be moved or retired" {
  file = decided([(1, each(move(1), :retire), 1)])
  expect last_outcome(file) == :cancelled(:not_registered)
  expect file.record is none
}

test "a retired voter can't move, but can register again" {
  retired: List<(Int, Action, Int)> = [(1, register(1), 1), (2, :retire, 2)]
  expect decided(retired).keeper == County(1)
  expect last_outcome(decided(retired + [(2, move(1), 3)])) == :cancelled(:retired)

  again = decided(retired + [(2, register(1), 3)])
  expect again.standing == :resident(address(2, 1), march(3))
  expect again.record?.registered == march(1)
}

test "a move from before a retirement is cancelled as outdated" {
  file = decided([(1, register(1), 1), (1, :retire, 3), (2, move(1), 2)])
  expect last_outcome(file) == :cancelled(:outdated)
}

test "a late retirement doesn't remove a voter who has registered since" {
  expect last_outcome(decided([(1, register(1), 5), (2, :retire, 4)])) == :cancelled(:outdated)
}

test "a second retirement outdates a registration from between the two" {
  file = decided([(1, register(1), 1), (1, :retire, 2), (1, :retire, 4), (2, register(1), 3)])
  expect file.standing == :retired(march(4))
}

test "a cancelled move stays cancelled when it arrives again" {
  before = decided([(2, move(1), 5), (1, register(1), 1)])
  var after = copy before
  after.decide(before.history[0].form)
  expect after == before
}

test "someone born before 1970 has a home county too" {
  expect home_county(person("Ann", "1969-12-31").key, 3) == County(3)
}
