import ./forms { Action }
import ./samples { ann, for_ann, move, on }

const withdrawal = Line {
  number: LineNumber(3),
  time: on(2),
  county: County(2),
  event: :withdraw(LineNumber(1)),
}

// County 2 is about to get papers for Ann, whose file is in county 1. Line 1 will be withdrawn.
type Counter { cluster: Cluster = Cluster.new(2), desks: Desks = Desks.new(2, [withdrawal]) }

fn Counter.add(edit self, action: Action, line: Int) {
  @desks.add(Visit {
    identity: :scripted(ann().key),
    county: County(2),
    request: for_ann(action, 1),
    line: LineNumber(line),
  })
}

fn Counter.withdraw(edit self) { @desks.add_withdrawal(County(2), LineNumber(1)) }

// Enters a paper, holds back its ask if that's called for, and returns whether it was.
fn Counter.enter_and_hold(edit self) -> Bool {
  ask = @desks.enter_next(County(2), edit @cluster).mail[0]
  move_line = @desks.line_to_hold(@cluster.in_flight[ask].message) else return false
  @desks.hold(move_line, ask, edit @cluster)
  true
}

test "a move's ask is held back however often it's written, and leaves with its withdrawal's" {
  var counter = Counter {}
  counter.add(move(1), line: 1)
  counter.add(move(2), line: 2)
  counter.withdraw()
  expect counter.enter_and_hold() and counter.enter_and_hold() and not counter.enter_and_hold()
  expect counter.cluster.in_flight.values() is [envelope] and envelope.message is :ask_both(_)
}

test "a move's ask isn't held back before its withdrawal is on the desk" {
  var counter = Counter {}
  counter.add(move(1), line: 1)
  expect not counter.enter_and_hold()

  counter.withdraw()
  expect not counter.enter_and_hold()
  expect counter.cluster.in_flight.all((_, envelope) => envelope.message is :ask(_))
}

test "a second withdrawal doesn't reach the desk, before or after the first is entered" {
  var counter = Counter {}
  counter.add(move(1), line: 1)
  counter.withdraw()
  counter.withdraw()
  expect counter.desks.papers[County(2)].size == 2

  for _ in 0..2 { _ = counter.enter_and_hold() }
  counter.withdraw()
  expect counter.desks.papers[County(2)].is_empty()
}
