import ./clusters { Cluster }
import ./forms { Action }
import ./samples { address, ann, for_ann, march, move, person, register }

type Sample { cluster: Cluster = Cluster.new(2), taken: List<Form> = [] }

fn Sample.enter(edit self, county: Int, action: Action, day: Int) {
  request = for_ann(action, day)
  @taken.push(@cluster.offices[County(county)].next_form(request))
  _ = @cluster.enter(County(county), request)
}

fn Sample.reconcile(edit self) {
  for county in places.counties(2) { _ = @cluster.sync(county) }
  while @cluster.in_flight.keys().first() is some(id) {
    _ = @cluster.deliver(id)
    @cluster.discard(id)
  }
}

fn Sample.violation(self) -> Violation? { check_voter(@cluster.offices, @taken) }

fn registered() -> Sample {
  var sample = Sample {}
  sample.enter(1, register(1), 1)
  sample.reconcile()
  sample
}

fn moved() -> Sample {
  var sample = registered()
  sample.enter(2, move(2), 2)
  sample.reconcile()
  sample
}

test "offices that have reconciled pass" { expect each(registered(), moved()).violation() is none }

test "a pending move and a missing sync are both found" {
  var asked = registered()
  asked.enter(2, move(2), 2)
  expect asked.violation() == :left_pending

  var unsynced = registered()
  unsynced.enter(1, move(2), 2)
  expect unsynced.violation() == :offices_disagree
}

test "an office that was restored from an old backup is found" {
  sample = moved()
  var all = copy sample.cluster.offices
  all[County(1)] = registered().cluster.offices[County(1)]
  expect check_voter(all, sample.taken) == :active_twice
}

test "a form that went missing, or under another key, is found" {
  all = registered().cluster.offices
  taken = moved().taken
  expect check_voter(all, taken) == :wrong_history
  expect check_voter(all, [taken[0], Form { ..taken[1], person: person("Anne Lee") }]) == :unmatched
}

test "a voter who is on nobody's roll is found" {
  sample = moved()
  var all = copy sample.cluster.offices
  all.swap_remove(County(2))
  expect check_voter(all, sample.taken) == :wrong_precinct
}

test "a later registration date and a lost address are both found" {
  history = moved().cluster.offices[County(1)].files[ann().key].history
  right = Record { person: ann(), registered: march(1), addresses: [address(1, 1), address(2, 2)] }
  expect check_record(right, history) is none
  expect check_record(Record { ..right, registered: march(2) }, history) == :wrong_date
  expect check_record(Record { ..right, addresses: [address(2, 2)] }, history) == :lost_address
}

test "a cancelled move of someone who never registered passes" {
  var sample = Sample {}
  sample.enter(2, move(2), 2)
  sample.reconcile()
  expect sample.violation() is none
  expect check_voter(Cluster.new(2).offices, sample.taken) == :wrong_history
}
