import ./carriers { sync_all }
import ./clusters { Cluster }
import ./forms { Action }
import ./offices
import ./voter_files { VoterFile, with_record }
import ./samples { address, ann, for_ann, march, move, on, person, register, withdrawal }

type Sample { cluster: Cluster = Cluster.new(2), taken: List<Filing> = [] }

fn Sample.enter(edit self, county: Int, action: Action, day: Int) {
  request = for_ann(action, day)
  @taken.push(:form(@cluster.offices[County(county)].next_form(request)))
  _ = @cluster.enter(County(county), request)
}

fn Sample.violation(self) -> Violation? { check_voter(@cluster.offices, @taken) }

fn Sample.file(self) -> VoterFile { @cluster.offices[County(1)].files[ann().key].value }

// What the audit finds if every office has this file.
fn Sample.violation_with(self, file: VoterFile) -> Violation? {
  var all = copy @cluster.offices
  for county, office in @cluster.offices { all[county] = offices.with_file(office, file) }
  check_voter(all, @taken)
}

// Has county 2 take each action on its day, and reconciles the offices in between.
fn after(entries: [(Action, Int)]) -> Sample {
  var sample = Sample {}
  for (action, day) in entries {
    sample.enter(2, action, day)
    sync_all(edit sample.cluster)
  }

  sample
}

// Has county 2 go on to withdraw its form with this number.
fn Sample.withdrawing(self, serial: Int) -> Sample {
  var sample = copy self
  sample.taken.push(:withdrawal(withdrawal(2, serial)))
  _ = sample.cluster.withdraw(withdrawal(2, serial))
  sync_all(edit sample.cluster)
  sample
}

fn Sample.form(self, at: Int) -> Form { just_forms(@taken)[at] }

// What the audit finds in this history.
fn Sample.violation_in(self, history: [Decision]) -> Violation? {
  in_order = just_forms(@taken).sorted_by(form => form.filled_in)
  check_history(history, in_order, withdrawn_moves(@taken))
}

fn registered() -> Sample {
  var sample = Sample {}
  sample.enter(1, register(1), 1)
  sync_all(edit sample.cluster)
  sample
}

fn moved() -> Sample {
  var sample = registered()
  sample.enter(2, move(2), 2)
  sync_all(edit sample.cluster)
  sample
}

test "offices that have reconciled pass" { expect each(registered(), moved()).violation() is none }

test "a pending move and a missing sync are both found" {
  var asked = registered()
  asked.enter(2, move(2), 2)
  expect asked.violation() == :left_pending

  var unsynced = registered()
  unsynced.enter(1, move(2), 2)
  expect unsynced.violation() == :offices_disagree
}

test "an office that was restored from an old backup is found" {
  sample = moved()
  var all = copy sample.cluster.offices
  all[County(1)] = registered().cluster.offices[County(1)]
  expect check_voter(all, sample.taken) == :active_twice
}

test "a form that went missing, or under another key, is found" {
  all = registered().cluster.offices
  taken = moved().taken
  expect check_voter(all, taken) == :wrong_history

  misspelled = Form { ..moved().form(1), person: person("Anne Lee") }
  expect check_voter(all, [taken[0], :form(misspelled)]) == :unmatched
}

test "a voter who is on nobody's roll is found" {
  sample = moved()
  var all = copy sample.cluster.offices
  all.swap_remove(County(2))
  expect check_voter(all, sample.taken) == :wrong_precinct
}

test "a later registration date, another spelling, a lost address and a stray one are all found" {
  sample = moved()
  right = Record { person: ann(), registered: march(1), addresses: [address(1, 1), address(2, 2)] }
  cases: [(Record, Violation?)] = [
    (right, none),
    (Record { ..right, registered: march(2) }, :wrong_date),
    (Record { ..right, person: person("ANN LEE", "1970-01-01") }, :wrong_spelling),
    (Record { ..right, addresses: [address(2, 2)] }, :lost_address),
    (Record { ..right, addresses: [address(1, 1)] }, :lost_address),
    (Record { ..right, addresses: right.addresses + [address(2, 3)] }, :stray_address),
  ]

  for (record, violation) in cases {
    expect sample.violation_with(with_record(sample.file(), record)) == violation
  }
}

test "any outcome but the right one is found, and so is any other reason" {
  // Each has the outcome that its latest form should get.
  cases: [(Sample, Outcome)] = [
    (after([(register(1), 1)]), :completed),
    (after([(register(1), 1), (move(2), 1)]), :completed),
    (after([(register(1), 1), (:retire, 2)]), :completed),
    (after([(register(1), 1), (:retire, 2), (:retire, 3)]), :completed),
    (after([(register(1), 1), (:retire, 2), (register(2), 3)]), :completed),
    (after([(move(2), 1)]), :cancelled(:not_registered)),
    (after([(move(2), 1), (:retire, 2)]), :cancelled(:not_registered)),
    (after([(register(1), 1), (:retire, 2), (move(2), 2)]), :cancelled(:retired)),
    (after([(register(1), 1), (:retire, 3), (move(2), 2)]), :completed),
    (after([(register(1), 2), (register(2), 1)]), :completed),
    (after([(move(2), 2), (register(1), 1)]), :completed),
    (after([(register(1), 1), (move(2), 3), (:retire, 2)]), :cancelled(:retired)),
    (after([(register(1), 1), (move(2), 2)]).withdrawing(1), :cancelled(:withdrawn)),
    (after([(move(2), 2)]).withdrawing(0), :cancelled(:withdrawn)),
    (after([(register(1), 1), (move(2), 2), (move(3), 3)]).withdrawing(1), :completed),
  ]

  for (sample, right) in cases {
    history = sample.file().history()
    expect history.last()?.outcome == right and sample.violation() is none
    for given in [Outcome.completed] + forms.Refusal.all.map(reason => Outcome.cancelled(reason)) {
      if given == right { continue }
      expected: Violation = if given is :completed or right is :completed {
        :wrong_outcome
      } else {
        :wrong_reason
      }

      var forged = copy history
      forged[forged.size - 1].outcome = given
      expect sample.violation_in(forged) == expected
    }
  }
}

test "one office's forms that were decided out of order are found" {
  sample = after([(register(1), 1), (move(2), 1), (move(3), 1)])
  expect sample.violation() is none

  var file = VoterFile.blank(ann().key, 2)
  for at in [0, 2, 1] { file.decide(sample.taken[at]) }
  expect sample.violation_with(file) == :wrong_order
}

test "forms that took effect out of turn are found" {
  sample = after([(register(1), 1), (move(2), 2), (move(3), 3)])
  var history = sample.file().history()
  expect sample.violation_in(history) is none

  history.swap(1, 2)
  expect sample.violation_in(history) == :out_of_turn
}

test "a withdrawal that never reached the file is found" {
  taken = after([(register(1), 1), (move(2), 2)]).withdrawing(1).taken
  all = after([(register(1), 1), (move(2), 2)]).cluster.offices
  expect check_voter(all, taken) == :wrong_history
}

test "a history with a form that nobody took is found" {
  sample = moved()
  all = sample.cluster.offices
  expect check_voter(all, sample.taken[..1]) == :wrong_history
  expect check_voter(all, [sample.taken[0], :form(Form { ..sample.form(1), filled_in: on(3) })])
    == :wrong_history
}

test "a cancelled move of someone who never registered passes" {
  var sample = Sample {}
  sample.enter(2, move(2), 2)
  sync_all(edit sample.cluster)
  expect sample.violation() is none
  expect check_voter(Cluster.new(2).offices, sample.taken) == :wrong_history
}
