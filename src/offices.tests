import ./carriers { deliver, deliver_all, sync_all }
import ./clusters { Cluster, MailId }
import ./forms { Action, Outcome }
import ./samples { ann, for_ann, move, precinct, register, withdrawal }

// The office with a file that it never decided or received, for testing the audit.
pub fn with_file(office: Office, file: VoterFile) -> Office {
  var changed = copy office
  changed.files[file.key] = Frozen.of(file)
  changed
}

// Each test has three offices, and carries their mail by hand. These helpers are about Ann.
fn Cluster.at(self, county: Int) -> read Office { @offices[County(county)] }

fn Cluster.take_form(edit self, county: Int, action: Action, day: Int) -> List<MailId> {
  @enter(County(county), for_ann(action, day))
}

fn Cluster.complete(edit self, county: Int, action: Action, day: Int) {
  mail = @take_form(county, action, day)
  deliver_all(edit self, mail)
}

fn Cluster.active(self) -> List<Precinct> {
  @offices.filter_map((_, office) => office.active_precinct(ann().key))
}

fn Cluster.has_pending(self) -> Bool { @offices.any((_, office) => not office.pending.is_empty()) }

fn Cluster.first_outcome(self, county: Int) -> Outcome? {
  id = FormId { county: County(county), serial: 0 }
  history = (try @at(county).files.get(ann().key)).history()
  history.first_where(decision => decision.form.id == id)?.outcome
}

test "the keeper registers, moves and retires a voter without waiting for anyone" {
  var state = Cluster.new(3)
  _ = state.take_form(1, register(1), 1)
  expect state.active() == [precinct(1, 1)]
  _ = state.take_form(1, move(2), 2)
  expect state.active() == [precinct(1, 2)]
  _ = state.take_form(1, :retire, 3)
  expect state.active() == [] and not state.has_pending()
}

test "a move is asked for, deactivated, confirmed and only then activated" {
  var state = Cluster.new(3)
  state.complete(1, register(1), 1)
  ask = state.take_form(2, move(4), 2)
  expect state.active() == [precinct(1, 1)] and state.has_pending()

  confirmation = deliver(edit state, ask)
  expect state.active() == [] and state.at(1).pending.is_empty()

  deliver_all(edit state, confirmation)
  expect state.active() == [precinct(2, 4)] and not state.has_pending()
  expect state.first_outcome(2) == :completed
}

test "two offices that register one person at once end up with one record" {
  var state = Cluster.new(3)
  first = state.take_form(2, register(1), 1)
  second = state.take_form(3, register(1), 2)
  expect state.active() == []

  deliver_all(edit state, if each(true, false) { first + second } else { second + first })
  expect state.active() == [precinct(3, 1)] and not state.has_pending()
  expect state.at(3).files[ann().key].keeper == County(3)
}

test "old messages that arrive again don't bring a voter back" {
  var state = Cluster.new(3)
  state.complete(1, register(1), 1)
  ask = state.take_form(2, move(1), 2)
  confirmation = deliver(edit state, ask)
  deliver_all(edit state, confirmation)
  state.complete(1, move(2), 3)

  deliver_all(edit state, ask + confirmation)
  expect state.active() == [precinct(1, 2)]
}

test "an office's forms for one voter are decided in the order that it took them" {
  var state = Cluster.new(3)
  first = state.take_form(2, register(1), 1)
  second = state.take_form(2, move(2), 1)

  // It asks about the older form again.
  expect second.map(id => state.in_flight[id]) == first.map(id => state.in_flight[id])
  deliver_all(edit state, second + first)
  expect state.active() == [precinct(2, 2)] and not state.has_pending()
}

test "forms that waited for the file are decided in order when it arrives" {
  var state = Cluster.new(3)
  ask = state.take_form(2, register(1), 1)
  _ = state.take_form(2, move(2), 1)
  _ = state.take_form(2, move(3), 1)
  deliver_all(edit state, ask)
  expect state.active() == [precinct(2, 3)] and not state.has_pending()
}

test "any office can retire a voter, and hears of a cancelled move" {
  var state = Cluster.new(3)
  state.complete(1, register(1), 1)
  state.complete(2, :retire, 2)
  state.complete(3, move(1), 3)
  expect state.active() == [] and not state.has_pending()
  expect state.first_outcome(3) == :cancelled(:retired)
}

test "a revision that moves a voter to a third county reaches it with the next sync" {
  var state = Cluster.new(3)
  state.complete(3, move(3), 2)
  expect state.first_outcome(3) == :cancelled(:not_registered)

  state.complete(2, register(1), 1)
  expect state.active() == [] and not state.has_pending()

  sync_all(edit state)
  expect state.active() == [precinct(3, 3)] and state.first_outcome(3) == :completed
}

test "a late retirement takes a voter off the roll, even while their file is in the mail" {
  var state = Cluster.new(3)
  state.complete(1, register(1), 1)
  retirement = state.take_form(3, :retire, 2)
  ask = state.take_form(2, move(2), 3)
  confirmation = deliver(edit state, ask)
  deliver_all(edit state, retirement + confirmation)
  sync_all(edit state)
  expect state.active() == [] and not state.has_pending()
  expect state.first_outcome(2) == :cancelled(:retired)
}

test "a move that's withdrawn before its request gets through never deactivates the voter" {
  var state = Cluster.new(3)
  state.complete(1, register(1), 1)
  _ = state.take_form(2, move(2), 2)
  var mail = state.withdraw(withdrawal(2, 0))
  while not mail.is_empty() {
    mail = deliver(edit state, mail)
    expect state.active() == [precinct(1, 1)]
  }

  expect state.first_outcome(2) == :cancelled(:withdrawn) and not state.has_pending()
}

test "a move that goes with its withdrawal is decided in one round trip, and moves nobody" {
  var state = Cluster.new(3)
  state.complete(1, register(1), 1)
  held = state.take_form(2, move(2), 2)
  ask = state.withdraw(withdrawal(2, 0))
  state.join_asks(ask[0], held[0])
  reply = deliver(edit state, ask + ask)
  expect state.active() == [precinct(1, 1)]

  _ = deliver(edit state, reply)
  expect state.first_outcome(2) == :cancelled(:withdrawn) and not state.has_pending()
}

test "a move that's withdrawn while its confirmation is in the mail never activates the voter" {
  var state = Cluster.new(3)
  state.complete(1, register(1), 1)
  ask = state.take_form(2, move(2), 2)
  confirmation = deliver(edit state, ask)
  _ = state.withdraw(withdrawal(2, 0))
  _ = deliver(edit state, confirmation)
  expect state.active() == [] and not state.has_pending()

  sync_all(edit state)
  expect state.active() == [precinct(1, 1)] and state.first_outcome(2) == :cancelled(:withdrawn)
}

test "a completed move can be withdrawn, and its old messages don't bring it back" {
  var state = Cluster.new(3)
  state.complete(1, register(1), 1)
  ask = state.take_form(2, move(2), 2)
  confirmation = deliver(edit state, ask)
  deliver_all(edit state, confirmation)
  mail = state.withdraw(withdrawal(2, 0))
  deliver_all(edit state, mail)
  expect state.active() == []

  sync_all(edit state)
  deliver_all(edit state, ask + confirmation)
  expect state.active() == [precinct(1, 1)] and state.first_outcome(2) == :cancelled(:withdrawn)
}

test "a withdrawal follows a file that has moved on, and uses up no form number" {
  var state = Cluster.new(3)
  state.complete(1, register(1), 1)
  state.complete(2, move(2), 2)
  state.complete(3, move(3), 3)
  mail = state.withdraw(withdrawal(2, 0))
  deliver_all(edit state, mail)
  expect state.active() == [precinct(3, 3)] and state.first_outcome(2) == :cancelled(:withdrawn)
  expect state.at(2).next_form(for_ann(:retire, 5)).id.serial == 1
}

test "a sync makes up for a lost request or a lost confirmation" {
  var state = Cluster.new(3)
  state.complete(1, register(1), 1)
  ask = state.take_form(2, move(4), 2)
  if each(true, false) { _ = deliver(edit state, ask) }

  retry = state.sync(County(2))
  deliver_all(edit state, retry)
  expect state.active() == [precinct(2, 4)] and not state.has_pending()
}

test "syncs give every office the same file, and then have nothing to send" {
  var state = Cluster.new(3)
  state.complete(2, register(1), 1)
  state.complete(2, move(2), 2)
  sync_all(edit state)
  expect state.offices.all(
    (_, office) => office.files == state.at(2).files and office.is_reconciled()
  )
  expect state.sync(County(each(1, 2, 3))) == []
}

test "a receipt for an older version doesn't stop a newer one from being sent" {
  var state = Cluster.new(3)
  state.complete(1, register(1), 1)
  copies = state.sync(County(1))
  receipts = deliver(edit state, copies)
  state.complete(1, :retire, 2)
  deliver_all(edit state, receipts)

  sync_all(edit state)
  expect state.at(3).custody(ann().key).version == 2
}

test "a state's only office has nobody to sync with" {
  var office = Office.new(County(1), 1)
  expect office.step(:request(for_ann(register(1), 1))) == []
  expect office.is_reconciled()
}
