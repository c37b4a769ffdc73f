import ./forms { Action, Outcome }
import ./samples { ann, for_ann, move, precinct, register }

// The office with a file that it never decided or received, for testing the audit.
pub fn with_file(office: Office, file: VoterFile) -> Office {
  var changed = copy office
  changed.files[file.key] = Frozen.of(file)
  changed
}

// Three offices, whose mail each test carries by hand.
type Offices { all: List<Office> = places.counties(3).map(county => Office.new(county, 3)) }

fn Offices.at(self, county: Int) -> read Office { @all[county - 1] }

fn Offices.enter(edit self, county: Int, action: Action, day: Int) -> List<Envelope> {
  @all[county - 1].step(:request(for_ann(action, day)))
}

// Returns the replies.
fn Offices.deliver(edit self, mail: [Envelope]) -> List<Envelope> {
  var replies = List<Envelope>()
  for envelope in mail { replies += @all[Int(envelope.to) - 1].step(:mail(envelope)) }
  replies
}

// Delivers the replies too, until there are none.
fn Offices.deliver_all(edit self, mail: [Envelope]) {
  var left = copy mail
  while not left.is_empty() { left = @deliver(left) }
}

fn Offices.complete(edit self, county: Int, action: Action, day: Int) {
  mail = @enter(county, action, day)
  @deliver_all(mail)
}

fn Offices.sync(edit self, county: Int) -> List<Envelope> { @all[county - 1].step(:sync) }

fn Offices.sync_all(edit self) {
  for county in 1..=3 {
    mail = @sync(county)
    @deliver_all(mail)
  }
}

fn Offices.active(self) -> List<Precinct> {
  @all.filter_map(office => office.active_precinct(ann().key))
}

fn Offices.has_pending(self) -> Bool { @all.any(office => not office.pending.is_empty()) }

fn Offices.first_outcome(self, county: Int) -> Outcome? {
  id = FormId { county: County(county), serial: 0 }
  history = (try @at(county).files.get(ann().key)).history()
  history.first_where(decision => decision.form.id == id)?.outcome
}

test "the keeper registers, moves and retires a voter without waiting for anyone" {
  var state = Offices {}
  _ = state.enter(1, register(1), 1)
  expect state.active() == [precinct(1, 1)]
  _ = state.enter(1, move(2), 2)
  expect state.active() == [precinct(1, 2)]
  _ = state.enter(1, :retire, 3)
  expect state.active() == [] and not state.has_pending()
}

test "a move is asked for, deactivated, confirmed and only then activated" {
  var state = Offices {}
  state.complete(1, register(1), 1)
  ask = state.enter(2, move(4), 2)
  expect state.active() == [precinct(1, 1)] and state.has_pending()

  confirmation = state.deliver(ask)
  expect state.active() == [] and state.at(1).pending.is_empty()

  state.deliver_all(confirmation)
  expect state.active() == [precinct(2, 4)] and not state.has_pending()
  expect state.first_outcome(2) == :completed
}

test "two offices that register one person at once end up with one record" {
  var state = Offices {}
  first = state.enter(2, register(1), 1)
  second = state.enter(3, register(1), 2)
  expect state.active() == []

  state.deliver_all(if each(true, false) { first + second } else { second + first })
  expect state.active() == [precinct(3, 1)] and not state.has_pending()
  expect state.at(3).files[ann().key].keeper == County(3)
}

test "old messages that arrive again don't bring a voter back" {
  var state = Offices {}
  state.complete(1, register(1), 1)
  ask = state.enter(2, move(1), 2)
  confirmation = state.deliver(ask)
  state.deliver_all(confirmation)
  state.complete(1, move(2), 3)

  state.deliver_all(ask + confirmation)
  expect state.active() == [precinct(1, 2)]
}

test "an office's forms for one voter are decided in the order that it took them" {
  var state = Offices {}
  first = state.enter(2, register(1), 1)
  second = state.enter(2, move(2), 1)
  expect second == first  // It asks about the older form again.
  state.deliver_all(second + first)
  expect state.active() == [precinct(2, 2)] and not state.has_pending()
}

test "forms that waited for the file are decided in order when it arrives" {
  var state = Offices {}
  ask = state.enter(2, register(1), 1)
  _ = state.enter(2, move(2), 1)
  _ = state.enter(2, move(3), 1)
  state.deliver_all(ask)
  expect state.active() == [precinct(2, 3)] and not state.has_pending()
}

test "any office can retire a voter, and hears of a cancelled move" {
  var state = Offices {}
  state.complete(1, register(1), 1)
  state.complete(2, :retire, 2)
  state.complete(3, move(1), 3)
  expect state.active() == [] and not state.has_pending()
  expect state.first_outcome(3) == :cancelled(:retired)
}

test "a revision that moves a voter to a third county reaches it with the next sync" {
  var state = Offices {}
  state.complete(3, move(3), 2)
  expect state.first_outcome(3) == :cancelled(:not_registered)

  state.complete(2, register(1), 1)
  expect state.active() == [] and not state.has_pending()

  state.sync_all()
  expect state.active() == [precinct(3, 3)] and state.first_outcome(3) == :completed
}

test "a late retirement takes a voter off the roll, even while their file is in the mail" {
  var state = Offices {}
  state.complete(1, register(1), 1)
  retirement = state.enter(3, :retire, 2)
  ask = state.enter(2, move(2), 3)
  confirmation = state.deliver(ask)
  state.deliver_all(retirement + confirmation)
  state.sync_all()
  expect state.active() == [] and not state.has_pending()
  expect state.first_outcome(2) == :cancelled(:retired)
}

test "a move that's withdrawn before its request gets through never deactivates the voter" {
  var state = Offices {}
  state.complete(1, register(1), 1)
  _ = state.enter(2, move(2), 2)
  var mail = state.enter(2, :withdraw(0), 3)
  while not mail.is_empty() {
    mail = state.deliver(mail)
    expect state.active() == [precinct(1, 1)]
  }

  expect state.first_outcome(2) == :cancelled(:withdrawn) and not state.has_pending()
}

fn Offices.withdraw_held_move(edit self, county: Int, serial: Int, day: Int) -> List<Envelope> {
  @all[county - 1].step(:request(Request { ..for_ann(:withdraw(serial), day), brings_move: true }))
}

test "a move that goes with its withdrawal is decided in one round trip, and moves nobody" {
  var state = Offices {}
  state.complete(1, register(1), 1)
  _ = state.enter(2, move(2), 2)
  ask = state.withdraw_held_move(2, 0, 3)
  reply = state.deliver(ask + ask)
  expect state.active() == [precinct(1, 1)]

  _ = state.deliver(reply)
  expect state.first_outcome(2) == :cancelled(:withdrawn) and not state.has_pending()
}

test "a move doesn't overtake an earlier form by going with its withdrawal" {
  var state = Offices {}
  _ = state.enter(2, register(1), 1)
  _ = state.enter(2, move(2), 2)
  ask = state.withdraw_held_move(2, 1, 3)
  state.deliver_all(ask)
  expect state.at(2).files[ann().key].forms.map(form => form.id.serial) == [-1, 0, 1]
}

test "a move that's withdrawn while its confirmation is in the mail never activates the voter" {
  var state = Offices {}
  state.complete(1, register(1), 1)
  ask = state.enter(2, move(2), 2)
  confirmation = state.deliver(ask)
  _ = state.enter(2, :withdraw(0), 3)
  _ = state.deliver(confirmation)
  expect state.active() == [] and not state.has_pending()

  state.sync_all()
  expect state.active() == [precinct(1, 1)] and state.first_outcome(2) == :cancelled(:withdrawn)
}

test "a completed move can be withdrawn, and its old messages don't bring it back" {
  var state = Offices {}
  state.complete(1, register(1), 1)
  ask = state.enter(2, move(2), 2)
  confirmation = state.deliver(ask)
  state.deliver_all(confirmation)
  state.complete(2, :withdraw(0), 3)
  expect state.active() == []

  state.sync_all()
  state.deliver_all(ask + confirmation)
  expect state.active() == [precinct(1, 1)] and state.first_outcome(2) == :cancelled(:withdrawn)
}

test "a withdrawal follows a file that has moved on, and uses up no form number" {
  var state = Offices {}
  state.complete(1, register(1), 1)
  state.complete(2, move(2), 2)
  state.complete(3, move(3), 3)
  state.complete(2, :withdraw(0), 4)
  expect state.active() == [precinct(3, 3)] and state.first_outcome(2) == :cancelled(:withdrawn)
  expect state.at(2).next_form(for_ann(:retire, 5)).id.serial == 1
}

test "a sync makes up for a lost request or a lost confirmation" {
  var state = Offices {}
  state.complete(1, register(1), 1)
  ask = state.enter(2, move(4), 2)
  if each(true, false) { _ = state.deliver(ask) }

  retry = state.sync(2)
  state.deliver_all(retry)
  expect state.active() == [precinct(2, 4)] and not state.has_pending()
}

test "syncs give every office the same file, and then have nothing to send" {
  var state = Offices {}
  state.complete(2, register(1), 1)
  state.complete(2, move(2), 2)
  state.sync_all()
  expect state.all.all(office => office.files == state.at(2).files and office.is_reconciled())
  expect state.sync(each(1, 2, 3)) == []
}

test "a receipt for an older version doesn't stop a newer one from being sent" {
  var state = Offices {}
  state.complete(1, register(1), 1)
  copies = state.sync(1)
  receipts = state.deliver(copies)
  state.complete(1, :retire, 2)
  state.deliver_all(receipts)

  state.sync_all()
  expect state.at(3).custody(ann().key).version == 2
}

test "a state's only office has nobody to sync with" {
  var office = Office.new(County(1), 1)
  expect office.step(:request(for_ann(register(1), 1))) == []
  expect office.is_reconciled()
}
