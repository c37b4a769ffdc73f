// Prints what the offices do. What one did in a step is found by comparing it before and after.
import ./clocks { RunClock }
import ./forms { Filing, Form, FormId, Outcome, withdrawn_ids }
import ./minutes { Minute }
import ./offices { Office }
import ./places { County, Precinct }
import ./records { VoterKey }
import ./voter_files { VoterFile }

pub data Trace { is_on: Bool }

pub fn Trace.log(self, clock: RunClock, county: County, event: Str) {
  if @is_on {
    Console.print("{clock.reading().label()}  county {Int(county)} {event}")
  }
}

pub fn Trace.log_taking(self, clock: RunClock, filing: Filing) {
  if @is_on {
    @log(clock, filing.county(), taking(filing, clock.reading()))
  }
}

// Call this before a step, and give the result to `log_changes` after it.
pub fn Trace.watch(self, office: Office, key: VoterKey) -> View? {
  if @is_on { View.of(office, key) } else { none }
}

pub fn Trace.log_changes(self, clock: RunClock, before: View?, office: Office) {
  view = before else return
  for event in view.changes(office) { @log(clock, office.county, event) }
}

// What one office knew of one voter.
pub type View {
  key: VoterKey,
  active: Precinct?,
  file: Frozen<VoterFile>?,
  // An office closes a move as it takes the withdrawal, which may be long before the file changes.
  withdrawing: Set<FormId>,
}

fn View.of(office: Office, key: VoterKey) -> View {
  View {
    key,
    active: office.active_precinct(key),
    file: office.files.get(key),
    withdrawing: withdrawn_ids(office.pending.get(key) else []),
  }
}

// The outcomes of a county's forms, by form number. A withdrawn move's needn't be in the file yet.
fn View.outcomes(self, county: County) -> Map<Int, Outcome> {
  var outcomes = Map<Int, Outcome>()
  for decision in @file?.history() else [] {
    if decision.form.id.county == county { outcomes[decision.form.id.serial] = decision.outcome }
  }

  for id in withdrawn_ids(@file?.filings else []).union(@withdrawing) {
    if id.county == county { outcomes[id.serial] = :cancelled(:withdrawn) }
  }

  outcomes
}

// Lists the changes to the office's roll, and then its own forms' new outcomes, by form number.
fn View.changes(self, office: Office) -> List<Text> {
  var events = List<Text>()
  after = View.of(office, @key)
  if after.active != @active {
    if @active is some(left) { events.push("deactivates {@key.label()} in {left.label()}") }
    if after.active is some(joined) { events.push("activates {@key.label()} in {joined.label()}") }
  }

  // Working out outcomes replays the whole file, and most steps change nothing that they depend on.
  is_same_file = after.file?.custody() == @file?.custody()
  if is_same_file and after.withdrawing == @withdrawing { return events }
  known = @outcomes(office.county)
  outcomes = after.outcomes(office.county)
  for serial in outcomes.keys().sorted() {
    earlier = known.get(serial)
    if earlier == outcomes[serial] { continue }
    verb = if earlier is none { "closes" } else { "revises" }
    events.push("{verb} form {serial}: {outcomes[serial].label()}")
  }

  events
}

fn taking(filing: Filing, now: Minute) -> Text {
  match filing {
    :form(form) => taking_form(form, now)
    :withdrawal(withdrawal) => "withdraws form {withdrawal.move.serial}"
  }
}

fn taking_form(form: Form, now: Minute) -> Text {
  place = form.address().map(address => " in {address.precinct.label()}") else ""
  voter = "\"{form.person.name}\" ({form.person.key.born})"
  delay = if form.filled_in < now { ", filled in {form.filled_in.label()}" } else { "" }
  "takes form {form.id.serial}: {form.action.label()} of {voter}{place}{delay}"
}
