// Describes what an office did in a step, by comparing it before and after.
import ./forms { Form, FormId, Outcome }
import ./minutes { Minute }
import ./offices { Office }
import ./places { County, Precinct }
import ./records { VoterKey }
import ./voter_files { VoterFile }

// What one office knew of one voter.
pub type View {
  key: VoterKey,
  active: Precinct?,
  file: Frozen<VoterFile>?,
  withdrawn: Set<FormId>,
  withdrawals_taken: Int,
}

pub fn View.of(office: Office, key: VoterKey) -> View {
  View {
    key,
    active: office.active_precinct(key),
    file: office.files.get(key),
    // Only the office's own withdrawals matter here, and most offices have none to look for.
    withdrawn: if office.withdrawals_taken > 0 { office.withdrawn(key) } else { Set() },
    withdrawals_taken: office.withdrawals_taken,
  }
}

// The outcomes of a county's forms, by form number. A withdrawn move's needn't be in the file yet.
fn View.outcomes(self, county: County) -> Map<Int, Outcome> {
  var outcomes = Map<Int, Outcome>()
  for decision in @file?.history() else [] {
    if decision.form.id.county == county { outcomes[decision.form.id.serial] = decision.outcome }
  }

  for id in @withdrawn {
    if id.county == county { outcomes[id.serial] = :cancelled(:withdrawn) }
  }

  outcomes
}

// Lists the changes to the office's roll, and then its own forms' new outcomes, by form number.
pub fn View.changes(self, office: Office) -> List<Text> {
  var events = List<Text>()
  active = office.active_precinct(@key)
  if active != @active {
    if @active is some(left) { events.push("deactivates {@key.label()} in {left.label()}") }
    if active is some(joined) { events.push("activates {@key.label()} in {joined.label()}") }
  }

  is_same_file = office.files.get(@key)?.custody() == @file?.custody()
  if is_same_file and office.withdrawals_taken == @withdrawals_taken { return events }
  known = @outcomes(office.county)
  outcomes = View.of(office, @key).outcomes(office.county)
  for serial in outcomes.keys().sorted() {
    earlier = known.get(serial)
    if earlier == outcomes[serial] { continue }
    verb = if earlier is none { "closes" } else { "revises" }
    events.push("{verb} form {serial}: {outcomes[serial].label()}")
  }

  events
}

pub fn taking(form: Form, now: Minute) -> Text {
  if form.action is :withdraw(serial) { return "withdraws form {serial}" }
  place = form.address().map(address => " in {address.precinct.label()}") else ""
  voter = "\"{form.person.name}\" ({form.person.key.born})"
  delay = if form.filled_in < now { ", filled in {form.filled_in.label()}" } else { "" }
  "takes form {form.id.serial}: {form.action.label()} of {voter}{place}{delay}"
}
