// Describes what an office did in a step, by comparing it before and after.
import ./forms { Form }
import ./minutes { Minute }
import ./offices { Office }
import ./places { Precinct }
import ./records { VoterKey }
import ./voter_files { VoterFile }

// What one office knew of one voter.
pub type View { key: VoterKey, active: Precinct?, file: Frozen<VoterFile>? }

pub fn View.of(office: Office, key: VoterKey) -> View {
  View { key, active: office.active_precinct(key), file: office.files.get(key) }
}

// Lists the changes to the office's roll, and then its own forms' new outcomes, by form number.
pub fn View.changes(self, office: Office) -> List<Text> {
  var events = List<Text>()
  active = office.active_precinct(@key)
  if active != @active {
    if @active is some(left) { events.push("deactivates {@key.label()} in {left.label()}") }
    if active is some(joined) { events.push("activates {@key.label()} in {joined.label()}") }
  }

  file = office.files.get(@key) else return events
  if file.custody() == @file?.custody() { return events }
  known = Map.of(@file?.history() else [], decision => (decision.form.id, decision.outcome))
  own = file.history().filter(decision => decision.form.id.county == office.county)
  for decision in own.sorted_by(decision => decision.form.id.serial) {
    earlier = known.get(decision.form.id)
    if earlier == decision.outcome { continue }
    verb = if earlier is none { "closes" } else { "revises" }
    events.push("{verb} form {decision.form.id.serial}: {decision.outcome.label()}")
  }

  events
}

pub fn taking(form: Form, now: Minute) -> Text {
  place = form.address().map(address => " in {address.precinct.label()}") else ""
  voter = "\"{form.person.name}\" ({form.person.key.born})"
  delay = if form.filled_in < now { ", filled in {form.filled_in.label()}" } else { "" }
  "takes form {form.id.serial}: {form.action.label()} of {voter}{place}{delay}"
}
