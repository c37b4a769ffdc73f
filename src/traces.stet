// Describes what an office did in a step, by comparing it before and after.
import ./forms { Decision, Form }
import ./minutes { Minute }
import ./offices { Office }
import ./places { Precinct }
import ./records { VoterKey }

// What one office knew of one voter.
pub type View { key: VoterKey, active: Precinct?, version: Size }

pub fn View.of(office: Office, key: VoterKey) -> View {
  View { key, active: office.active_precinct(key), version: office.custody(key).version }
}

// Lists the changes to the office's roll, and the outcomes that it has learned of its own forms.
pub fn View.changes(self, office: Office) -> List<Text> {
  var events = List<Text>()
  active = office.active_precinct(@key)
  if active != @active {
    if @active is some(left) { events.push("deactivates {@key.label()} in {left.label()}") }
    if active is some(joined) { events.push("activates {@key.label()} in {joined.label()}") }
  }

  file = office.files.get(@key) else return events
  for decision in file.history[@version..] {
    if decision.form.id.county == office.county { events.push(closing(decision)) }
  }

  events
}

pub fn taking(form: Form, now: Minute) -> Text {
  kind = match form.action {
    :register(_) => "registration"
    :move(_) => "move"
    :retire => "retirement"
  }

  place = form.address().map(address => " in {address.precinct.label()}") else ""
  voter = "\"{form.person.name}\" ({form.person.key.born})"
  delay = if form.filled_in < now { ", filled in {form.filled_in.label()}" } else { "" }
  "takes form {form.id.serial}: {kind} of {voter}{place}{delay}"
}

fn closing(decision: Decision) -> Text {
  match decision.outcome {
    :completed => "closes form {decision.form.id.serial}: completed"
    :cancelled(reason) =>
      "closes form {decision.form.id.serial}: cancelled, as {reason.explanation}"
  }
}
