// Shows what an office has on its voters. Forms are named by their line numbers in the script.
import ./forms { Decision, Form, FormId }
import ./offices { Office }
import ./places { Address }
import ./records { Person }
import ./voter_files { VoterFile }

data Resident { person: Person, address: Address }

// Counts the office's active voters and pending forms, and then has a line for each.
pub fn look(office: Office, line_numbers: Map<FormId, Int>) -> Text {
  active = roll(office)
  pending = office.pending.values().join([]).sorted_by(form => line_numbers[form.id])
  var text = "has {active.size.with_commas()} active and {pending.size.with_commas()} pending\n"
  for voter in active {
    text.add("  {voter.person.label()} at {voter.address.label()}\n")
  }

  for form in pending { text.add(form_row(form, "pending", line_numbers)) }
  text
}

// The voters who are active in the office's precincts, by precinct, name and birth date.
fn roll(office: Office) -> List<Resident> {
  var active = List<Resident>()
  for _, file in office.files {
    if file.keeper == office.county and file.standing is :resident(address) {
      record = file.record else panic("a resident has a record")
      active.push(Resident { person: record.person, address })
    }
  }

  active.sort_by(voter => (voter.address.precinct.number, voter.person.key))
  active
}

// Everyone whom the office has a file on, each followed by a blank line.
pub fn all_voters(office: Office, line_numbers: Map<FormId, Int>) -> Text {
  files_by_name(office).map(file => voter_entry(file, line_numbers) + "\n").join("")
}

fn files_by_name(office: Office) -> List<Frozen<VoterFile>> {
  office.files.values().sorted_by(file => file.key)
}

fn voter_entry(file: VoterFile, line_numbers: Map<FormId, Int>) -> Text {
  history = file.history()
  person = file.record?.person else history[0].form.person
  standing = match file.standing {
    :resident(address) => "active at {address.label()}"
    :retired => "retired"
    :unregistered => "not registered"
  }

  var entry = "{person.label()}: {standing}\n"
  if file.record is some(record) {
    entry.add("  registered {record.registered}\n")
    for address in addresses(history) { entry.add("  address {address.label()}\n") }
  }

  for decision in history {
    entry.add(form_row(decision.form, decision.outcome.label(), line_numbers))
  }

  entry
}

// A record has the same addresses, but in an order that depends on the network.
fn addresses(history: [Decision]) -> List<Address> {
  Set.of(history.filter_map(decision => decision.form.address())).keys()
}

fn form_row(form: Form, state: Str, line_numbers: Map<FormId, Int>) -> Text {
  "  line {line_numbers[form.id]}: {form.action.label()} {state}\n"
}
