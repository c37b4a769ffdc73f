// Shows what an office has on its voters. Forms are named by their line numbers in the script.
import ./forms { Decision, Form, FormId }
import ./offices { Office }
import ./places { Address }
import ./voter_files { VoterFile }

// Everyone whom the office has a file on, each followed by a blank line.
pub fn all_voters(office: Office, line_numbers: Map<FormId, Int>) -> Text {
  files_by_name(office).map(file => voter_entry(file, line_numbers) + "\n").join("")
}

fn files_by_name(office: Office) -> List<Frozen<VoterFile>> {
  office.files.values().sorted_by(file => (file.key.name[..], file.key.born))
}

fn voter_entry(file: VoterFile, line_numbers: Map<FormId, Int>) -> Text {
  history = file.history()
  person = file.record?.person else history[0].form.person
  standing = match file.standing {
    :resident(address) => "active at {address.label()}"
    :retired => "retired"
    :unregistered => "not registered"
  }

  var entry = "{person.label()}: {standing}\n"
  if file.record is some(record) {
    entry.add("  registered {record.registered}\n")
    for address in addresses(history) { entry.add("  address {address.label()}\n") }
  }

  for decision in history {
    entry.add(form_row(decision.form, decision.outcome.label(), line_numbers))
  }

  entry
}

// A record has the same addresses, but in an order that depends on the network.
fn addresses(history: [Decision]) -> List<Address> {
  Set.of(history.filter_map(decision => decision.form.address())).keys()
}

fn form_row(form: Form, state: Str, line_numbers: Map<FormId, Int>) -> Text {
  "  line {line_numbers[form.id]}: {form.action.label()} {state}\n"
}
