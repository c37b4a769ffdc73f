// Shows what an office has on its voters. Forms are named by their line numbers in the script.
import ./clusters { Cluster }
import ./forms { Decision, Form, FormId, forms_among }
import ./offices { Office, has_withdrawal }
import ./places { Address, County }
import ./records { Person, VoterKey }
import ./scripts { LineNumber }
import ./voter_files { VoterFile }

data Resident { person: Person, address: Address }

// Counts the office's active voters and pending forms, and then has a line for each.
pub fn look(office: Office, line_numbers: Map<FormId, LineNumber>) -> Text {
  active = roll(office)
  pending = open_forms(office).sorted_by(form => line_numbers[form.id])
  var text = "has {active.size.with_commas()} active and {pending.size.with_commas()} pending\n"
  for voter in active {
    text.add("  {voter.person.label()} at {voter.address.label()}\n")
  }

  for form in pending { text.add(form_row(form, "pending", line_numbers)) }
  text
}

// The forms whose outcomes the office is waiting for. It knows how a withdrawn move will end.
fn open_forms(office: Office) -> List<Form> {
  claim every form: Form { result.has(form) == is_open(office, form) }

  var open = List<Form>()
  for key, waiting in office.pending {
    invariant every form: Form {
      open.has(form) == (is_open(office, form) and not _rest.has(form.person.key))
    }

    withdrawn = office.withdrawn(key)
    open += waiting.filter_map(filing => {
      if filing is :form(form) and not withdrawn.has(form.id) { copy form } else { none }
    })
  }

  open
}

spec fn is_open(office: Office, form: Form) -> Bool {
  office.is_pending(:form(form)) and not has_withdrawal(office, form.person.key, form.id)
}

// The voters who are active in the office's precincts, by precinct, name and birth date.
fn roll(office: Office) -> List<Resident> {
  claim every voter in result {
    office.active_precinct(voter.person.key) == voter.address.precinct
  }

  claim every voter in result {
    office.file(voter.person.key).standing == :resident(voter.address)
      and office.file(voter.person.key).record?.person == voter.person
  }

  claim every key: VoterKey {
    if office.active_precinct(key) is not none {
      any voter in result { voter.person.key == key }
    }
  }

  // Each comes once, in order.
  claim every later in 0..result.size {
    every earlier in 0..later {
      place_in_roll(result[earlier]) < place_in_roll(result[later])
    }
  }

  var active = List<Resident>()
  for _, file in office.files {
    invariant every voter in active { not _rest.has(voter.person.key) }
    invariant has_distinct_voters(active)

    if file.keeper == office.county and file.standing is :resident(address) {
      record = file.record else panic("a resident has a record")
      active.push(Resident { person: record.person, address })
    }
  }

  active.sort_by(voter => (voter.address.precinct.number, voter.person.key))
  prove has_distinct_voters(active)
  active
}

spec fn has_distinct_voters(voters: [Resident]) -> Bool {
  every later in 0..voters.size {
    every earlier in 0..later { voters[earlier].person.key != voters[later].person.key }
  }
}

spec fn place_in_roll(voter: Resident) -> (Int, VoterKey) {
  (voter.address.precinct.number, voter.person.key)
}

// Looks at the same moment never show a voter in two precincts.
pub proof fn looks_show_one_precinct(cluster: Cluster, a: County, b: County) {
  require cluster.offices.has(a), cluster.offices.has(b)
  claim every first in roll(cluster.offices[a]) {
    every second in roll(cluster.offices[b]) {
      if first.person.key == second.person.key { first.address.precinct == second.address.precinct }
    }
  }
}

// Everyone whom the office has a file on, each followed by a blank line.
pub fn all_voters(office: Office, line_numbers: Map<FormId, LineNumber>) -> Text {
  files_by_name(office).map(file => voter_entry(file, line_numbers) + "\n").join("")
}

fn files_by_name(office: Office) -> List<Frozen<VoterFile>> {
  claim is_permutation(result, office.files.values())

  office.files.values().sorted_by(file => file.key)
}

fn voter_entry(file: VoterFile, line_numbers: Map<FormId, LineNumber>) -> Text {
  history = file.history()
  person = file.record?.person else history[0].form.person
  standing = match file.standing {
    :resident(address) => "active at {address.label()}"
    :retired => "retired"
    :unregistered => "not registered"
  }

  var entry = "{person.label()}: {standing}\n"
  if file.record is some(record) {
    entry.add("  registered {record.registered}\n")
    for address in addresses(file) { entry.add("  address {address.label()}\n") }
  }

  for decision in history {
    entry.add(form_row(decision.form, decision.outcome.label(), line_numbers))
  }

  entry
}

// A record has the same addresses, but in an order that depends on the network.
fn addresses(file: VoterFile) -> List<Address> {
  claim if file.record is some(record) {
    every address: Address { result.has(address) == record.addresses.has(address) }
  }

  claim every later in 0..result.size {
    every earlier in 0..later { result[earlier] != result[later] }
  }

  given = file.history().filter_map(decision => decision.form.address())
  prove every address in given {
    any form in forms_among(file.filings) { form.address() == address }
  }

  Set.of(given).keys()
}

fn form_row(form: Form, state: Str, line_numbers: Map<FormId, LineNumber>) -> Text {
  "  line {Int(line_numbers[form.id])}: {form.action.label()} {state}\n"
}
