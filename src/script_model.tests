// Small scripts for tests to generate, and a plain model of their report. The model is written from
// the rules, and shares no code with the program.

// There are few of each thing, so that lines often tie, overlap or repeat an address.
table When   | label: Str {
  midnight   | "2028-02-28 00:00"
  nine       | "2028-02-28 09:00"
  just_after | "2028-02-28 09:01"
  ten        | "2028-02-28 10:00"
  late       | "2028-02-28 23:59"
  next_day   | "2028-02-29 00:00"
}

table Until | label: Str {
  soon      | "2028-02-29 00:01"
  noon      | "2028-02-29 12:00"
  later     | "2028-03-01 23:59"
}

// These are in the report's order, and each has a different home county.
table Voter | usual: Str | other: Str | born: Str {
  older     | "émile"    | "EMILE"    | "1948-11-30"
  younger   | "Émile"    | "Emile"    | "1948-12-01"
  zoe       | "Zoë"      | "ZOE"      | "1948-11-29"
}

table Kind | noun: Str      | row: Str {
  register | "registration" | "Registrations"
  move     | "move"         | "Moves        "
  retire   | "retirement"   | "Retirements  "
}

type CountyNumber = Int where 1 <= it <= 3
type PrecinctNumber = Int where 1 <= it <= 2
type Whens = List<When> where it.size <= 2

data Paper {
  kind: Kind,
  voter: Voter,
  is_usual: Bool,
  precinct: PrecinctNumber,
  is_lower: Bool,
  regrets: Whens,
}

type Step = form(Paper) | down(Until) | cut(Until) | look

pub data Entry { when: When, county: CountyNumber, step: Step }

// Twenty are enough for each voter to have several forms, and keep a test's runs short.
pub type Entries = List<Entry> where it.size <= 20

fn Paper.name(self) -> Str {
  if @is_usual { @voter.usual } else { @voter.other }
}

fn Paper.street(self) -> Str {
  if @is_lower { "elm st" } else { "Elm St" }
}

// A move is withdrawn at each of its regrets that comes after it.
fn Entry.withdrawals(self) -> List<When> {
  :form(paper) = @step else return []
  paper.regrets.filter(when => paper.kind == :move and when.label > @when.label)
}

// Each entry is a line, and the withdrawals follow them all.
pub fn script(entries: [Entry]) -> Text {
  var text =
    entries.map(entry => "{entry.when.label}|{entry.county}|{fields(entry.step)}\n").join("")
  for index, entry in entries {
    for when in entry.withdrawals() {
      text.add("{when.label}|{entry.county}|withdraw|{index + 1}\n")
    }
  }

  text
}

// Whether the form on this line has been withdrawn by the end of that minute.
pub fn is_withdrawn(entries: [Entry], line: Int, time: Str) -> Bool {
  entries[line - 1].withdrawals().any(when => when.label <= time)
}

fn fields(step: Step) -> Text {
  match step {
    :form(paper) if paper.kind is :retire => "retire|{paper.name()}|{paper.voter.born}"
    :form(paper) =>
      "{paper.kind.name}|{paper.name()}|{paper.voter.born}|{paper.precinct}|{paper.street()}"
    :down(until) => "down|{until.label}"
    :cut(until) => "cut|{until.label}"
    :look => "look"
  }
}

// Looks at every office, at each time that a generated line can have.
pub fn all_looks() -> Text {
  When.all.flat_map(when => [1, 2, 3].map(county => "{when.label}|{county}|look\n")).join("")
}

data Filed { number: Int, when: When, county: Int, paper: Paper }

pub fn report(entries: [Entry]) -> Text {
  var all = List<Filed>()
  for index, entry in entries {
    :form(paper) = entry.step else continue
    all.push(Filed { number: index + 1, when: entry.when, county: entry.county, paper })
  }

  all.sort_by(form => (form.when.label, form.county, form.number))
  var text = "", completed = List<Kind>(), standings = List<Text>()
  for voter in Voter.all {
    forms = all.filter(form => form.paper.voter == voter)
    if forms.is_empty() { continue }
    var standing = "not registered", addresses = List<Text>(), rows = ""
    for form in forms {
      kind = form.paper.kind
      address = "{form.paper.street()}, precinct {form.county}-{form.paper.precinct}"
      if kind != :retire { addresses.push_unique(address) }
      rows.add("  line {form.number}: {kind.noun} ")
      if not entries[form.number - 1].withdrawals().is_empty() {
        rows.add("cancelled, as it was withdrawn\n")
      } else if kind != :register and standing == "not registered" {
        rows.add("cancelled, as the voter isn't registered\n")
      } else if kind == :move and standing == "retired" {
        rows.add("cancelled, as the record has been retired\n")
      } else {
        rows.add("completed\n")
        completed.push(kind)
        standing = if kind == :retire { "retired" } else { "active at {address}" }
      }
    }

    first = forms.first_where(form => form.paper.kind == :register)
    text.add("{(first else forms[0]).paper.name()} ({voter.born}): {standing}\n")
    if first is some(registration) {
      text.add("  registered {registration.when.label[..10]}\n")
      for address in addresses { text.add("  address {address}\n") }
      standings.push(standing)
    }

    text.add("{rows}\n")
  }

  for kind in Kind.all {
    done = completed.count(each => each == kind)
    cancelled = all.count(form => form.paper.kind == kind) - done
    text.add("{kind.row}  {done} completed, {cancelled} cancelled\n")
  }

  retired = standings.count(standing => standing == "retired")
  text.add("Voters         {standings.size - retired} active, {retired} retired\n")
  text + "Duplicates     {completed.count(kind => kind == :register) - standings.size} merged\n"
}
