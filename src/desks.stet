// The papers that wait on the offices' desks, and a withdrawal's way from the script to the mail.
//
// A keeper that's asked about a move deactivates the voter. So while a move's withdrawal is on the
// desk, the ask about that move is held back. It then leaves in one envelope with the withdrawal's.
import ./clusters { Cluster, MailId }
import ./forms { Form, FormId, Request }
import ./minutes { Minute }
import ./offices { Message }
import ./places { County, CountyCount }
import ./records { VoterKey }
import ./scripts { Line, LineNumber }
import ./visitors { Identity, Visit }

// A withdrawal can't give its move's form number yet, as the move may be on the desk too.
pub type Paper = form(Visit) | withdrawal(move_line: LineNumber, filled_in: Minute)

// A move that the script withdraws. It has a form once its office has taken it.
type WithdrawnMove { form: Form? = none, withdrawal: Stage = :in_script }

type Stage = in_script | on_desk(held_ask: MailId?) | entered

// A paper that an office has taken, and the mail that it wrote in that step.
pub data Entered { identity: Identity, form: Form, mail: List<MailId> }

pub type Desks {
  // Clerks go on filling in papers while their office is down.
  pub readonly papers: Map<County, Deque<Paper>>,
  // Where each form that the offices took is in the script.
  pub readonly line_numbers: Map<FormId, LineNumber> = Map(),
  withdrawn_moves: Map<LineNumber, WithdrawnMove>,
}

pub fn Desks.new(count: CountyCount, script: [Line]) -> Desks {
  var withdrawn_moves = Map<LineNumber, WithdrawnMove>()
  for line in script {
    if line.event is :withdraw(move_line) { withdrawn_moves[move_line] = WithdrawnMove {} }
  }

  papers = Map.of(places.counties(count), county => (county, Deque<Paper>()))
  Desks { papers, withdrawn_moves }
}

pub fn Desks.add(edit self, take visit: Visit) { @papers[visit.county].push_back(:form(visit)) }

// A second withdrawal of a move is ignored.
pub fn Desks.add_withdrawal(edit self, county: County, move_line: LineNumber, filled_in: Minute) {
  edit move = @withdrawn_moves[move_line]
  if move.withdrawal is not :in_script { return }
  move.withdrawal = :on_desk(none)
  @papers[county].push_back(:withdrawal(move_line, filled_in))
}

// Whom the paper at the front of the desk is about, if there is one.
pub fn Desks.next_voter(self, county: County) -> VoterKey? {
  match try @papers[county].first() {
    :form(visit) => visit.request.person.key
    :withdrawal(move_line, _) => @taken_move(move_line).person.key
  }
}

// The form of a move that the script withdraws.
pub fn Desks.taken_move(self, line: LineNumber) -> Form {
  @withdrawn_moves[line].form else panic("a move is taken before its withdrawal")
}

// Has the office take the paper at the front of its desk.
pub fn Desks.enter_next(edit self, county: County, edit cluster: Cluster) -> Entered {
  paper = @papers[county].pop_front() else panic("the desk isn't empty")
  match take paper {
    :form(visit) => @enter_form(visit, edit cluster)
    :withdrawal(move_line, filled_in) => @enter_withdrawal(move_line, filled_in, edit cluster)
  }
}

fn Desks.enter_form(edit self, visit: Visit, edit cluster: Cluster) -> Entered {
  form = cluster.offices[visit.county].next_form(visit.request)
  if visit.line is some(line) {
    @line_numbers[form.id] = line
    if edit @withdrawn_moves.get(line) is some(move) { move.form = form }
  }

  Entered { identity: visit.identity, form, mail: cluster.enter(visit.county, visit.request) }
}

fn Desks.enter_withdrawal(
  edit self,
  move_line: LineNumber,
  filled_in: Minute,
  edit cluster: Cluster,
) -> Entered {
  move = @taken_move(move_line)
  request = Request { person: move.person, action: :withdraw(move.id.serial), filled_in }
  form = cluster.offices[move.id.county].next_form(request)
  mail = cluster.enter(move.id.county, request)
  if replace(edit @withdrawn_moves[move_line].withdrawal, :entered) is :on_desk(some(held_ask)) {
    // No mail comes in while papers are waiting, so the file is still elsewhere.
    [ask] = mail else panic("the office asks the keeper about the withdrawal")
    cluster.join_asks(ask, held_ask)
  }

  Entered { identity: :scripted(move.person.key), form, mail }
}

// If the message asks about a move whose withdrawal is on the desk, returns that move's line.
pub fn Desks.line_to_hold(self, message: Message) -> LineNumber? {
  if @withdrawn_moves.is_empty() { return none }
  :ask(form) = message else return none
  line = try @line_numbers.get(form.id)
  if @withdrawn_moves.get(line)?.withdrawal is some(:on_desk(_)) { line } else { none }
}

// Keeps the ask until the withdrawal is entered. If the office asks again, one ask is enough.
pub fn Desks.hold(edit self, move_line: LineNumber, ask: MailId, edit cluster: Cluster) {
  before = replace(edit @withdrawn_moves[move_line].withdrawal, :on_desk(ask))
  if before is :on_desk(some(earlier)) { cluster.discard(earlier) }
}
