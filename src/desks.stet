// The papers that wait on the offices' desks, and a withdrawal's way from the script to the mail.
//
// A keeper that's asked about a move deactivates the voter. So while a move's withdrawal is on the
// desk, the ask about that move is held back. It then leaves in one envelope with the withdrawal's.
import ./clusters { Cluster, MailId }
import ./forms { Filing, FormId, Withdrawal }
import ./offices { Message }
import ./places { County, CountyCount }
import ./records { VoterKey }
import ./scripts { Line, LineNumber }
import ./visitors { Identity, Visit }

// A withdrawal can't give its move's form number yet, as the move may be on the desk too.
pub type Paper = form(Visit) | withdrawal(move_line: LineNumber)

// A move that the script withdraws. Its withdrawal can be written out once the move has a number.
type WithdrawnMove { withdrawal: Withdrawal? = none, stage: Stage = :in_script }

// Where the withdrawal is.
type Stage = in_script | on_desk(held_ask: MailId?) | entered

// A paper that an office has taken, and the mail that it wrote in that step.
pub data Entered { identity: Identity, filing: Filing, mail: List<MailId> }

pub type Desks {
  // Clerks go on filling in papers while their office is down.
  pub readonly papers: Map<County, Deque<Paper>>,
  // Where each form that the offices took is in the script.
  pub readonly line_numbers: Map<FormId, LineNumber> = Map(),
  withdrawn_moves: Map<LineNumber, WithdrawnMove>,
}

pub fn Desks.new(count: CountyCount, script: [Line]) -> Desks {
  var withdrawn_moves = Map<LineNumber, WithdrawnMove>()
  for line in script {
    if line.event is :withdraw(move_line) { withdrawn_moves[move_line] = WithdrawnMove {} }
  }

  papers = Map.of(places.counties(count), county => (county, Deque<Paper>()))
  Desks { papers, withdrawn_moves }
}

pub fn Desks.add(edit self, take visit: Visit) { @papers[visit.county].push_back(:form(visit)) }

// A second withdrawal of a move is ignored.
pub fn Desks.add_withdrawal(edit self, county: County, move_line: LineNumber) {
  edit move = @withdrawn_moves[move_line]
  if move.stage is not :in_script { return }
  move.stage = :on_desk(none)
  @papers[county].push_back(:withdrawal(move_line))
}

// Whom the paper at the front of the desk is about, if there is one.
pub fn Desks.next_voter(self, county: County) -> VoterKey? {
  match try @papers[county].first() {
    :form(visit) => visit.request.person.key
    :withdrawal(move_line) => @withdrawal(move_line).voter
  }
}

pub fn Desks.withdrawal(self, move_line: LineNumber) -> Withdrawal {
  @withdrawn_moves[move_line].withdrawal else panic("a move is taken before its withdrawal")
}

// Has the office take the paper at the front of its desk.
pub fn Desks.enter_next(edit self, county: County, edit cluster: Cluster) -> Entered {
  paper = @papers[county].pop_front() else panic("the desk isn't empty")
  match take paper {
    :form(visit) => @enter_form(visit, edit cluster)
    :withdrawal(move_line) => @enter_withdrawal(move_line, edit cluster)
  }
}

fn Desks.enter_form(edit self, visit: Visit, edit cluster: Cluster) -> Entered {
  form = cluster.offices[visit.county].next_form(visit.request)
  if visit.line is some(line) {
    @line_numbers[form.id] = line
    if edit @withdrawn_moves.get(line) is some(move) { move.withdrawal = form.withdrawal() }
  }

  mail = cluster.enter(visit.county, visit.request)
  Entered { identity: visit.identity, filing: :form(form), mail }
}

fn Desks.enter_withdrawal(edit self, move_line: LineNumber, edit cluster: Cluster) -> Entered {
  withdrawal = @withdrawal(move_line)
  mail = cluster.withdraw(withdrawal)
  if replace(edit @withdrawn_moves[move_line].stage, :entered) is :on_desk(some(held_ask)) {
    // No mail comes in while papers are waiting, so the file is still elsewhere.
    [ask] = mail else panic("the office asks the keeper about the withdrawal")
    cluster.join_asks(ask, held_ask)
  }

  Entered { identity: :scripted(withdrawal.voter), filing: :withdrawal(withdrawal), mail }
}

// If the message asks about a move whose withdrawal is on the desk, returns that move's line.
pub fn Desks.line_to_hold(self, message: Message) -> LineNumber? {
  if @withdrawn_moves.is_empty() { return none }
  :ask(:form(form)) = message else return none
  line = try @line_numbers.get(form.id)
  if @withdrawn_moves.get(line)?.stage is some(:on_desk(_)) { line } else { none }
}

// Keeps the ask until the withdrawal is entered. If the office asks again, one ask is enough.
pub fn Desks.hold(edit self, move_line: LineNumber, ask: MailId, edit cluster: Cluster) {
  before = replace(edit @withdrawn_moves[move_line].stage, :on_desk(ask))
  if before is :on_desk(some(earlier)) { cluster.discard(earlier) }
}
