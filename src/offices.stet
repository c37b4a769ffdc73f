// The rules that each county office follows.
//
// An office that takes a form asks the file's keeper to decide it. The keeper does so in one step,
// which also deactivates a voter who is leaving, and confirms by sending the file. The new office
// activates the voter when that arrives. So a form is only ever pending in the office that took it.
// An earlier form that turns up later may revise its outcome, which then spreads with the file.
// So may a withdrawal, which takes the same way to the keeper, as the move may be decided already.
//
// Whoever runs an office has to save all of it after each step, and only then send the messages
// that the step returned. Any of those may be lost, delayed or repeated. They also keep the
// office's desk, and hold back an ask as desks.stet describes.
import ./forms { Filing, FilingId, Form, FormId, Request, Withdrawal, withdrawn_ids, withdraws }
import ./places { County, CountyCount, Precinct }
import ./records { VoterKey }
import ./voter_files { Custody, VoterFile, home_county, is_older }

pub type Message =
  | ask(Filing)                            // Please add this to the file.
  | ask_both(move: Form)                   // Please add this move's withdrawal, and then the move.
  | file(Frozen<VoterFile>)                // This is the latest version that the sender has.
  | receipt(key: VoterKey, version: Size)  // The sender has this version, or a later one.

pub fn Message.voter(self) -> VoterKey {
  match self {
    :ask(filing) => filing.voter()
    :ask_both(move) => move.person.key
    :file(file) => file.key
    :receipt(key, _) => key
  }
}

pub data Envelope { from: County, to: County, message: Message }

pub type Input = request(Request) | withdrawal(Withdrawal) | mail(Envelope) | sync

// The voter whom an input is about.
pub fn Input.voter(self) -> VoterKey? {
  match self {
    :request(request) => request.person.key
    :withdrawal(withdrawal) => withdrawal.voter
    :mail(envelope) => envelope.message.voter()
    :sync => none
  }
}

pub type Office {
  pub readonly county: County,
  pub readonly county_count: CountyCount,
  pub readonly files: Map<VoterKey, Frozen<VoterFile>> = Map(),
  // What was taken here and isn't known to be decided: any withdrawals, and then the forms, oldest
  // first.
  pub readonly pending: Map<VoterKey, List<Filing>> = Map(),
  // For each file that changed here, the offices that haven't sent a receipt for the change.
  pub readonly unsynced: Map<VoterKey, List<County>> = Map(),
  pub readonly forms_taken: Int = 0,
}
  claim every key, file in @files { file.key == key }

  // A filing is only ever pending in the office that took it.
  claim every key, waiting in @pending {
    every filing in waiting { filing.county() == @county and filing.voter() == key }
  }

pub fn Office.new(county: County, county_count: CountyCount) -> Office {
  Office { county, county_count }
}

// Who keeps the voter's file, as far as this office knows.
pub fn Office.custody(self, key: VoterKey) -> Custody {
  if @files.get(key) is some(file) { return file.custody() }
  Custody { version: 0, keeper: home_county(key, @county_count) }
}

pub fn Office.keeps(self, key: VoterKey) -> Bool { @custody(key).keeper == @county }

// The precinct on whose roll this office has the voter, if any.
pub fn Office.active_precinct(self, key: VoterKey) -> Precinct? {
  claim if result is some(precinct) { @keeps(key) and precinct.county == @county }
  claim if @file(key).standing is :resident(address) and address.precinct.county == @county {
    result == address.precinct
  } else {
    result is none
  }

  file = try @files.get(key)
  if file.keeper == @county and file.standing is :resident(address) { return address.precinct }
  none
}

pub fn Office.is_pending(self, filing: Filing) -> Bool {
  @pending.get(filing.voter()) is some(waiting) and waiting.has(filing)
}

pub fn Office.is_decided(self, filing: Filing) -> Bool {
  @files.get(filing.voter()) is some(file) and file.has(filing.id())
}

// The voter's moves that this office knows to be withdrawn, whether or not the keeper has heard.
pub fn Office.withdrawn(self, key: VoterKey) -> Set<FormId> {
  claim every id: FormId { result.has(id) == has_withdrawal(self, key, id) }

  var ids = Set<FormId>()
  if @pending.get(key) is some(waiting) { ids.add_all(withdrawn_ids(waiting)) }
  if @files.get(key) is some(file) { ids.add_all(withdrawn_ids(file.filings)) }
  ids
}

// Whether a sync would have nothing to do.
pub fn Office.is_reconciled(self) -> Bool { @pending.is_empty() and @unsynced.is_empty() }

// The form that a request becomes, if it's the next one that this office takes.
pub fn Office.next_form(self, request: Request) -> Form {
  claim result.person == request.person
    and result.action == request.action
    and result.filled_in == request.filled_in

  id = FormId { county: @county, serial: @forms_taken }
  Form { id, person: request.person, action: request.action, filled_in: request.filled_in }
}

// The office's copy of a voter's file, which is blank if it hasn't heard of them.
pub spec fn Office.file(self, key: VoterKey) -> VoterFile {
  claim result.key == key and result.custody() == @custody(key)

  if @files.get(key) is some(file) { file.value } else { VoterFile.blank(key, @county_count) }
}

// An office's copy of a file once it has read `input`, and before it decides anything.
pub spec fn file_with(office: Office, input: Input, key: VoterKey) -> VoterFile {
  known = office.file(key)
  if input is :mail(envelope) and envelope.message is :file(file) {
    if file.key == key and file.filings.size > known.filings.size { return file.value }
  }

  known
}

// Only a file's keeper makes a new version of it, and only by adding filings to it.
pub spec fn may_follow(county: County, before: VoterFile, after: VoterFile) -> Bool {
  identical(after, before) or (before.keeper == county and is_older(before, after))
}

// An office only asks about its own pending filings, only sends its own copy of a file, and only
// gives a receipt for a version that it has reached.
pub spec fn is_truthful(office: Office, envelope: Envelope) -> Bool {
  match envelope.message {
    :ask(filing) => office.is_pending(filing)
    :ask_both(_) => false  // Only `Cluster.join_asks` makes one, out of two asks.
    :file(file) => identical(file.value, office.file(file.key))
    :receipt(key, version) =>
      envelope.from == office.county and version <= office.file(key).filings.size
  }
}

pub spec fn is_tracked(office: Office, filing: Filing) -> Bool {
  office.is_pending(filing) or office.is_decided(filing)
}

// The office has a withdrawal of this form of the voter's, either pending or in its copy of the
// file.
pub spec fn has_withdrawal(office: Office, key: VoterKey, id: FormId) -> Bool {
  (office.pending.get(key) is some(waiting) and withdraws(waiting, id))
    or withdraws(office.file(key).filings, id)
}

spec fn is_peer(office: Office, county: County) -> Bool {
  1 <= Int(county) <= office.county_count and county != office.county
}

// The office's syncs will send the voter's file to `county`.
pub spec fn owes_file(office: Office, key: VoterKey, county: County) -> Bool {
  is_peer(office, county) and office.unsynced.get(key) is some(behind) and behind.has(county)
}

spec fn owes_everyone(office: Office, key: VoterKey) -> Bool {
  every county: County {
    if is_peer(office, county) { owes_file(office, key, county) }
  }
}

// `input` is a receipt from `county` for this version of the file, or a later one.
spec fn is_receipt_for(input: Input, county: County, file: VoterFile) -> Bool {
  :mail(envelope) = input else return false
  :receipt(key, version) = envelope.message else return false
  envelope.from == county and key == file.key and version >= file.filings.size
}

pub spec fn asks_about(message: Message, filing: Filing) -> Bool {
  match message {
    :ask(asked) => filing == asked
    :ask_both(move) => filing == :form(move) or filing == :withdrawal(move.withdrawal())
    :file(_) | :receipt(_, _) => false
  }
}

// What the office takes from a clerk, if it goes on to handle `input`.
pub spec fn new_filing(office: Office, input: Input) -> Filing? {
  match input {
    :request(request) => :form(office.next_form(request))
    :withdrawal(withdrawal) => :withdrawal(withdrawal)
    :mail(_) | :sync => none
  }
}

// The filing was pending in the office, or else `input` brought it.
pub spec fn has_heard_of(office: Office, input: Input, filing: Filing) -> Bool {
  office.is_pending(filing)
    or new_filing(office, input) == filing
    or (input is :mail(envelope) and asks_about(envelope.message, filing))
}

// `mail` has a copy of the voter's file for `county`.
spec fn sends_file(mail: [Envelope], key: VoterKey, county: County) -> Bool {
  any envelope in mail {
    envelope.to == county and envelope.message is :file(file) and file.key == key
  }
}

// `mail` asks the keeper about the first of the voter's pending filings.
spec fn chases_filing(office: Office, mail: [Envelope], key: VoterKey) -> Bool {
  first = office.pending.get(key)?.first() else return true
  mail.has(Envelope { from: office.county, to: office.custody(key).keeper, message: :ask(first) })
}

// `mail` has the office's copy of the voter's file for everyone who is owed it.
spec fn spreads_file(office: Office, mail: [Envelope], key: VoterKey) -> Bool {
  every county: County {
    if office.files.has(key) and owes_file(office, key, county) { sends_file(mail, key, county) }
  }
}

spec fn repeats_unanswered(office: Office, mail: [Envelope]) -> Bool {
  every key: VoterKey {
    chases_filing(office, mail, key) and spreads_file(office, mail, key)
  }
}

spec fn is_same_office(a: Office, b: Office) -> Bool {
  a.county == b.county and a.county_count == b.county_count and a.forms_taken == b.forms_taken
}

spec fn changes_only(before: Office, after: Office, key: VoterKey) -> Bool {
  is_same_office(before, after) and every other: VoterKey {
    other == key or identical(after.file(other), before.file(other))
  }
}

// A new version of the voter's file is owed to everyone, and all that was owed before still is.
spec fn shares_change(before: Office, after: Office, key: VoterKey) -> Bool {
  is_shared = identical(after.file(key), before.file(key)) or owes_everyone(after, key)
  is_shared and every other: VoterKey {
    every county: County {
      if owes_file(before, other, county) { owes_file(after, other, county) }
    }
  }
}

// Handles one input, and returns the messages to send.
pub fn Office.step(edit self, input: Input) -> List<Envelope> {
  require if input is :withdrawal(withdrawal) { withdrawal.move.county == @county }
  claim @county == old @county and @county_count == old @county_count
  claim every key: VoterKey {
    input.voter() == key or identical(@file(key), (old self).file(key))
  }

  claim every key: VoterKey {
    may_follow(@county, file_with(old self, input, key), @file(key))
  }

  claim every envelope in result { is_truthful(self, envelope) }

  // A filing stays pending from when it's taken until the office knows that the file has it.
  claim if new_filing(old self, input) is some(filing) { is_tracked(self, filing) }
  claim every filing: Filing {
    if (old self).is_pending(filing) { is_tracked(self, filing) }
  }

  // Each form that's taken uses up a number, and a withdrawal doesn't.
  claim @forms_taken == old @forms_taken + if input is :request(_) { 1 } else { 0 }

  // No filing is made up. Mail and syncs make no form pending, even one whose outcome they revise.
  claim every filing: Filing {
    if @is_pending(filing) and not (old self).is_pending(filing) {
      new_filing(old self, input) == filing
    }
  }

  claim every key: VoterKey {
    every filing in @file(key).filings {
      file_with(old self, input, key).filings.has(filing) or has_heard_of(old self, input, filing)
    }
  }

  // A new version of a file is owed to every other office, until that sends a receipt for it.
  claim every key: VoterKey {
    identical(@file(key), file_with(old self, input, key)) or owes_everyone(self, key)
  }

  claim every key: VoterKey {
    every county: County {
      if owes_file(old self, key, county) {
        owes_file(self, key, county) or is_receipt_for(input, county, @file(key))
      }
    }
  }

  // The keeper decides a filing in the step that it hears of it.
  claim if input is :mail(envelope) and envelope.message is :ask(filing) {
    if (old self).keeps(filing.voter()) { @is_decided(filing) }
  }

  // Only if a withdrawal sends the file elsewhere can the move that came with it be left undecided.
  claim if input is :mail(envelope) and envelope.message is :ask_both(move) {
    if (old self).keeps(move.person.key) {
      @is_decided(:withdrawal(move.withdrawal()))
        and (@is_decided(:form(move)) or not @keeps(move.person.key))
    }
  }

  // A lost message is made up for: each sync asks again, and each ask gets the file in reply.
  claim if input is :sync { repeats_unanswered(self, result) }
  claim if input is :mail(envelope) and envelope.message is :ask(_) | :ask_both(_) {
    if @files.has(envelope.message.voter()) {
      sends_file(result, envelope.message.voter(), envelope.from)
    }
  }

  match input {
    :request(request) => @take_form(request)
    :withdrawal(withdrawal) => @take_withdrawal(withdrawal)
    :mail(envelope) => match envelope.message {
      :ask(filing) => @answer(envelope.from, filing)
      :ask_both(move) => {
        @decide_if_keeper(:withdrawal(move.withdrawal()))
        @answer(envelope.from, :form(move))
      }
      :file(file) => {
        receipt = Message.receipt(file.key, file.custody().version)
        [Envelope { from: @county, to: envelope.from, message: receipt }] + @learn(file)
      }
      :receipt(key, version) => {
        @note_receipt(envelope.from, key, version)
        []
      }
    }
    :sync => @sync()
  }
}

fn Office.take_form(edit self, request: Request) -> List<Envelope> {
  key = request.person.key
  form = @next_form(request)
  @forms_taken += 1
  @pending.get_or_insert(key, []).push(:form(form))
  @settle(key)
  @ask_keeper(key)
}

// It goes ahead of the voter's forms. If it gets to the file before its move, the keeper won't
// deactivate the voter for nothing.
fn Office.take_withdrawal(edit self, withdrawal: Withdrawal) -> List<Envelope> {
  proved require withdrawal.move.county == @county

  @pending.get_or_insert(withdrawal.voter, []).insert(0, :withdrawal(withdrawal))
  @settle(withdrawal.voter)
  @ask_keeper(withdrawal.voter)
}

// The reply holds the decision, or else tells the asker who has the file now.
fn Office.answer(edit self, asker: County, filing: Filing) -> List<Envelope> {
  @decide_if_keeper(filing)
  @send_file(filing.voter(), [asker])
}

fn Office.learn(edit self, file: Frozen<VoterFile>) -> List<Envelope> {
  // An older copy may name this office as the keeper of a file that it has since handed on.
  if file.custody().version <= @custody(file.key).version { return [] }
  @files[file.key] = file
  @settle(file.key)
  @ask_keeper(file.key)
}

fn Office.note_receipt(edit self, from: County, key: VoterKey, version: Size) {
  if version < @custody(key).version { return }
  edit behind = @unsynced.get(key) else return
  behind.retain(county => county != from)
  if behind.is_empty() { @unsynced.swap_remove(key) }
}

// Sends everything that hasn't been answered. This is all that recovery from a crash takes, too.
fn Office.sync(self) -> List<Envelope> {
  claim every envelope in result { is_truthful(self, envelope) }
  claim repeats_unanswered(self, result)

  var mail = List<Envelope>()
  for key, behind in @unsynced {
    invariant every done: VoterKey { _rest.has(done) or spreads_file(self, mail, done) }

    mail += @send_file(key, behind)
  }

  for key, _ in @pending {
    invariant every done: VoterKey { spreads_file(self, mail, done) }
    invariant every done: VoterKey { _rest.has(done) or chases_filing(self, mail, done) }

    mail += @ask_keeper(key)
  }

  mail
}

fn Office.decide_if_keeper(edit self, filing: Filing) {
  claim changes_only(old self, self, filing.voter())
  claim may_follow(@county, (old self).file(filing.voter()), @file(filing.voter()))
  claim shares_change(old self, self, filing.voter())
  claim identical(@pending, old @pending)
  claim if (old self).keeps(filing.voter()) { @is_decided(filing) }
  claim every other in @file(filing.voter()).filings {
    (old self).file(filing.voter()).filings.has(other) or other == filing
  }

  key = filing.voter()
  if not @keeps(key) or @is_decided(filing) { return }
  edit file = @files.get_or_insert(key, Frozen.of(VoterFile.blank(key, @county_count)))
  file.edit_value(latest => latest.decide(filing))
  others = places.counties(@county_count).filter(county => county != @county)
  if not others.is_empty() { @unsynced[key] = others }
}

// Decides the voter's pending filings if the file is here, and drops those that have been decided.
fn Office.settle(edit self, key: VoterKey) {
  claim changes_only(old self, self, key)
  claim shares_change(old self, self, key)
  claim may_follow(@county, (old self).file(key), @file(key))
  claim every filing: Filing {
    if (old self).is_pending(filing) { is_tracked(self, filing) }
  }

  claim every filing: Filing {
    if @is_pending(filing) { (old self).is_pending(filing) }
  }

  claim every filing in @file(key).filings {
    (old self).file(key).filings.has(filing) or (old self).is_pending(filing)
  }

  waiting = copy @pending.get(key) else return
  for filing in waiting {
    invariant changes_only(old self, self, key) and identical(@pending, old @pending)
    invariant shares_change(old self, self, key)
    invariant may_follow(@county, (old self).file(key), @file(key))
    invariant every other in @file(key).filings {
      (old self).file(key).filings.has(other) or (old self).is_pending(other)
    }

    @decide_if_keeper(filing)
  }

  undecided = @undecided(key, waiting)
  if undecided.is_empty() { @pending.swap_remove(key) } else { @pending[key] = undecided }
}

// Those of `waiting` that the voter's file doesn't have yet.
fn Office.undecided(self, key: VoterKey, waiting: [Filing]) -> List<Filing> {
  proved require every filing in waiting { filing.county() == @county and filing.voter() == key }
  claim every filing: Filing {
    result.has(filing) == (waiting.has(filing) and not @is_decided(filing))
  }

  if waiting.size == 1 { return waiting.filter(filing => not @is_decided(filing)) }

  // To search a long file many times, it's quicker to cut it down to this office's ids first.
  var decided = List<FilingId>()
  filed = @files.get(key)?.filings else []
  for at, filing in filed {
    invariant every id: FilingId {
      decided.has(id) == any i in 0..at { filed[i].id() == id and filed[i].county() == @county }
    }

    if filing.county() == @county { decided.push(filing.id()) }
  }

  waiting.filter(filing => not decided.has(filing.id()))
}

// Asks about the voter's first filing alone, so that the network can't reorder an office's forms.
fn Office.ask_keeper(self, key: VoterKey) -> List<Envelope> {
  claim every envelope in result { envelope.message is :ask(filing) and @is_pending(filing) }
  claim chases_filing(self, result, key)

  waiting = @pending.get(key) else return []
  first = waiting.first() else panic("a voter with no pending filings has no entry")
  [Envelope { from: @county, to: @custody(key).keeper, message: :ask(first) }]
}

fn Office.send_file(self, key: VoterKey, recipients: [County]) -> List<Envelope> {
  claim every envelope in result { is_truthful(self, envelope) }
  claim if @files.has(key) {
    every county in recipients { sends_file(result, key, county) }
  }

  file = @files.get(key) else return []
  recipients.map(to => Envelope { from: @county, to, message: :file(file) })
}
