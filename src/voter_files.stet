// A voter's file, and how a form or a withdrawal changes it.
//
// Every office gets a copy of the file, but one office at a time is its keeper. Only the keeper
// decides forms, and only there can the voter be active.
import ./forms {
  Decision, Filing, FilingId, Form, FormId, Outcome, Refusal, Withdrawal, forms_among,
  withdrawn_ids, withdraws,
}
import ./places { Address, County, CountyCount }
import ./records { Record, VoterKey }

part voter_file_lemmas

// Who keeps a file, as of one version of it. Each filing that's added makes a new version.
pub data Custody { version: Size, keeper: County }

pub type Standing = unregistered | resident(Address) | retired

pub type VoterFile {
  pub readonly key: VoterKey,
  pub readonly keeper: County,
  pub readonly standing: Standing = :unregistered,
  pub readonly record: Record? = none,
  // The voter's forms and withdrawals, in the order that they reached the file. They travel with
  // it, so a later keeper recognizes one that arrives again. Outcomes can change, so `history`
  // works them out.
  pub readonly filings: List<Filing> = [],
}
  claim if @record is some(record) { record.person.key == @key }
  claim (@record is none) == (@standing is :unregistered)
  claim if @standing is :resident(address) { address.precinct.county == @keeper }

  // The address where a voter lives is in their record.
  claim if @standing is :resident(address) {
    @record is some(record) and record.addresses.has(address)
  }

  // The file has only this voter's filings, and none of them twice.
  claim every filing in @filings { filing.voter() == @key }
  claim has_distinct_ids(@filings)

  // The standing and the record follow from the filings, whichever of them arrived first.
  claim is_due_standing(@filings, @standing)
  claim is_due_record(forms_among(@filings), @record)

pub spec fn has_distinct_ids(filings: [Filing]) -> Bool {
  every later in 0..filings.size {
    every earlier in 0..later { filings[earlier].id() != filings[later].id() }
  }
}

// What comes of `form`, which is among `filings`. Their order in the list makes no difference.
pub spec fn due_outcome(filings: [Filing], form: Form) -> Outcome {
  if form.action is :register(_) { return :completed }
  if form.action is :move(_) and withdraws(filings, form.id) { return :cancelled(:withdrawn) }

  forms = forms_among(filings)
  if not any other in forms { other.action is :register(_) and other.is_before(form) } {
    return :cancelled(:not_registered)
  }

  if form.action is :move(_) and is_retired_before(forms, form) { return :cancelled(:retired) }
  :completed
}

// A retirement comes before `form`, with no registration between the two.
spec fn is_retired_before(forms: [Form], form: Form) -> Bool {
  any retirement in forms {
    retirement.action is :retire and retirement.is_before(form) and every other in forms {
      if other.action is :register(_) and other.is_before(form) { other.is_before(retirement) }
    }
  }
}

// A history has each form once, in the order that they were filled in, with its due outcome.
pub spec fn is_due_history(filings: [Filing], history: [Decision]) -> Bool {
  forms = forms_among(filings)
  history.size == forms.size
    and (every form in forms {
      any decision in history { decision.form == form }
    })
    and (every decision in history {
      forms.has(decision.form) and decision.outcome == due_outcome(filings, decision.form)
    })
    and every later in 0..history.size {
      every earlier in 0..later { history[earlier].form.is_before(history[later].form) }
    }
}

// The voter is where the latest of their completed forms says.
pub spec fn is_due_standing(filings: [Filing], standing: Standing) -> Bool {
  forms = forms_among(filings)
  match standing {
    :unregistered => every form in forms { due_outcome(filings, form) is not :completed }
    :resident(address) => any form in forms { stands(filings, form) and form.address() == address }
    :retired => any form in forms { stands(filings, form) and form.action is :retire }
  }
}

// `form` is completed, and no form after it is.
pub spec fn stands(filings: [Filing], form: Form) -> Bool {
  due_outcome(filings, form) is :completed and every other in forms_among(filings) {
    if form.is_before(other) { due_outcome(filings, other) is not :completed }
  }
}

// A record has the date and spelling of the first registration, and the addresses on all the forms.
pub spec fn is_due_record(forms: [Form], record: Record?) -> Bool {
  some(kept) = record else return every form in forms { form.action is not :register(_) }
  is_from_first = any first in forms {
    is_first_registration(forms, first)
      and kept.person == first.person
      and kept.registered == first.filled_in.date
  }

  is_from_first and every address: Address {
    kept.addresses.has(address) == any form in forms { form.address() == address }
  }
}

spec fn is_first_registration(forms: [Form], first: Form) -> Bool {
  first.action is :register(_) and every other in forms {
    if other.action is :register(_) { other == first or first.is_before(other) }
  }
}

// The first keeper of a voter's file. Every office works this out alike, so two that register the
// same person at once have to ask the same office.
pub fn home_county(key: VoterKey, count: CountyCount) -> County {
  claim 1 <= Int(result) <= count

  County(key.born.day_number().floor_mod(count) + 1)
}

pub fn VoterFile.blank(key: VoterKey, count: CountyCount) -> VoterFile {
  VoterFile { key, keeper: home_county(key, count) }
}

pub fn VoterFile.custody(self) -> Custody { Custody { version: @filings.size, keeper: @keeper } }

pub fn VoterFile.has(self, id: FilingId) -> Bool { @filings.any(filing => filing.id() == id) }

// The forms in the order that they were filled in, each with its outcome as things stand. A
// withdrawal only shows in its move's outcome.
pub fn VoterFile.history(self) -> List<Decision> {
  claim is_due_history(@filings, result)

  replay(@filings).0
}

fn refusal(standing: Standing, form: Form, withdrawn: Set<FormId>) -> Refusal? {
  match (form.action, standing) {
    (:move(_), _) if withdrawn.has(form.id) => :withdrawn
    (:register(_), _) | (_, :resident(_)) | (:retire, :retired) => none
    (_, :unregistered) => :not_registered
    (:move(_), :retired) => :retired
  }
}

fn forms_in_order(filings: [Filing]) -> List<read Form> {
  proved require has_distinct_ids(filings)
  claim is_in_order(forms_among(filings), result)

  var ordered = List<read Form>()
  for at, filing in filings {
    invariant ordered.size == forms_among(filings[..at]).size

    invariant every other in ordered {
      any i in 0..at { filings[i] == :form(other) }
    }

    invariant every later in 0..ordered.size {
      every earlier in 0..later { ordered[earlier].id != ordered[later].id }
    }

    if filing is :form(form) { ordered.push(form) }
  }

  ordered.sort_with((a, b) => a.is_before(b))
  ordered
}

spec fn is_in_order(forms: [Form], ordered: [read Form]) -> Bool {
  ordered.size == forms.size
    and (every form in forms {
      any other in ordered { other == form }
    })
    and (every form in ordered { forms.has(form) })
    and every later in 0..ordered.size {
      every earlier in 0..later { ordered[earlier].is_before(ordered[later]) }
    }
}

// Takes the forms one by one, in the order that they were filled in. Returns what came of each, and
// where they leave the voter.
fn replay(filings: [Filing]) -> (List<Decision>, Standing) {
  proved require has_distinct_ids(filings)
  claim is_due_history(filings, result.0)
  claim is_due_standing(filings, result.1)

  spec forms = forms_among(filings)
  ordered = forms_in_order(filings)
  withdrawn = withdrawn_ids(filings)
  var history = List<Decision>(), standing = Standing.unregistered

  // Where the latest registration and the latest completed form are.
  spec var registration = -1
  spec var latest = -1
  for at, form in ordered {
    invariant history.size == at and -1 <= registration <= latest < at
    invariant every i in 0..at {
      history[i].form == ordered[i] and history[i].outcome == due_outcome(filings, ordered[i])
    }

    // Nothing since those two is a registration, or is completed.
    invariant every i in registration + 1..at { ordered[i].action is not :register(_) }
    invariant every i in latest + 1..at { history[i].outcome is not :completed }
    invariant if standing is :unregistered {
      latest == -1
    } else {
      registration >= 0
        and ordered[registration].action is :register(_)
        and history[latest].outcome is :completed
    }

    invariant if standing is :retired { ordered[latest].action is :retire }
    invariant if standing is :resident(address) {
      ordered[latest].address() == address
        and every i in registration..at { ordered[i].action is not :retire }
    }

    // The forms before this one are just those that are done, so the standing speaks for them all.
    prove every other in forms {
      other.is_before(form) == any i in 0..at { ordered[i] == other }
    }

    // So it also says whether the voter has been retired.
    prove if standing is :retired { is_retired_before(forms, form) }

    // A resident has registered since any retirement.
    prove if standing is :resident(_) { not is_retired_before(forms, form) }

    if refusal(standing, form, withdrawn) is some(reason) {
      history.push(Decision { form, outcome: :cancelled(reason) })
    } else {
      standing = if form.address() is some(address) { :resident(address) } else { :retired }
      history.push(Decision { form, outcome: :completed })
      spec latest = at
      spec registration = if form.action is :register(_) { at } else { registration }
    }
  }

  prove if latest >= 0 { stands(filings, ordered[latest]) }
  (history, standing)
}

// Adds what `form` says to the record, whatever its outcome. `history` has the form already.
fn with_form(record: Record?, form: Form, history: [Decision]) -> Record? {
  claim every earlier: List<Filing> {
    if is_due_record(forms_among(earlier), record)
        and is_due_history(earlier + [:form(form)], history)
        and has_distinct_ids(earlier + [:form(form)]) {
      is_due_record(forms_among(earlier) + [form], result)
    }
  }

  address = form.address() else return record
  first = (try history.first_where(decision => decision.form.action is :register(_))).form
  written = Record { person: first.person, registered: first.filled_in.date, addresses: [address] }
  if record is some(known) {
    // Of two records with one date, a merge keeps the spelling of the one that it's given first.
    return if form.id == first.id {
      records.merge(written, known)
    } else {
      records.merge(known, written)
    }
  }

  // Any moves that got here first had no record to add their addresses to.
  addresses = history.filter_map(decision => decision.form.address())
  records.merge(written, Record { ..written, addresses })
}

// `later` is `earlier` once more filings have arrived.
pub spec fn is_older(earlier: VoterFile, later: VoterFile) -> Bool {
  earlier.filings.size < later.filings.size and earlier.filings.is_prefix_of(later.filings)
}

// `later` has every filing and address that `earlier` has, and no later registration date.
pub spec fn preserves(later: VoterFile, earlier: VoterFile) -> Bool {
  earlier.filings.is_prefix_of(later.filings)
    and if earlier.record is some(was) {
      later.record is some(now)
        and now.registered <= was.registered
        and every address in was.addresses { now.addresses.has(address) }
    } else {
      true
    }
}

pub proof fn later_version_loses_nothing(earlier: VoterFile, later: VoterFile) {
  require earlier.filings.is_prefix_of(later.filings)
  claim preserves(later, earlier)
  claim every id: FilingId {
    if earlier.has(id) { later.has(id) }
  }
}

// The order in which filings reach a file makes no difference to the voter.
pub proof fn same_forms_same_results(a: VoterFile, b: VoterFile) {
  require every filing: Filing { a.filings.has(filing) == b.filings.has(filing) }
  claim every form: Form { due_outcome(a.filings, form) == due_outcome(b.filings, form) }
  claim a.standing == b.standing
  claim (a.record is none) == (b.record is none)
  claim if a.record is some(first) and b.record is some(second) {
    first.person == second.person
      and first.registered == second.registered
      and every address: Address {
        first.addresses.has(address) == second.addresses.has(address)
      }
  }

  prove every id: FormId { withdraws(a.filings, id) == withdraws(b.filings, id) }
  prove every form: Form { due_outcome(a.filings, form) == due_outcome(b.filings, form) } by {
    same_past_same_outcome(a.filings, b.filings, form)
  }

  same_outcomes_same_standing(a.filings, b.filings, a.standing, b.standing)
  same_forms_same_record(forms_among(a.filings), forms_among(b.filings), a.record, b.record)
}

// A cancelled form leaves the voter where they were.
pub proof fn cancelled_forms_move_nobody(before: VoterFile, form: Form, after: VoterFile) {
  require after.filings == before.filings + [:form(form)]
  require due_outcome(after.filings, form) is :cancelled(_)
  claim after.standing == before.standing

  prove forms_among(after.filings) == forms_among(before.filings) + [form]

  prove every other: Form {
    due_outcome(after.filings, other) == due_outcome(before.filings, other)
  }

  same_outcomes_same_standing(before.filings, after.filings, before.standing, after.standing)
}

// A withdrawal cancels the move that it names, in place of any other outcome, and changes no other.
pub proof fn withdrawal_cancels_just_its_move(
  before: VoterFile,
  withdrawal: Withdrawal,
  after: VoterFile,
) {
  require after.filings == before.filings + [:withdrawal(withdrawal)]
  claim every form: Form {
    due_outcome(after.filings, form)
      == if form.action is :move(_) and form.id == withdrawal.move {
        :cancelled(:withdrawn)
      } else {
        due_outcome(before.filings, form)
      }
  }
}

// A withdrawal neither takes a voter off the rolls nor puts them on, and leaves their record alone.
pub proof fn withdrawal_costs_the_voter_nothing(
  before: VoterFile,
  withdrawal: Withdrawal,
  after: VoterFile,
) {
  require after.filings == before.filings + [:withdrawal(withdrawal)]
  claim (after.standing is :resident(_)) == (before.standing is :resident(_))
  claim (after.standing is :retired) == (before.standing is :retired)
  claim is_due_record(forms_among(before.filings), after.record)

  standing_follows_registrations(before.filings, before.standing)
  standing_follows_registrations(after.filings, after.standing)
}

// A form may revise the outcomes of those that were filled in after it, and a withdrawal that of
// its move. If the voter then lives in another county, that hands the file to that county.
pub fn VoterFile.decide(edit self, filing: Filing) {
  require filing.voter() == @key
  claim @key == old @key

  // A filing is added once, however often it arrives.
  claim if (old self).has(filing.id()) {
    self == old self
  } else {
    @filings == old @filings + [filing]
  }

  // Withdrawing a move again changes nothing.
  claim if filing is :withdrawal(again) and withdraws(old @filings, again.move) { self == old self }

  // The file only changes hands to go where the voter lives.
  claim @standing is :resident(_) or @keeper == old @keeper

  // Only a registration undoes a retirement.
  claim if @standing is :resident(_) {
    old @standing is :resident(_) or (filing is :form(form) and form.action is :register(_))
  }

  // No address is lost, and the registration date never gets later.
  claim preserves(self, old self)

  if @has(filing.id()) { return }
  @filings.push(filing)
  (history, standing) = replay(@filings)
  proof only_registering_brings_back(old @filings, filing, @standing, standing)
  @standing = standing
  if filing is :form(form) { @record = with_form(@record, form, history) }
  prove is_due_record(forms_among(@filings), @record)
  prove if @standing is :resident(address) {
    @record is some(record) and record.addresses.has(address)
  }

  if @standing is :resident(address) { @keeper = address.precinct.county }
}
