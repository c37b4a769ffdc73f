// A voter's file, and how a form changes it.
//
// Every office gets a copy of the file, but one office at a time is its keeper. Only the keeper
// decides forms, and only there can the voter be active.
import ./forms { Decision, Form, FormId, Outcome, Refusal, withdrawn_ids, withdraws }
import ./places { Address, County, CountyCount }
import ./records { Record, VoterKey }

// Who keeps a file, as of one version of it. Each form that's added makes a new version.
pub data Custody { version: Size, keeper: County }

pub type Standing = unregistered | resident(Address) | retired

pub type VoterFile {
  pub readonly key: VoterKey,
  pub readonly keeper: County,
  pub readonly standing: Standing = :unregistered,
  pub readonly record: Record? = none,
  // The voter's forms and withdrawals, in the order that they reached the file. They travel with
  // it, so a later keeper recognizes one that arrives again. Outcomes can change, so `history`
  // works them out.
  pub readonly forms: List<Form> = [],
}
  claim if @record is some(record) { record.person.key == @key }
  claim (@record is none) == (@standing is :unregistered)
  claim if @standing is :resident(address) { address.precinct.county == @keeper }

  // The address where a voter lives is in their record.
  claim if @standing is :resident(address) {
    @record is some(record) and record.addresses.has(address)
  }

  // The file has only this voter's forms, and none of them twice.
  claim every form in @forms { form.person.key == @key }
  claim has_distinct_ids(@forms)

  // The standing and the record follow from the forms, whichever of them arrived first.
  claim is_due_standing(@forms, @standing)
  claim is_due_record(@forms, @record)

pub spec fn has_distinct_ids(forms: [Form]) -> Bool {
  every later in 0..forms.size {
    every earlier in 0..later { forms[earlier].id != forms[later].id }
  }
}

// What comes of `form`, which is one of `forms`. Their order in the list makes no difference.
pub spec fn due_outcome(forms: [Form], form: Form) -> Outcome {
  if form.action is :register(_) | :withdraw(_) { return :completed }
  if form.action is :move(_) and any other in forms { withdraws(other, form.id) } {
    return :cancelled(:withdrawn)
  }

  if not any other in forms { other.action is :register(_) and other.is_before(form) } {
    return :cancelled(:not_registered)
  }

  if form.action is :move(_) and is_retired_before(forms, form) { return :cancelled(:retired) }
  :completed
}

// A retirement comes before `form`, with no registration between the two.
spec fn is_retired_before(forms: [Form], form: Form) -> Bool {
  any retirement in forms {
    retirement.action is :retire and retirement.is_before(form) and every other in forms {
      if other.action is :register(_) and other.is_before(form) { other.is_before(retirement) }
    }
  }
}

// A history has each form but the withdrawals once, in the order that they were filled in, with its
// due outcome.
pub spec fn is_due_history(forms: [Form], history: [Decision]) -> Bool {
  history.size == forms.count(form => not form.is_withdrawal())
    and (every form in forms {
      form.is_withdrawal() or any decision in history { decision.form == form }
    })
    and (every decision in history {
      forms.has(decision.form)
        and not decision.form.is_withdrawal()
        and decision.outcome == due_outcome(forms, decision.form)
    })
    and every later in 0..history.size {
      every earlier in 0..later { history[earlier].form.is_before(history[later].form) }
    }
}

// The voter is where the latest of their completed forms says.
pub spec fn is_due_standing(forms: [Form], standing: Standing) -> Bool {
  match standing {
    :unregistered => every form in forms { not takes_effect(forms, form) }
    :resident(address) => any form in forms { stands(forms, form) and form.address() == address }
    :retired => any form in forms { stands(forms, form) and form.action is :retire }
  }
}

// `form` is a completed registration, move or retirement.
spec fn takes_effect(forms: [Form], form: Form) -> Bool {
  not form.is_withdrawal() and due_outcome(forms, form) is :completed
}

// `form` takes effect, and no form after it does.
pub spec fn stands(forms: [Form], form: Form) -> Bool {
  takes_effect(forms, form) and every other in forms {
    if form.is_before(other) { not takes_effect(forms, other) }
  }
}

// A record has the date and spelling of the first registration, and the addresses on all the forms.
pub spec fn is_due_record(forms: [Form], record: Record?) -> Bool {
  some(kept) = record else return every form in forms { form.action is not :register(_) }
  is_from_first = any first in forms {
    is_first_registration(forms, first)
      and kept.person == first.person
      and kept.registered == first.filled_in.date
  }

  is_from_first and every address: Address {
    kept.addresses.has(address) == any form in forms { form.address() == address }
  }
}

spec fn is_first_registration(forms: [Form], first: Form) -> Bool {
  first.action is :register(_) and every other in forms {
    if other.action is :register(_) { other == first or first.is_before(other) }
  }
}

// The first keeper of a voter's file. Every office works this out alike, so two that register the
// same person at once have to ask the same office.
pub fn home_county(key: VoterKey, count: CountyCount) -> County {
  claim 1 <= Int(result) <= count

  County(key.born.day_number().floor_mod(count) + 1)
}

pub fn VoterFile.blank(key: VoterKey, count: CountyCount) -> VoterFile {
  VoterFile { key, keeper: home_county(key, count) }
}

pub fn VoterFile.custody(self) -> Custody { Custody { version: @forms.size, keeper: @keeper } }

pub fn VoterFile.has(self, id: FormId) -> Bool { @forms.any(form => form.id == id) }

// The forms in the order that they were filled in, each with its outcome as things stand. A
// withdrawal only shows in its move's outcome.
pub fn VoterFile.history(self) -> List<Decision> {
  claim is_due_history(@forms, result)

  replay(@forms).0
}

fn refusal(standing: Standing, form: Form, withdrawn: Set<FormId>) -> Refusal? {
  match (form.action, standing) {
    (:move(_), _) if withdrawn.has(form.id) => :withdrawn
    (:register(_) | :withdraw(_), _) | (_, :resident(_)) | (:retire, :retired) => none
    (_, :unregistered) => :not_registered
    (:move(_), :retired) => :retired
  }
}

fn in_order(forms: [Form]) -> List<read Form> {
  proved require has_distinct_ids(forms)
  claim is_in_order(forms, result)

  var ordered = List<read Form>()
  for at, form in forms {
    invariant ordered.size == forms[..at].count(done => not done.is_withdrawal())
    invariant every i in 0..at {
      forms[i].is_withdrawal() or any other in ordered { other == forms[i] }
    }

    invariant every other in ordered {
      not other.is_withdrawal() and any i in 0..at { forms[i] == other }
    }

    invariant every later in 0..ordered.size {
      every earlier in 0..later { ordered[earlier].id != ordered[later].id }
    }

    if not form.is_withdrawal() { ordered.push(form) }
  }

  ordered.sort_with((a, b) => a.is_before(b))
  ordered
}

spec fn is_in_order(forms: [Form], ordered: [read Form]) -> Bool {
  ordered.size == forms.count(form => not form.is_withdrawal())
    and (every form in forms {
      form.is_withdrawal() or any other in ordered { other == form }
    })
    and (every form in ordered { forms.has(form) and not form.is_withdrawal() })
    and every later in 0..ordered.size {
      every earlier in 0..later { ordered[earlier].is_before(ordered[later]) }
    }
}

// Takes the forms one by one, in the order that they were filled in. Returns what came of each, and
// where they leave the voter.
fn replay(forms: [Form]) -> (List<Decision>, Standing) {
  proved require has_distinct_ids(forms)
  claim is_due_history(forms, result.0)
  claim is_due_standing(forms, result.1)

  ordered = in_order(forms)
  withdrawn = withdrawn_ids(forms)
  var history = List<Decision>(), standing = Standing.unregistered

  // Where the latest registration and the latest completed form are.
  spec var registration = -1
  spec var latest = -1
  for at, form in ordered {
    invariant history.size == at and -1 <= registration <= latest < at
    invariant every i in 0..at {
      history[i].form == ordered[i] and history[i].outcome == due_outcome(forms, ordered[i])
    }

    // Nothing since those two is a registration, or is completed.
    invariant every i in registration + 1..at { ordered[i].action is not :register(_) }
    invariant every i in latest + 1..at { history[i].outcome is not :completed }
    invariant if standing is :unregistered {
      latest == -1
    } else {
      registration >= 0
        and ordered[registration].action is :register(_)
        and history[latest].outcome is :completed
    }

    invariant if standing is :retired { ordered[latest].action is :retire }
    invariant if standing is :resident(address) {
      ordered[latest].address() == address
        and every i in registration..at { ordered[i].action is not :retire }
    }

    // The forms before this one are just those that are done, so the standing speaks for them all.
    prove every other in forms {
      other.is_withdrawal() or other.is_before(form) == any i in 0..at { ordered[i] == other }
    }

    // So it also says whether the voter has been retired.
    prove if standing is :retired { is_retired_before(forms, form) }

    // A resident has registered since any retirement.
    prove if standing is :resident(_) { not is_retired_before(forms, form) }

    if refusal(standing, form, withdrawn) is some(reason) {
      history.push(Decision { form, outcome: :cancelled(reason) })
    } else {
      standing = if form.address() is some(address) { :resident(address) } else { :retired }
      history.push(Decision { form, outcome: :completed })
      spec latest = at
      spec registration = if form.action is :register(_) { at } else { registration }
    }
  }

  prove if latest >= 0 { stands(forms, ordered[latest]) }
  (history, standing)
}

// Adds what `form` says to the record, whatever its outcome. `history` has the form already.
fn with_form(record: Record?, form: Form, history: [Decision]) -> Record? {
  claim every earlier: List<Form> {
    if is_due_record(earlier, record)
        and is_due_history(earlier + [form], history)
        and has_distinct_ids(earlier + [form]) {
      is_due_record(earlier + [form], result)
    }
  }

  address = form.address() else return record
  first = (try history.first_where(decision => decision.form.action is :register(_))).form
  written = Record { person: first.person, registered: first.filled_in.date, addresses: [address] }
  if record is some(known) {
    // Of two records with one date, a merge keeps the spelling of the one that it's given first.
    return if form.id == first.id {
      records.merge(written, known)
    } else {
      records.merge(known, written)
    }
  }

  // Any moves that got here first had no record to add their addresses to.
  addresses = history.filter_map(decision => decision.form.address())
  records.merge(written, Record { ..written, addresses })
}

// `later` is `earlier` once more forms have arrived.
pub spec fn is_older(earlier: VoterFile, later: VoterFile) -> Bool {
  earlier.forms.size < later.forms.size and earlier.forms.is_prefix_of(later.forms)
}

// `later` has every form and address that `earlier` has, and no later registration date.
pub spec fn preserves(later: VoterFile, earlier: VoterFile) -> Bool {
  earlier.forms.is_prefix_of(later.forms)
    and if earlier.record is some(was) {
      later.record is some(now)
        and now.registered <= was.registered
        and every address in was.addresses { now.addresses.has(address) }
    } else {
      true
    }
}

pub proof fn later_version_loses_nothing(earlier: VoterFile, later: VoterFile) {
  require earlier.forms.is_prefix_of(later.forms)
  claim preserves(later, earlier)
  claim every id: FormId {
    if earlier.has(id) { later.has(id) }
  }
}

// The order in which forms reach a file makes no difference to the voter.
pub proof fn same_forms_same_results(a: VoterFile, b: VoterFile) {
  require every form: Form { a.forms.has(form) == b.forms.has(form) }
  claim every form: Form { due_outcome(a.forms, form) == due_outcome(b.forms, form) }
  claim a.standing == b.standing
  claim (a.record is none) == (b.record is none)
  claim if a.record is some(first) and b.record is some(second) {
    first.person == second.person
      and first.registered == second.registered
      and every address: Address {
        first.addresses.has(address) == second.addresses.has(address)
      }
  }
}

// A cancelled form leaves the voter where they were.
pub proof fn cancelled_forms_move_nobody(before: VoterFile, form: Form, after: VoterFile) {
  require after.forms == before.forms + [form]
  require due_outcome(after.forms, form) is :cancelled(_)
  claim after.standing == before.standing

  prove every other: Form {
    due_outcome(after.forms, other) == due_outcome(before.forms, other)
  }

  prove every other: Form { stands(after.forms, other) == stands(before.forms, other) }
}

// A withdrawal cancels the move that it names, in place of any other outcome, and changes no other.
pub proof fn withdrawal_cancels_just_its_move(
  before: VoterFile,
  withdrawal: Form,
  after: VoterFile,
) {
  require withdrawal.is_withdrawal(), after.forms == before.forms + [withdrawal]
  claim every form: Form {
    due_outcome(after.forms, form)
      == if form.action is :move(_) and withdraws(withdrawal, form.id) {
        :cancelled(:withdrawn)
      } else {
        due_outcome(before.forms, form)
      }
  }
}

// A withdrawal neither takes a voter off the rolls nor puts them on, and leaves their record alone.
pub proof fn withdrawal_costs_the_voter_nothing(
  before: VoterFile,
  withdrawal: Form,
  after: VoterFile,
) {
  require withdrawal.is_withdrawal(), after.forms == before.forms + [withdrawal]
  claim (after.standing is :resident(_)) == (before.standing is :resident(_))
  claim (after.standing is :retired) == (before.standing is :retired)
  claim is_due_record(before.forms, after.record)

  withdrawal_cancels_just_its_move(before, withdrawal, after)
}

// Withdrawing a move again changes no outcome, and leaves the voter where they were.
pub proof fn withdrawing_twice_is_once(
  before: VoterFile,
  first: Form,
  again: Form,
  after: VoterFile,
) {
  require first.is_withdrawal(), before.forms.has(first)
  require again.action == first.action, again.id.county == first.id.county
  require after.forms == before.forms + [again]
  claim every form: Form {
    due_outcome(after.forms, form) == due_outcome(before.forms, form)
  }

  claim after.standing == before.standing

  withdrawal_cancels_just_its_move(before, again, after)
}

proof fn only_registering_brings_back(forms: [Form], form: Form, was: Standing, now: Standing) {
  require has_distinct_ids(forms + [form])
  require is_due_standing(forms, was), is_due_standing(forms + [form], now)
  claim if now is :resident(_) { was is :resident(_) or form.action is :register(_) }
}

// Adds a form, which may revise the outcomes of those that were filled in after it, or of the move
// that it withdraws. If the voter then lives in another county, that hands the file to that county.
pub fn VoterFile.decide(edit self, form: Form) {
  require form.person.key == @key
  claim @key == old @key

  // A form is added once, however often it arrives.
  claim if (old self).has(form.id) { self == old self } else { @forms == old @forms + [form] }

  // The file only changes hands to go where the voter lives.
  claim @standing is :resident(_) or @keeper == old @keeper

  // Only a registration undoes a retirement.
  claim if @standing is :resident(_) {
    old @standing is :resident(_) or form.action is :register(_)
  }

  // No address is lost, and the registration date never gets later.
  claim preserves(self, old self)

  if @has(form.id) { return }
  @forms.push(form)
  (history, standing) = replay(@forms)
  proof only_registering_brings_back(old @forms, form, @standing, standing)
  @standing = standing
  @record = with_form(@record, form, history)
  prove is_due_record(@forms, @record)
  prove if @standing is :resident(address) {
    @record is some(record) and record.addresses.has(address)
  }

  if @standing is :resident(address) { @keeper = address.precinct.county }
}
