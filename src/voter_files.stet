// A voter's file, and how a form changes it.
//
// Every office gets a copy of the file, but one office at a time is its keeper. Only the keeper
// decides forms, and only there can the voter be active.
import ./forms { Decision, Form, FormId, Outcome, Refusal }
import ./places { Address, County, CountyCount }
import ./records { Record, VoterKey }

// Who keeps a file, as of one version of it. Each form that's added makes a new version.
pub data Custody { version: Size, keeper: County }

pub type Standing = unregistered | resident(Address) | retired

pub type VoterFile {
  pub readonly key: VoterKey,
  pub readonly keeper: County,
  pub readonly standing: Standing = :unregistered,
  pub readonly record: Record? = none,
  // The voter's forms, in the order that they reached the file. They travel with it, so a later
  // keeper recognizes one that arrives again. Their outcomes can change, so `history` works them
  // out.
  pub readonly forms: List<Form> = [],
}
  claim if @record is some(record) { record.person.key == @key }
  claim (@record is none) == (@standing is :unregistered)
  claim if @standing is :resident(address) { address.precinct.county == @keeper }

  // The address where a voter lives is in their record.
  claim if @standing is :resident(address) {
    @record is some(record) and record.addresses.has(address)
  }

  // The file has only this voter's forms, and none of them twice.
  claim every form in @forms { form.person.key == @key }
  claim has_distinct_ids(@forms)

  // The standing and the record follow from the forms, whichever of them arrived first.
  claim is_due_standing(@forms, @standing)
  claim is_due_record(@forms, @record)

pub spec fn has_distinct_ids(forms: [Form]) -> Bool {
  every later in 0..forms.size {
    every earlier in 0..later { forms[earlier].id != forms[later].id }
  }
}

// What comes of `form`, which is one of `forms`. Their order in the list makes no difference.
pub spec fn due_outcome(forms: [Form], form: Form) -> Outcome {
  if form.action is :register(_) { return :completed }
  if not any other in forms { other.action is :register(_) and other.is_before(form) } {
    return :cancelled(:not_registered)
  }

  if form.action is :move(_) and is_retired_before(forms, form) { return :cancelled(:retired) }
  :completed
}

// A retirement comes before `form`, with no registration between the two.
spec fn is_retired_before(forms: [Form], form: Form) -> Bool {
  any retirement in forms {
    retirement.action is :retire and retirement.is_before(form) and every other in forms {
      if other.action is :register(_) and other.is_before(form) { other.is_before(retirement) }
    }
  }
}

// The voter is where the latest of their completed forms says.
pub spec fn is_due_standing(forms: [Form], standing: Standing) -> Bool {
  match standing {
    :unregistered => every form in forms { due_outcome(forms, form) is not :completed }
    :resident(address) => any form in forms { stands(forms, form) and form.address() == address }
    :retired => any form in forms { stands(forms, form) and form.action is :retire }
  }
}

// `form` is completed, and no form after it is.
pub spec fn stands(forms: [Form], form: Form) -> Bool {
  due_outcome(forms, form) is :completed and every other in forms {
    if form.is_before(other) { due_outcome(forms, other) is not :completed }
  }
}

// A record has the date and spelling of the first registration, and the addresses on all the forms.
pub spec fn is_due_record(forms: [Form], record: Record?) -> Bool {
  some(kept) = record else return every form in forms { form.action is not :register(_) }
  is_from_first = any first in forms {
    is_first_registration(forms, first)
      and kept.person == first.person
      and kept.registered == first.filled_in.date
  }

  is_from_first and every address: Address {
    kept.addresses.has(address) == any form in forms { form.address() == address }
  }
}

spec fn is_first_registration(forms: [Form], first: Form) -> Bool {
  first.action is :register(_) and every other in forms {
    if other.action is :register(_) { other == first or first.is_before(other) }
  }
}

// The first keeper of a voter's file. Every office works this out alike, so two that register the
// same person at once have to ask the same office.
pub fn home_county(key: VoterKey, count: CountyCount) -> County {
  claim 1 <= Int(result) <= count

  County(key.born.day_number().floor_mod(count) + 1)
}

pub fn VoterFile.blank(key: VoterKey, count: CountyCount) -> VoterFile {
  VoterFile { key, keeper: home_county(key, count) }
}

pub fn VoterFile.custody(self) -> Custody { Custody { version: @forms.size, keeper: @keeper } }

pub fn VoterFile.has(self, id: FormId) -> Bool { @forms.any(form => form.id == id) }

// The forms in the order that they were filled in, each with its outcome as things stand.
pub fn VoterFile.history(self) -> List<Decision> { replay(@forms).0 }

fn refusal(standing: Standing, form: Form) -> Refusal? {
  match (form.action, standing) {
    (:register(_), _) | (_, :resident(_)) | (:retire, :retired) => none
    (_, :unregistered) => :not_registered
    (:move(_), :retired) => :retired
  }
}

// Takes the forms one by one, in the order that they were filled in. Returns what came of each, and
// where they leave the voter.
fn replay(forms: [Form]) -> (List<Decision>, Standing) {
  var in_order = List<read Form>()
  for form in forms { in_order.push(form) }
  in_order.sort_with((a, b) => a.is_before(b))

  var history = List<Decision>(), standing = Standing.unregistered
  for form in in_order {
    if refusal(standing, form) is some(reason) {
      history.push(Decision { form, outcome: :cancelled(reason) })
    } else {
      standing = if form.address() is some(address) { :resident(address) } else { :retired }
      history.push(Decision { form, outcome: :completed })
    }
  }

  (history, standing)
}

// Adds what `form` says to the record, whatever its outcome. `history` has the form already.
fn with_form(record: Record?, form: Form, history: [Decision]) -> Record? {
  address = form.address() else return record
  first = (try history.first_where(decision => decision.form.action is :register(_))).form
  written = Record { person: first.person, registered: first.filled_in.date, addresses: [address] }
  if record is some(known) {
    // Of two records with one date, a merge keeps the spelling of the one that it's given first.
    return if form.id == first.id {
      records.merge(written, known)
    } else {
      records.merge(known, written)
    }
  }

  // Any moves that got here first had no record to add their addresses to.
  addresses = history.filter_map(decision => decision.form.address())
  records.merge(written, Record { ..written, addresses })
}

// `later` is `earlier` once more forms have arrived.
pub spec fn is_older(earlier: VoterFile, later: VoterFile) -> Bool {
  earlier.forms.size < later.forms.size and earlier.forms.is_prefix_of(later.forms)
}

// `later` has every form and address that `earlier` has, and no later registration date.
pub spec fn preserves(later: VoterFile, earlier: VoterFile) -> Bool {
  earlier.forms.is_prefix_of(later.forms)
    and if earlier.record is some(was) {
      later.record is some(now)
        and now.registered <= was.registered
        and every address in was.addresses { now.addresses.has(address) }
    } else {
      true
    }
}

pub proof fn later_version_loses_nothing(earlier: VoterFile, later: VoterFile) {
  require earlier.forms.is_prefix_of(later.forms)
  claim preserves(later, earlier)
  claim every id: FormId {
    if earlier.has(id) { later.has(id) }
  }
}

// Adds a form, which may revise the outcomes of those that were filled in after it. If the voter
// then lives in another county, that hands the file to that county.
pub fn VoterFile.decide(edit self, form: Form) {
  require form.person.key == @key
  claim @key == old @key

  // A form is added once, however often it arrives.
  claim if (old self).has(form.id) { self == old self } else { @forms == old @forms + [form] }

  // The file only changes hands to go where the voter lives.
  claim @standing is :resident(_) or @keeper == old @keeper

  // Only a registration undoes a retirement.
  claim if @standing is :resident(_) {
    old @standing is :resident(_) or form.action is :register(_)
  }

  // No address is lost, and the registration date never gets later.
  claim preserves(self, old self)

  if @has(form.id) { return }
  @forms.push(form)
  (history, standing) = replay(@forms)
  @standing = standing
  @record = with_form(@record, form, history)
  if @standing is :resident(address) { @keeper = address.precinct.county }
}
