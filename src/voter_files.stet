// A voter's file, and how a form changes it.
//
// Every office gets a copy of the file, but one office at a time is its keeper. Only the keeper
// decides forms, and only there can the voter be active.
import time { Date }
import ./forms { Decision, Form, FormId, Outcome, Refusal }
import ./places { Address, County, CountyCount }
import ./records { Record, VoterKey }

// Who keeps a file, as of one version of it. Each decision makes a new version.
pub data Custody { version: Size, keeper: County }

pub type Standing = unregistered | resident(address: Address, since: Date) | retired(since: Date)

pub type VoterFile {
  pub readonly key: VoterKey,
  pub readonly keeper: County,
  pub readonly standing: Standing = :unregistered,
  pub readonly record: Record? = none,
  // This travels with the file, so a later keeper recognizes a form that arrives again.
  pub readonly history: List<Decision> = [],
}
  claim if @record is some(record) { record.person.key == @key }
  claim (@record is none) == (@standing is :unregistered)
  claim if @standing is :resident(address, _) { address.precinct.county == @keeper }

  // The address where a voter lives is in their record.
  claim if @standing is :resident(address, _) {
    @record is some(record) and record.addresses.has(address)
  }

  // The history has only this voter's forms, and none of them twice.
  claim every decision in @history { decision.form.person.key == @key }
  claim every later in 0..@history.size {
    every earlier in 0..later { @history[earlier].form.id != @history[later].form.id }
  }

  // The voter is where their latest completed form says.
  claim @standing == standing_after(@history)

  // No completed form has a later date than the one that stands.
  claim every decision in @history {
    if decision.outcome is :completed {
      (@standing is :resident(_, since) | :retired(since)) and decision.form.filled_in.date <= since
    }
  }

  // The record has the earliest registration's date, and just the addresses on the voter's forms.
  claim (@record is not none) == has_registration(@history)
  claim if @record is some(record) { is_first_registration(@history, record.registered) }
  claim if @record is some(record) {
    every address: Address {
      record.addresses.has(address) == is_recorded(@history, address)
    }
  }

pub spec fn standing_after(history: [Decision]) -> Standing {
  latest = history.last_where(decision => decision.outcome is :completed) else return :unregistered
  match latest.form.address() {
    some(address) => :resident(address, latest.form.filled_in.date)
    none => :retired(latest.form.filled_in.date)
  }
}

spec fn has_registration(history: [Decision]) -> Bool {
  any decision in history { decision.form.action is :register(_) }
}

spec fn is_first_registration(history: [Decision], date: Date) -> Bool {
  dates = history
    .filter(decision => decision.form.action is :register(_))
    .map(decision => decision.form.filled_in.date)
  dates.has(date) and every other in dates { date <= other }
}

// A move that's decided before any registration has no record to add its address to.
spec fn is_recorded(history: [Decision], address: Address) -> Bool {
  last = history.last() else return false
  is_recorded(history[..history.size - 1], address)
    or (has_registration(history) and last.form.address() == address)
}

// The first keeper of a voter's file. Every office works this out alike, so two that register the
// same person at once have to ask the same office.
pub fn home_county(key: VoterKey, count: CountyCount) -> County {
  claim 1 <= Int(result) <= count

  County(key.born.day_number().floor_mod(count) + 1)
}

pub fn VoterFile.blank(key: VoterKey, count: CountyCount) -> VoterFile {
  VoterFile { key, keeper: home_county(key, count) }
}

pub fn VoterFile.custody(self) -> Custody { Custody { version: @history.size, keeper: @keeper } }

pub fn VoterFile.outcome(self, id: FormId) -> Outcome? {
  @history.last_where(decision => decision.form.id == id)?.outcome
}

// The date of the latest form that took effect.
pub fn Standing.since(self) -> Date? {
  match self {
    :unregistered => none
    :resident(_, since) | :retired(since) => since
  }
}

fn refusal(standing: Standing, form: Form) -> Refusal? {
  if standing.since() is some(since) and form.filled_in.date < since { return :outdated }
  match (form.action, standing) {
    (:register(_), _) | (_, :resident(_, _)) | (:retire, :retired(_)) => none
    (_, :unregistered) => :not_registered
    (:move(_), :retired(_)) => :retired
  }
}

// Adds what the form says to the record. Even a cancelled form adds its address, and an outdated
// registration is merged like any other duplicate.
fn with_form(record: Record?, form: Form) -> Record? {
  address = form.address() else return record
  registered = if form.action is :register(_) {
    form.filled_in.date
  } else {
    (try record).registered
  }

  written = Record { person: form.person, registered, addresses: [address] }
  if record is some(known) { records.merge(known, written) } else { written }
}

// `later` is `earlier` with more decisions added to its history.
pub spec fn is_older(earlier: VoterFile, later: VoterFile) -> Bool {
  earlier.history.size < later.history.size and earlier.history.is_prefix_of(later.history)
}

// `later` has every decision and address that `earlier` has, and no later registration date.
pub spec fn preserves(later: VoterFile, earlier: VoterFile) -> Bool {
  earlier.history.is_prefix_of(later.history)
    and if earlier.record is some(was) {
      later.record is some(now)
        and now.registered <= was.registered
        and every address in was.addresses { now.addresses.has(address) }
    } else {
      true
    }
}

pub proof fn longer_history_loses_nothing(earlier: VoterFile, later: VoterFile) {
  require earlier.history.is_prefix_of(later.history)
  claim preserves(later, earlier)
  claim every id: FormId {
    if earlier.outcome(id) is some(outcome) { later.outcome(id) == outcome }
  }

  prove every address: Address {
    if is_recorded(earlier.history, address) { is_recorded(later.history, address) }
  } by {
    stays_recorded(earlier.history, later.history, address)
  }
}

proof fn stays_recorded(earlier: [Decision], later: [Decision], address: Address) {
  require earlier.is_prefix_of(later), is_recorded(earlier, address)
  claim is_recorded(later, address)

  if later.size > earlier.size { stays_recorded(earlier, later[..later.size - 1], address) }
}

// Completes or cancels a form. One with an address in another county hands the file to that county.
pub fn VoterFile.decide(edit self, form: Form) {
  require form.person.key == @key
  claim @key == old @key

  // A form is decided once, however often it arrives, and no decision is ever changed.
  claim if (old self).outcome(form.id) is not none { self == old self }
  claim if (old self).outcome(form.id) is none {
    @outcome(form.id) is some(outcome) and @history == old @history + [Decision { form, outcome }]
  }

  // A completed form takes effect, and a cancelled one leaves the voter where they were.
  claim if (old self).outcome(form.id) is none and @outcome(form.id) is :completed {
    match form.address() {
      some(address) => @standing == :resident(address, form.filled_in.date)
      none => @standing == :retired(form.filled_in.date)
    }
  }

  claim if @outcome(form.id) is :cancelled(_) {
    @standing == old @standing and @keeper == old @keeper
  }

  // A form that was held up never undoes a later one, and only a registration undoes a retirement.
  claim if (old @standing).since() is some(was) { @standing.since() is some(now) and was <= now }
  claim if @standing is :resident(_, _) {
    old @standing is :resident(_, _) or form.action is :register(_)
  }

  // A registration, or any form for an active voter, is only cancelled for being outdated.
  claim if (old self).outcome(form.id) is none and @outcome(form.id) is :cancelled(_) {
    if form.action is :register(_) or old @standing is :resident(_, _) {
      (old @standing).since() is some(since) and form.filled_in.date < since
    }
  }

  // The reason that's given for cancelling a form is true.
  claim if (old self).outcome(form.id) is none and @outcome(form.id) is :cancelled(reason) {
    match reason {
      :not_registered => old @standing is :unregistered and form.action is not :register(_)
      :retired => old @standing is :retired(since)
        and since <= form.filled_in.date
        and form.action is :move(_)
      :outdated => (old @standing).since() is some(since) and form.filled_in.date < since
    }
  }

  // Every registration is merged into the record, even one that's cancelled.
  claim if (old self).outcome(form.id) is none and form.action is :register(_) {
    @record is some(now)
      and now.registered <= form.filled_in.date
      and form.address() is some(address)
      and now.addresses.has(address)
  }

  // A move adds its address to the record if there is one, even if it's cancelled.
  claim if (old self).outcome(form.id) is none and form.action is :move(_) {
    if old @record is not none {
      @record is some(now) and form.address() is some(address) and now.addresses.has(address)
    }
  }

  // No address is lost, and the registration date never gets later.
  claim if old @record is some(was) {
    @record is some(now)
      and now.registered <= was.registered
      and every address in was.addresses { now.addresses.has(address) }
  }

  if @outcome(form.id) is not none { return }
  @record = with_form(@record, form)
  if refusal(@standing, form) is some(reason) {
    @history.push(Decision { form, outcome: :cancelled(reason) })
    return
  }

  if form.address() is some(address) {
    @standing = :resident(address, form.filled_in.date)
    @keeper = address.precinct.county
  } else {
    @standing = :retired(form.filled_in.date)
  }

  @history.push(Decision { form, outcome: :completed })
}
