// All of a state's offices, and the mail that's on its way between them.
//
// The caller plays the network. It can deliver any message at any time and as often as it likes, or
// never, but it can't forge one.
import maps
import ./forms { Filing, Form, Request, Withdrawal, forms_among }
import ./offices { Envelope, Input, Office, asks_about, is_tracked, new_filing, owes_file }
import ./places { County, CountyCount }
import ./records { VoterKey }
import ./voter_files { VoterFile, due_outcome, is_due_record, is_due_standing, is_older, preserves }

pub type MailId = distinct Int

pub type Cluster {
  pub readonly offices: Map<County, Office>,
  pub readonly in_flight: Map<MailId, Envelope> = Map(),
  pub readonly sent_count: Int = 0,
  county_count: CountyCount,
  // Each file's newest version, wherever that is.
  newest: ProofOnly<SpecMap<VoterKey, VoterFile>> = proof_only(SpecMap()),
  // The office that made each of those versions.
  authors: ProofOnly<SpecMap<VoterKey, County>> = proof_only(SpecMap()),
  // Every form and withdrawal that a clerk has entered.
  pub readonly taken: ProofOnly<SpecSet<Filing>> = proof_only(SpecSet()),
}
  claim every county, office in @offices {
    office.county == county
      and office.county_count == @county_count
      and 1 <= Int(county) <= @county_count
  }

  // No copy of a file, in an office or in the mail, has branched off from the newest version,
  // or can make a second office its keeper.
  claim every _, office in @offices {
    every key: VoterKey {
      is_safe(@offices, latest(@newest, @county_count, key), key, office.file(key))
    }
  }

  claim every _, envelope in @in_flight { is_safe_mail(@offices, @newest, @county_count, envelope) }

  // An office that lacks the newest version is owed it by the one that made it.
  claim every county, office in @offices {
    every key: VoterKey {
      identical(office.file(key), latest(@newest, @county_count, key))
        or (@authors.get(key) is some(by)
          and @offices.get(by) is some(author)
          and identical(author.file(key), latest(@newest, @county_count, key))
          and owes_file(author, key, county))
    }
  }

  // Each filing is pending in the office that took it, or decided there.
  claim every filing: Filing {
    if @taken.has(filing) {
      @offices.get(filing.county()) is some(office)
        and is_tracked(office, filing)
        and if filing is :form(form) { form.id.serial < office.forms_taken } else { true }
    }
  }

  // Each form has an id of its own.
  claim every a: Form {
    every b: Form {
      if @taken.has(:form(a)) and @taken.has(:form(b)) and a.id == b.id { a == b }
    }
  }

  // Any filing that's pending, in the mail or decided is one that a clerk entered.
  claim every _, office in @offices {
    every filing: Filing {
      if office.is_pending(filing) { @taken.has(filing) }
    }
  }
  claim every _, envelope in @in_flight { is_real_ask(@taken, envelope) }
  claim every key: VoterKey {
    every filing in latest(@newest, @county_count, key).filings { @taken.has(filing) }
  }

  // No office loses a filing or an address, or makes a registration date later, even when it
  // replaces its copy of a file with one from the mail.
  claim every method {
    every county, before in old @offices {
      @offices.get(county) is some(after)
        and every key: VoterKey { preserves(after.file(key), before.file(key)) }
    }
  }

  // A step changes one office at most, so a voter can't leave one roll and join another at once.
  claim every method {
    every a, first in old @offices {
      every b, second in old @offices {
        a == b
          or identical(@offices.get(a), some(first))
          or identical(@offices.get(b), some(second))
      }
    }
  }

  // A filing that has been entered is never forgotten.
  claim every method {
    every filing: Filing {
      if (old @taken).has(filing) { @taken.has(filing) }
    }
  }

// Counts the precincts in which a registrant is active. An office has them in one at most.
pub fn active_count(all: Map<County, Office>, key: VoterKey) -> i128 {
  maps.count(all, office => office.active_precinct(key) is not none)
}

// No registrant is ever active in two precincts.
pub proof fn nobody_is_active_twice(cluster: Cluster, key: VoterKey) {
  claim active_count(cluster.offices, key) <= 1

  // Only the newest version's keeper can have the voter on its roll.
  spec keeper = latest(cluster.newest, cluster.county_count, key).keeper
  prove every county, office in cluster.offices {
    if office.active_precinct(key) is not none { county == keeper }
  }
}

// Only an office whose copy of the file is up to date has the voter active. So the old office has
// deactivated a voter who is moving before any office knows that the move is completed.
pub proof fn nobody_is_active_by_an_old_file(
  cluster: Cluster,
  key: VoterKey,
  a: County,
  b: County,
) {
  require cluster.offices.has(a), cluster.offices.has(b)
  claim if cluster.offices[a].active_precinct(key) is not none {
    cluster.offices[b].file(key).filings.is_prefix_of(cluster.offices[a].file(key).filings)
  }
}

// No filing, such as a move, is ever pending in two offices.
pub proof fn nothing_is_pending_twice(cluster: Cluster, filing: Filing) {
  claim maps.count(cluster.offices, office => office.is_pending(filing)) <= 1

  // It can only be pending in the office that took it.
  prove every county, office in cluster.offices {
    if office.is_pending(filing) { county == filing.county() }
  }
}

// Two offices only differ on a form's outcome if one has an earlier form that the other lacks, or a
// withdrawal of that form.
pub proof fn outcomes_differ_by_an_earlier_form_or_a_withdrawal(
  cluster: Cluster,
  key: VoterKey,
  a: County,
  b: County,
) {
  require cluster.offices.has(a), cluster.offices.has(b)

  spec first = cluster.offices[a].file(key).filings
  spec second = cluster.offices[b].file(key).filings
  claim every form: Form {
    due_outcome(first, form) == due_outcome(second, form) or any filing: Filing {
      first.has(filing) != second.has(filing) and match filing {
        :form(other) => other.is_before(form)
        :withdrawal(withdrawal) => form.action is :move(_) and withdrawal.move == form.id
      }
    }
  } by {
    voter_files.same_past_same_outcome(first, second, form)
  }
}

// Every filing that a clerk has entered is pending in their office, or else in its voter's file.
pub proof fn no_filing_is_lost(cluster: Cluster, filing: Filing) {
  require cluster.taken.has(filing)
  claim cluster.offices.get(filing.county()) is some(office)
    and (office.is_pending(filing) or office.file(filing.voter()).filings.has(filing))

  spec file = cluster.offices[filing.county()].file(filing.voter())
  prove every other in file.filings { cluster.taken.has(other) and other.voter() == filing.voter() }
  prove every other in file.filings {
    if other.id() == filing.id() { other == filing }
  }
}

// Once no office has anything left to sync, they all have the same file.
pub proof fn reconciled_offices_agree(cluster: Cluster, key: VoterKey, a: County, b: County) {
  require every _, office in cluster.offices { office.is_reconciled() }
  require cluster.offices.has(a), cluster.offices.has(b)
  claim identical(cluster.offices[a].file(key), cluster.offices[b].file(key))
}

// Once no office has anything left to sync, a file has just the filings that were entered for its
// voter. The record is the one that those call for, and the voter is active where the latest
// completed form says.
pub proof fn reconciled_rolls_are_right(cluster: Cluster, key: VoterKey, county: County) {
  require every _, office in cluster.offices { office.is_reconciled() }
  require cluster.offices.has(county)

  spec file = cluster.offices[county].file(key)
  claim every filing: Filing {
    file.filings.has(filing) == (cluster.taken.has(filing) and filing.voter() == key)
  }

  claim is_due_standing(file.filings, file.standing)
  claim is_due_record(forms_among(file.filings), file.record)
  claim if file.standing is :resident(address) {
    cluster.offices.get(address.precinct.county) is some(office)
      and office.active_precinct(key) == address.precinct
  } else {
    active_count(cluster.offices, key) == 0
  }

  prove every other, office in cluster.offices {
    identical(office.file(key), cluster.offices[county].file(key))
  } by {
    reconciled_offices_agree(cluster, key, other, county)
  }

  prove every filing: Filing {
    if cluster.taken.has(filing) and filing.voter() == key { file.filings.has(filing) }
  } by {
    no_filing_is_lost(cluster, filing)
  }

  prove every filing in file.filings { cluster.taken.has(filing) }
  prove every form in forms_among(file.filings) {
    cluster.taken.has(:form(form)) and cluster.offices.has(form.id.county)
  }
}

pub fn Cluster.new(count: CountyCount) -> Cluster {
  var all = Map<County, Office>()
  for county in places.counties(count) { all[county] = Office.new(county, count) }

  Cluster { offices: all, county_count: count }
}

// Has a clerk enter a form. Like the other steps, this returns the messages that were sent.
pub fn Cluster.enter(edit self, county: County, request: Request) -> List<MailId> {
  claim (old @offices).get(county) is some(office) and @taken.has(:form(office.next_form(request)))

  @step(county, :request(request))
}

// Has a clerk enter a withdrawal, at the office that took the move.
pub fn Cluster.withdraw(edit self, withdrawal: Withdrawal) -> List<MailId> {
  claim @taken.has(:withdrawal(withdrawal))

  @step(withdrawal.move.county, :withdrawal(withdrawal))
}

pub fn Cluster.sync(edit self, county: County) -> List<MailId> { @step(county, :sync) }

// The message stays in flight until it's discarded, so it can be delivered again.
pub fn Cluster.deliver(edit self, id: MailId) -> List<MailId> {
  envelope = copy @in_flight[id]
  @step(envelope.to, :mail(envelope))
}

pub fn Cluster.discard(edit self, id: MailId) { @in_flight.swap_remove(id) }

// Puts the ask about a move in one envelope with the ask about its withdrawal, which keeps its id.
// The move then can't arrive alone, and the voter's later forms wait for just one reply.
pub fn Cluster.join_asks(edit self, withdrawal_ask: MailId, move_ask: MailId) {
  :ask(:form(move)) = @in_flight[move_ask].message else panic("it asks about a form")
  if @in_flight[withdrawal_ask].message != :ask(:withdrawal(move.withdrawal())) {
    panic("the other asks about that form's withdrawal")
  }

  @in_flight[withdrawal_ask].message = :ask_both(move)
  @discard(move_ask)
}

fn Cluster.step(edit self, county: County, input: Input) -> List<MailId> {
  proved require if input is :mail(envelope) {
    is_safe_mail(@offices, @newest, @county_count, envelope) and is_real_ask(@taken, envelope)
  }

  claim (old @offices).get(county) is some(office)
    and if new_filing(office, input) is some(filing) { @taken.has(filing) } else { true }

  mail = @offices[county].step(input)

  spec before = (old @offices)[county]
  spec after = @offices[county]
  spec changed = new_version(@newest, @county_count, after, input)
  @newest = proof_only(
    if changed is some(key) { @newest.with_entry(key, after.file(key)) } else { @newest }
  )
  @authors =
    proof_only(if changed is some(key) { @authors.with_entry(key, county) } else { @authors })
  @taken = proof_only(
    if new_filing(before, input) is some(filing) { @taken.with_key(filing) } else { @taken }
  )
  prove every key: VoterKey { preserves(after.file(key), before.file(key)) } by {
    voter_files.later_version_loses_nothing(before.file(key), after.file(key))
  }

  @post(mail)
}

fn Cluster.post(edit self, take mail: List<Envelope>) -> List<MailId> {
  proved require every envelope in mail {
    is_safe_mail(@offices, @newest, @county_count, envelope) and is_real_ask(@taken, envelope)
  }

  var ids = List<MailId>()
  for envelope in take mail {
    id = MailId(@sent_count)
    @sent_count += 1
    @in_flight[id] = envelope
    ids.push(id)
  }

  ids
}

spec fn latest(
  newest: SpecMap<VoterKey, VoterFile>,
  count: CountyCount,
  key: VoterKey,
) -> VoterFile {
  newest.get(key) else VoterFile.blank(key, count)
}

// A copy of a file is the newest version, or else one that led up to it. Then the keeper that it
// names has a later one already, and so won't be misled by it.
spec fn is_safe(
  all: Map<County, Office>,
  newest: VoterFile,
  key: VoterKey,
  seen: VoterFile,
) -> Bool {
  identical(seen, newest)
    or (is_older(seen, newest)
      and all.get(seen.keeper) is some(keeper)
      and keeper.file(key).filings.size > seen.filings.size)
}

spec fn is_safe_mail(
  all: Map<County, Office>,
  newest: SpecMap<VoterKey, VoterFile>,
  count: CountyCount,
  envelope: Envelope,
) -> Bool {
  match envelope.message {
    :ask(_) | :ask_both(_) => true
    :file(file) => is_safe(all, latest(newest, count, file.key), file.key, file.value)
    :receipt(key, version) =>
      all.get(envelope.from) is some(sender) and version <= sender.file(key).filings.size
  }
}

// The voter whose file `office` made a new version of as it handled `input`, if any.
spec fn new_version(
  newest: SpecMap<VoterKey, VoterFile>,
  count: CountyCount,
  office: Office,
  input: Input,
) -> VoterKey? {
  key = try input.voter()
  if office.file(key).filings.size > latest(newest, count, key).filings.size { key } else { none }
}

spec fn is_real_ask(taken: SpecSet<Filing>, envelope: Envelope) -> Bool {
  every filing: Filing {
    if asks_about(envelope.message, filing) { taken.has(filing) }
  }
}
