// Checks the offices at the end of a run, against the forms that clerks really took. It works from
// the rules in README.md, and doesn't ask the code that decides forms what should have happened.
import ./clusters
import ./forms { Decision, Filing, Form, FormId, Outcome }
import ./offices { Office }
import ./places { County }
import ./records { Record }

pub table Violation | explanation: Str {
  active_twice      | "is active in two precincts"
  unmatched         | "has spellings that don't match"
  never_entered     | "has a form that was never entered"
  left_pending      | "has a form that was neither completed nor cancelled"
  left_unsynced     | "has a file that the offices never finished syncing"
  offices_disagree  | "has different files in different offices"
  wrong_history     | "has a history that doesn't list each of their forms once"
  wrong_order       | "has forms that weren't decided in the order that their office took them"
  out_of_turn       | "has forms that didn't take effect in the order that they were filled in"
  wrong_outcome     | "has a form that was wrongly completed or cancelled"
  wrong_reason      | "has a form that was cancelled for the wrong reason"
  wrong_precinct    | "isn't on the roll that their latest completed form calls for"
  wrong_date        | "doesn't have their earliest registration date"
  wrong_spelling    | "doesn't have the spelling of their first registration"
  lost_address      | "has lost an address"
  stray_address     | "has an address that none of their forms added"
}

// `taken` is all the filings of one real person. The offices should have had time to reconcile.
pub fn check_voter(all: Map<County, Office>, taken: [Filing]) -> Violation? {
  require not all.is_empty() and not taken.is_empty()

  key = taken[0].voter()
  if clusters.active_count(all, key) > 1 { return :active_twice }
  if taken.any(filing => filing.voter() != key) { return :unmatched }
  if all.any((_, office) => office.pending.has(key)) { return :left_pending }

  file = all.value_at(0).files.get(key)
  if all.any((_, office) => office.files.get(key) != file) { return :offices_disagree }
  some(agreed) = file else return :wrong_history
  if agreed.filings.size != taken.size or Set.of(agreed.filings) != Set.of(taken) {
    return :wrong_history
  }

  if not keeps_each_offices_order(agreed.filings) { return :wrong_order }

  var in_order = just_forms(taken)
  in_order.sort_by(form => (form.filled_in, form.id.county, form.id.serial))
  history = agreed.history()
  if check_history(history, in_order, withdrawn_moves(taken)) is some(violation) {
    return violation
  }

  latest = history.last_where(decision => decision.outcome is :completed)
  active = all.filter_map((_, office) => office.active_precinct(key))
  if active.first() != latest?.form.address()?.precinct { return :wrong_precinct }
  check_record(agreed.record, in_order)
}

fn just_forms(filings: [Filing]) -> List<read Form> {
  var forms = List<read Form>()
  for filing in filings {
    if filing is :form(form) { forms.push(form) }
  }

  forms
}

fn withdrawn_moves(filings: [Filing]) -> Set<FormId> {
  Set.of(filings.filter_map(filing => if filing is :withdrawal(each) { each.move } else { none }))
}

// A withdrawal may overtake the forms that are waiting.
fn keeps_each_offices_order(filings: [Filing]) -> Bool {
  ids = just_forms(filings).map(form => form.id)
  ids.group_by(id => id.county).all((_, own) => own.map(id => id.serial).is_sorted())
}

fn check_history(history: [Decision], in_order: [read Form], withdrawn: Set<FormId>) -> Violation? {
  if history.map(decision => decision.form) != in_order { return :out_of_turn }

  var latest: Form? = none
  for decision in history {
    due = due_outcome(decision.form, latest, withdrawn)
    if (decision.outcome is :completed) != (due is :completed) { return :wrong_outcome }
    if decision.outcome != due { return :wrong_reason }
    if decision.outcome is :completed { latest = decision.form }
  }

  none
}

// `latest` is the last form that was completed, of those that come before this one.
fn due_outcome(form: Form, latest: Form?, withdrawn: Set<FormId>) -> Outcome {
  if form.action is :move(_) and withdrawn.has(form.id) { return :cancelled(:withdrawn) }
  some(previous) = latest else {
    return if form.action is :register(_) { :completed } else { :cancelled(:not_registered) }
  }

  if form.action is :move(_) and previous.action is :retire { return :cancelled(:retired) }
  :completed
}

fn check_record(record: Record?, in_order: [read Form]) -> Violation? {
  first = in_order.first_where(form => form.action is :register(_))
  if record?.registered != first?.filled_in.date { return :wrong_date }
  if record?.person != first?.person { return :wrong_spelling }

  // Someone who never registered has no record to keep addresses in.
  kept = Set.of((try record).addresses)
  given = Set.of(in_order.filter_map(form => form.address()))
  if not kept.has_all(given) { return :lost_address }
  if not given.has_all(kept) { return :stray_address }
  none
}
