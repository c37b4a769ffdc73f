// Steps for the proofs in voter_files.stet and clusters.stet.
part of voter_files

// An outcome depends on nothing but the earlier forms, and whether a move is withdrawn.
pub proof fn same_past_same_outcome(a: [Filing], b: [Filing], form: Form) {
  claim due_outcome(a, form) == due_outcome(b, form)
    or (form.action is :move(_) and withdraws(a, form.id) != withdraws(b, form.id))
    or any other: Form {
      other.is_before(form) and forms_among(a).has(other) != forms_among(b).has(other)
    }
}

proof fn same_outcomes_same_standing(a: [Filing], b: [Filing], first: Standing, second: Standing) {
  require has_distinct_ids(a), is_due_standing(a, first), is_due_standing(b, second)
  require every form: Form { is_completed(a, form) == is_completed(b, form) }
  claim first == second

  distinct_ids_distinct_forms(a)
}

spec fn is_completed(filings: [Filing], form: Form) -> Bool {
  forms_among(filings).has(form) and due_outcome(filings, form) is :completed
}

proof fn distinct_ids_distinct_forms(filings: [Filing]) {
  require has_distinct_ids(filings)
  claim every a in forms_among(filings) {
    every b in forms_among(filings) { a == b or a.id != b.id }
  }
}

proof fn same_forms_same_record(a: [Form], b: [Form], first: Record?, second: Record?) {
  require every form: Form { a.has(form) == b.has(form) }
  require is_due_record(a, first), is_due_record(b, second)
  claim (first is none) == (second is none)
  claim if first is some(x) and second is some(y) {
    x.person == y.person
      and x.registered == y.registered
      and every address: Address { x.addresses.has(address) == y.addresses.has(address) }
  }
}

// Moves, and so withdrawals, have no say in whether a voter is on the rolls.
spec fn is_on_rolls(forms: [Form]) -> Bool {
  (any form in forms { form.action is :register(_) }) and every form in forms {
    if form.action is :retire {
      any later in forms { later.action is :register(_) and form.is_before(later) }
    }
  }
}

proof fn standing_follows_registrations(filings: [Filing], standing: Standing) {
  require has_distinct_ids(filings), is_due_standing(filings, standing)
  claim (standing is :resident(_)) == is_on_rolls(forms_among(filings))

  distinct_ids_distinct_forms(filings)
}

proof fn only_registering_brings_back(
  filings: [Filing],
  filing: Filing,
  was: Standing,
  now: Standing,
) {
  require has_distinct_ids(filings + [filing])
  require is_due_standing(filings, was), is_due_standing(filings + [filing], now)
  claim if now is :resident(_) {
    was is :resident(_) or (filing is :form(form) and form.action is :register(_))
  }

  // Both standings follow from the registrations and retirements alone.
  standing_follows_registrations(filings, was)
  standing_follows_registrations(filings + [filing], now)
}
