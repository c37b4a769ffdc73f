// What the driver checks after each step, and at the end of a run.
import ./audits { Violation }
import ./clusters
import ./desks { Desks }
import ./forms { Filing }
import ./offices { Office }
import ./places { County }
import ./records { VoterKey }
import ./scripts { Line }
import ./visitors { Identity }

// A rule that was broken for one voter.
pub data Finding { key: VoterKey, violation: Violation }

pub fn is_active(office: Office, key: VoterKey) -> Bool { office.active_precinct(key) is not none }

// A step changes one voter's file in one office at most, so no count can have gone up unless that
// voter has just become active there.
pub fn check_step(offices: Map<County, Office>, county: County, key: VoterKey, was_active: Bool)
    fails Finding {
  if was_active or not is_active(offices[county], key) { return }
  if clusters.active_count(offices, key) > 1 { fail Finding { key, violation: :active_twice } }
}

// `taken` has each real person's filings.
pub fn audit_voters(offices: Map<County, Office>, taken: Map<Identity, List<Filing>>)
    fails Finding {
  claim if succeeds {
    every audits.check_voter(_, _) returned violation { violation is none }
  }

  for _, filings in taken {
    if audits.check_voter(offices, filings) is some(violation) {
      fail Finding { key: filings[0].voter(), violation }
    }
  }
}

// `upcoming` has the script's lines that were never played.
pub fn unfinished_work(
  offices: Map<County, Office>,
  desks: Desks,
  upcoming: Deque<Line>,
) -> Finding? {
  claim if result is none {
    every line in upcoming { line.event is not :form(_) | :withdraw(_) }
  }

  claim if result is none {
    every _, desk in desks.papers { desk.is_empty() }
  }

  claim if result is none {
    every _, office in offices { office.is_reconciled() }
  }

  // The desks come first, so that a withdrawal is only reached if its move has been taken.
  for county, _ in desks.papers {
    if desks.next_voter(county) is some(key) { return Finding { key, violation: :never_entered } }
  }

  for line in upcoming {
    key = match line.event {
      :form(request) => request.person.key
      :withdraw(move_line) => desks.withdrawal(move_line).voter
      :down(_) | :cut(_) | :look => continue
    }

    return Finding { key, violation: :never_entered }
  }

  for _, office in offices {
    if not office.pending.is_empty() {
      return Finding { key: office.pending.key_at(0), violation: :left_pending }
    }

    if not office.unsynced.is_empty() {
      return Finding { key: office.unsynced.key_at(0), violation: :left_unsynced }
    }
  }

  none
}
