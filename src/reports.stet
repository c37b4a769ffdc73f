// What the command prints about a run.
import unicode
import ./forms { Action, Decision }
import ./offices { Office }
import ./rolls
import ./runs { Run }

pub fn summary(run: Run) -> Text {
  days = Int(run.plan.days).with_noun("day", "days")
  counties = run.plan.counties.with_noun("county", "counties")
  var rows = totals(agreed_office(run))
  rows.push(["Messages", messages(run)])
  rows.push(["Crashes", run.crash_count.with_commas()])

  """
    {days} in {counties}, with seed {run.plan.seed}

    {unicode.format_table(rows, [:left, :left])}
    Nobody was active in two precincts at any of {run.step_count.with_noun("step", "steps")}.
    Every form was completed or cancelled, and the offices agree on every record.
    """
}

// What a script's run prints in place of the summary.
pub fn voter_report(run: Run) -> Text {
  office = agreed_office(run)
  rolls.all_voters(office, run.desks.line_numbers)
    + unicode.format_table(totals(office), [:left, :left]).trim_end()
}

// The audit has found that every office has the same files.
fn agreed_office(run: Run) -> read Office { run.cluster.offices.value_at(0) }

fn totals(office: Office) -> List<List<Text>> {
  files = office.files.values()
  decisions = files.flat_map(file => file.history())
  active = files.count(file => file.standing is :resident(_))
  retired = files.count(file => file.standing is :retired)
  duplicates = decisions.count(decision => decision.form.action is :register(_)) - active - retired
  [
    ["Registrations", outcomes(decisions, action => action is :register(_))],
    ["Moves", outcomes(decisions, action => action is :move(_))],
    ["Retirements", outcomes(decisions, action => action is :retire)],
    ["Voters", tally([(active, "active"), (retired, "retired")])],
    ["Duplicates", tally([(duplicates, "merged")])],
  ]
}

fn outcomes(decisions: [Decision], is_kind: fn(Action) -> Bool) -> Text {
  all = decisions.count(each => is_kind(each.form.action))
  completed = decisions.count(each => is_kind(each.form.action) and each.outcome is :completed)
  tally([(completed, "completed"), (all - completed, "cancelled")])
}

fn messages(run: Run) -> Text {
  tally([
    (run.cluster.sent_count, "written"),
    (run.network.dropped, "dropped"),
    (run.network.repeated, "repeated"),
  ])
}

fn tally(counts: [(Int, Str)]) -> Text {
  counts.map(((count, label)) => "{count.with_commas()} {label}").join(", ")
}
