// What the command prints about a run.
import unicode
import ./forms { Action, Decision }
import ./runs { Run }

pub fn summary(run: Run) -> Text {
  // The audit has found that every office has the same files.
  files = run.cluster.offices.value_at(0).files.values()
  decisions = files.flat_map(file => file.history())
  active = files.count(file => file.standing is :resident(_))
  retired = files.count(file => file.standing is :retired)
  duplicates = decisions.count(decision => decision.form.action is :register(_)) - active - retired
  days = Int(run.plan.days).with_noun("day", "days")
  counties = run.plan.counties.with_noun("county", "counties")
  rows: [List<Text>] = [
    ["Registrations", outcomes(decisions, action => action is :register(_))],
    ["Moves", outcomes(decisions, action => action is :move(_))],
    ["Retirements", outcomes(decisions, action => action is :retire)],
    ["Voters", tally([(active, "active"), (retired, "retired")])],
    ["Duplicates", tally([(duplicates, "merged")])],
    ["Messages", messages(run)],
    ["Crashes", run.crash_count.with_commas()],
  ]

  """
    {days} in {counties}, with seed {run.plan.seed}

    {unicode.format_table(rows, [:left, :left])}
    Nobody was active in two precincts at any of {run.step_count.with_noun("step", "steps")}.
    Every form was completed or cancelled, and the offices agree on every record.
    """
}

fn outcomes(decisions: [Decision], is_kind: fn(Action) -> Bool) -> Text {
  all = decisions.count(each => is_kind(each.form.action))
  completed = decisions.count(each => is_kind(each.form.action) and each.outcome is :completed)
  tally([(completed, "completed"), (all - completed, "cancelled")])
}

fn messages(run: Run) -> Text {
  tally([
    (run.cluster.sent_count, "written"),
    (run.network.dropped, "dropped"),
    (run.network.repeated, "repeated"),
  ])
}

fn tally(counts: [(Int, Str)]) -> Text {
  counts.map(((count, label)) => "{count.with_commas()} {label}").join(", ")
}
