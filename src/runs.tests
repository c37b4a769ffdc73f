type Few = Int where 1 <= it <= 4
type Delay = u16 where it <= 600

const stormy = Plan {
  seed: 1,
  counties: 3,
  days: 3,
  forms_per_day: 20,
  crashes_per_day: 4,
  faults: Faults { drop: 30, repeat: 30, max_delay: 180 },
}

fn taken_count(run: Run) -> Int { run.taken.values().sum(forms => forms.size) }

test "any plan passes its audit, and enters every form" (
  seed: Int,
  counties: Few,
  days: Few,
  crashes_per_day: u8,
  drop: networks.Percent,
  repeat: networks.Percent,
  max_delay: Delay,
) {
  set_time_limit(120s)
  faults = Faults { drop, repeat, max_delay }
  run = play(Plan { seed, counties, days: u16(days), forms_per_day: 6, crashes_per_day, faults })
  expect taken_count(run) == days * 6
  expect run.cluster.offices.all((_, office) => office.is_reconciled())
}

test "a stormy run has every kind of fault, and repeats exactly" {
  run = play(stormy)
  expect run.crash_count > 0 and run.network.dropped > 0 and run.network.repeated > 0
  expect run.cluster.in_flight.is_empty()
  expect play(stormy).cluster.offices == run.cluster.offices
  expect play(Plan { ..stormy, seed: 2 }).cluster.offices != run.cluster.offices
}

test "offices that were cut off the whole time catch up afterward" {
  expect taken_count(play(Plan { ..stormy, faults: Faults { drop: 100 } })) == 60
}

test "a run of no days does nothing" { expect play(Plan { ..stormy, days: 0 }).taken.is_empty() }
