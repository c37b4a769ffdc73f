import ./names
import ./samples { on }

pub fn some_citizen() -> Citizen {
  Citizen { first_name: 0, last_name: 0, born: samples.ann().key.born }
}

test "both spellings of a name match each other, and no other name" {
  all = each(first_names, last_names)
  expect all.all(((usual, other)) => names.normalize(usual) == names.normalize(other))
  expect Set.of(all.map(((usual, _)) => names.normalize(usual))).size == all.size
}

test "visitors come to every county, with every kind of form, and some come back" {
  var visitors = Visitors.new(random.new(1), 3), visits = List<Visit>()
  for _ in 0..300 { visits.push(visitors.next(on(1))) }

  expect Set.of(visits.map(visit => visit.county)) == Set.of(places.counties(3))
  expect visits.any(visit => visit.request.action is :move(_))
  expect visits.any(visit => visit.request.action is :retire)

  precincts = visits.filter_map(visit => match visit.request.action {
    :register(local) | :move(local) => local.precinct
    :retire => none
  })

  expect Set.of(precincts) == Set.of([1, 2, 3])

  citizens = Set.of(visits.map(visit => visit.identity))
  expect 100 < citizens.size < visits.count(visit => visit.request.action is :register(_))
  expect Set.of(visits.map(visit => visit.request.person)).size > citizens.size
}
