test "outages that overlap are one, which ends with the later of them" {
  var outages = Outages()
  (first, second) = each((10, 20), (20, 10))
  expect outages.begin(County(1), first) and not outages.begin(County(1), second)
  expect outages.end_all_due(19) == [] and outages.next_end() == 20
  expect outages.end_all_due(20) == [County(1)] and not outages.has(County(1))
}

test "the outages that are due end in county order, and the others go on" {
  var outages = Outages()
  for (county, until) in [(3, 10), (2, 11), (1, 10)] { _ = outages.begin(County(county), until) }
  expect outages.end_all_due(10) == [County(1), County(3)]
  expect outages.ends.keys() == [County(2)]
}
