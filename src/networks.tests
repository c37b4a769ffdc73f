// Sends 1,000 messages at minute 0, and returns each arrival with its minute.
fn arrivals(edit network: Network) -> List<(Int, Arrival)> {
  for id in 0..1000 { _ = network.send(MailId(id), 0) }
  var seen = List<(Int, Arrival)>()
  for minute in 0..=network.last_arrival {
    for arrival in network.take_arrivals(minute) { seen.push((minute, arrival)) }
  }

  seen
}

test "once its faults stop, a network delivers everything once, in order, a minute later" {
  var network = Network.new(random.new(1), Faults { drop: 100, repeat: 100, max_delay: 9 })
  network.stop_faults()
  expect arrivals(edit network)
    == List.filled_by(1000, id => (1, Arrival { id: MailId(id), is_last: true }))
}

test "a network drops and repeats about the share that it's told to" {
  var network = Network.new(random.new(1), Faults { drop: 20, repeat: 50 })
  seen = arrivals(edit network)
  expect 150 < network.dropped < 250 and 350 < network.repeated < 450
  expect seen.size == 1000 - network.dropped + network.repeated
}

test "delays reorder messages, and stay within the limit" {
  var network = Network.new(random.new(1), Faults { max_delay: 30 })
  seen = arrivals(edit network)
  expect not seen.map(((_, arrival)) => Int(arrival.id)).is_sorted()
  expect network.last_arrival == 31
}

test "each message that isn't dropped has one last arrival, with none after it" (faults: Faults) {
  var network = Network.new(random.new(1), faults), finished = Set<MailId>()
  for (_, arrival) in arrivals(edit network) {
    expect not finished.has(arrival.id)
    if arrival.is_last { finished.add(arrival.id) }
  }

  expect finished.size == 1000 - network.dropped
}
