fn numbered(number: Int) -> Envelope {
  Envelope { from: "ann", to: "bo", message: :summary(Map.of_pairs([("ann", number)])) }
}

// Sends a hundred messages at once, and returns those that arrive within the longest delay.
fn arrivals(edit network: Network) -> List<Envelope> {
  with Wire = edit network {
    for number in 0..100 { Wire.send(numbered(number)) }
  }

  var arrived = List<Envelope>()
  for _ in 0..network.faults.max_delay {
    for envelope in network.advance() {
      if network.hand_over(envelope, is_running: true) { arrived.push(envelope) }
    }
  }

  arrived
}

fn arrivals_with(faults: Faults) -> List<Envelope> {
  var network = Network(1)
  network.faults = faults
  arrivals(edit network)
}

test "each fault does what it says" {
  in_order = List.filled_by(100, number => numbered(number))
  expect arrivals_with(Faults {}) == in_order
  expect arrivals_with(Faults { loss: 100 }).is_empty()
  expect 15 < arrivals_with(Faults { loss: 70 }).size < 45
  expect arrivals_with(Faults { repeat: 100 }) == in_order.flat_map(sent => [sent, sent])

  delayed = arrivals_with(Faults { max_delay: 5 })
  expect delayed != in_order and delayed.size == 100 and in_order.all(sent => delayed.has(sent))
}

test "nothing reaches or leaves a relative who is offline" {
  relative = each("ann", "bo")
  var network = Network(1)
  network.set_online(relative, false)
  expect arrivals(edit network).is_empty()
  network.set_online(relative, true)
  expect arrivals(edit network).size == 100
  expect network.traffic == Traffic { sent: 200, lost: 100, delivered: 100 }
}
