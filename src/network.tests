// Sends 200 numbered packets from node 0 to node 1 at time 0, and returns those that arrive in
// time.
fn arrivals(conditions: Conditions, by: Time) -> List<u8> {
  var network = Network.new(conditions, random.new(1)), numbers = List<u8>()
  for number in 0..200 { network.send(0, Packet { to: 1, bytes: [u8(number)] }, 0) }
  while network.next_arrival(by) is some(packet) { numbers.extend(packet.bytes) }
  numbers
}

test "packets are delayed and reordered" {
  slow = Conditions { max_delay: 50 }
  expect arrivals(slow, 0).is_empty()
  expect 70 < arrivals(slow, 25).size < 130
  expect not arrivals(slow, 50).is_sorted()
  expect arrivals(slow, 50).sorted() == List.filled_by(200, number => u8(number))
}

test "packets are lost and repeated" {
  expect arrivals(Conditions { loss: 100 }, 1).is_empty()
  expect 130 < arrivals(Conditions { loss: 25 }, 1).size < 170
  expect arrivals(Conditions { repeats: 100 }, 1).size == 400
}

fn split(side: List<NodeId>, from: Time, until: Time) -> Conditions {
  Conditions { splits: [Split { side, during: Span { from, until } }] }
}

test "a split stops only the packets that cross it while it lasts" {
  expect arrivals(split([0], 1, 2), 9).is_empty()
  expect arrivals(split([1, 2], 1, 2), 9).is_empty()
  expect arrivals(split([0, 1], 1, 2), 9).size == 200
  expect arrivals(split([2], 1, 2), 9).size == 200
  expect arrivals(split([0], 0, 1), 9).size == 200
}
