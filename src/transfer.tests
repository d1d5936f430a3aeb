fn ask(stamp: Time, received: Size) -> Ask { Ask { sender: 0, stamp, received, lacks: [] } }

// One byte of a three-byte bulletin. Each byte tells which bulletin it's from, and where.
fn piece(stamp: Time, offset: Size) -> Part {
  Part { sender: 0, stamp, total: 3, offset, bytes: [u8(10 * stamp + offset)] }
}

test "an answer carries on from what the peer has" {
  outgoing = Outgoing { stamp: 5, bytes: [1, 2, 3] }
  expect outgoing.offset_for(ask(5, 2)) == 2
  expect outgoing.offset_for(ask(4, 2)) == 0     // The first part was lost.
  expect outgoing.offset_for(ask(5, 3)) is none  // It has all arrived.
  expect outgoing.offset_for(ask(6, 0)) is none  // The peer has restarted.
}

test "a bulletin is delivered once, when its last part arrives" {
  var incoming = Incoming.new(0)
  outcomes = [1, 0, 0, 2, 1, 2, 2, 0].map(offset => incoming.accept(piece(1, offset)))
  expect outcomes == [
    :ignored,
    :partial,
    :ignored,
    :ignored,
    :partial,
    :complete([10, 11, 12]),
    :ignored,
    :ignored,
  ]
}

test "a bulletin from before a restart is ignored" {
  var incoming = Incoming.new(2)
  expect incoming.accept(piece(1, 0)) == :ignored
}

type Small = Int where 0 <= it < 3

test "parts of different bulletins are never spliced" (arrivals: List<(Small, Small)>) {
  var incoming = Incoming.new(0)
  for (stamp, offset) in arrivals + [(2, 0), (2, 1), (2, 2)] {
    if incoming.accept(piece(stamp, offset)) is :complete(bytes) {
      expect bytes == [0, 1, 2].map(at => u8(10 * stamp + at))
    }
  }

  expect incoming.stamp == 2 and incoming.received == 3
}
