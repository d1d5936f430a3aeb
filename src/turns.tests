fn among(nodes: NodeCount) -> Turns { Turns.new(0, nodes, random.new(1)) }

// Node 2 retires at 10 ms.
const planned = Retirements { by_node: [none, none, 10] }

fn asks(edit turns: Turns, rounds: Size, now: Time = 0) -> List<NodeId> {
  var asked = List<NodeId>()
  for _ in 0..rounds {
    asked.push(turns.next(planned, now) else panic("it has peers"))
  }

  asked
}

// How many asks in a row the peer gets after it has sent a part.
fn asks_earned(edit turns: Turns, peer: NodeId) -> Int {
  turns.got_part(peer)
  var count = 0
  while turns.next(planned, 0) == peer { count += 1 }
  _ = asks(edit turns, 2)  // the rest of the next peer's turn
  count
}

test "a node that's alone asks nobody" {
  var turns = among(1)
  expect turns.next(planned, 0) is none
}

test "silent peers get three asks each, however long they've been silent" {
  var turns = among(4)
  for _ in 0..10 {
    expect asks(edit turns, 9).sorted() == [1, 1, 1, 2, 2, 2, 3, 3, 3]
  }
}

test "a whole bulletin ends its peer's turn" {
  var turns = among(4)
  first = asks(edit turns, 1)[0]
  turns.got_bulletin(first)
  expect not asks(edit turns, 6).has(first)
}

test "peers whose answers come after their turns share the rounds" {
  var turns = among(9)
  asked = asks(edit turns, 6)
  (first, second) = (asked[0], asked[3])
  for _ in 0..5 {
    for peer in [first, second] { turns.got_part(peer) }
    expect asks(edit turns, 2).sorted() == [first, second].sorted()
  }
}

test "patience doubles when a transfer is given up, and wears off as others finish" {
  var turns = among(200)
  peer = asks(edit turns, 3)[0]
  for earned in [3, 6, 12] { expect asks_earned(edit turns, peer) == earned }

  for _ in 0..4 { turns.got_bulletin(peer) }
  expect asks_earned(edit turns, peer) == 20

  for _ in 0..100 { turns.got_bulletin(peer) }
  expect asks_earned(edit turns, peer) == 3
}

test "a retired peer's turns go to the others, even if a part of its arrives late" {
  var turns = among(4)
  _ = asks(edit turns, each(0..9), 9)
  for _ in 0..10 {
    expect not asks(edit turns, 3, 10).has(2)
    turns.got_part(2)
  }
}

test "a node whose peers have all retired asks nobody" {
  var turns = among(3)
  _ = asks(edit turns, each(0..6))
  expect turns.next(Retirements { by_node: [none, 5, 10] }, 10) is none
}
