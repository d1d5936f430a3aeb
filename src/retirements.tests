test "a node that's added twice retires at the earlier time, from that millisecond on" {
  var planned = Retirements {}
  for at in each([30, 90], [90, 30]) { planned.add(2, at) }
  planned.add(0, 0)
  expect [0, 1, 2, 3].map(node => planned.time_of(node)) == [0, none, 30, none]
  expect not planned.has_retired(2, 29) and planned.has_retired(2, 30)
}

test "a retired node's views go to the next higher one that hasn't retired, wrapping round" {
  planned = Retirements { by_node: [30, 10, none, 10, 20] }
  (now, takers) =
    each((9, [0, 1, 2, 3, 4]), (10, [0, 2, 2, 4, 4]), (20, [0, 2, 2, 0, 0]), (30, [2, 2, 2, 2, 2]))

  for node, taker in takers { expect planned.taker_for(node, 5, now) == taker }
}
