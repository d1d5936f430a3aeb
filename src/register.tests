// With so few ranks and times, most lists have ties.
type SmallMark = Mark where it.rank <= 4 and it.seen <= 4

fn register_of(marks: [Mark]) -> Register {
  var register = Register.new()
  for mark in marks { register.add(mark) }
  register
}

fn mark_at(rank: Rank, seen: Time) -> Mark { Mark { rank, seen } }

test "a newer mark pushes out those that are no rarer" {
  register = register_of([mark_at(9, 10), mark_at(4, 20), mark_at(2, 30), mark_at(4, 40)])
  expect register.marks == [mark_at(9, 10), mark_at(4, 40)]
}

test "a mark that arrives late takes its place on the staircase" {
  register = register_of([mark_at(9, 10), mark_at(2, 30), mark_at(5, 20), mark_at(1, 25)])
  expect register.marks == [mark_at(9, 10), mark_at(5, 20), mark_at(2, 30)]
}

test "a window includes its first millisecond" {
  register = register_of([mark_at(9, 10), mark_at(4, 20)])
  expect [10, 11, 20, 21].map(start => register.rank_since(start)) == [9, 4, 4, 0]
}

test "a pruned register answers as a list of every mark does" (marks: List<SmallMark>) {
  var register = register_of(marks.map(mark => mark))
  for start in 0..=5 {
    register.forget_before(start)
    expected = marks.filter(mark => mark.seen >= start).map(mark => Int(mark.rank)).max() else 0
    expect register.rank_since(start) == expected
  }

  expect register.marks.is_empty()
}
