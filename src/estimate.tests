import ./helpers { news }
import ./knowledge { Bulletin }
import ./retirements { Retirements }

test recent {
  10_000, 4000, 300  => Window { start: 6000, due: 9700, end: 10_000 }
  10_000, 4000, 3000 => Window { start: 6000, due: 9600, end: 10_000 }
  10_000, 1, 3000    => Window { start: 9999, due: 10_000, end: 10_000 }
  1000, 4000, 3000   => Window { start: 0, due: 900, end: 1000 }
  0, 4000, 3000      => Window { start: 0, due: 0, end: 0 }
}

// Node 0 is current, 1 went quiet at 80, 2 has a hole from a restart, and 3 was never heard from.
fn sample() -> Knowledge {
  var known = Knowledge.new(4, 10)
  known.merge(Bulletin {
    entries: [(u64(1), 10), (2, 50), (3, 70), (2, 75)].map(
      ((viewer, seen)) => sketch.entry_for(viewer, seen, 10)
    ),
    news: [news(0, 0, 100), news(1, 0, 80), news(2, 0, 40), news(2, 60, 100)],
  })

  known
}

fn named(start: Time, due: Time) -> List<Int> {
  of(sample(), [0], Window { start, due, end: 100 }).gaps.map(gap => Int(gap.node))
}

test "a viewer is counted once, in the windows that have their latest view" {
  counts = [0, 11, 71, 76].map(
    start => of(sample(), [0], Window { start, due: 90, end: 100 }).viewers.round()
  )
  expect counts == [3.0, 2.0, 1.0, 0.0]
}

test "each gap says what's missing" {
  expect of(sample(), [0], Window { start: 20, due: 90, end: 100 }).gaps == [
    Gap { node: 1, from: 80, until: none },
    Gap { node: 2, from: 40, until: 60 },
    Gap { node: 3, from: 20, until: none },
  ]
}

test "a node with two holes is shown with the first that's in the window" {
  var known = Knowledge.new(1, 4)
  known.merge(Bulletin { news: [news(0, 0, 10), news(0, 20, 30), news(0, 40, 50)] })
  (start, from, until) = each((0, 10, 20), (15, 15, 20), (19, 19, 20), (20, 30, 40))
  expect of(known, [0], Window { start, due: 60, end: 100 }).gaps == [Gap { node: 0, from, until }]
}

test "news that just reaches the grace is enough" {
  expect named(60, 80) == [3]
  expect named(60, 81) == [1, 3]
}

test "a restarted node is named until the window has slid past its hole" {
  expect named(59, 80) == [2, 3]
  expect named(60, 80) == [3]
}

// The gaps at 100 ms of a node that retires, and whose news is missing from 20 to 30 and from 50
// on.
fn gaps_if_retiring(at: Time, start: Time) -> List<(Time, Time?)> {
  var known = Knowledge.new(1, 4, retirements: Retirements { by_node: [at] })
  known.merge(Bulletin { news: [news(0, 0, 20), news(0, 30, 50)] })
  of(known, [0], Window { start, due: 90, end: 100 }).gaps.map(gap => (gap.from, gap.until))
}

test gaps_if_retiring {
  0, 0    => []
  50, 30  => []
  51, 30  => [(50, 51)]
  70, 0   => [(20, 30)]
  70, 30  => [(50, 70)]
  70, 69  => [(69, 70)]
  70, 70  => []
  95, 30  => [(50, 95)]
  100, 30 => [(50, 100)]
  101, 30 => [(50, none)]
}
