import random
import ./cluster { Cluster, Plan }
import ./estimate { Estimate }
import ./ids { NodeId }
import ./node { Settings }
import ./sketch
import ./times { Time }
import ./traffic { MadeUp }

test signed_percent {
  0.0123  => "+1.2%"
  -0.5    => "-50.0%"
  -0.0001 => "0.0%"
}

fn sample() -> Comparison {
  gaps: List<Gap> = [
    Gap { node: 0, from: 45_200, until: none },
    Gap { node: 2, from: 50_000, until: 55_000 },
  ]
  Comparison {
    length: 20_000,
    exact: 2000,
    central: 2040.4,
    by_node: [
      :up(Estimate { viewers: 2019.6, gaps: [] }),
      :up(Estimate { viewers: 1500.0, gaps }),
      :down,
      :retired,
    ],
  }
}

test "a report has each node's estimate, and the nodes that it names" {
  expect comparisons(Report { at: 60_000, windows: [sample()] }).lines() == [
    "At 1m                viewers   error  missing news",
    "  last 20s  exact      2,000",
    "            central    2,040   +2.0%",
    "            node 0     2,020   +1.0%",
    "            node 1     1,500  -25.0%  node 0 since 45.2s, node 2 from 50s to 55s",
    "            node 2      down",
    "            node 3   retired",
  ]
}

test "the summary keeps apart the estimates that name a node, and skips empty windows" {
  var summary = Summary.new()
  summary.add(sample())
  summary.add(Comparison {
    ..sample(),
    central: 1920.0,
    by_node: [:up(Estimate { viewers: 1940.0, gaps: [] })],
  })

  summary.add(Comparison { ..sample(), exact: 0 })
  expect summary.table().lines() == [
    "Estimates              count  mean error  worst error",
    "  by a central sketch      2        3.0%         4.0%",
    "  that name nobody         2        2.0%         3.0%",
    "  that name a node         1       25.0%        25.0%",
  ]
}

type AnyRank = Int where 0 <= it <= 63

// Viewers who choose their own numbers can give the registers any ranks, so most here share one.
test "any ranks are reported as the nearest count that isn't above the largest" (
  usual: AnyRank,
  others: List<AnyRank>,
  precision: sketch.Precision,
  exact: u32,
) {
  ranks = List.filled_by(1 << precision, at => Int(others.get(at) else usual))
  viewers = estimator.count_distinct(ranks)
  count = if viewers < F64(2.0).powi(63) {
    viewers.round().to_int() else panic("it fits")
  } else {
    9_223_372_036_854_775_807
  }

  window = Comparison {
    length: 1,
    exact,
    central: viewers,
    by_node: [:up(Estimate { viewers, gaps: [] })],
  }

  report = Report { at: 1, windows: [window] }
  expect csv_lines(report) == "1,1,,exact,{exact},\n1,1,,central,{count},\n1,1,,0,{count},\n"

  error = if exact == 0 { "-" } else { signed_percent(F64(count - exact) / F64(exact)) }
  for row in comparisons(report).lines()[2..] {
    expect row.words().list().last_items(2).join(" ") == "{count.with_commas()} {error}"
  }

  var summary = Summary.new()
  summary.add(window)
  expect summary.table().count("%") == if exact == 0 { 0 } else { 4 }
}

type Few = Int where 0 <= it < 3
type Early = Int where 0 <= it < 8

// Whether the node is up at this time, in a run of the plan with just these crashes.
fn is_up(plan: Plan, crashes: List<Crash>, node: NodeId, time: Time) -> Bool {
  var running = Cluster.new(Plan { ..plan, crashes }, random.new(1))
  while running.now < time { running.tick() }
  running.live_nodes().has(node)
}

test "the introduction says of each crash what a run with just that crash does" (
  outages: List<(Few, Early, Early)>,
  retires: (Early?, Early?),
) {
  plan = Plan {
    settings: Settings {
      nodes: 3,
      precision: 4,
      horizon: 10,
      grace: 0,
      budget: 64,
      retirements: Retirements {
        by_node: [retires.0.map(at => Time(at)), retires.1.map(at => Time(at))],
      },
    },
    interval: 10,
    crashes: outages.map(((node, from, more)) => Crash {
      node,
      during: Span { from, until: from + 1 + more },
    }),
  }

  told = plan.crashes.filter_map(crash => {
    (node, from, until) = (crash.node, crash.during.from, crash.during.until)
    if not is_up(plan, [], node, from) { return none }
    if is_up(plan, [crash], node, until) {
      "From {duration(from)} to {duration(until)}, node {node} is down, and it restarts with an empty memory."
    } else {
      "From {duration(from)}, node {node} is down until it retires."
    }
  })

  scenario = Scenario {
    plan,
    seed: 1,
    duration: 20,
    report_every: 20,
    windows: [10],
    traffic: :made_up(MadeUp { views_per_second: 0, audience: 1 }),
  }

  printed = introduction(scenario)
  expect printed.lines().filter(line => line.contains("down")).join("\n") == told.join("\n")
}
