import ./cluster { Crash }
import ./estimate { Estimate }
import ./estimator
import ./helpers { LogNode, LogTime, Row, log_campaigns, log_nodes, log_of, retiring }
import ./ids { Campaign }
import ./network { Conditions, Split }
import ./node { Settings }
import ./times { Span, Time }
import ./traffic { MadeUp, Reach }

const settings = Settings { nodes: 3, precision: 8, horizon: 2000, grace: 200, budget: 400 }

fn scenario_for(plan: Plan) -> Scenario {
  Scenario {
    plan,
    seed: 1,
    duration: 5500,
    report_every: 1000,
    windows: [1000, 2000],
    traffic: :made_up(MadeUp { views_per_second: 1000, audience: 1_000_000_000_000 }),
  }
}

fn reports_of(scenario: Scenario) -> List<Report> {
  var simulation = Simulation.new(scenario), reports = List<Report>()
  while simulation.next_report() is some(report) { reports.push(report) }
  reports
}

// Those of the nodes that are up.
fn estimates_in(window: Comparison) -> List<Estimate> {
  window.by_node.filter_map(state => if state is :up(estimate) { estimate } else { none })
}

test "the exact count is of the views in the window, when no viewer comes twice" {
  var simulation = Simulation.new(scenario_for(Plan { settings, interval: 10 }))
  var views_by_second = [0].map(n => n)
  for second in 1..=5 {
    report = simulation.next_report() else panic("the run isn't over")
    views_by_second.push(simulation.views)
    expect report.at == 1000 * second
    expect report.windows[0].exact == simulation.views - views_by_second[second - 1]
    expect report.windows[1].exact == simulation.views - views_by_second[max(second - 2, 0)]
  }

  expect simulation.next_report()?.at == 5500
  expect simulation.next_report() is none
}

type Tiny = Int where 1 <= it <= 12

// It reports every millisecond, so some reports come straight after old viewers were forgotten.
fn brief_scenario(horizon: Tiny, audience: Int, seed: Int) -> Scenario {
  Scenario {
    plan: Plan { settings: Settings { ..settings, horizon }, interval: 10 },
    seed,
    duration: 40,
    report_every: 1,
    windows: List.filled_by(horizon, shorter => horizon - shorter),
    traffic: :made_up(MadeUp { views_per_second: 2500, audience }),
  }
}

test "every window is counted as a list of all the views would be" (
  horizon: Tiny,
  audience: Tiny,
  is_vast: Bool,
  seed: Int,
) {
  choices = if is_vast { 1_000_000_000_000 } else { audience }
  scenario = brief_scenario(horizon, choices, seed)
  var simulation = Simulation.new(scenario), views = List<(u64, Time)>()

  // This draws what the simulation does: a node, and then a viewer.
  var rng = random.stream(seed, 1)
  while simulation.next_report() is some(report) {
    while views.size < simulation.views {
      _ = rng.choice([0, 1, 2])
      views.push((u64(rng.below(choices)), report.at - 1))
    }

    for window in report.windows {
      viewers = views.filter(view => view.1 >= report.at - window.length).map(view => view.0)
      expect window.exact == Set.of(viewers).size

      var central = Sketch.new(8)
      central.merge(viewers.map(viewer => sketch.entry_for(viewer, 0, 8)))
      expect window.central == estimator.count_distinct(central.ranks_since([0], 0))
    }
  }
}

test "old viewers are forgotten" {
  var simulation = Simulation.new(brief_scenario(5, 1_000_000_000_000, 1))
  while simulation.next_report() is some(report) {
    expect simulation.exact.last_seen[0].all((_, seen) => seen >= report.at - 10)
  }
}

test "a small audience is counted once, however often it comes back" {
  conditions = Conditions { repeats: 100, max_delay: 5 }
  scenario = Scenario {
    ..scenario_for(Plan { settings, interval: 10, conditions }),
    traffic: :made_up(MadeUp { views_per_second: 1000, audience: 4 }),
  }

  for report in reports_of(scenario) {
    for window in report.windows {
      expect window.exact == 4
      expect window.by_node.all(state => state is :up(answer) and answer.viewers.round() == 4.0)
    }
  }
}

test "an estimate that names nobody is close, through losses, a split and a restart" {
  plan = Plan {
    settings,
    interval: 10,
    conditions: Conditions {
      loss: 20,
      repeats: 20,
      max_delay: 5,
      splits: [Split { side: [0], during: Span { from: 1100, until: 2100 } }],
    },
    crashes: [Crash { node: 2, during: Span { from: 2900, until: 3100 } }],
  }

  var unqualified = 0, far_off = 0
  for report in reports_of(Scenario { ..scenario_for(plan), seed: each(1..=5) }) {
    for window in report.windows {
      for answer in estimates_in(window) {
        error = (answer.viewers / F64(window.exact) - 1.0).abs()
        if answer.gaps.is_empty() {
          unqualified += 1
          expect error < 3.5 * estimator.standard_error(256)
        } else if error > 0.4 {
          far_off += 1
        }
      }
    }
  }

  expect unqualified >= 15 and far_off >= 1
}

test "there are no views while every node is down" {
  plan = Plan {
    settings: Settings { ..settings, nodes: 1 },
    interval: 10,
    crashes: [Crash { node: 0, during: Span { from: 0, until: 1500 } }],
  }

  expect reports_of(scenario_for(plan))[0].windows[0]
    == Comparison { length: 1000, exact: 0, central: 0.0, by_node: [:down] }
}

test "a long grace doesn't let a short window be far off and name nobody" {
  plan = Plan { settings: Settings { ..settings, grace: 3000 }, interval: 100 }
  scenario = Scenario { ..scenario_for(plan), windows: [600], report_every: 250 }
  for report in reports_of(scenario) {
    window = report.windows[0]
    for answer in estimates_in(window) {
      expect not answer.gaps.is_empty() or answer.viewers > 0.85 * window.central
    }
  }
}

fn plain_count(rows: [Row]) -> F64 {
  var ranks = List.filled(16, 0)
  for row in rows {
    entry = sketch.entry_for(u64(row.viewer), 0, 4)
    ranks[entry.register] = max(ranks[entry.register], entry.mark.rank)
  }

  estimator.count_distinct(ranks)
}

// Every combination of the first three campaigns, with node 2 down for a while.
fn replay_of(rows: [Row], horizon: Millis, grace: Millis, down: Span, seed: Int) -> Scenario {
  combinations: List<List<Campaign>> = [[0], [1], [2], [0, 1], [2, 0], [1, 2], [0, 1, 2]]
  reaches = combinations.map(campaigns => Reach { label: "{campaigns}", campaigns })
  Scenario {
    plan: Plan {
      settings: Settings {
        nodes: log_nodes,
        precision: 4,
        horizon,
        grace,
        budget: 64,
        campaigns: log_campaigns,
      },
      interval: 1,
      conditions: Conditions { loss: 10, repeats: 20 },
      crashes: [Crash { node: 2, during: down }],
    },
    seed,
    duration: 40,
    report_every: 1,
    windows: [horizon, 3],
    traffic: :logged(log_of(rows), reaches),
  }
}

test "every combination in a log is counted as a list of all its views would be" (
  rows: List<Row>,
  horizon: Tiny,
  crashes_at: LogTime,
  seed: Int,
) {
  set_time_limit(120s)
  down = Span { from: crashes_at, until: crashes_at + 5 }
  scenario = replay_of(rows, horizon + 2, 0, down, seed)
  var simulation = Simulation.new(scenario)
  while simulation.next_report() is some(report) {
    expect simulation.views == rows.count(row => row.time < report.at)
    expect report.windows.size == 14
    for at, window in report.windows {
      reach = scenario.traffic.reaches()[at / 2]
      expect (window.label, window.length) == (reach.label, scenario.windows[at % 2])
      counted = rows.filter(row => {
        reach.campaigns.has(row.campaign) and report.at - window.length <= row.time < report.at
      })

      expect window.exact == Set.of(counted.map(row => row.viewer)).size
      expect window.central == plain_count(counted)

      // No node has a view that came to one that was down.
      most = plain_count(counted.filter(row => row.node != 2 or not down.has(row.time)))
      expect estimates_in(window).all(answer => answer.viewers <= most)
    }
  }
}

test "once the news is in, each node counts a combination as one campaign, and names a crash" (
  rows: List<Row>,
  is_in_window: Bool,
  seed: Int,
) {
  set_time_limit(120s)
  down = if is_in_window { Span { from: 0, until: 20 } } else { Span { from: 800, until: 900 } }

  scenario = Scenario { ..replay_of(rows, 600, 60, down, seed), duration: 600, report_every: 600 }
  windows = reports_of(scenario)[0].windows
  for at, reach in scenario.traffic.reaches() {
    had = rows.filter(row => {
      reach.campaigns.has(row.campaign) and (row.node != 2 or not down.has(row.time))
    })

    for state in windows[2 * at].by_node {
      :up(answer) = state else panic("every node is up by now")
      expect answer.viewers == plain_count(had)
      expect answer.gaps.map(gap => Int(gap.node)) == if is_in_window { [2] } else { List<Int>() }
    }
  }
}

// A retired node's view goes to the next higher one that hasn't retired by then, wrapping round
// to 0.
fn passed_on(row: Row, times: [Time?]) -> Row {
  var node = row.node
  while times[node] is some(at) and at <= row.time { node = (node + 1) % 3 }
  Row { ..row, node }
}

test "retirements move a log's views to other nodes, and change no total or central count" (
  rows: List<Row>,
  first: LogTime,
  second: LogTime?,
  survivor: LogNode,
  crashes_at: LogTime,
  seed: Int,
) {
  set_time_limit(120s)
  var times: List<Time?> = [none, none, none]
  times[(survivor + 1) % 3] = first
  times[(survivor + 2) % 3] = second.map(at => Time(at))
  down = Span { from: crashes_at, until: crashes_at + 5 }
  scenario = replay_of(rows, 12, 0, down, seed)
  moved = replay_of(rows.map(row => passed_on(row, times)), 12, 0, down, seed)
  plan = retiring(scenario.plan, times)
  var usual = Simulation.new(scenario), reduced = Simulation.new(Scenario { ..scenario, plan })
  for expected in reports_of(Scenario { ..moved, plan }) {
    expect reduced.next_report() == expected
    without = usual.next_report() else panic("the runs are as long")
    expect reduced.views == usual.views
    expect expected.windows.map(window => (window.exact, window.central))
      == without.windows.map(window => (window.exact, window.central))

    // Until a node retires, the plan makes no difference at all.
    if not times.any(time => time is some(at) and at <= expected.at) { expect expected == without }
  }
}
