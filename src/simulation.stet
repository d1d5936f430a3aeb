// Plays the traffic to a cluster, and stops whenever a report is due.
part proofs/simulation

import random
import ./cluster { Cluster, Plan }
import ./comparison { Comparison, Report }
import ./exact_counts { ExactCounts }
import ./sketch { Sketch }
import ./times { Millis }
import ./traffic { Feed, NewView, Traffic }

pub data Scenario {
  plan: Plan,
  seed: Int,
  duration: Millis,
  report_every: Millis,
  windows: List<Millis>,
  traffic: Traffic,
} where report_every > 0 and windows.all(length => length <= plan.settings.horizon)

pub type Simulation {
  scenario: Scenario,
  pub readonly cluster: Cluster,
  feed: Feed,
  pub readonly views: Int = 0,  // how many have been shown
  exact: ExactCounts,
  central: Sketch,  // It's given every view.
}
  // What the exact counts keep is the run's longest window.
  claim @exact.horizon == @scenario.plan.settings.horizon

// The viewers and the network draw from separate streams, so that a change to the network's
// conditions leaves the viewers as they were.
pub fn Simulation.new(scenario: Scenario) -> Simulation {
  settings = scenario.plan.settings
  Simulation {
    scenario,
    cluster: Cluster.new(scenario.plan, random.stream(scenario.seed, 0)),
    feed: Feed.new(scenario.traffic, random.stream(scenario.seed, 1)),
    exact: ExactCounts.new(scenario.traffic.log(), settings.campaigns, settings.horizon),
    central: Sketch.new(settings.precision, settings.campaigns),
  }
}

// Runs until the next report is due. The last one is at the end of the run.
pub fn Simulation.next_report(edit self) -> Report? {
  if @cluster.now == @scenario.duration { return none }
  at = min(@cluster.now + @scenario.report_every, @scenario.duration)
  while @cluster.now < at {
    while @feed.next_view(@cluster) is some(view) { @show(view) }
    @cluster.tick()
    @forget_old_viewers()
  }

  var windows = List<Comparison>()
  for reach in @scenario.traffic.reaches() {
    for length in @scenario.windows {
      windows.push(comparison.of(edit @cluster, edit @exact, @central, reach, length))
    }
  }

  Report { at, windows }
}

// It's inlined, since the call made heavy traffic about 5% slower.
inline fn Simulation.show(edit self, view: NewView) {
  (now, precision) = (@cluster.now, @scenario.plan.settings.precision)
  @cluster.see(view.node, view.campaign, view.viewer)
  @views += 1
  @exact.see(view.campaign, view.viewer, now)
  entry = sketch.entry_for(view.viewer, now, precision)
  @central.merge([entry.in_campaign(view.campaign, precision)])
}

fn Simulation.forget_old_viewers(edit self) {
  // It goes by the cluster's clock, so what's kept is the longest window of the next report.
  claim before ExactCounts.forget_old_viewers(_, now) { now == old @cluster.now }

  @exact.forget_old_viewers(@cluster.now)
}
