// Shows made-up viewers to a cluster, and compares its estimates with exact counts.
import math { tau }
import random
import ./cluster { Cluster, Plan }
import ./estimate { Estimate, Millis }
import ./estimator
import ./register { Time }
import ./sketch { Sketch }

pub data Scenario {
  plan: Plan,
  seed: Int,
  duration: Millis,
  report_every: Millis,
  windows: List<Millis>,
  views_per_second: u32,
  audience: Int,  // how many viewers there are to choose from
} where report_every > 0 and audience > 0 and windows.all(length => length <= plan.settings.horizon)

pub data Comparison {
  length: Millis,
  exact: Int,
  // The estimate of one sketch that was given every view, which has no error from gossip.
  central: F64,
  by_node: List<Estimate?>,  // It's none for a node that's down.
}

pub data Report { at: Time, windows: List<Comparison> }

// Traffic swells and ebbs by half over this long, so that the counts have something to follow.
const wave_ms = 150_000

pub type Simulation {
  scenario: Scenario,
  pub readonly cluster: Cluster,
  rng: random.Rng,
  views_owed: F64 = 0.0,
  pub readonly views: Int = 0,
  last_seen: Map<u64, Time> = Map(),
  central: Sketch,
}

// The viewers and the network draw from separate streams, so that a change to the network's
// conditions leaves the viewers as they were.
pub fn Simulation.new(scenario: Scenario) -> Simulation {
  Simulation {
    scenario,
    cluster: Cluster.new(scenario.plan, random.stream(scenario.seed, 0)),
    rng: random.stream(scenario.seed, 1),
    central: Sketch.new(scenario.plan.settings.precision),
  }
}

// Runs until the next report is due. The last one is at the end of the run.
pub fn Simulation.next_report(edit self) -> Report? {
  if @cluster.now == @scenario.duration { return none }
  at = min(@cluster.now + @scenario.report_every, @scenario.duration)
  while @cluster.now < at {
    @show_views()
    @cluster.tick()
    @forget_old_viewers()
  }

  var windows = List<Comparison>()
  for length in copy @scenario.windows { windows.push(@compare(length)) }
  Report { at, windows }
}

// Each view goes to any node that's up. If none is, there's no view.
fn Simulation.show_views(edit self) {
  now = @cluster.now
  swell = 1.0 + 0.5 * (tau * F64(now % wave_ms) / F64(wave_ms)).sin()
  @views_owed += swell * F64(@scenario.views_per_second) / 1000.0
  if @views_owed < 1.0 { return }

  live = @cluster.live_nodes()
  while @views_owed >= 1.0 {
    @views_owed -= 1.0
    node = @rng.choice(live) else continue
    viewer = u64(@rng.below(@scenario.audience))
    @cluster.see(node, 0, viewer)
    @views += 1
    @last_seen[viewer] = now
    @central.merge([sketch.entry_for(viewer, now, @scenario.plan.settings.precision)])
  }
}

fn Simulation.forget_old_viewers(edit self) {
  // No viewer is dropped from the longest window, and none is added.
  claim every viewer, seen in old @last_seen {
    if seen >= @cluster.now - @scenario.plan.settings.horizon { @last_seen.get(viewer) == seen }
  }

  claim every viewer, seen in @last_seen { (old @last_seen).get(viewer) == seen }

  (now, horizon) = (@cluster.now, @scenario.plan.settings.horizon)
  if now % (horizon + 1) == 0 { @last_seen.retain((_, seen) => seen >= now - horizon) }
}

fn Simulation.compare(edit self, length: Millis) -> Comparison {
  start = max(@cluster.now - length, 0)
  var by_node = List<Estimate?>()
  for id in 0..@cluster.nodes.size {
    by_node.push(@cluster.estimate(id, [0], length) catch _ {
      panic("every window is within the horizon")
    })
  }

  Comparison {
    length,
    exact: @last_seen.count((_, seen) => seen >= start),
    central: estimator.count_distinct(@central.ranks_since([0], start)),
    by_node,
  }
}
