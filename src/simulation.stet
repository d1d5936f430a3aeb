// Shows made-up or logged views to a cluster, and compares its estimates with exact counts.
import math { tau }
import random
import ./cluster { Cluster, Plan }
import ./estimate { Estimate, Millis }
import ./estimator
import ./knowledge { NodeId }
import ./register { Time }
import ./sketch { Campaign, Sketch }
import ./tallies { Tallies }
import ./view_log { LoggedView, ViewLog }

// Views of one campaign, whose viewers are drawn from an audience of this size.
pub data MadeUp { views_per_second: u32, audience: Int } where audience > 0

pub type Traffic = made_up(MadeUp) | logged(ViewLog)

// The viewers of any of these campaigns. Made-up traffic has no label.
pub data Reach { label: Text?, campaigns: List<Campaign> }

pub data Scenario {
  plan: Plan,
  seed: Int,
  duration: Millis,
  report_every: Millis,
  windows: List<Millis>,
  traffic: Traffic,
  reaches: List<Reach> = [Reach { label: none, campaigns: [0] }],
} where report_every > 0 and windows.all(length => length <= plan.settings.horizon)

pub data Comparison {
  label: Text? = none,
  length: Millis,
  exact: Int,
  // The estimate of one sketch that was given every view, which has no error from gossip.
  central: F64,
  by_node: List<Estimate?>,  // It's none for a node that's down or has retired.
}

pub data Report { at: Time, windows: List<Comparison>, retired: List<NodeId> = [] }

// Traffic swells and ebbs by half over this long, so that the counts have something to follow.
const wave_ms = 150_000

pub type Simulation {
  scenario: Scenario,
  pub readonly cluster: Cluster,
  rng: random.Rng,
  views_owed: F64 = 0.0,
  pub readonly views: Int = 0,
  last_seen: List<Map<u64, Time>>,  // for each campaign
  combined: Tallies?,               // It's none unless a reach has several campaigns.
  central: Sketch,
}

// The viewers and the network draw from separate streams, so that a change to the network's
// conditions leaves the viewers as they were.
pub fn Simulation.new(scenario: Scenario) -> Simulation {
  settings = scenario.plan.settings
  Simulation {
    scenario,
    cluster: Cluster.new(scenario.plan, random.stream(scenario.seed, 0)),
    rng: random.stream(scenario.seed, 1),
    last_seen: List.filled(settings.campaigns, Map()),
    combined: tallies_for(scenario),
    central: Sketch.new(settings.precision, settings.campaigns),
  }
}

fn tallies_for(scenario: Scenario) -> Tallies? {
  :logged(log) = scenario.traffic else return none
  if scenario.reaches.all(reach => reach.campaigns.size == 1) { none } else { Tallies.new(log) }
}

// Runs until the next report is due. The last one is at the end of the run.
pub fn Simulation.next_report(edit self) -> Report? {
  if @cluster.now == @scenario.duration { return none }
  at = min(@cluster.now + @scenario.report_every, @scenario.duration)
  while @cluster.now < at {
    @show_views()
    @cluster.tick()
    @forget_old_viewers()
  }

  var windows = List<Comparison>()
  for reach in copy @scenario.reaches {
    for length in copy @scenario.windows { windows.push(@compare(reach, length)) }
  }

  Report { at, windows, retired: @scenario.plan.settings.retirements.retired_by(at) }
}

fn Simulation.show_views(edit self) {
  match @scenario.traffic {
    :made_up(made_up) => @make_up_views(made_up)
    :logged(_) => @replay_views()
  }
}

fn Simulation.replay_views(edit self) {
  while @next_logged_view() is some(view) and view.time == @cluster.now {
    @show(view.node, view.campaign, view.viewer)
  }
}

fn Simulation.next_logged_view(self) -> LoggedView? {
  :logged(log) = @scenario.traffic else return none
  log.views.get(@views)
}

// Each view goes to any node that's up. If none is, there's no view.
fn Simulation.make_up_views(edit self, made_up: MadeUp) {
  now = @cluster.now
  swell = 1.0 + 0.5 * (tau * F64(now % wave_ms) / F64(wave_ms)).sin()
  @views_owed += swell * F64(made_up.views_per_second) / 1000.0
  if @views_owed < 1.0 { return }

  live = @cluster.live_nodes()
  while @views_owed >= 1.0 {
    @views_owed -= 1.0
    node = @rng.choice(live) else continue
    @show(node, 0, u64(@rng.below(made_up.audience)))
  }
}

fn Simulation.show(edit self, node: NodeId, campaign: Campaign, viewer: u64) {
  (now, precision) = (@cluster.now, @scenario.plan.settings.precision)
  @cluster.see(node, campaign, viewer)
  @views += 1
  @last_seen[campaign][viewer] = now
  @central.merge([sketch.entry_for(viewer, now, precision).in_campaign(campaign, precision)])
}

fn after_showing(simulation: Simulation, view: LoggedView) -> Simulation {
  var after = copy simulation
  after.show(view.node, view.campaign, view.viewer)
  after
}

spec fn counts_alike(a: Simulation, b: Simulation) -> Bool {
  a.views == b.views and identical(a.last_seen, b.last_seen) and identical(a.central, b.central)
}

// A view adds the same to the total, and to the exact and central counts, whoever has retired.
pub proof fn retirements_change_no_count(a: Simulation, b: Simulation, view: LoggedView) {
  require counts_alike(a, b) and a.cluster.now == b.cluster.now
  require a.scenario.plan.settings.precision == b.scenario.plan.settings.precision
  claim if after_showing(a, view) returns first {
    if after_showing(b, view) returns second { counts_alike(first, second) }
  }
}

fn Simulation.forget_old_viewers(edit self) {
  // No viewer is dropped from the longest window, and none is added.
  claim @last_seen.size == old @last_seen.size
  claim every campaign, viewers in old @last_seen {
    every viewer, seen in viewers {
      if seen >= @cluster.now - @scenario.plan.settings.horizon {
        @last_seen[campaign].get(viewer) == seen
      }
    }
  }

  claim every campaign, viewers in @last_seen {
    every viewer, seen in viewers { (old @last_seen)[campaign].get(viewer) == seen }
  }

  (now, horizon) = (@cluster.now, @scenario.plan.settings.horizon)
  if now % (horizon + 1) != 0 { return }
  for edit viewers in @last_seen { viewers.retain((_, seen) => seen >= now - horizon) }
}

fn Simulation.exact_count(edit self, campaigns: [Campaign], length: Millis) -> Int {
  now = @cluster.now

  // One campaign has each viewer once already.
  if campaigns is [only] {
    return @last_seen[only].count((_, seen) => seen >= now - length)
  }

  edit combined = @combined else panic("only a log has several campaigns")
  combined.count(campaigns, length, now)
}

fn Simulation.compare(edit self, reach: Reach, length: Millis) -> Comparison {
  start = max(@cluster.now - length, 0)
  var by_node = List<Estimate?>()
  for id in 0..@cluster.nodes.size {
    // allow(slow-guard): checking the campaigns costs less than counting them
    by_node.push(@cluster.estimate(id, reach.campaigns, length) catch _ {
      panic("every window is within the horizon")
    })
  }

  // allow(slow-guard): checking the campaigns costs less than counting them
  central = @central.ranks_since(reach.campaigns, start)
  Comparison {
    label: reach.label,
    length,
    exact: @exact_count(reach.campaigns, length),
    central: estimator.count_distinct(central),
    by_node,
  }
}
