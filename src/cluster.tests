// These tests keep every view, and judge the nodes against that list.
import ./estimate { Gap }
import ./estimator { count_distinct }
import ./helpers { retiring }
import ./network { Split }
import ./sketch { Entry, Sketch, whole }
import ./wire

type SmallId = Int where 0 <= it < 4
type Early = Int where 0 <= it < 250
type Length = Int where 1 <= it <= 150
type Fault = crash(SmallId, Early, Length) | split(SmallId, SmallId, Early, Length)
type Faults = List<Fault> where it.size <= 6

data Weather { loss: Loss, repeats: network.Percent, max_delay: Delay, budget: Budget }
type Loss = Int where 0 <= it <= 50
type Delay = Int where 1 <= it <= 12
type Budget = Int where 64 <= it <= 200

type FewCampaigns = Int where 1 <= it <= 3

const registers = 32
const grace = 20
const clear = Weather { loss: 0, repeats: 0, max_delay: 1, budget: 200 }

fn span(from: Time, length: Length) -> Span { Span { from, until: from + length } }

// Every fault is over by 400 ms after `start`.
fn plan_for(
  weather: Weather,
  faults: [Fault],
  horizon: Millis,
  start: Time = 0,
  campaigns: FewCampaigns = 1,
) -> Plan {
  var splits = List<Split>(), crashes = List<Crash>()
  for fault in faults {
    match fault {
      :crash(node, from, length) => crashes.push(Crash { node, during: span(start + from, length) })
      :split(a, b, from, length) =>
        splits.push(Split { side: [a, b], during: span(start + from, length) })
    }
  }

  Plan {
    settings: Settings {
      nodes: 4,
      precision: 5,
      horizon,
      grace,
      budget: weather.budget,
      campaigns,
    },
    interval: 3,
    conditions: Conditions {
      loss: weather.loss,
      repeats: weather.repeats,
      max_delay: weather.max_delay,
      splits,
    },
    crashes,
  }
}

fn cluster_for(plan: Plan, seed: Int = 1) -> Cluster { Cluster.new(plan, random.new(seed)) }

fn Cluster.tick_until(edit self, end: Time) {
  while @now < end { @tick() }
}

fn Cluster.ranks(self, id: NodeId, campaigns: [Campaign], start: Time) -> List<Int> {
  node = @nodes[id] else panic("it's down")
  node.known.sketch.ranks_since(campaigns, start)
}

// Each node's entries from `start` on. They prune at different moments, so older ones may differ.
fn Cluster.entries_since(self, start: Time) -> List<List<Entry>> {
  @nodes.filter_map(node => node?.known.sketch).map(held => held.entries_since(start, whole(held)))
}

fn named_by(edit cluster: Cluster, id: NodeId, length: Millis) -> List<Int> {
  answer = cluster.estimate(id, [0], length) else panic("it's down")
  answer.gaps.map(gap => Int(gap.node))
}

// Its entry has the register that the viewer would have in the first campaign.
data KeptView { node: NodeId, campaign: Campaign, entry: Entry }

// A cluster that's shown random views, and a list of them all.
type Trial { cluster: Cluster, rng: random.Rng, views: List<KeptView> = [] }

fn Trial.new(plan: Plan, seed: Int) -> Trial {
  Trial { cluster: Cluster.new(plan, random.stream(seed, 0)), rng: random.stream(seed, 1) }
}

// Shows up to two viewers to the live nodes, and moves on a millisecond.
fn Trial.busy_tick(edit self) {
  for _ in 0..@rng.below(3) {
    node = @rng.choice(@cluster.live_nodes()) else break
    viewer = u64(@rng.below(500))
    campaign = Campaign(@rng.below(@cluster.plan.settings.campaigns))
    @cluster.see(node, campaign, viewer)
    @views.push(KeptView { node, campaign, entry: sketch.entry_for(viewer, @cluster.now, 5) })
  }

  @cluster.tick()
}

fn Trial.busy_until(edit self, end: Time) {
  while @cluster.now < end { @busy_tick() }
}

// One sketch that was given every view.
fn Trial.central(self) -> Sketch {
  var central = Sketch.new(5, @cluster.plan.settings.campaigns)
  central.merge(@views.map(view => view.entry.in_campaign(view.campaign, 5)))
  central
}

fn Trial.central_entries_since(self, start: Time) -> List<Entry> {
  central = @central()
  central.entries_since(start, whole(central))
}

// A plain HyperLogLog sketch.
fn plain_ranks(views: [KeptView]) -> List<Int> {
  var ranks = List.filled(registers, 0)
  for view in views {
    ranks[view.entry.register] = max(ranks[view.entry.register], view.entry.mark.rank)
  }

  ranks
}

// A gap is its node's first, so there's news up to its start, and again at its end.
fn is_beside(gap: Gap, time: Time) -> Bool { time < gap.from or gap.until == time }

fn Trial.check_estimates(edit self, campaigns: [Campaign], length: Millis) {
  now = @cluster.now
  start = max(now - length, 0)
  in_window = @views.filter(view => campaigns.has(view.campaign) and view.entry.mark.seen >= start)
  most = plain_ranks(in_window)
  for id in @cluster.live_nodes() {
    answer = @cluster.estimate(id, campaigns, length) else panic("it's live")
    vouched_for = in_window.filter(view => {
      view.entry.mark.seen < now - min(grace, (now - start) / 10)
        and answer.gaps.all(gap => gap.node != view.node or is_beside(gap, view.entry.mark.seen))
    })

    least = plain_ranks(vouched_for)
    for at, rank in @cluster.ranks(id, campaigns, start) { expect least[at] <= rank <= most[at] }
    expect count_distinct(least) <= answer.viewers <= count_distinct(most)
  }
}

test "whatever fails, no count is inflated, and no view is left out unless its node is named" (
  campaigns: FewCampaigns,
  weather: Weather,
  faults: Faults,
  seed: Int,
) {
  set_time_limit(120s)
  var trial = Trial.new(plan_for(weather, faults, 200, campaigns: campaigns), seed)
  while trial.cluster.now < 500 {
    trial.busy_tick()
    if trial.cluster.now % 11 == 0 {
      chosen = List.filled_by(trial.rng.between(1, 3), _ => Campaign(trial.rng.below(campaigns)))
      trial.check_estimates(chosen, trial.rng.between(1, 200))
    }
  }

  expect trial.cluster.network.totals.largest <= weather.budget
}

// Each campaign takes its share of the packets, so the time allowed is for each.
test "after the faults, the nodes come to hold the same sketch" (
  campaigns: FewCampaigns,
  weather: Weather,
  faults: Faults,
  seed: Int,
) {
  set_time_limit(120s)
  var trial = Trial.new(plan_for(weather, faults, 10_000, campaigns: campaigns), seed)
  trial.busy_until(450)
  trial.cluster.tick_until(450 + 1550 * campaigns)

  sketches = trial.cluster.nodes.filter_map(node => node?.known.sketch)
  expect sketches.size == 4 and sketches.all(other => other == sketches[0])

  // Only a crash loses anything.
  if faults.all(fault => fault is :split(_, _, _, _)) { expect sketches[0] == trial.central() }
}

// The nodes begin to prune just as the faults end, and the last window still has 250 ms of those.
// The window is longer for more campaigns, so that the budget can carry them all within it.
test "the nodes come to hold the same sketch while they prune it" (
  campaigns: FewCampaigns,
  weather: Weather,
  faults: Faults,
  seed: Int,
) {
  set_time_limit(120s)
  horizon = 1000 * campaigns
  start = horizon - 250
  plan = plan_for(weather, faults, horizon, horizon - 400, campaigns)
  var trial = Trial.new(plan, seed)
  trial.busy_until(horizon)
  trial.cluster.tick_until(start + horizon)

  held = trial.cluster.entries_since(start)
  expect held.size == 4 and held.all(other => other == held[0])
  if faults.all(fault => fault is :split(_, _, _, _)) {
    expect held[0] == trial.central_entries_since(start)
  }

  // Each has pruned in its latest round.
  expect trial.cluster.entries_since(0) == trial.cluster.entries_since(start - 3)
}

// A fault may outlast the longest window here, so a bulletin can be dropped when it's half sent.
test "once the longest window has slid past the faults, each node has the central sketch" (
  faults: Faults,
  seed: Int,
) {
  set_time_limit(120s)
  mild = Weather { loss: 10, repeats: 10, max_delay: 2, budget: 64 }
  var trial = Trial.new(plan_for(mild, faults, 120), seed)
  trial.busy_until(450)
  trial.cluster.tick_until(540)

  central = trial.central_entries_since(420)
  expect trial.cluster.entries_since(420) == List.filled(4, central)
}

type Crowd = Int where 2 <= it <= 48
type HeavyLoss = Int where 0 <= it <= 70

// A sketch takes about seven packets here, and each of those takes a round trip and enough asks for
// one to be answered. News doubles its reach with each transfer, so a few of them are enough.
test "however slow or lossy the network, a crowd agrees in the time for twenty transfers" (
  nodes: Crowd,
  loss: HeavyLoss,
  max_delay: Delay,
  seed: Int,
) {
  set_time_limit(120s)
  deadline = 20 * 7 * (max_delay + 1 + 10_000 / ((100 - loss) * (100 - loss)))
  plan = Plan {
    settings: Settings { nodes, precision: 9, horizon: deadline, grace, budget: 200 },
    interval: 1,
    conditions: Conditions { loss, repeats: 5, max_delay },
  }

  var cluster = cluster_for(plan, seed), central = Sketch.new(9)
  for viewer in 0..500 * nodes {
    cluster.see(viewer % nodes, 0, u64(viewer))
    central.merge([sketch.entry_for(u64(viewer), 0, 9)])
  }

  while not cluster.nodes.all(node => node?.known.sketch == central) {
    expect cluster.now < deadline
    for _ in 0..10 { cluster.tick() }
  }
}

type Live = Int where 2 <= it <= 32

// All the views are in the first millisecond. A few more nodes are down throughout, so that there's
// always old news that can't be had.
test "whatever the budget, nodes that have every view aren't sent one again" (
  live: Live,
  down: SmallId,
  budget: Budget,
  seed: Int,
) {
  set_time_limit(120s)
  plan = Plan {
    settings: Settings { nodes: live + down, precision: 5, horizon: 10_000, grace, budget },
    interval: 3,
    crashes: List.filled_by(down, at => Crash {
      node: live + at,
      during: Span { from: 0, until: 10_000 },
    }),
  }

  var cluster = cluster_for(plan, seed)
  for id in 0..live { cluster.see(id, 0, u64(id)) }
  cluster.tick_until(400)

  for node in cluster.nodes.filter_map(slot => slot) {
    expect node.known.coverage[..live].all(covered => covered.first_missing(0) > 0)
    for sent in node.peers.filter_map(peer => peer.outgoing) {
      bulletin = wire.decode_bulletin(sent.bytes) else panic("it reads back")
      expect sent.stamp < 300 or bulletin.entries.is_empty()
    }
  }
}

test "each side of a split names the other until it heals" {
  var cluster = cluster_for(plan_for(clear, [:split(0, 1, 100, 100)], 1000))
  for (time, by_first, by_last) in [
    (99, List<Int>(), List<Int>()),
    (199, [2, 3], [0, 1]),
    (240, [], []),
  ] {
    cluster.tick_until(time)
    expect named_by(edit cluster, 0, 1000) == by_first
    expect named_by(edit cluster, 3, 1000) == by_last
  }
}

test "a crash loses what hadn't been passed on, and every node names the hole" {
  var cluster = cluster_for(plan_for(clear, [:crash(2, 100, 50)], 1000))
  while cluster.now < 200 {
    expect cluster.live_nodes().has(2) == not (100 <= cluster.now < 150)
    if cluster.now is 50 | 99 | 150 { cluster.see(2, 0, u64(cluster.now)) }
    cluster.tick()
  }

  for id in 0..4 {
    answer = cluster.estimate(id, [0], 1000) else panic("it's live")
    expect answer.viewers.round() == 2.0
    expect answer.gaps is [Gap { node: 2, from, until: some(150) }] and 90 <= from <= 99
  }
}

test "news keeps moving when the sketch changes faster than the budget can carry" {
  plan = plan_for(Weather { ..clear, budget: 64 }, [], 1000)
  var cluster = cluster_for(Plan { ..plan, settings: Settings { ..plan.settings, grace: 150 } })
  while cluster.now < 600 {
    for id in 0..4 {
      for count in 0..5 { cluster.see(id, 0, u64(cluster.now * 100 + id * 10 + count)) }
    }

    cluster.tick()
  }

  for id in 0..4 { expect named_by(edit cluster, id, 500).is_empty() }
}

test "a node stops at the millisecond that it retires, and no crash's end restarts it" {
  plan = retiring(plan_for(clear, [:crash(1, 50, 50), :crash(2, 150, 10)], 1000), [0, 70, 120])
  var cluster = cluster_for(plan)
  while cluster.now < 200 {
    live: List<NodeId> = if cluster.now < 50 {
      [1, 2, 3]
    } else if cluster.now < 120 {
      [2, 3]
    } else {
      [3]
    }

    expect cluster.live_nodes() == live
    cluster.tick()
  }
}

test "a retired node's view goes to the next node, and is lost if that one is down" {
  plan = retiring(plan_for(clear, [:crash(0, 40, 20)], 1000), [none, none, none, 10])
  var cluster = cluster_for(plan)
  while cluster.now < 100 {
    if cluster.now is 10 | 50 | 70 { cluster.see(3, 0, u64(cluster.now)) }
    cluster.tick()
    if cluster.now == 11 {
      counts = [0, 1, 2].map(id => cluster.estimate(id, [0], 1000)?.viewers.round())
      expect counts == [1.0, 0.0, 0.0]
    }
  }

  for id in 0..3 {
    expect cluster.estimate(id, [0], 1000)?.viewers.round() == 2.0
  }
}

// Node 0 is cut off when node 2 retires, and node 1 restarts afterward.
test "a retired node is named for what it hadn't passed on, until the window has slid past that" {
  plan =
    retiring(plan_for(clear, [:split(0, 0, 90, 60), :crash(1, 110, 10)], 1000), [none, none, 100])
  var cluster = cluster_for(plan)
  while cluster.now < 300 {
    if cluster.now is 50 | 99 { cluster.see(2, 0, u64(cluster.now)) }
    cluster.tick()
    if cluster.now == 140 { expect named_by(edit cluster, 0, 40) == [1, 3] }
  }

  for id in [0, 1, 3] {
    answer = cluster.estimate(id, [0], 1000) else panic("it's live")
    expect answer.viewers.round() == 1.0
    expect answer.gaps is [_, Gap { node: 2, from, until: some(100) }] and 80 <= from <= 99
    expect named_by(edit cluster, id, 201) == [1, 2]
    expect named_by(edit cluster, id, 200) == [1]
  }
}

test "the last node sends nothing once the others have retired" {
  var cluster = cluster_for(retiring(plan_for(clear, [], 1000), [40, none, 50, 30]))
  cluster.tick_until(50)
  sent = cluster.network.totals.sent
  cluster.tick_until(100)
  expect sent > 0 and cluster.network.totals.sent == sent
}

// The smallest ask has room for about eight missing stretches.
test "once the longest window has slid past them, retired nodes take up no room in packets" {
  plan = Plan {
    settings: Settings { nodes: 40, precision: 5, horizon: 300, grace, budget: 64 },
    interval: 3,
  }

  times: List<Time?> = List.filled_by(40, id => if id < 2 { none } else { 50 })
  var trial = Trial.new(retiring(plan, times), 1)
  trial.busy_until(600)

  for id in 0..2 {
    expect named_by(edit trial.cluster, id, 300).is_empty()
    sent = trial.cluster.nodes[id]?.peers[1 - id].outgoing else panic("it has answered")
    bulletin = wire.decode_bulletin(sent.bytes) else panic("it reads back")
    expect bulletin.news.all(item => item.node < 2 and item.span.from >= 590)
  }
}

data Exit { node: SmallId, at: Early }

// The survivor's own exits are left out, since the command refuses to retire every node.
fn times_of(exits: [Exit], survivor: SmallId) -> List<Time?> {
  List.filled_by(4, id => {
    exits.filter(exit => exit.node == id and id != survivor).map(exit => Time(exit.at)).min()
  })
}

test "whatever fails, a retired node's views are counted or named, but its time since isn't" (
  weather: Weather,
  faults: Faults,
  exits: List<Exit>,
  survivor: SmallId,
  seed: Int,
) {
  set_time_limit(120s)
  times = times_of(exits, survivor)
  var trial = Trial.new(retiring(plan_for(weather, faults, 200), times), seed)
  while trial.cluster.now < 500 {
    trial.busy_tick()
    if trial.cluster.now % 11 != 0 { continue }
    length = trial.rng.between(1, 200)
    trial.check_estimates([0], length)
    for id in trial.cluster.live_nodes() {
      expect trial.cluster.now < (times[id] else 1000)
      answer = trial.cluster.estimate(id, [0], length) else panic("it's live")
      for gap in answer.gaps {
        if times[gap.node] is some(retired) and retired <= trial.cluster.now {
          expect gap.until is some(until)
            and trial.cluster.now - length <= gap.from < until <= retired
        }
      }
    }
  }
}

test "after faults and retirements, the nodes that are left hold the same sketch" (
  weather: Weather,
  faults: Faults,
  exits: List<Exit>,
  survivor: SmallId,
  seed: Int,
) {
  set_time_limit(120s)
  times = times_of(exits, survivor)
  var trial = Trial.new(retiring(plan_for(weather, faults, 10_000), times), seed)
  trial.busy_until(450)
  trial.cluster.tick_until(2000)

  held = trial.cluster.entries_since(0)
  expect held.size == times.count(at => at is none) and held.all(other => other == held[0])

  // Nothing is lost once every fault and retirement is over.
  expect trial.cluster.entries_since(400)[0] == trial.central_entries_since(400)
}

type Leavers = Int where 30 <= it <= 100
type LongDelay = Int where 50 <= it <= 300

// Nodes 0 to 3 stay, and the rest retire together or one after another. Node 3 is then lost for
// good, perhaps halfway through a bulletin.
test "however many retire on a slow network, nodes that can reach each other get each other's news" (
  leavers: Leavers,
  first: Early,
  spacing: SmallId,
  lost_after: Early,
  is_split: Bool,
  max_delay: LongDelay,
  seed: Int,
) {
  set_time_limit(120s)
  (horizon, last) = (20 * max_delay, first + spacing * leavers)
  lost = Span { from: last + 4 * lost_after, until: 100_000 }
  plan = Plan {
    settings: Settings { nodes: 4 + leavers, precision: 5, horizon, grace, budget: 64 },
    interval: 1,
    conditions: Conditions {
      loss: 10,
      repeats: 5,
      max_delay,
      splits: if is_split { [Split { side: [3], during: lost }] } else { [] },
    },
    crashes: if is_split { [] } else { [Crash { node: 3, during: lost }] },
  }

  times =
    List.filled_by(4 + leavers, id => if id < 4 { none } else { Time(first + spacing * (id - 4)) })

  var trial = Trial.new(retiring(plan, times), seed)
  trial.busy_until(last + 2 * horizon)

  // They have all of each other's news for the older half of the window, at least.
  for id in 0..3 {
    answer = trial.cluster.estimate(id, [0], horizon) else panic("it's live")
    expect answer.gaps.all(gap => gap.node == 3 or gap.from >= trial.cluster.now - horizon / 2)
  }
}
