// Runs the nodes on the simulated network, a millisecond at a time, and crashes, restarts and
// retires them.
import random
import ./estimate { Estimate }
import ./estimator
import ./ids { Campaign, NodeId }
import ./network { Conditions, Network }
import ./node { Node, Packet, Settings }
import ./proofs/history { Made }
import ./proofs/views { View, Views }
import ./sketch
import ./times { Millis, Span, Time }

// For a while this node is down. It then starts again, with nothing in its memory.
pub data Crash { node: NodeId, during: Span }

pub data Plan {
  settings: Settings,
  interval: Millis,  // the time between one node's rounds
  conditions: Conditions = Conditions {},
  crashes: List<Crash> = [],
} where interval > 0

fn Plan.is_out_of_service(self, id: NodeId, now: Time) -> Bool {
  @settings.retirements.has_retired(id, now)
    or @crashes.any(crash => crash.node == id and crash.during.has(now))
}

pub type Cluster {
  plan: Plan,
  pub readonly now: Time = 0,
  pub readonly nodes: List<Node?>,  // A node is none while it's down, and once it has retired.
  pub readonly network: Network,
  // Every view, even at a node that was down, and every bulletin that a node has made.
  views: ProofOnly<Views> = proof_only(Views { list: [] }),
  made: ProofOnly<List<Made>> = proof_only([]),
}
  claim @nodes.size == @plan.settings.nodes
  claim every method { (old @views.list).is_prefix_of(@views.list) }
  claim every view in @views.list { view.node < @nodes.size and view.entry.mark.seen <= @now }
  claim every id, slot in @nodes {
    slot is not some(node)
      or (node.id == id and node.settings == @plan.settings and node.now <= @now)
  }

  // From the millisecond that it retires, a node is never up and has no views.
  claim every id, slot in @nodes {
    slot is none or not @plan.settings.retirements.has_retired(id, @now)
  }

  claim every view in @views.list {
    not @plan.settings.retirements.has_retired(view.node, view.entry.mark.seen)
  }

  // Whatever is lost, repeated, delayed or restarted, each node stays true to the real views.
  claim every slot in @nodes { slot is not some(node) or node.is_true_to(@views) }

  // That's because each bulletin was, and no node takes anything else for one.
  claim every one in @made {
    one.bulletin.is_true_to(@views) and one.bulletin.stamp <= @now
  }

  claim history.has_unique_stamps(@made)
  claim every slot in @nodes { slot is not some(node) or history.has_only(node, @made) }
  claim every packet: Packet {
    not @network.carries(packet) or history.is_genuine(packet, @made)
  }

pub fn Cluster.new(plan: Plan, take rng: random.Rng) -> Cluster {
  var cluster = Cluster {
    plan,
    nodes: List.filled(plan.settings.nodes, none),
    network: Network.new(plan.conditions, rng),
  }

  cluster.move_to(0)
  cluster
}

pub fn Cluster.live_nodes(self) -> List<NodeId> {
  var live = List<NodeId>()
  for id, node in @nodes {
    if node is not none { live.push(id) }
  }

  live
}

pub fn Cluster.has_retired(self, id: NodeId) -> Bool {
  @plan.settings.retirements.has_retired(id, @now)
}

// A view that's meant for a retired node goes to another. One at a node that's down still happens,
// but no node has it.
pub fn Cluster.see(edit self, meant_for: NodeId, campaign: Campaign, viewer: u64) {
  require campaign < @plan.settings.campaigns
  spec precision = old @plan.settings.precision
  spec entry = sketch.entry_for(viewer, old @now, precision).in_campaign(campaign, precision)
  claim @views.list
    == old @views.list + [
      View {
        node: @plan.settings.retirements.taker_for(meant_for, @plan.settings.nodes, @now),
        entry,
      },
    ]

  id = @plan.settings.retirements.taker_for(meant_for, @plan.settings.nodes, @now)
  spec view = View { node: id, entry }
  if edit @nodes[id] is some(node) { node.see(campaign, viewer, @now) }
  prove every other, slot in @nodes {
    if slot is some(live) { live.is_true_to(@views.and_then(view)) }
  } by {
    if other != id and slot is some(live) { history.node_stays_true(live, @views, view) }
  }

  @views = proof_only(@views.and_then(view))
}

// It's none if the node is down or has retired.
pub fn Cluster.estimate(edit self, id: NodeId, campaigns: [Campaign], length: Millis) -> Estimate? {
  require every campaign in campaigns { campaign < @plan.settings.campaigns }
  claim if id < @nodes.size {
    fails == (@nodes[id] is not none and length > @plan.settings.horizon)
  }

  claim if succeeds { (result is none) == (@nodes[id] is none) }

  // No node is named for the time since it retired.
  claim if succeeds and result is some(answer) {
    every gap in answer.gaps {
      if @plan.settings.retirements.time_of(gap.node) is some(retired) and retired <= @now {
        gap.until is some(until) and gap.from < until <= retired
      }
    }
  }

  // The count is of ranks that allow for just the views of these campaigns that really happened
  // in the window, apart from those in the grace and those of a node that's named.
  spec window = estimate.recent(old @now, length, old @plan.settings.grace)
  claim if succeeds and result is some(answer) and @nodes[id] is some(node) {
    identical(
      answer.viewers,
      estimator.count_distinct(node.known.sketch.ranks_since(campaigns, window.start)),
    )
      and estimate.is_accounted_for(
        @views,
        campaigns,
        @plan.settings.precision,
        window,
        node.known.sketch.ranks_since(campaigns, window.start),
        answer.gaps,
      )
  }

  edit node = @nodes[id] else return none

  // allow(slow-guard): checking the campaigns costs less than counting them
  node.estimate(campaigns, length, @now)
}

pub fn Cluster.tick(edit self) {
  // A node that has retired sends nothing.
  claim before Network.send(_, from, _, now) {
    not (old @plan.settings.retirements).has_retired(from, now)
  }

  @move_to(@now + 1)
  @deliver_packets()
  @run_rounds()
}

// Sets the clock, and stops and starts the nodes as planned. This and `deliver_packets` are
// inlined, since most milliseconds of a quiet run have little else in them.
inline fn Cluster.move_to(edit self, now: Time) {
  proved require now >= @now

  // A node that starts now will vouch for this millisecond, so it can't have had a view in it yet.
  proved require every view in @views.list { view.entry.mark.seen < now }

  @now = now
  for id in 0..@nodes.size {
    if @plan.is_out_of_service(id, now) {
      @nodes[id] = none
    } else if @nodes[id] is none {
      @nodes[id] = Node.new(id, @plan.settings, now)
    }
  }
}

inline fn Cluster.deliver_packets(edit self) {
  while @network.next_arrival(@now) is some(packet) { @deliver(packet) }
}

fn Cluster.deliver(edit self, packet: Packet) {
  proved require history.is_genuine(packet, @made)

  edit node = @nodes[packet.to] else return
  answer = node.receive(packet.bytes, @now) catch problem {
    panic("a node refused its peer's packet: {problem}")
  }

  reply = answer else return
  @made = proof_only(@made + history.made_for(node, reply.to))
  @network.send(packet.to, reply, @now)
}

// The nodes' rounds are spread evenly over the interval.
fn Cluster.run_rounds(edit self) {
  phase = @now % @plan.interval
  for id in 0..@nodes.size {
    if phase == @plan.interval * id / @nodes.size { @run_round(id) }
  }
}

fn Cluster.run_round(edit self, id: NodeId) {
  edit node = @nodes[id] else return
  if node.round(@now) is some(ask) { @network.send(id, ask, @now) }
}
