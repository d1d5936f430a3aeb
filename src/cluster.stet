// Runs the nodes on the simulated network, a millisecond at a time, and crashes and restarts them.
import random
import ./coverage { Span }
import ./estimate { Estimate, Millis }
import ./knowledge { NodeId }
import ./network { Conditions, Network }
import ./node { Node, Settings }
import ./register { Time }

// For a while this node is down. It then starts again, with nothing in its memory.
pub data Crash { node: NodeId, during: Span }

pub data Plan {
  settings: Settings,
  interval: Millis,  // the time between one node's rounds
  conditions: Conditions = Conditions {},
  crashes: List<Crash> = [],
} where interval > 0

pub type Cluster {
  plan: Plan,
  pub readonly now: Time = 0,
  pub readonly nodes: List<Node?>,  // A node is none while it's down.
  pub readonly network: Network,
}

pub fn Cluster.new(plan: Plan, take rng: random.Rng) -> Cluster {
  var cluster = Cluster {
    plan,
    nodes: List.filled(plan.settings.nodes, none),
    network: Network.new(plan.conditions, rng),
  }

  cluster.stop_and_start_nodes()
  cluster
}

pub fn Cluster.live_nodes(self) -> List<NodeId> {
  var live = List<NodeId>()
  for id, node in @nodes {
    if node is not none { live.push(id) }
  }

  live
}

pub fn Cluster.see(edit self, id: NodeId, viewer: u64) {
  edit node = @nodes[id] else panic("a node that's down has no viewers")
  node.see(viewer, @now)
}

// It's none if the node is down.
pub fn Cluster.estimate(edit self, id: NodeId, length: Millis) -> Estimate? {
  edit node = @nodes[id] else return none
  node.estimate(length, @now)
}

pub fn Cluster.tick(edit self) {
  @now += 1
  @stop_and_start_nodes()
  @deliver_packets()
  @run_rounds()
}

fn Cluster.stop_and_start_nodes(edit self) {
  for id in 0..@nodes.size {
    if @plan.crashes.any(crash => crash.node == id and crash.during.has(@now)) {
      @nodes[id] = none
    } else if @nodes[id] is none {
      @nodes[id] = Node.new(id, @plan.settings, @now)
    }
  }
}

fn Cluster.deliver_packets(edit self) {
  while @network.next_arrival(@now) is some(packet) {
    edit node = @nodes[packet.to] else continue
    answer = node.receive(packet.bytes, @now) catch problem {
      panic("a node refused its peer's packet: {problem}")
    }

    if answer is some(reply) { @network.send(packet.to, reply, @now) }
  }
}

// The nodes' rounds are spread evenly over the interval.
fn Cluster.run_rounds(edit self) {
  phase = @now % @plan.interval
  for id in 0..@nodes.size {
    if phase != @plan.interval * id / @nodes.size { continue }
    edit node = @nodes[id] else continue
    if node.round(@now) is some(ask) { @network.send(id, ask, @now) }
  }
}
