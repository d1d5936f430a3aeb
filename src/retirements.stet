// When nodes go out of service for good. That's planned, so every node knows it from the start.
import ./ids { NodeCount, NodeId }
import ./times { Time }

// A node that's past the end of the list never retires.
pub data Retirements { by_node: List<Time?> = [] }

// It's none if the node never retires.
pub fn Retirements.time_of(self, node: NodeId) -> Time? { try @by_node.get(node) }

pub fn Retirements.has_retired(self, node: NodeId, now: Time) -> Bool {
  claim result == (@time_of(node) is some(at) and at <= now)

  now >= (@time_of(node) else return false)
}

// The nodes that have retired, in order.
pub fn Retirements.retired_by(self, now: Time) -> List<NodeId> {
  var retired = List<NodeId>()
  for node in 0..@by_node.size {
    if @has_retired(node, now) { retired.push(node) }
  }

  retired
}

// A node that's added twice retires at the earlier time.
pub fn Retirements.add(edit self, node: NodeId, at: Time) {
  claim every other: NodeId {
    every time: Time {
      @has_retired(other, time)
        == ((old self).has_retired(other, time) or (other == node and time >= at))
    }
  }

  @by_node.grow_to(node + 1, none)
  @by_node[node] = min(at, @by_node[node] else at)
}

// The node that takes a view that's meant for this one. That's itself until it retires, and then
// the next higher one that hasn't, wrapping round to 0.
pub fn Retirements.taker_for(self, node: NodeId, nodes: NodeCount, now: Time) -> NodeId {
  require node < nodes
  claim result < nodes and not @has_retired(result, now)

  // It passes over only nodes that have retired.
  claim every other in 0..nodes {
    is_passed = if result >= node {
      node <= other < result
    } else {
      other >= node or other < result
    }

    if is_passed { @has_retired(other, now) }
  }

  for higher in node..nodes {
    if not @has_retired(higher, now) { return higher }
  }

  for lower in 0..node {
    if not @has_retired(lower, now) { return lower }
  }

  panic("some node never retires")
}
