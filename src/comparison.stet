// What a report says: each node's estimate, beside the counts that it's judged against.
import ./cluster { Cluster }
import ./estimate { Estimate }
import ./estimator
import ./exact_counts { ExactCounts }
import ./ids { NodeId }
import ./sketch { Sketch }
import ./times { Millis, Time }
import ./traffic { Reach }

// What a node has to say for a window. One that retires while it's down is retired from then on.
pub type NodeState = up(Estimate) | down | retired

// The counts of one reach in one window.
pub data Comparison {
  label: Text? = none,
  length: Millis,
  exact: Int,
  // The estimate of one sketch that was given every view, which has no error from gossip.
  central: F64,
  by_node: List<NodeState>,
}

pub data Report { at: Time, windows: List<Comparison> }

// The window is the `length` before the cluster's current millisecond.
pub fn of(
  edit cluster: Cluster,
  edit exact: ExactCounts,
  central: Sketch,
  reach: Reach,
  length: Millis,
) -> Comparison {
  var by_node = List<NodeState>()
  for id in 0..cluster.nodes.size { by_node.push(state_of(edit cluster, id, reach, length)) }

  // allow(slow-guard): checking the campaigns costs less than counting them
  ranks = central.ranks_since(reach.campaigns, max(cluster.now - length, 0))
  Comparison {
    label: reach.label,
    length,
    exact: exact.count(reach.campaigns, length, cluster.now),
    central: estimator.count_distinct(ranks),
    by_node,
  }
}

fn state_of(edit cluster: Cluster, id: NodeId, reach: Reach, length: Millis) -> NodeState {
  if cluster.has_retired(id) { return :retired }

  // allow(slow-guard): checking the campaigns costs less than counting them
  answer = cluster.estimate(id, reach.campaigns, length) catch _ {
    panic("every window is within the horizon")
  }

  :up(answer else return :down)
}
