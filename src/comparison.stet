// What a report says: each node's estimate, beside the counts that it's judged against.
import ./cluster { Cluster }
import ./estimate { Estimate, Millis }
import ./estimator
import ./exact_counts { ExactCounts }
import ./knowledge { NodeId }
import ./register { Time }
import ./sketch { Sketch }
import ./traffic { Reach }

// The counts of one reach in one window.
pub data Comparison {
  label: Text? = none,
  length: Millis,
  exact: Int,
  // The estimate of one sketch that was given every view, which has no error from gossip.
  central: F64,
  by_node: List<Estimate?>,  // It's none for a node that's down or has retired.
}

pub data Report { at: Time, windows: List<Comparison>, retired: List<NodeId> = [] }

// The window is the `length` before the cluster's current millisecond.
pub fn of(
  edit cluster: Cluster,
  edit exact: ExactCounts,
  central: Sketch,
  reach: Reach,
  length: Millis,
) -> Comparison {
  var by_node = List<Estimate?>()
  for id in 0..cluster.nodes.size {
    // allow(slow-guard): checking the campaigns costs less than counting them
    by_node.push(cluster.estimate(id, reach.campaigns, length) catch _ {
      panic("every window is within the horizon")
    })
  }

  // allow(slow-guard): checking the campaigns costs less than counting them
  ranks = central.ranks_since(reach.campaigns, max(cluster.now - length, 0))
  Comparison {
    label: reach.label,
    length,
    exact: exact.count(reach.campaigns, length, cluster.now),
    central: estimator.count_distinct(ranks),
    by_node,
  }
}
