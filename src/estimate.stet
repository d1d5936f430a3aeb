// A node's answer for a window, with the nodes that it can't vouch for.
part proofs/estimate

import ./estimator
import ./ids { Campaign, NodeId }
import ./knowledge { Knowledge }
import ./proofs/views { View, Views, is_real }
import ./sketch { Entry, Precision }
import ./times { Millis, Time }

// A window that ends now. A node is named unless its news covers all of `start..due`, or all of
// that until it retired.
pub data Window { start: Time, due: Time, end: Time }

// The last `length` before `now`, or all of time if there's been less. News always takes a while to
// arrive, so it's excused the last `grace` of that, but never more than a tenth of it, or a count
// that named nobody could still be far too low.
pub fn recent(now: Time, length: Millis, grace: Millis) -> Window {
  claim result.start == max(now - length, 0) and result.end == now
  claim result.due == max(now - grace, (result.start + 9 * now).ceil_div(10))

  // However long the grace, a node with no news from inside the window can't go unnamed.
  claim if now > 0 and length > 0 { result.start < result.due <= now }

  elapsed = min(length, now)
  Window { start: now - elapsed, due: now - min(grace, elapsed / 10), end: now }
}

// The first stretch of a window that a node's news doesn't cover.
pub data Gap {
  node: NodeId,
  from: Time,
  until: Time?,  // This is none if there's no later news, and the node hasn't retired.
}

pub data Estimate { viewers: F64, gaps: List<Gap> }

// The viewers of any of these campaigns.
pub fn of(known: Knowledge, campaigns: [Campaign], window: Window) -> Estimate {
  require every campaign in campaigns { campaign < known.sketch.campaigns }
  spec ranks = known.sketch.ranks_since(campaigns, window.start)
  claim identical(result.viewers, estimator.count_distinct(ranks))

  // It names each node whose news doesn't cover the window, and no other.
  claim every node: NodeId {
    if node < known.coverage.size {
      names(result.gaps, node) == not is_covered(known, node, window)
    }
  }

  // It names each of those once, with the first stretch that's missing.
  claim is_in_order(result.gaps)
  claim every gap in result.gaps {
    gap.node < known.coverage.size and gap.is_first_in(known, window)
  }

  // No view is silently left out: either its node is named, or it's in the ranks that are counted.
  // This is about one view, so it holds even if the node is wrong about others.
  claim every view: View {
    if view.node < known.coverage.size
        and not known.retirements.has_retired(view.node, view.entry.mark.seen)
        and known.is_honest_about(view)
        and window.start <= view.entry.mark.seen < window.due {
      names(result.gaps, view.node) or allows_for(ranks, campaigns, known.sketch.precision, view)
    }
  }

  // If it's true to all the views, no rank is inflated either, and a view that's left out is no
  // earlier than its node's gap. A node's claims rest on this one.
  claim every views: Views {
    if known.is_true_to(views) and known.is_possible(views) {
      is_accounted_for(views, campaigns, known.sketch.precision, window, ranks, result.gaps)
    }
  }

  viewers = estimator.count_distinct(known.sketch.ranks_since(campaigns, window.start))
  Estimate { viewers, gaps: gaps_in(known, window) }
}

fn gaps_in(known: Knowledge, window: Window) -> List<Gap> {
  claim every node: NodeId {
    if node < known.coverage.size { names(result, node) == not is_covered(known, node, window) }
  }

  claim is_in_order(result)
  claim every gap in result {
    gap.node < known.coverage.size and gap.is_first_in(known, window)
  }

  var gaps = List<Gap>()
  for node, covered in known.coverage {
    from = covered.first_missing(window.start)
    if from < window.due and not known.retirements.has_retired(node, from) {
      gaps.push(Gap { node, from, until: end_of_gap(known, node, from, window.end) })
    }
  }

  gaps
}

fn end_of_gap(known: Knowledge, node: NodeId, from: Time, now: Time) -> Time? {
  resumes = known.coverage[node].first_covered(from)
  retires = known.retirements.time_of(node) else return resumes
  if retires > now { resumes } else { min(resumes else retires, retires) }
}
