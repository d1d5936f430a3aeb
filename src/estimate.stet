// A node's answer for a window, with the nodes that it can't vouch for.
import ./estimator
import ./knowledge { Knowledge, NodeId, View, Views }
import ./register { Time }
import ./sketch { Campaign, Entry, Precision }

// A length of time, in milliseconds.
pub type Millis = Size

// A window that ends now. A node is named unless its news covers all of `start..due`, or all of
// that until it retired.
pub data Window { start: Time, due: Time, end: Time }

// The last `length` before `now`, or all of time if there's been less. News always takes a while to
// arrive, so it's excused the last `grace` of that, but never more than a tenth of it, or a count
// that named nobody could still be far too low.
pub fn recent(now: Time, length: Millis, grace: Millis) -> Window {
  claim result.start == max(now - length, 0) and result.end == now
  claim result.due == max(now - grace, (result.start + 9 * now).ceil_div(10))

  // However long the grace, a node with no news from inside the window can't go unnamed.
  claim if now > 0 and length > 0 { result.start < result.due <= now }

  elapsed = min(length, now)
  Window { start: now - elapsed, due: now - min(grace, elapsed / 10), end: now }
}

// The first stretch of a window that a node's news doesn't cover.
pub data Gap {
  node: NodeId,
  from: Time,
  until: Time?,  // This is none if there's no later news, and the node hasn't retired.
}

pub data Estimate { viewers: F64, gaps: List<Gap> }

pub spec fn names(gaps: [Gap], node: NodeId) -> Bool {
  any gap in gaps { gap.node == node }
}

pub spec fn is_covered(known: Knowledge, node: NodeId, window: Window) -> Bool {
  every time: Time {
    if window.start <= time < window.due { not known.is_missing(node, time) }
  }
}

// A retirement that's still to come doesn't end a gap.
spec fn ends_gap(known: Knowledge, node: NodeId, window: Window, time: Time) -> Bool {
  known.covers(node, time) or (time <= window.end and known.retirements.has_retired(node, time))
}

// Whether the gap begins at the first moment of the window that its node's news doesn't cover, and
// lasts until the next moment that it does, or until the node retired.
pub spec fn Gap.is_first_in(self, known: Knowledge, window: Window) -> Bool {
  window.start <= @from < window.due
    and known.is_missing(@node, @from)
    and is_covered(known, @node, Window { ..window, due: @from })
    and (@until is not some(until) or (@from < until and ends_gap(known, @node, window, until)))
    and every time: Time {
      if time >= @from and ends_gap(known, @node, window, time) {
        @until is some(until) and until <= time
      }
    }
}

pub spec fn is_in_order(gaps: [Gap]) -> Bool {
  every j in 0..gaps.size {
    every i in 0..j { gaps[i].node < gaps[j].node }
  }
}

// Whether these ranks allow for the view, if it's of one of these campaigns.
pub spec fn allows_for(
  ranks: [Int],
  campaigns: [Campaign],
  precision: Precision,
  view: View,
) -> Bool {
  every campaign in campaigns {
    at = view.entry.register - (campaign << precision)
    if 0 <= at < ranks.size { ranks[at] >= view.entry.mark.rank }
  }
}

// Whether these ranks allow for each view of the campaigns in the window that's due, unless its
// node is named for a gap that began by then, and for nothing but their views in the window.
pub spec fn is_accounted_for(
  views: Views,
  campaigns: [Campaign],
  precision: Precision,
  window: Window,
  ranks: [Int],
  gaps: [Gap],
) -> Bool {
  ranks.size == 1 << precision
    and (every view in views.list {
      mark = view.entry.mark
      not (window.start <= mark.seen < window.due)
        or (any gap in gaps { gap.node == view.node and gap.from <= mark.seen })
        or allows_for(ranks, campaigns, precision, view)
    })
    and every probe: Entry {
      if probe.mark.seen == window.start
          and probe.register < ranks.size
          and ranks[probe.register] >= probe.mark.rank {
        any campaign in campaigns {
          knowledge.is_real(probe.in_campaign(campaign, precision), views)
        }
      }
    }
}

// The viewers of any of these campaigns.
pub fn of(known: Knowledge, campaigns: [Campaign], window: Window) -> Estimate {
  require every campaign in campaigns { campaign < known.sketch.campaigns }
  spec ranks = known.sketch.ranks_since(campaigns, window.start)
  claim identical(result.viewers, estimator.count_distinct(ranks))

  // It names each node whose news doesn't cover the window, and no other.
  claim every node: NodeId {
    if node < known.coverage.size {
      names(result.gaps, node) == not is_covered(known, node, window)
    }
  }

  // It names each of those once, with the first stretch that's missing.
  claim is_in_order(result.gaps)
  claim every gap in result.gaps {
    gap.node < known.coverage.size and gap.is_first_in(known, window)
  }

  // No view is silently left out: either its node is named, or it's in the ranks that are counted.
  claim every view: View {
    if view.node < known.coverage.size
        and not known.retirements.has_retired(view.node, view.entry.mark.seen)
        and known.is_honest_about(view)
        and window.start <= view.entry.mark.seen < window.due {
      names(result.gaps, view.node) or allows_for(ranks, campaigns, known.sketch.precision, view)
    }
  }

  claim every views: Views {
    if known.is_true_to(views) and known.is_possible(views) {
      is_accounted_for(views, campaigns, known.sketch.precision, window, ranks, result.gaps)
    }
  }

  viewers = estimator.count_distinct(known.sketch.ranks_since(campaigns, window.start))
  Estimate { viewers, gaps: gaps_in(known, window) }
}

fn gaps_in(known: Knowledge, window: Window) -> List<Gap> {
  claim every node: NodeId {
    if node < known.coverage.size { names(result, node) == not is_covered(known, node, window) }
  }

  claim is_in_order(result)
  claim every gap in result {
    gap.node < known.coverage.size and gap.is_first_in(known, window)
  }

  var gaps = List<Gap>()
  for node, covered in known.coverage {
    from = covered.first_missing(window.start)
    if from < window.due and not known.retirements.has_retired(node, from) {
      gaps.push(Gap { node, from, until: end_of_gap(known, node, from, window.end) })
    }
  }

  gaps
}

fn end_of_gap(known: Knowledge, node: NodeId, from: Time, now: Time) -> Time? {
  resumes = known.coverage[node].first_covered(from)
  retires = known.retirements.time_of(node) else return resumes
  if retires > now { resumes } else { min(resumes else retires, retires) }
}
