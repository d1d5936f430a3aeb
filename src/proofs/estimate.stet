// The terms in the claims about whom an estimate names, and what it counts.
part of estimate

pub spec fn names(gaps: [Gap], node: NodeId) -> Bool {
  any gap in gaps { gap.node == node }
}

pub spec fn is_covered(known: Knowledge, node: NodeId, window: Window) -> Bool {
  every time: Time {
    if window.start <= time < window.due { not known.is_missing(node, time) }
  }
}

// A retirement that's still to come doesn't end a gap.
spec fn ends_gap(known: Knowledge, node: NodeId, window: Window, time: Time) -> Bool {
  known.covers(node, time) or (time <= window.end and known.retirements.has_retired(node, time))
}

// Whether the gap begins at the first moment of the window that its node's news doesn't cover, and
// lasts until the next moment that it does, or until the node retired.
pub spec fn Gap.is_first_in(self, known: Knowledge, window: Window) -> Bool {
  window.start <= @from < window.due
    and known.is_missing(@node, @from)
    and is_covered(known, @node, Window { ..window, due: @from })
    and (@until is not some(until) or (@from < until and ends_gap(known, @node, window, until)))
    and every time: Time {
      if time >= @from and ends_gap(known, @node, window, time) {
        @until is some(until) and until <= time
      }
    }
}

pub spec fn is_in_order(gaps: [Gap]) -> Bool {
  every j in 0..gaps.size {
    every i in 0..j { gaps[i].node < gaps[j].node }
  }
}

// Whether these ranks allow for the view, if it's of one of these campaigns.
pub spec fn allows_for(
  ranks: [Int],
  campaigns: [Campaign],
  precision: Precision,
  view: View,
) -> Bool {
  every campaign in campaigns {
    at = view.entry.register - (campaign << precision)
    if 0 <= at < ranks.size { ranks[at] >= view.entry.mark.rank }
  }
}

// Whether these ranks allow for each view of the campaigns in the window that's due, unless its
// node is named for a gap that began by then, and for nothing but their views in the window.
pub spec fn is_accounted_for(
  views: Views,
  campaigns: [Campaign],
  precision: Precision,
  window: Window,
  ranks: [Int],
  gaps: [Gap],
) -> Bool {
  ranks.size == 1 << precision
    and (every view in views.list {
      mark = view.entry.mark
      not (window.start <= mark.seen < window.due)
        or (any gap in gaps { gap.node == view.node and gap.from <= mark.seen })
        or allows_for(ranks, campaigns, precision, view)
    })
    and every probe: Entry {
      if probe.mark.seen == window.start
          and probe.register < ranks.size
          and ranks[probe.register] >= probe.mark.rank {
        any campaign in campaigns { is_real(probe.in_campaign(campaign, precision), views) }
      }
    }
}
