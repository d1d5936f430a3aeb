// The terms in the claims about knowledge and bulletins.
part of knowledge

pub spec fn mentions(news: [News], node: NodeId, time: Time) -> Bool {
  any item in news { item.node == node and item.span.has(time) }
}

pub spec fn Bulletin.is_honest_about(self, view: View) -> Bool {
  not mentions(@news, view.node, view.entry.mark.seen) or sketch.reflects(@entries, view.entry)
}

// Whether it leaves out none of these views that its news covers, and makes up no others.
pub spec fn Bulletin.is_true_to(self, views: Views) -> Bool {
  (every view in views.list { @is_honest_about(view) })
    and every entry in @entries { is_real(entry, views) }
}

// Whether all its news is of times before `end`.
pub spec fn Bulletin.is_before(self, end: Time) -> Bool {
  every item in @news { item.span.until <= end }
}

pub spec fn Knowledge.covers(self, node: NodeId, time: Time) -> Bool {
  node < @coverage.size and @coverage[node].has(time)
}

// A node has no views once it has retired, so there's no news to miss.
pub spec fn Knowledge.is_missing(self, node: NodeId, time: Time) -> Bool {
  not @covers(node, time) and not @retirements.has_retired(node, time)
}

pub spec fn Knowledge.is_honest_about(self, view: View) -> Bool {
  not @covers(view.node, view.entry.mark.seen) or @sketch.reflects(view.entry)
}

pub spec fn Knowledge.is_true_to(self, views: Views) -> Bool {
  (every view in views.list { @is_honest_about(view) })
    and every probe: Entry { not @sketch.reflects(probe) or is_real(probe, views) }
}

// Whether each view is of a node that was there, and hadn't retired.
pub spec fn Knowledge.is_possible(self, views: Views) -> Bool {
  every view in views.list {
    view.node < @coverage.size and not @retirements.has_retired(view.node, view.entry.mark.seen)
  }
}

// Whether it has all the entries and the news that `other` has from `start` on.
pub spec fn Knowledge.has_all_of(self, other: Knowledge, start: Int) -> Bool {
  (every probe: Entry {
    probe.mark.seen < start or not other.sketch.reflects(probe) or @sketch.reflects(probe)
  })
    and every node: NodeId {
      every time: Time {
        time < start or not other.covers(node, time) or @covers(node, time)
      }
    }
}

// Whether all that's known is from before `end`.
pub spec fn Knowledge.is_before(self, end: Time) -> Bool {
  (every probe: Entry { not @sketch.reflects(probe) or probe.mark.seen < end })
    and every node: NodeId {
      every time: Time { not @covers(node, time) or time < end }
    }
}

pub spec fn is_oldest_first(news: [News]) -> Bool {
  every j in 0..news.size {
    every i in 0..j { news[i].span.from <= news[j].span.from }
  }
}

// Whether a peer that says it lacks this news is asking for a node's news of this time. Its list
// may have been cut short, so it's also asking for everything from where the last item begins.
pub spec fn wants(lacks: [News], node: NodeId, time: Time) -> Bool {
  mentions(lacks, node, time) or time >= (lacks.last()?.span.from else 0)
}

// Whether the list asks for all that's missing from `oldest` on, and for no time before the first
// that is.
pub spec fn Knowledge.is_asked_for(self, lacks: [News], oldest: Time) -> Bool {
  (every node: NodeId {
    every time: Time {
      if node < @coverage.size and time >= oldest and @is_missing(node, time) {
        wants(lacks, node, time)
      }
    }
  })
    and lacks.first() is some(first)
    and first.node < @coverage.size
    and first.span.from >= oldest
    and @is_missing(first.node, first.span.from)
    and every node: NodeId {
      every time: Time { not wants(lacks, node, time) or time >= first.span.from }
    }
}

pub spec fn Knowledge.knows_more(self, lacks: [News], node: NodeId, time: Time) -> Bool {
  @covers(node, time) and wants(lacks, node, time)
}

// Whether it has news that the peer wants of some time from `oldest` to `latest`, inclusive.
pub spec fn Knowledge.knows_more_by(self, lacks: [News], oldest: Time, latest: Time) -> Bool {
  any node: NodeId {
    any time: Time { oldest <= time <= latest and @knows_more(lacks, node, time) }
  }
}
