// What a node knows: a sketch, and for each node, the times whose views are in that sketch.
//
// Coverage only ever travels in a bulletin, together with the entries that back it. That keeps it
// honest, which means that every view that it covers is reflected in the sketch. It's for all the
// campaigns at once, so news of a node also says which of them it hasn't shown.
part proofs/knowledge

import ./coverage { Coverage }
import ./ids { CampaignCount, NodeCount, NodeId, max_nodes }
import ./index { Index }
import ./proofs/views { View, Views, is_real }
import ./retirements { Retirements }
import ./sketch { Entry, Precision, Sketch }
import ./times { Span, Time }

// Says that all of a node's views in this span are accounted for.
pub data News { node: NodeId, span: Span }

pub data Bulletin { entries: List<Entry> = [], news: List<News> = [] }

pub type Knowledge {
  pub readonly sketch: Sketch,
  index: Index,
  pub readonly coverage: List<Coverage>,
  pub readonly retirements: Retirements,
}
  claim @coverage.size <= max_nodes and @index.describes(@sketch)
  claim every method {
    @coverage.size == old @coverage.size
      and @sketch.precision == old @sketch.precision
      and @sketch.campaigns == old @sketch.campaigns
      and @retirements == old @retirements
  }

pub fn Knowledge.new(
  nodes: NodeCount,
  precision: Precision,
  campaigns: CampaignCount = 1,
  retirements: Retirements = Retirements {},
) -> Knowledge {
  claim result.coverage.size == nodes and result.retirements == retirements
  claim result.sketch.precision == precision and result.sketch.campaigns == campaigns
  claim result.is_before(0)
  claim every view: View { result.is_honest_about(view) }

  Knowledge {
    sketch: Sketch.new(precision, campaigns),
    index: Index.new(campaigns << precision),
    coverage: List.filled(nodes, Coverage.new()),
    retirements,
  }
}

pub fn Knowledge.merge(edit self, bulletin: Bulletin) {
  require every entry in bulletin.entries { entry.register < @sketch.registers.size }
  require every item in bulletin.news { item.node < @coverage.size }
  claim every node: NodeId {
    every time: Time {
      @covers(node, time) == ((old self).covers(node, time) or mentions(bulletin.news, node, time))
    }
  }

  claim every probe: Entry {
    @sketch.reflects(probe)
      == ((old @sketch).reflects(probe) or sketch.reflects(bulletin.entries, probe))
  }

  // No covered view is lost. This is about one view, so it holds even if the bulletin is wrong
  // about others, or has entries that are made up.
  claim every view: View {
    if (old self).is_honest_about(view) and bulletin.is_honest_about(view) {
      @is_honest_about(view)
    }
  }

  // If both are true to all the views, nothing is made up either. A node's claims rest on this one.
  claim every views: Views {
    if (old self).is_true_to(views) and bulletin.is_true_to(views) { @is_true_to(views) }
  }

  @index.merge(edit @sketch, bulletin.entries)
  add_news(edit @coverage, bulletin.news)
}

fn add_news(edit coverage: List<Coverage>, news: [News]) {
  require every item in news { item.node < coverage.size }
  claim coverage.size == old coverage.size
  claim every node in 0..min(coverage.size, max_nodes) {
    every time: Time {
      coverage[node].has(time) == ((old coverage)[node].has(time) or mentions(news, node, time))
    }
  }

  for item in news { coverage[item.node].add(item.span) }
}

pub fn Knowledge.forget_before(edit self, start: Time) {
  claim every node: NodeId {
    every time: Time {
      @covers(node, time) == ((old self).covers(node, time) and time >= start)
    }
  }

  claim every probe: Entry {
    if @sketch.reflects(probe) { (old @sketch).reflects(probe) }
  }

  claim every probe: Entry {
    if probe.mark.seen >= start { @sketch.reflects(probe) == (old @sketch).reflects(probe) }
  }

  // As for merge, the first of these keeps any one view whatever else is wrong, and the second
  // rules out made-up entries too.
  claim every view: View {
    if (old self).is_honest_about(view) { @is_honest_about(view) }
  }

  claim every views: Views {
    if (old self).is_true_to(views) { @is_true_to(views) }
  }

  @index.forget_before(edit @sketch, start)
  for edit spans in @coverage { spans.forget_before(start) }
}

// The coverage from `start` on.
pub fn Knowledge.news_since(self, start: Time) -> List<News> {
  claim every item in result {
    item.span.from >= start and every time: Time {
      if item.span.has(time) { @covers(item.node, time) }
    }
  }

  claim every node: NodeId {
    every time: Time {
      if time >= start and @covers(node, time) { mentions(result, node, time) }
    }
  }

  claim every item in result { @covers(item.node, item.span.until - 1) }

  var news = List<News>()
  for node, covered in @coverage {
    for done, span in covered.spans {
      invariant every earlier in covered.spans[..done] {
        every time: Time {
          if time >= start and earlier.has(time) { node < max_nodes and mentions(news, node, time) }
        }
      }

      if span.until > start {
        news.push(News { node, span: Span { from: max(span.from, start), until: span.until } })
      }
    }
  }

  news
}

// All that's known from `start` on. An entry is only ever outdone by one that's at least as new, so
// this backs its own news, whatever its reader knows already.
pub fn Knowledge.bulletin_since(self, start: Time) -> Bulletin {
  claim every view: View {
    if @is_honest_about(view) { result.is_honest_about(view) }
  }

  claim every entry in result.entries { @sketch.reflects(entry) }

  Bulletin { entries: @index.entries_since(@sketch, start), news: @news_since(start) }
}

// The news from this span of time that's missing, oldest first.
pub fn Knowledge.lacks(self, within: Span) -> List<News> {
  claim is_oldest_first(result)
  claim every item in result {
    item.node < @coverage.size and within.has(item.span.from) and every time: Time {
      if item.span.has(time) { @is_missing(item.node, time) }
    }
  }

  claim every node: NodeId {
    every time: Time {
      if node < @coverage.size and within.has(time) and @is_missing(node, time) {
        mentions(result, node, time)
      }
    }
  }

  var lacks = List<News>()
  for node, covered in @coverage {
    until = min(@retirements.time_of(node) else within.until, within.until)
    if until <= within.from { continue }
    for span in covered.holes(Span { ..within, until }) { lacks.push(News { node, span }) }
  }

  lacks.sort_by_int(item => item.span.from)
  lacks
}

// The changes for a peer that lacks this news: all that's known from the first moment at which this
// node has something that it wants. Times before `oldest` are ignored, since no window has them.
pub fn Knowledge.changes_for(self, lacks: [News], oldest: Time) -> Bulletin {
  require every item in lacks { item.node < @coverage.size }

  // Whatever else this node has wrong, it passes on each view that it covers with the entry behind
  // it, and adds no entry of its own.
  claim every view: View {
    if @is_honest_about(view) { result.is_honest_about(view) }
  }

  claim every entry in result.entries { @sketch.reflects(entry) }

  // So if it's true to all the views, the changes are too. A node's claims rest on this one.
  claim every views: Views {
    if @is_true_to(views) { result.is_true_to(views) }
  }

  claim every end: Time {
    if @is_before(end) { result.is_before(end) }
  }

  // It has all the news that the peer wants.
  claim every node: NodeId {
    every time: Time {
      if time >= oldest and @knows_more(lacks, node, time) { mentions(result.news, node, time) }
    }
  }

  // And it has nothing from before the first of that, so a peer that's up to date gets nothing.
  claim every entry in result.entries { @knows_more_by(lacks, oldest, entry.mark.seen) }
  claim every item in result.news { @knows_more_by(lacks, oldest, item.span.from) }

  start = @first_wanted(lacks, oldest) else return Bulletin {}
  @bulletin_since(start)
}

fn Knowledge.first_wanted(self, lacks: [News], oldest: Time) -> Time? {
  require every item in lacks { item.node < @coverage.size }
  claim if result is some(first) {
    first >= oldest and any node: NodeId { @knows_more(lacks, node, first) }
  }

  claim every node: NodeId {
    every time: Time {
      if time >= oldest and @knows_more(lacks, node, time) {
        result is some(first) and first <= time
      }
    }
  }

  listed = lacks.filter_map(item => {
    first = try @coverage[item.node].first_covered(max(item.span.from, oldest))
    if first < item.span.until { first } else { none }
  })

  rest = max(lacks.last()?.span.from else 0, oldest)
  unlisted = @coverage.filter_map(covered => covered.first_covered(rest))
  (listed + unlisted).min()
}
