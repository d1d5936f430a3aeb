// The lemmas about merging, pruning and combining campaigns.
part of sketch

// A claim can't call a method that edits, so these two make the edit on a copy.
fn merged(sketch: Sketch, entries: [Entry]) -> Sketch {
  require every entry in entries { entry.register < sketch.registers.size }

  var after = copy sketch
  after.merge(entries)
  after
}

fn pruned(sketch: Sketch, start: Time, range: Range) -> Sketch {
  require range.from <= range.until <= sketch.registers.size

  var after = copy sketch
  after.forget_before(start, range)
  after
}

proof fn same_reflections_are_equal(a: Sketch, b: Sketch) {
  require a.precision == b.precision and a.campaigns == b.campaigns
  require every probe: Entry { a.reflects(probe) == b.reflects(probe) }
  claim a == b

  prove every at in 0..a.registers.size { a.registers[at] == b.registers[at] } by {
    prove every mark: Mark {
      a.reflects(Entry { register: at, mark }) == b.reflects(Entry { register: at, mark })
    }

    register.same_reflections_are_equal(a.registers[at], b.registers[at])
  }
}

// Merging the same entries in any order, any number of times, gives an identical sketch.
pub proof fn order_and_repeats_are_ignored(sketch: Sketch, a: [Entry], b: [Entry]) {
  require every entry in a { entry.register < sketch.registers.size and b.has(entry) }
  require every entry in b { a.has(entry) }
  claim merged(sketch, a) == merged(sketch, b)

  same_reflections_are_equal(merged(sketch, a), merged(sketch, b))
}

// Nor does it matter how the entries are divided among messages.
pub proof fn batching_is_ignored(sketch: Sketch, entries: [Entry], cut: Size) {
  require every entry in entries { entry.register < sketch.registers.size }
  require cut <= entries.size
  claim merged(merged(sketch, entries[..cut]), entries[cut..]) == merged(sketch, entries)

  same_reflections_are_equal(
    merged(merged(sketch, entries[..cut]), entries[cut..]),
    merged(sketch, entries),
  )
}

proof fn same_ranks(a: [Int], b: [Int], start: Time) {
  require a.size == b.size
  require every rank in a { 0 <= rank <= 63 }
  require every rank in b { 0 <= rank <= 63 }
  require every probe: Entry {
    if probe.register < a.size and probe.mark.seen == start {
      (a[probe.register] >= probe.mark.rank) == (b[probe.register] >= probe.mark.rank)
    }
  }

  claim a == b

  prove every at in 0..a.size { a[at] == b[at] } by {
    spec probe = Entry { register: at, mark: Mark { rank: max(max(a[at], b[at]), 1), seen: start } }
    prove (a[probe.register] >= probe.mark.rank) == (b[probe.register] >= probe.mark.rank)
  }
}

// Forgetting old entries never changes the answer for a window that begins after them.
pub proof fn pruning_keeps_answers(
  sketch: Sketch,
  campaigns: [Campaign],
  cutoff: Time,
  range: Range,
  start: Time,
) {
  require range.from <= range.until <= sketch.registers.size
  require cutoff <= start and every campaign in campaigns { campaign < sketch.campaigns }
  claim pruned(sketch, cutoff, range).ranks_since(campaigns, start)
    == sketch.ranks_since(campaigns, start)

  same_ranks(
    pruned(sketch, cutoff, range).ranks_since(campaigns, start),
    sketch.ranks_since(campaigns, start),
    start,
  )
}

// Discarding outdone entries never changes an answer: each register gives the highest rank of all
// the entries that it was ever given for the window, in any of the campaigns and in no other.
pub proof fn discarding_keeps_answers(
  precision: Precision,
  count: CampaignCount,
  entries: [Entry],
  campaigns: [Campaign],
  probe: Entry,
) {
  require every entry in entries { entry.register < count << precision }
  require every campaign in campaigns { campaign < count }
  require probe.register < 1 << precision

  spec sketch = merged(Sketch.new(precision, count), entries)
  claim (sketch.ranks_since(campaigns, probe.mark.seen)[probe.register] >= probe.mark.rank)
    == any campaign in campaigns {
      any entry in entries {
        entry.register == (campaign << precision) + probe.register
          and entry.mark.seen >= probe.mark.seen
          and entry.mark.rank >= probe.mark.rank
      }
    }
}

// A view, before its viewer is scrambled.
pub data Sighting { campaign: Campaign, viewer: u64, seen: Time }

// Some campaigns together have the ranks of one campaign that had all their views. So a viewer of
// several is counted once, and the views of other campaigns change nothing.
pub proof fn campaigns_count_as_one(
  precision: Precision,
  count: CampaignCount,
  views: [Sighting],
  campaigns: [Campaign],
  start: Time,
) {
  require every view in views { view.campaign < count }
  require every campaign in campaigns { campaign < count }

  spec all = views.map(
    view => entry_for(view.viewer, view.seen, precision).in_campaign(view.campaign, precision)
  )
  spec chosen = views
    .filter(view => campaigns.has(view.campaign))
    .map(view => entry_for(view.viewer, view.seen, precision))
  spec apart = merged(Sketch.new(precision, count), all).ranks_since(campaigns, start)
  spec as_one = merged(Sketch.new(precision), chosen).ranks_since([0], start)
  claim apart == as_one

  // No two campaigns share a register.
  prove every probe: Entry {
    every campaign in campaigns {
      if probe.register < 1 << precision and reflects(all, probe.in_campaign(campaign, precision)) {
        any view in views {
          view.campaign == campaign
            and reflects([entry_for(view.viewer, view.seen, precision)], probe)
        }
      }
    }
  } by {
    cases precision
  }

  prove every probe: Entry {
    if probe.register < 1 << precision {
      reflects(chosen, probe)
        == any campaign in campaigns { reflects(all, probe.in_campaign(campaign, precision)) }
    }
  }

  same_ranks(apart, as_one, start)
}
