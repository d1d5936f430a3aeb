// A sliding HyperLogLog sketch. Its entries say which bit patterns were seen and when, but not who
// had them.
//
// Each campaign has its own registers, which follow those of the campaign before. So merging,
// pruning and gossip treat all the campaigns as one long sketch, and only counting tells them
// apart.
import splitmix
import ./register { Mark, Rank, Register, Time }

// A sketch has 2^precision registers for each campaign.
pub type Precision = Int where 4 <= it <= 16

pub const max_campaigns = 64

pub type Campaign = Int where 0 <= it < max_campaigns
pub type CampaignCount = Int where 1 <= it <= max_campaigns

pub data Entry { register: Size, mark: Mark }

// Moves an entry from the first campaign's registers to the same place in this campaign's.
pub fn Entry.in_campaign(self, campaign: Campaign, precision: Precision) -> Entry {
  require @register < 1 << precision

  Entry { register: (campaign << precision) + @register, mark: @mark }
}

// Scrambles a viewer's number. The top bits choose a register, and the run of zeros after them is
// the rank. The campaign has no part in it, so a viewer of several is counted once.
pub fn entry_for(viewer: u64, seen: Time, precision: Precision) -> Entry {
  claim result.register < 1 << precision and result.mark.seen == seen

  // Without the increment, viewer 0 would scramble to 0, the rarest pattern of all.
  hash = splitmix.mix(viewer +% splitmix.increment)
  rank = min((hash <<% precision).leading_zeros(), 64 - precision) + 1
  Entry { register: Size(hash >> (64 - precision)), mark: Mark { rank, seen } }
}

// Whether one of these entries outdoes `probe`, or is the same.
pub spec fn reflects(entries: [Entry], probe: Entry) -> Bool {
  any entry in entries {
    entry.register == probe.register and entry.mark.outdoes(probe.mark)
  }
}

// Some registers in a row. It includes `from`, but not `until`.
pub data Range { from: Size, until: Size }

pub fn Range.has(self, register: Size) -> Bool { @from <= register < @until }

pub type Sketch {
  pub readonly precision: Precision,
  pub readonly campaigns: CampaignCount,
  pub readonly registers: List<Register>,
}
  claim @registers.size == @campaigns << @precision
  claim every method {
    @precision == old @precision and @campaigns == old @campaigns
  }

pub fn Sketch.new(precision: Precision, campaigns: CampaignCount = 1) -> Sketch {
  claim result.precision == precision and result.campaigns == campaigns
  claim every probe: Entry { not result.reflects(probe) }

  Sketch { precision, campaigns, registers: List.filled(campaigns << precision, Register.new()) }
}

// Whether the sketch's answers already allow for this entry, which it may not have kept.
pub spec fn Sketch.reflects(self, entry: Entry) -> Bool {
  entry.register < @registers.size and @registers[entry.register].reflects(entry.mark)
}

pub fn Sketch.whole(self) -> Range { Range { from: 0, until: @registers.size } }

pub fn Sketch.entry_count(self) -> Int { @registers.sum(register => register.marks.size) }

pub fn Sketch.merge(edit self, entries: [Entry]) {
  require every entry in entries { entry.register < @registers.size }
  claim @registers.size == old @registers.size

  // Nothing is lost, and nothing is made up.
  claim every probe: Entry {
    @reflects(probe) == ((old self).reflects(probe) or reflects(entries, probe))
  }

  claim every at, register in @registers {
    every mark in register.marks {
      (old @registers)[at].marks.has(mark) or entries.has(Entry { register: at, mark })
    }
  }

  for entry in entries { @registers[entry.register].add(entry.mark) }
}

pub fn Sketch.forget_before(edit self, start: Time, range: Range) {
  require range.from <= range.until <= @registers.size
  claim @registers.size == old @registers.size
  claim every probe: Entry {
    if probe.mark.seen >= start { @reflects(probe) == (old self).reflects(probe) }
  }

  claim every probe: Entry {
    if @reflects(probe) { (old self).reflects(probe) }
  }

  claim every at, register in @registers {
    marks = (old @registers)[at].marks
    register.marks == if range.has(at) { marks.filter(mark => mark.seen >= start) } else { marks }
  }

  for at in range.from..range.until { @registers[at].forget_before(start) }
}

// The entries in the range that were seen at `start` or later, in order of register.
pub fn Sketch.entries_since(self, start: Time, range: Range) -> List<Entry> {
  require range.from <= range.until <= @registers.size
  claim every entry in result { entry.mark.seen >= start and @reflects(entry) }
  claim every probe: Entry {
    if range.has(probe.register) and probe.mark.seen >= start and @reflects(probe) {
      reflects(result, probe)
    }
  }

  var entries = List<Entry>()
  for at in range.from..range.until {
    register = @registers[at]
    for done, mark in register.marks {
      invariant every earlier in register.marks[..done] {
        if earlier.seen >= start { entries.has(Entry { register: at, mark: earlier }) }
      }

      if mark.seen >= start { entries.push(Entry { register: at, mark }) }
    }
  }

  entries
}

// The plain HyperLogLog sketch of these campaigns together, in the window that begins at `start`:
// each register's highest rank in any of them, or 0 if it has none.
pub fn Sketch.ranks_since(self, campaigns: [Campaign], start: Time) -> List<Int> {
  require every campaign in campaigns { campaign < @campaigns }
  claim result.size == 1 << @precision and every rank in result { 0 <= rank <= 63 }
  claim every campaign in campaigns {
    every at, rank in result {
      rank >= @registers[(campaign << @precision) + at].rank_since(start)
    }
  }

  claim every probe: Entry {
    if probe.register < result.size and probe.mark.seen == start {
      (result[probe.register] >= probe.mark.rank)
        == any campaign in campaigns { @reflects(probe.in_campaign(campaign, @precision)) }
    }
  }

  var ranks = List.filled(1 << @precision, 0)
  for campaign in campaigns {
    first = campaign << @precision
    for at, register in @registers[first..first + ranks.size] {
      if not register.marks.is_empty() { ranks[at] = max(ranks[at], register.rank_since(start)) }
    }
  }

  ranks
}

fn merged(sketch: Sketch, entries: [Entry]) -> Sketch {
  require every entry in entries { entry.register < sketch.registers.size }

  var after = copy sketch
  after.merge(entries)
  after
}

fn pruned(sketch: Sketch, start: Time, range: Range) -> Sketch {
  require range.from <= range.until <= sketch.registers.size

  var after = copy sketch
  after.forget_before(start, range)
  after
}

proof fn same_reflections_are_equal(a: Sketch, b: Sketch) {
  require a.precision == b.precision and a.campaigns == b.campaigns
  require every probe: Entry { a.reflects(probe) == b.reflects(probe) }
  claim a == b

  prove every at in 0..a.registers.size { a.registers[at] == b.registers[at] } by {
    prove every mark: Mark {
      a.reflects(Entry { register: at, mark }) == b.reflects(Entry { register: at, mark })
    }

    register.same_reflections_are_equal(a.registers[at], b.registers[at])
  }
}

// Merging the same entries in any order, any number of times, gives an identical sketch.
pub proof fn order_and_repeats_are_ignored(sketch: Sketch, a: [Entry], b: [Entry]) {
  require every entry in a { entry.register < sketch.registers.size and b.has(entry) }
  require every entry in b { a.has(entry) }
  claim merged(sketch, a) == merged(sketch, b)

  same_reflections_are_equal(merged(sketch, a), merged(sketch, b))
}

// Nor does it matter how the entries are divided among messages.
pub proof fn batching_is_ignored(sketch: Sketch, entries: [Entry], cut: Size) {
  require every entry in entries { entry.register < sketch.registers.size }
  require cut <= entries.size
  claim merged(merged(sketch, entries[..cut]), entries[cut..]) == merged(sketch, entries)

  same_reflections_are_equal(
    merged(merged(sketch, entries[..cut]), entries[cut..]),
    merged(sketch, entries),
  )
}

proof fn same_ranks(a: [Int], b: [Int], start: Time) {
  require a.size == b.size
  require every rank in a { 0 <= rank <= 63 }
  require every rank in b { 0 <= rank <= 63 }
  require every probe: Entry {
    if probe.register < a.size and probe.mark.seen == start {
      (a[probe.register] >= probe.mark.rank) == (b[probe.register] >= probe.mark.rank)
    }
  }

  claim a == b

  prove every at in 0..a.size { a[at] == b[at] } by {
    spec probe = Entry { register: at, mark: Mark { rank: max(max(a[at], b[at]), 1), seen: start } }
    prove (a[probe.register] >= probe.mark.rank) == (b[probe.register] >= probe.mark.rank)
  }
}

// Forgetting old entries never changes the answer for a window that begins after them.
pub proof fn pruning_keeps_answers(
  sketch: Sketch,
  campaigns: [Campaign],
  cutoff: Time,
  range: Range,
  start: Time,
) {
  require range.from <= range.until <= sketch.registers.size
  require cutoff <= start and every campaign in campaigns { campaign < sketch.campaigns }
  claim pruned(sketch, cutoff, range).ranks_since(campaigns, start)
    == sketch.ranks_since(campaigns, start)

  same_ranks(
    pruned(sketch, cutoff, range).ranks_since(campaigns, start),
    sketch.ranks_since(campaigns, start),
    start,
  )
}

// Discarding outdone entries never changes an answer: each register gives the highest rank of all
// the entries that it was ever given for the window, in any of the campaigns and in no other.
pub proof fn discarding_keeps_answers(
  precision: Precision,
  count: CampaignCount,
  entries: [Entry],
  campaigns: [Campaign],
  probe: Entry,
) {
  require every entry in entries { entry.register < count << precision }
  require every campaign in campaigns { campaign < count }
  require probe.register < 1 << precision

  spec sketch = merged(Sketch.new(precision, count), entries)
  claim (sketch.ranks_since(campaigns, probe.mark.seen)[probe.register] >= probe.mark.rank)
    == any campaign in campaigns {
      any entry in entries {
        entry.register == (campaign << precision) + probe.register
          and entry.mark.seen >= probe.mark.seen
          and entry.mark.rank >= probe.mark.rank
      }
    }
}

pub data Sighting { campaign: Campaign, viewer: u64, seen: Time }

// Some campaigns together have the ranks of one campaign that had all their views. So a viewer of
// several is counted once, and the views of other campaigns change nothing.
pub proof fn campaigns_count_as_one(
  precision: Precision,
  count: CampaignCount,
  views: [Sighting],
  campaigns: [Campaign],
  start: Time,
) {
  require every view in views { view.campaign < count }
  require every campaign in campaigns { campaign < count }

  spec all = views.map(
    view => entry_for(view.viewer, view.seen, precision).in_campaign(view.campaign, precision)
  )
  spec chosen = views
    .filter(view => campaigns.has(view.campaign))
    .map(view => entry_for(view.viewer, view.seen, precision))
  spec apart = merged(Sketch.new(precision, count), all).ranks_since(campaigns, start)
  spec as_one = merged(Sketch.new(precision), chosen).ranks_since([0], start)
  claim apart == as_one

  // No two campaigns share a register.
  prove every probe: Entry {
    every campaign in campaigns {
      if probe.register < 1 << precision and reflects(all, probe.in_campaign(campaign, precision)) {
        any view in views {
          view.campaign == campaign
            and reflects([entry_for(view.viewer, view.seen, precision)], probe)
        }
      }
    }
  } by {
    cases precision
  }

  prove every probe: Entry {
    if probe.register < 1 << precision {
      reflects(chosen, probe)
        == any campaign in campaigns { reflects(all, probe.in_campaign(campaign, precision)) }
    }
  }

  same_ranks(apart, as_one, start)
}
