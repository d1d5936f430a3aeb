// A sliding HyperLogLog sketch. Its entries say which bit patterns were seen and when, but not who
// had them.
//
// Each campaign has its own registers, which follow those of the campaign before. So merging,
// pruning and gossip treat all the campaigns as one long sketch, and only counting tells them
// apart.
part proofs/sketch

import splitmix
import ./ids { Campaign, CampaignCount }
import ./register { Mark, Register }
import ./times { Time }

// A sketch has 2^precision registers for each campaign.
pub type Precision = Int where 4 <= it <= 16

pub data Entry { register: Size, mark: Mark }

// Moves an entry from the first campaign's registers to the same place in this campaign's.
pub fn Entry.in_campaign(self, campaign: Campaign, precision: Precision) -> Entry {
  require @register < 1 << precision

  Entry { register: (campaign << precision) + @register, mark: @mark }
}

// Scrambles a viewer's number. The top bits choose a register, and the run of zeros after them is
// the rank. The campaign has no part in it, so a viewer of several is counted once.
pub fn entry_for(viewer: u64, seen: Time, precision: Precision) -> Entry {
  claim result.register < 1 << precision and result.mark.seen == seen

  // Without the increment, viewer 0 would scramble to 0, the rarest pattern of all.
  hash = splitmix.mix(viewer +% splitmix.increment)
  rank = min((hash <<% precision).leading_zeros(), 64 - precision) + 1
  Entry { register: Size(hash >> (64 - precision)), mark: Mark { rank, seen } }
}

// Whether one of these entries outdoes `probe`, or is the same.
pub spec fn reflects(entries: [Entry], probe: Entry) -> Bool {
  any entry in entries {
    entry.register == probe.register and entry.mark.outdoes(probe.mark)
  }
}

// Some registers in a row. It includes `from`, but not `until`.
pub data Range { from: Size, until: Size }

pub fn Range.has(self, register: Size) -> Bool { @from <= register < @until }

pub type Sketch {
  pub readonly precision: Precision,
  pub readonly campaigns: CampaignCount,
  pub readonly registers: List<Register>,
}
  claim @registers.size == @campaigns << @precision
  claim every method {
    @precision == old @precision and @campaigns == old @campaigns
  }

pub fn Sketch.new(precision: Precision, campaigns: CampaignCount = 1) -> Sketch {
  claim result.precision == precision and result.campaigns == campaigns
  claim every probe: Entry { not result.reflects(probe) }

  Sketch { precision, campaigns, registers: List.filled(campaigns << precision, Register.new()) }
}

// Whether the sketch's answers already allow for this entry, which it may not have kept.
pub spec fn Sketch.reflects(self, entry: Entry) -> Bool {
  entry.register < @registers.size and @registers[entry.register].reflects(entry.mark)
}

pub fn Sketch.merge(edit self, entries: [Entry]) {
  require every entry in entries { entry.register < @registers.size }
  claim @registers.size == old @registers.size

  // Nothing is lost, and nothing is made up.
  claim every probe: Entry {
    @reflects(probe) == ((old self).reflects(probe) or reflects(entries, probe))
  }

  claim every at, register in @registers {
    every mark in register.marks {
      (old @registers)[at].marks.has(mark) or entries.has(Entry { register: at, mark })
    }
  }

  for entry in entries { @registers[entry.register].add(entry.mark) }
}

pub fn Sketch.forget_before(edit self, start: Time, range: Range) {
  require range.from <= range.until <= @registers.size
  claim @registers.size == old @registers.size
  claim every probe: Entry {
    if probe.mark.seen >= start { @reflects(probe) == (old self).reflects(probe) }
  }

  claim every probe: Entry {
    if @reflects(probe) { (old self).reflects(probe) }
  }

  claim every at, register in @registers {
    marks = (old @registers)[at].marks
    register.marks == if range.has(at) { marks.filter(mark => mark.seen >= start) } else { marks }
  }

  for at in range.from..range.until { @registers[at].forget_before(start) }
}

// The entries in the range that were seen at `start` or later, in order of register.
pub fn Sketch.entries_since(self, start: Time, range: Range) -> List<Entry> {
  require range.from <= range.until <= @registers.size
  claim every entry in result { entry.mark.seen >= start and @reflects(entry) }
  claim every probe: Entry {
    if range.has(probe.register) and probe.mark.seen >= start and @reflects(probe) {
      reflects(result, probe)
    }
  }

  var entries = List<Entry>()
  for at in range.from..range.until {
    register = @registers[at]
    for done, mark in register.marks {
      invariant every earlier in register.marks[..done] {
        if earlier.seen >= start { entries.has(Entry { register: at, mark: earlier }) }
      }

      if mark.seen >= start { entries.push(Entry { register: at, mark }) }
    }
  }

  entries
}

// The plain HyperLogLog sketch of these campaigns together, in the window that begins at `start`:
// each register's highest rank in any of them, or 0 if it has none.
pub fn Sketch.ranks_since(self, campaigns: [Campaign], start: Time) -> List<Int> {
  require every campaign in campaigns { campaign < @campaigns }
  claim result.size == 1 << @precision and every rank in result { 0 <= rank <= 63 }
  claim every campaign in campaigns {
    every at, rank in result {
      rank >= @registers[(campaign << @precision) + at].rank_since(start)
    }
  }

  claim every probe: Entry {
    if probe.register < result.size and probe.mark.seen == start {
      (result[probe.register] >= probe.mark.rank)
        == any campaign in campaigns { @reflects(probe.in_campaign(campaign, @precision)) }
    }
  }

  var ranks = List.filled(1 << @precision, 0)
  for campaign in campaigns {
    first = campaign << @precision
    for at, register in @registers[first..first + ranks.size] {
      if not register.marks.is_empty() { ranks[at] = max(ranks[at], register.rank_since(start)) }
    }
  }

  ranks
}
