// Says how old the entries are in each block of a sketch's registers.
//
// A node prunes and answers in every round, and with many campaigns or light traffic, few registers
// have anything to do with either. This lets it skip the rest. It's kept beside the sketch, because
// it depends on what has been discarded, and two sketches with the same entries have to be equal.
import ./register
import ./sketch { Entry, Range, Sketch }
import ./times { Time }

const block_size = 128

// Nothing in the block is older or newer than these.
data Ages { oldest: Time = Time.largest(), newest: Time = 0 }

pub type Index { blocks: List<Ages> }

pub spec fn Index.describes(self, indexed: Sketch) -> Bool {
  @blocks.size == indexed.registers.size.ceil_div(block_size)
    and every at, register in indexed.registers {
      ages = @blocks[at / block_size]
      every mark in register.marks { ages.oldest <= mark.seen <= ages.newest }
    }
}

// The index of a sketch that's empty.
pub fn Index.new(registers: Size) -> Index {
  Index { blocks: List.filled(registers.ceil_div(block_size), Ages {}) }
}

pub fn Index.merge(edit self, edit indexed: Sketch, entries: [Entry]) {
  require every entry in entries { entry.register < indexed.registers.size }
  proved require @describes(indexed)
  claim @describes(indexed)
  claim indexed.precision == old indexed.precision and indexed.campaigns == old indexed.campaigns
  claim every probe: Entry {
    indexed.reflects(probe) == ((old indexed).reflects(probe) or sketch.reflects(entries, probe))
  }

  indexed.merge(entries)
  for entry in entries {
    edit ages = @blocks[entry.register / block_size]
    ages.oldest = min(ages.oldest, entry.mark.seen)
    ages.newest = max(ages.newest, entry.mark.seen)
  }
}

pub fn Index.forget_before(edit self, edit indexed: Sketch, start: Time) {
  proved require @describes(indexed)
  claim @describes(indexed)
  claim indexed.precision == old indexed.precision and indexed.campaigns == old indexed.campaigns
  claim every probe: Entry {
    if indexed.reflects(probe) { (old indexed).reflects(probe) }
  }

  claim every probe: Entry {
    if probe.mark.seen >= start { indexed.reflects(probe) == (old indexed).reflects(probe) }
  }

  // No block is skipped that has anything to forget.
  claim every register in indexed.registers { register.marks.all(mark => mark.seen >= start) }

  for block in 0..@blocks.size {
    if @blocks[block].oldest >= start { continue }
    range = range_of(block, indexed)
    indexed.forget_before(start, range)
    @blocks[block].oldest = oldest_in(indexed, range)
  }
}

// The sketch's entries that were seen at `start` or later, in order of register.
pub fn Index.entries_since(self, indexed: Sketch, start: Time) -> List<Entry> {
  proved require @describes(indexed)
  claim every entry in result { entry.mark.seen >= start and indexed.reflects(entry) }
  claim every probe: Entry {
    if probe.mark.seen >= start and indexed.reflects(probe) { sketch.reflects(result, probe) }
  }

  var entries = List<Entry>()
  for block, ages in @blocks {
    invariant every probe: Entry {
      if probe.register < block * block_size
          and probe.mark.seen >= start
          and indexed.reflects(probe) {
        sketch.reflects(entries, probe)
      }
    }

    if ages.newest >= start {
      entries.extend(indexed.entries_since(start, range_of(block, indexed)))
    }
  }

  entries
}

fn range_of(block: Size, indexed: Sketch) -> Range {
  Range { from: block * block_size, until: min((block + 1) * block_size, indexed.registers.size) }
}

fn oldest_in(indexed: Sketch, range: Range) -> Time {
  require range.until <= indexed.registers.size
  claim every at in range.from..range.until {
    every mark in indexed.registers[at].marks { result <= mark.seen }
  }

  var oldest = Time.largest()
  for at in range.from..range.until {
    if indexed.registers[at].marks.first() is some(first) { oldest = min(oldest, first.seen) }
  }

  oldest
}
