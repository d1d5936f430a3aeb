// Says how old the entries are in each block of a sketch's registers.
//
// A node prunes and answers in every round, and with many campaigns or light traffic, few registers
// have anything to do with either. This lets it skip the rest. It's kept beside the sketch, because
// it depends on what has been discarded, and two sketches with the same entries have to be equal.
import ./register { Time }
import ./sketch { Entry, Range, Sketch }

const block_size = 128

// Nothing in the block is older or newer than these.
data Ages { oldest: Time = Time.largest(), newest: Time = 0 }

pub type Index { blocks: List<Ages> }

pub spec fn Index.describes(self, sketch: Sketch) -> Bool {
  @blocks.size == sketch.registers.size.ceil_div(block_size)
    and every at, register in sketch.registers {
      ages = @blocks[at / block_size]
      every mark in register.marks { ages.oldest <= mark.seen <= ages.newest }
    }
}

// The index of a sketch that's empty.
pub fn Index.new(registers: Size) -> Index {
  Index { blocks: List.filled(registers.ceil_div(block_size), Ages {}) }
}

// This has to be called with all that's merged into the sketch.
pub fn Index.add(edit self, entries: [Entry]) {
  for entry in entries {
    edit ages = @blocks[entry.register / block_size]
    ages.oldest = min(ages.oldest, entry.mark.seen)
    ages.newest = max(ages.newest, entry.mark.seen)
  }
}

pub fn Index.forget_before(edit self, edit sketch: Sketch, start: Time) {
  for block in 0..@blocks.size {
    if @blocks[block].oldest >= start { continue }
    range = range_of(block, sketch)
    sketch.forget_before(start, range)
    @blocks[block].oldest = oldest_in(sketch, range)
  }
}

// The sketch's entries that were seen at `start` or later, in order of register.
pub fn Index.entries_since(self, sketch: Sketch, start: Time) -> List<Entry> {
  var entries = List<Entry>()
  for block, ages in @blocks {
    if ages.newest >= start {
      entries.extend(sketch.entries_since(start, range_of(block, sketch)))
    }
  }

  entries
}

fn range_of(block: Size, sketch: Sketch) -> Range {
  Range { from: block * block_size, until: min((block + 1) * block_size, sketch.registers.size) }
}

fn oldest_in(sketch: Sketch, range: Range) -> Time {
  var oldest = Time.largest()
  for at in range.from..range.until {
    if sketch.registers[at].marks.first() is some(first) { oldest = min(oldest, first.seen) }
  }

  oldest
}
