// One register of a sliding HyperLogLog sketch.
//
// A plain HyperLogLog register keeps the rarest bit pattern that it has ever seen. To answer for
// any recent window, this one keeps each pattern that is the rarest since some time. Those form a
// staircase, on which each step is rarer and older than the next.
part proofs/register

import ./times { Time }

// How rare a bit pattern is. One viewer in 2^rank has a given rank.
pub type Rank = Int where 1 <= it <= 63

// A pattern of this rank was seen at this time.
pub data Mark { rank: Rank, seen: Time }

// Whether every window that has `other` in it also has this mark, which counts for at least as
// much.
pub fn Mark.outdoes(self, other: Mark) -> Bool { @rank >= other.rank and @seen >= other.seen }

fn Mark.is_above(self, other: Mark) -> Bool { @rank > other.rank and @seen < other.seen }

pub type Register { pub readonly marks: List<Mark> = [] }
  // No mark is kept once another outdoes it.
  claim every j in 0..@marks.size {
    every i in 0..j { @marks[i].is_above(@marks[j]) }
  }

pub fn Register.new() -> Register {
  claim result.marks.is_empty()

  Register {}
}

// Whether the register's answers already allow for this mark, which it may not have kept.
pub fn Register.reflects(self, mark: Mark) -> Bool { @marks.any(kept => kept.outdoes(mark)) }

pub fn Register.add(edit self, mark: Mark) {
  claim every probe: Mark {
    @reflects(probe) == ((old self).reflects(probe) or mark.outdoes(probe))
  }

  claim every kept in @marks { kept == mark or (old @marks).has(kept) }

  if @reflects(mark) { return }
  @marks.retain(kept => not mark.outdoes(kept))
  at = @marks.find_where(kept => kept.rank < mark.rank) else @marks.size
  @marks.insert(at, mark)
}

pub fn Register.forget_before(edit self, start: Time) {
  claim @marks == (old @marks).filter(mark => mark.seen >= start)
  claim every probe: Mark {
    if probe.seen >= start { @reflects(probe) == (old self).reflects(probe) }
  }

  @marks.retain(mark => mark.seen >= start)
}

// The highest rank that was seen at `start` or later, or 0 if there was none.
pub fn Register.rank_since(self, start: Time) -> Int {
  claim 0 <= result <= 63
  claim every rank: Rank { (rank <= result) == @reflects(Mark { rank, seen: start }) }

  mark = @marks.first_where(kept => kept.seen >= start) else return 0
  mark.rank
}
