import random

pub fn whole(sketch: Sketch) -> Range { Range { from: 0, until: sketch.registers.size } }

pub fn entry_count(sketch: Sketch) -> Int { sketch.registers.sum(register => register.marks.size) }

fn entries_for(views: [(u8, u8)]) -> List<Entry> {
  views.map(((viewer, seen)) => entry_for(viewer, seen, 4))
}

test "a viewer's entry comes from the published SplitMix64 output" {
  // From the seed 0, that's 0xe220a8397b1dcdaf, which begins 1110 001 or 1110001000 1.
  expect entry_for(0, 7, 4) == Entry { register: 14, mark: Mark { rank: 3, seen: 7 } }
  expect entry_for(0, 7, 10) == Entry { register: 904, mark: Mark { rank: 1, seen: 7 } }
}

test "a hash of all zeros has the highest rank" {
  viewer = u64(0) -% splitmix.increment
  expect entry_for(viewer, 0, 4).mark.rank == 61
  expect entry_for(viewer, 0, 16).mark.rank == 49
}

test "shuffled and repeated entries give the same sketch" (views: List<(u8, u8)>, seed: Int) {
  entries = entries_for(views)
  var jumbled = entries + entries, rng = random.new(seed)
  rng.shuffle(edit jumbled)
  expect merged(Sketch.new(4), jumbled) == merged(Sketch.new(4), entries)
}

test "a window has the ranks of a plain HyperLogLog" (views: List<(u8, u8)>, start: u8) {
  entries = entries_for(views)
  var expected = List.filled(16, 0)
  for entry in entries {
    if entry.mark.seen < start { continue }
    expected[entry.register] = max(expected[entry.register], entry.mark.rank)
  }

  full = merged(Sketch.new(4), entries)
  expect pruned(full, start, whole(full)).ranks_since([0], start) == expected
}

test "a sketch of many viewers stays small" {
  var sketch = Sketch.new(6)
  for viewer in 0..50_000 { sketch.merge([entry_for(u64(viewer), viewer, 6)]) }
  expect 64 <= entry_count(sketch) <= 64 * 8
}

type OneOfThree = Int where 0 <= it < 3

test "campaigns together have the ranks of one campaign that had all their views" (
  views: List<(OneOfThree, u8, u8)>,
  chosen: List<OneOfThree>,
  start: u8,
) {
  var apart = Sketch.new(4, 3), together = Sketch.new(4)
  for (campaign, viewer, seen) in views {
    entry = entry_for(viewer, seen, 4)
    apart.merge([entry.in_campaign(campaign, 4)])
    if chosen.has(campaign) { together.merge([entry]) }
  }

  campaigns = chosen.map(campaign => Campaign(campaign))
  expect apart.ranks_since(campaigns, start) == together.ranks_since([0], start)
}
