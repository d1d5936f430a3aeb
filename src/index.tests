import ./ids { Campaign }
import ./register { Mark }
import ./sketch { entry_count, whole }

type Step = merge(campaign: Campaign, viewer: u8, seen: u8) | forget(start: u8) | list(start: u8)

// With twenty campaigns of 16 registers, the last block is a short one.
test "skipping blocks gives what going through every register does" (steps: List<Step>) {
  var plain = Sketch.new(4, 20), indexed = Sketch.new(4, 20), index = Index.new(20 * 16)
  for step in steps {
    match step {
      :merge(campaign, viewer, seen) => {
        entry = sketch.entry_for(viewer, seen, 4).in_campaign(campaign % 20, 4)
        plain.merge([entry])
        index.merge(edit indexed, [entry])
      }
      :forget(start) => {
        plain.forget_before(start, whole(plain))
        index.forget_before(edit indexed, start)
        expect indexed == plain
      }
      :list(start) =>
        expect index.entries_since(indexed, start) == plain.entries_since(start, whole(plain))
    }
  }
}

test "an entry is listed and kept up to its own millisecond, at either edge of a block" {
  entry = Entry {
    register: each(0, block_size - 1, block_size, 20 * 16 - 1),
    mark: Mark { rank: 1, seen: 5 },
  }

  var held = Sketch.new(4, 20), index = Index.new(20 * 16)
  index.merge(edit held, [entry])
  index.forget_before(edit held, 5)
  expect index.entries_since(held, 5) == [entry] and index.entries_since(held, 6).is_empty()

  index.forget_before(edit held, 6)
  expect entry_count(held) == 0
}
