// The lemma that lets two sketches be compared by what they reflect.
part of register

// There's only one staircase for a given set of marks.
pub proof fn same_reflections_are_equal(a: Register, b: Register) {
  require every probe: Mark { a.reflects(probe) == b.reflects(probe) }
  claim a == b

  // Each mark is outdone by one of the other's, which can only be itself.
  prove every mark in a.marks { a.reflects(mark) and b.marks.has(mark) }

  // The same goes the other way around.
  prove every mark in b.marks { b.reflects(mark) and a.marks.has(mark) }

  // And both are in order of rank.
  same_members_sorted(a.marks, b.marks, (x, y) => x.rank > y.rank)
}
