// The lemma that the order of a log's lines doesn't matter.
part of view_log

// Lines that tie on time are put in order too, so nothing later can tell how they were written.
pub proof fn order_is_ignored(a: List<Line>, b: List<Line>) {
  require is_permutation(a, b)
  claim in_order(a) == in_order(b)
}
