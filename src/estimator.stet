// Turns a HyperLogLog sketch's ranks into a count.
//
// This is the improved estimator from Otmar Ertl's "New cardinality estimation algorithms for
// HyperLogLog sketches" (2017), which suits small and large counts without a table of corrections.
// His term for full registers is left out, since it only matters near 2^64 viewers. His
// formula is the limit for many registers, so its bias for few of them is taken out.

// `ranks` has each register's highest rank, or 0 if it's empty.
pub fn count_distinct(ranks: [Int]) -> F64 {
  empty = ranks.count(rank => rank == 0)
  if empty == ranks.size { return 0.0 }

  registers = F64(ranks.size)
  empty_share = F64(empty) / registers
  var total = registers * sigma(empty_share)
  for rank in ranks {
    if rank > 0 { total += F64(0.5).powi(rank) }
  }

  registers * registers / (2.0 * F64(2.0).ln() * total) / (1.0 + bias(registers, empty_share))
}

// How much too high the formula is on average, as a fraction of the count. With m registers, that's
// 0.5 / m for one viewer, and HyperLogLog's usual 1.079 / m once none is empty. This takes a
// straight line between the two.
fn bias(registers: F64, empty_share: F64) -> F64 {
  (0.5 * empty_share + 1.079 * (1.0 - empty_share)) / registers
}

// The typical error of a count, as a fraction of it.
pub fn standard_error(registers: Int) -> F64 { 1.04 / F64(registers).sqrt() }

// What the empty registers add to the total: x + x^2 + 2x^4 + 4x^8 + …, where x is their share.
fn sigma(empty_share: F64) -> F64 {
  var power = empty_share, weight = 1.0, sum = empty_share
  loop {
    power *= power
    next = sum + power * weight
    if next == sum { return sum }
    sum = next
    weight *= 2.0
  }
}
