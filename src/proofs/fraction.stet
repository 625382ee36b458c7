// Facts about the order of fractions.
part of fraction

pub proof fn rounding_keeps_order(
  less: Fraction,
  low: Int,
  more: Fraction,
  high: Int,
  scale: Size,
) {
  require less.rounds_to(low, scale), more.rounds_to(high, scale)
  claim if more.is_at_least(less) { low <= high }
}

proof fn order_is_transitive(high: Fraction, middle: Fraction, low: Fraction) {
  claim if high.is_at_least(middle) and middle.is_at_least(low) { high.is_at_least(low) }
}

// Where the greatest of these fractions is, which shows that there is one.
pub spec fn greatest_at(all: [Fraction]) -> Int {
  claim if all.size > 0 {
    0 <= result < all.size and every each in all { all[result].is_at_least(each) }
  }

  if all.size <= 1 { return 0 }
  (so_far, last) = (greatest_at(all[..all.size - 1]), all.size - 1)
  if all[so_far].is_at_least(all[last]) { return so_far }
  prove every at in 0..last { all[last].is_at_least(all[at]) } by {
    order_is_transitive(all[last], all[so_far], all[at])
  }

  last
}
