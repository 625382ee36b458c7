// Checks that draws are even and independent.

// One roll of a die, from 0 to `sides - 1`.
pub data Draw { value: Int, sides: Int } where 0 <= value < sides

// Two draws as one. It's even only if both are, and neither says anything about the other.
pub fn Draw.joined(self, other: Draw) -> Draw {
  Draw { value: @value * other.sides + other.value, sides: @sides * other.sides }
}

// How often each side came up.
fn count_sides(draws: [Draw]) -> List<Int> {
  var counts = List.filled(draws[0].sides, 0)
  for draw in draws { counts[draw.value] += 1 }
  counts
}

// This is Pearson's chi-squared test, which looks at all the sides together.
pub fn is_even(draws: [Draw]) -> Bool {
  (sides, counts) = (draws[0].sides, count_sides(draws))

  // For a fair die, this averages `sides - 1`, and its variance is twice that. Six standard
  // deviations are allowed, since the tests make hundreds of comparisons.
  chi_squared = counts.sum(count => count * count) * sides / draws.size - draws.size
  chi_squared <= sides - 1 + 6 * (2 * (sides - 1)).isqrt()
}

// Whether every side came up within a tenth of its share. With many sides, `is_even` can pass when
// just one of them is further off than that.
pub fn is_each_side_within_a_tenth(draws: [Draw]) -> Bool {
  counts = count_sides(draws)
  counts.all(count => (count * counts.size - draws.size).abs() * 10 < draws.size)
}

test "one side in sixty that comes up too often is noticed" {
  fair = List.filled_by(60_000, at => Draw { value: at % 60, sides: 60 })
  expect is_each_side_within_a_tenth(fair)
  expect not is_each_side_within_a_tenth(fair + List.filled(110, fair[0]))
}

test "a die that's loaded, or that follows another, is noticed" {
  fair = List.filled_by(3600, at => Draw { value: at % 6, sides: 6 })
  slow = List.filled_by(3600, at => Draw { value: at / 6 % 6, sides: 6 })
  expect is_even(List.filled_by(3600, at => fair[at].joined(slow[at])))
  expect not is_even(fair + List.filled(200, fair[0]))

  // This one copies the other in a seventh of its rolls.
  follower = List.filled_by(3600, at => if at % 7 == 0 { fair[at] } else { slow[at] })
  expect not is_even(List.filled_by(3600, at => fair[at].joined(follower[at])))
}
