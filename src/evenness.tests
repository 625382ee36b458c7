// Checks that draws are even and independent, by Pearson's chi-squared test.

// One roll of a die, from 0 to `sides - 1`.
pub data Draw { value: Int, sides: Int } where 0 <= value < sides

// Two draws as one. It's even only if both are, and neither says anything about the other.
pub fn Draw.joined(self, other: Draw) -> Draw {
  Draw { value: @value * other.sides + other.value, sides: @sides * other.sides }
}

pub fn is_even(draws: [Draw]) -> Bool {
  sides = draws[0].sides
  var counts = List.filled(sides, 0)
  for draw in draws { counts[draw.value] += 1 }

  // For a fair die, this averages `sides - 1`, and its variance is twice that. Six standard
  // deviations are allowed, since the tests make hundreds of comparisons.
  chi_squared = counts.sum(count => count * count) * sides / draws.size - draws.size
  chi_squared <= sides - 1 + 6 * (2 * (sides - 1)).isqrt()
}

test "a die that's loaded, or that follows another, is noticed" {
  fair = List.filled_by(3600, at => Draw { value: at % 6, sides: 6 })
  slow = List.filled_by(3600, at => Draw { value: at / 6 % 6, sides: 6 })
  expect is_even(List.filled_by(3600, at => fair[at].joined(slow[at])))
  expect not is_even(fair + List.filled(200, fair[0]))

  // This one copies the other in a seventh of its rolls.
  follower = List.filled_by(3600, at => if at % 7 == 0 { fair[at] } else { slow[at] })
  expect not is_even(List.filled_by(3600, at => fair[at].joined(follower[at])))
}
