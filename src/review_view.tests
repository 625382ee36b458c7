test "a lucky guess isn't called sound" {
  lucky = Review { rounds: [], habit: :fair, guess: :fair, likeliest: [:lefty] }
  expect guess_words(lucky) == "You named Fair: right, but against the evidence."
}

test "a shortfall that rounds to nothing isn't shown as nothing" {
  expect shortfall(0) == "under 0.01" and shortfall(0.01) == "0.01"
}
