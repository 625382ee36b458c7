import ./samples
import ./show { Record }

test "a lucky guess isn't called sound" {
  lucky = Review { rounds: [], habit: :fair, guess: :fair, likeliest: [:lefty] }
  expect guess_words(lucky) == "You named Fair: right, but against the evidence."
}

test "a shortfall that rounds to nothing isn't shown as nothing" {
  expect shortfall(0) == "under 0.01" and shortfall(0.01) == "0.01"
}

fn page_text(review: Review, page: Page) -> Text {
  var frame = Frame.new((paint.columns, paint.rows))
  draw(edit frame, review, page)
  frame.text()
}

test "every fraction is shown whole" (seed: Int) {
  review = Review(Record { rounds: samples.random_rounds(seed), guess: :fair, habit: :fair })
  for at, each in review.rounds {
    words = page_text(review, at + 1).words().map(word => "{word}")
    for chance in each.alternatives.filter_map(alternative => alternative.chance) {
      expect words.has("{chance}")
    }

    for belief in each.beliefs {
      expect belief.when_choosing.numerator == 0 or words.has("{belief.when_choosing}")
    }
  }

  words = page_text(review, last_page).words().map(word => "{word}")
  for belief in review.rounds[5].beliefs { expect words.has("{belief.afterward}") }
}
