import ./samples

const first_scene = samples.scene(4, [1, 2, 3])

fn review_of(rounds: [Round], guess: Habit = :fair, truth: Habit = :fair) -> Review {
  Review(Record { rounds: copy rounds, guess, habit: truth })
}

test "a sound choice that lost gets top marks, and bad luck" {
  review = review_of([samples.round(first_scene, 4, :switch(5))])
  expect review.letter() == "A+" and review.winnings() == 0
  expect review.chosen_worth() == 40.63 and review.luck() == -40.63
  expect review.rounds[0].alternatives.map(each => each.is_best) == [false, true, true, false]
}

test "a poor choice that won is marked down, with good luck" {
  review = review_of([samples.round(first_scene, 4, :stay)])
  expect review.letter() == "B" and review.winnings() == 100
  expect review.given_up() == 21.88 and review.luck() == 81.25
}

test "the payment involves no luck" {
  expect review_of([samples.round(first_scene, 4, :take_payment)]).luck() == 0
}

test "a guess is sound if no habit was likelier, even when it's wrong" {
  // Lefty and Nervous both do this 225 times in 300.
  rounds = [samples.round(first_scene, 5)]
  expect review_of(rounds, :lefty, :fair).is_guess_sound()
  expect review_of(rounds, :nervous, :fair).is_guess_sound()
  expect not review_of(rounds, :fair, :fair).is_guess_sound()
}

test letter_for {
  0     => "A"
  10_00 => "A"
  10_01 => "B"
  30_00 => "B"
  30_01 => "C"
  60_00 => "C"
  60_01 => "D"
}

// The letter for a show whose two poor choices gave up these amounts.
fn letter_after(first: Coins, second: Coins, coached: Coached = uncoached) -> Text {
  review = review_of([samples.round(first_scene, 4, :stay)])
  poor = review.rounds[0]
  rounds =
    [first, second].map(amount => RoundReview { ..poor, best_worth: poor.chosen_worth + amount })
  Review { ..review, rounds, coached }.letter()
}

test letter_after {
  5, 5      => "A"
  5, 5.01   => "B"
  10, 20    => "B"
  10.01, 20 => "C"
  25, 35    => "C"
  25, 35.01 => "D"
}

test "each coached round adds 10 toward the letter, whose limits stay" {
  twice = [false, true, false, false, false, true]
  expect letter_after(5, 5, twice) == "B" and letter_after(5, 5.01, twice) == "C"
  expect letter_after(20, 20, twice) == "C" and letter_after(20, 20.01, twice) == "D"
}

test "a show of sound choices loses its A+ to any coaching" {
  record = Record { rounds: samples.near_miss(2), guess: :fair, habit: :fair }
  letters = List.filled_by(7, count => {
    var coached = uncoached
    for at in 0..count { coached[at] = true }
    "{Review(record, coached).letter()}"
  })

  expect letters == ["A+", "A", "B", "B", "C", "C", "C"]
}

test "a choice that gave up less than 0.01 isn't sound, and costs the A+" {
  review = review_of(samples.near_miss(6))
  last = review.rounds[5]
  expect last.grade == :close and last.chosen_worth == last.best_worth
  expect last.alternatives.filter(each => each.is_best).map(each => each.choice) == [:switch(2)]
  expect review.sound_count() == 5 and review.given_up() == 0 and review.letter() == "A"

  expect review_of(samples.near_miss(2)).letter() == "A+"
}

test "the true habit changes nothing but its own line" (seed: Int, truth: Habit) {
  rounds = samples.random_rounds(seed)
  expect review_of(rounds, truth: truth) == Review { ..review_of(rounds), habit: truth }
}

test "winnings are the best play, less what was given up, plus luck" (seed: Int) {
  review = review_of(samples.random_rounds(seed))
  expect review.given_up() >= 0
  expect review.best_worth() - review.given_up() + review.luck()
    == Coins.units(100 * review.winnings())
}

test "the strongest evidence that six rounds can give doesn't overflow" {
  rounds = List.filled(show.round_count, samples.round(first_scene, 6, :switch(6)))
  expect review_of(rounds).likeliest == [:lefty, :nervous]
}
