import ./samples
import ./wall { Door, Payment }

// Staying is worth 18.75 here, and either switch 40.625.
const first_scene = samples.scene(4, [1, 2, 3])

fn first_grade(choice: Choice, payment: Payment, prize: Door) -> Grade {
  judge([samples.round(Scene { ..first_scene, payment }, prize, choice)], 0)
}

test first_grade {
  :switch(5), 25, 5    => :sound
  :switch(5), 25, 4    => :sound
  :switch(6), 40, 5    => :sound
  :stay, 25, 4         => :costly
  :take_payment, 40, 4 => :close
  :take_payment, 35, 4 => :costly
}

test "a door is worth its share of the prize, and the payment is worth itself" {
  expect first_scene.choices().map(choice => "{worth(choice, [], first_scene)}")
    == ["75/4", "325/8", "325/8", "25"]
}

test "a switch that wasn't offered doesn't count against the player" {
  // Only Tempter and Angel do this. Staying wins 1/6 of the time, and each other door 5/12.
  scene = samples.scene(4, [1, 2, 3], false)
  expect "{worth(:stay, [], scene)}" == "50/3"
  expect judge([samples.round(scene, 5, :take_payment)], 0) == :sound
}

test "five coins short is close, and any more is costly" {
  expect grade_of(Fraction(35, 1), [Fraction(40, 1)]) == :close
  expect grade_of(Fraction(35, 1), [Fraction(40_000_001, 1_000_000)]) == :costly
}

test "every round has a sound choice" (seed: Int) {
  rounds = samples.random_rounds(seed)
  for at, round in rounds {
    expect round.scene.choices()
      .any(choice => judge(rounds[..at] + [Round { ..round, choice }], at) == :sound)
  }
}

test "over many shows, doors win as often as the review says" {
  set_time_limit(120s)

  // For each tenth of the range of chances: the percentage points promised, and those delivered.
  var promised = [0; 11], delivered = [0; 11], counts = [0; 11]
  for seed in 0..1500 {
    rounds = samples.random_rounds(seed)
    for at, round in rounds {
      for alternative in list_alternatives(rounds[..at], round.scene) {
        chance = alternative.chance else continue
        band = chance.share_of(10)
        counts[band] += 1
        promised[band] += chance.share_of(100)
        if round.scene.door_for(alternative.choice) == round.prize { delivered[band] += 100 }
      }
    }
  }

  // One door's standard deviation is at most 50 points, so this allows three of them.
  for band, count in counts {
    expect (promised[band] - delivered[band]).abs() <= 150 * count.isqrt()
  }
}
