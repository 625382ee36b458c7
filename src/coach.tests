import ./grade
import ./samples

fn written(row: Row) -> Text {
  (row.by_round + row.by_door + [row.chance]).map(cell => "{cell}").join(" ")
}

test "a first round has a cell for each shut door" {
  lesson = for_round([], samples.scene(3, [4, 5, 6]))
  expect written(lesson.rows[0]) == "1/4 1/4 1/10 9/80"
  expect written(lesson.rows[2]) == "3/4 3/4 7/10 33/80"
  expect lesson.likeliest() == [:righty]
}

test "a whole show has a cell for each round, and every habit that ties is likeliest" {
  lesson = for_show(List.filled(2, samples.round(samples.scene(4, [1, 2, 3]), 5)))
  expect lesson.rows[1].by_round == [Fraction(3, 4), Fraction(3, 4)]
  expect lesson.likeliest() == [:lefty, :nervous] and lesson.alternatives.is_empty()
  expect for_show([]).likeliest() == Habit.all
}

test "a choice is marked best exactly when it would be graded sound" (seed: Int) {
  rounds = samples.random_rounds(seed)
  for at, round in rounds {
    for each in for_round(rounds[..at], round.scene).alternatives {
      played = rounds[..at] + [Round { ..round, choice: each.choice }]
      expect each.is_best == (grade.judge(played, at) is :sound)
    }
  }
}

test "a choice that only rounds to the best worth isn't marked best" {
  rounds = samples.near_miss(6)
  listed = for_round(rounds[..5], rounds[5].scene).alternatives
  expect listed.filter(each => each.is_best).map(each => each.choice) == [:switch(2)]
}
