// The coach's advice, and what it costs to ask. coach_view.tests has the page and its keys.
import random
import ./driver { Game, screen_after }
import ./grade
import ./review { Review }
import ./samples
import ./screens { starred }

fn written(row: Row) -> Text {
  (row.by_round + row.by_door + [row.chance]).map(cell => "{cell}").join(" ")
}

test "a first round has a cell for each shut door" {
  lesson = for_round([], samples.scene(3, [4, 5, 6]))
  expect written(lesson.rows[0]) == "1/4 1/4 1/10 9/80"
  expect written(lesson.rows[2]) == "3/4 3/4 7/10 33/80"
  expect lesson.likeliest() == [:righty]
}

test "a whole show has a cell for each round, and every habit that ties is likeliest" {
  lesson = for_show(List.filled(2, samples.round(samples.scene(4, [1, 2, 3]), 5)))
  expect lesson.rows[1].by_round == [Fraction(3, 4), Fraction(3, 4)]
  expect lesson.likeliest() == [:lefty, :nervous] and lesson.alternatives.is_empty()
  expect for_show([]).likeliest() == Habit.all
}

test "a choice is marked best exactly when it would be graded sound" (seed: Int) {
  rounds = samples.random_rounds(seed)
  for at, round in rounds {
    for each in for_round(rounds[..at], round.scene).alternatives {
      played = rounds[..at] + [Round { ..round, choice: each.choice }]
      expect each.is_best == (grade.judge(played, at) is :sound)
    }
  }
}

test "a choice that only rounds to the best worth isn't marked best" {
  rounds = samples.near_miss(6)
  listed = for_round(rounds[..5], rounds[5].scene).alternatives
  expect listed.filter(each => each.is_best).map(each => each.choice) == [:switch(2)]
}

// With seed 7, these choices are all sound.
pub const best_choices = ["1", "1", "4", "1", "4", "1"]

// The keys for the first rounds of that show, with `asking` typed before each of these choices.
pub fn best_rounds(count: Size, coached: [Int] = [], asking: Str = "cc") -> Text {
  List
    .filled_by(count, at => "3{if coached.has(at + 1) { asking } else { "" }}{best_choices[at]} ")
    .join("")
}

// The text on the screen after that whole show, its guess and these keys.
pub fn best_review(keys: Str) -> Text { screen_after("{best_rounds(6)}5y{keys}", seed: 7) }

test "asking costs the letter 10 a round, however often, and costs nothing else" {
  (coached, letter, words): (List<Int>, Str, Str) = each(
    ([1], "A", "1 round adds 10.00, for 10.00"),
    ([1, 3, 6], "B", "3 rounds adds 30.00, for 30.00"),
    ([2, 3, 4, 5], "C", "4 rounds adds 40.00, for 40.00"),
    ([1, 2, 3, 4, 5, 6], "C", "6 rounds adds 60.00, for 60.00"),
  )
  text = screen_after("{best_rounds(6, coached, each("cc", "cccc"))}5y", seed: 7)
  expect text.contains("Decisions  {letter}        Every choice was sound.")
  expect text.contains("Coaching in {words} in all.") and starred(text) == coached
  expect text.contains("Luck       +4.97 ") and text.contains("You won 300.")
}

test "the price is added to the worth given up" {
  text = screen_after("3cct 31 34 31 34 31 5y", seed: 7)
  expect text.contains("Decisions  B        5 of 6 sound. You gave up 0.63 coins of worth.")
  expect text.contains("Coaching in 1 round adds 10.00, for 10.63 in all.")
  expect text.lines()[10].contains("payment      close")
}

test "asking at any moment changes only the price, in this show and the next" (seed: Int) {
  set_time_limit(120s)

  var rng = random.new(seed)
  var asker = Game(seed), loner = Game(seed)
  expect asker.press(" ") == loner.press(" ")
  for _ in 0..2 {
    var coached = List<Int>()
    keys = List.filled_by(6, _ => "{1 + rng.below(6)}{["s", "t"][rng.below(2)]} ").join("")
    for at, key in "{keys}1y".char_list() {
      for _ in 0..rng.below(3) {
        if not asker.press("c").lines()[0].contains("Coach: ") { continue }
        _ = asker.press("c")
        _ = coached.push_unique(at / 3 + 1)
      }

      rows = asker.press("{key}")
      usual = loner.press("{key}")
      if key != 'y' { expect rows == usual }
    }

    :reviewing(review) = asker.app.stage else panic("the guess was made")
    expect loner.app.stage == :reviewing(Review { ..review, coached: [false; 6] })
    expect starred(asker.press("")) == coached
    expect asker.press("cc3ccn") == loner.press("n")
  }
}
