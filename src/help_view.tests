// These tests watch what the hosts really do, and expect the screens to say so.
import ./driver { screen_after, to_review }
import ./fraction { Fraction }
import ./habit { Dice, offer_sides, pick_sides, taste_sides }
import ./notes_view
import ./review { Review }
import ./samples
import ./screens { drawn, squeezed }
import ./show { Record }
import ./wall { Door, Opening, doors }

fn help() -> Text { squeezed(drawn((edit frame) => draw(edit frame)).text()) }

fn legend() -> Text {
  squeezed(drawn((edit frame) => notes_view.draw_habits(edit frame, false)).text())
}

// The share of all rolls of the dice for which this happens.
fn how_often(happens: fn(Dice) -> Bool) -> Fraction {
  var hits = 0, rolls = 0
  for taste in 0..taste_sides {
    for pick in 0..pick_sides {
      for offer in 0..offer_sides {
        rolls += 1
        if happens(Dice { taste, pick, offer }) { hits += 1 }
      }
    }
  }

  Fraction(hits, rolls)
}

fn times(share: Fraction) -> Text { "{share.numerator} times in {share.denominator}" }

test "a host favors their goats as often as the help and the legend say" {
  // The prize, the mark, and the one opening of the four that this host likes best.
  (habit, prize, marked, favorite) = each(
    (Habit.lefty, 6, 5, Opening { left: 1, middle: 2, right: 3 }),
    (Habit.righty, 1, 2, Opening { left: 4, middle: 5, right: 6 }),
    (Habit.lazy, 6, 1, Opening { left: 2, middle: 3, right: 4 }),
    (Habit.nervous, 1, 5, Opening { left: 3, middle: 4, right: 6 }),
  )
  seen = how_often(dice => habit.open_doors(prize, marked, dice) == favorite)

  // It also comes up at random, so seen = favored + (1 - favored) / 4.
  favored = Fraction(4 * seen.numerator - seen.denominator, 3 * seen.denominator)
  expect help().contains("Favors: does so {times(favored)}, and otherwise opens goats at random.")
  expect legend().contains("Favors: {times(favored)}.")
}

fn offer_share(habit: Habit, is_right: Bool) -> Fraction {
  how_often(dice => habit.offers_switch(1, if is_right { 1 } else { 2 }, dice))
}

test "a host offers a switch as often as the help and the legend say" {
  habit = each(Habit.all)
  if not habit.summary.starts_with("usually offers a switch") {
    expect offer_share(habit, true) == Fraction(1, 1)
      and offer_share(habit, false) == Fraction(1, 1)
    return
  }

  is_right = habit.summary.ends_with("if you're right")
  (often, seldom) = (offer_share(habit, is_right), offer_share(habit, not is_right))
  expect help().contains(
    "Usually: offers {times(often)} then, and {seldom.numerator} in {seldom.denominator} otherwise."
  )
  expect legend().contains("Usually: {times(often)}.")
}

// How often a summary's words about offers come true, as a player would read them: "usually if"
// speaks of the rounds with such a mark.
fn share_described(habit: Habit) -> Fraction {
  is_right = match habit.summary {
    "usually offers a switch if you're right" => true
    "usually offers a switch if you're wrong" => false
    else => panic("say here what {habit.summary} means")
  }

  var offers = 0, rounds = 0
  for prize in doors.filter(prize => (prize == 1) == is_right) {
    for offer in 0..offer_sides {
      rounds += 1
      if habit.offers_switch(prize, 1, Dice { taste: 0, pick: 0, offer }) { offers += 1 }
    }
  }

  Fraction(offers, rounds)
}

test "whatever the list says of a host's offers is true, as often as the legend says" {
  habit = each(Habit.all.filter(habit => habit.summary.contains("offer")))
  share = share_described(habit)
  expect 2 * share.numerator > share.denominator
  expect legend().ends_with(": {times(share)}.")
}

test "the help names the hosts who may offer no switch, and they do open goats at random" {
  withholders = Habit.all.filter(habit => offer_share(habit, true) != Fraction(1, 1))
  names = withholders.map(habit => habit.title).join(" and ")
  expect help().contains(". {names} open goats at random. The others always offer a switch.")
  for habit in withholders + [:fair] {
    for scene in samples.all_scenes().filter(scene => scene.marked == 1) {
      expect how_often(dice => habit.open_doors(1, 1, dice) == scene.opened) == Fraction(1, 10)
    }
  }
}

const numbers = ["no", "one", "two", "three", "four", "five", "six", "seven", "eight", "nine"]

test "the help counts the doors, the coins, the habits and the rounds of a real show" {
  rounds = samples.random_rounds(1)
  scene = rounds[0].scene
  opened = doors.count(door => scene.opened.has(door))
  won = samples.round(scene, scene.marked).winnings()

  text = help().lower_ascii()
  expect text.contains(
    "{numbers[doors.size]} doors hide {numbers[doors.size - 1]} goats and a prize of {won} coins"
  )
  expect text.contains("the host opens {numbers[opened]} others")
  expect text.contains("all {numbers[Habit.all.size]} are equally likely")
  expect text.contains("after {numbers[rounds.size]} rounds")
}

test "the help and the legend list every habit whole" {
  for habit in Habit.all {
    for text in [help(), legend()] { expect text.contains("{habit.title} {habit.summary}") }
  }
}

test "the help gives the price that a coached round really has" {
  record = Record { rounds: samples.near_miss(2), guess: :fair, habit: :fair }
  price = Review(record, [true, false, false, false, false, false]).penalty()
  expect help()
    .contains("Each coached round costs {price.text().without_trailing_zeros()} toward your letter")
}

test "no paragraph of the help is cut off or drawn over" {
  for paragraph in [how_to_play, small_print, "{grading}", coaching] {
    expect help().contains(paragraph.replace("\n", " "))
  }
}

// Where a goat comes in the order that these words describe. A lower one is opened sooner.
fn rank(summary: Str, goat: Door, prize: Door, marked: Door) -> Int {
  match summary {
    "favors the leftmost goats" => goat
    "favors the rightmost goats" => -goat
    "favors goats nearest your door" => (goat - marked).abs()
    "favors goats farthest from the prize" => -(goat - prize).abs()
    else => if summary.starts_with("favors") { panic("say here what {summary} means") } else { 0 }
  }
}

test "a host most often opens the goats that the list's words describe" {
  (habit, prize, marked) = (each(Habit.all), each(doors), each(doors))
  goats = doors.filter(door => door != prize and door != marked)
  scenes = samples.all_scenes().filter(scene => scene.marked == marked and scene.offers_switch)
  legal = scenes.map(scene => scene.opened).filter(opening => not opening.has(prize))
  shares = legal.map(opening => how_often(dice => habit.open_doors(prize, marked, dice) == opening))
  for at, opening in legal {
    ranks = goats.map(goat => (rank(habit.summary, goat, prize, marked), opening.has(goat)))
    fits_words = ranks.filter(goat => goat.1).all(shown => {
      ranks.filter(goat => not goat.1).all(hidden => shown.0 <= hidden.0)
    })

    expect shares.all(other => shares[at].is_at_least(other)) == fits_words
  }
}

test "the summary says when Tempter and Angel usually offer a switch" {
  (seed, case) = each((8, "right"), (10, "wrong"))
  expect screen_after(to_review, seed)
    .contains("The host usually offers a switch if you're {case}.")
}

test "the list and the rules say so too, and explain usually" {
  (list, rules) = (screen_after("3"), screen_after("3?"))
  for text in [list, rules] {
    expect text.contains("usually offers a switch if you're right")
    expect text.contains("usually offers a switch if you're wrong")
    expect not text.lower_ascii().contains("mostly")
  }

  expect list.contains("Favors: 2 times in 3. Usually: 4 times in 5.")
  expect rules.contains("Usually: offers 4 times in 5 then, and 1 in 5 otherwise.")
}
