// The review's pages: first as a player reaches them, and then against the model.
import big
import ./coach { Coached }
import ./driver { Game, left, right, screen_after, six_stays, to_review }
import ./habit { Habit }
import ./model { amount_words }
import ./samples
import ./screens { drawn, squeezed }
import ./show { Record }
import ./wall { Choice, Round, doors }

const sample_show = "3s 3s 3t 3s 3s 3s "

test "the review grades decisions, luck and the guess separately" {
  text = screen_after("{sample_show}4y")
  expect text.contains("Decisions  D        1 of 6 sound. You gave up 153.30 coins of worth.")
  expect text.contains("Luck       +93.35   Your choices were worth 146.65 coins. You won 240.")
  expect text.contains("Habit      Nervous")
  expect text.contains("You named Lazy: wrong, and Righty was likelier.")
  expect text.contains(
    "6  ·  · [$] g  g  g  yes!  stay         costly    4.14   47.93  100   +95.86"
  )

  // Righty and Nervous explain this show equally well.
  expect screen_after("{sample_show}3y").contains("You named Righty: wrong, but a sound guess.")
  expect screen_after("{sample_show}5y").contains("You named Nervous: right, and a sound guess.")
}

test "the show in README.md ends with the summary that it gives" {
  expect screen_after("3t 31 34 31 34 31 5y", seed: 7).lines()[2..9].map(row => row.trim()) == [
    "Decisions  A        5 of 6 sound. You gave up 0.63 coins of worth.",
    "",
    "Luck       +45.60   Your choices were worth 294.40 coins. You won 340.",
    "",
    "Habit      Nervous  The host favors goats farthest from the prize.",
    "You named Nervous: right, and a sound guess.",
    "The host was never out of character.",
  ]
}

test "the review's pages turn, and stop at each end" {
  review = "{sample_show}4y"
  expect screen_after(review + left) == screen_after(review)
  expect screen_after("{review}{right} {right}{left}").contains("Review: round 2")
  expect screen_after("{review}6   ").contains("Review: the habit   Page 8 of 8")
  expect screen_after("{review}6n{six_stays}1y").contains("Review: summary")
}

test "Enter and a round's digit turn the page, other keys don't, and n brings on the next host" {
  var game = Game(1)
  expect game.press(" {to_review}\r").contains("Review: round 1   Page 2 of 8")
  page = game.press("3")
  expect page.contains("Review: round 3   Page 4 of 8")
  for key in "078sty\x1b".chars { expect game.press("{key}") == page }

  text = game.press("n")
  expect text.contains("Round 1 of 6   Coins 0") and text.contains("Chef Vesper")
}

test "the review waits behind the rules" {
  var game = Game(1)
  page = game.press(" {to_review}3")
  for key in ["?", "n", "5", right] { expect game.press(key).contains("How to play") }
  expect game.press("\r") == page
}

test "the review waits while the terminal is too small" {
  var game = Game(1)
  page = game.press(" {to_review}3")
  game.session.resize((79, 24))
  for key in ["", "n", "?", "5"] {
    expect game.press(key).trim() == "Make the terminal at least 80 by 24, or press q to quit."
  }

  game.session.resize((80, 24))
  expect game.press("") == page
}

test "a round's page has each choice's worth, and each habit's odds" {
  text = screen_after("{sample_show}4y1")
  expect text.contains("▶ stay        ━━             11.11        11%  1/9")
  expect text.contains("  switch to 4 ━━━━━━━        50.00 best   50%  1/2")
  expect text.contains("Nervous   40%  2/5" + " ".repeat(32) + "3%    63%    35%     50%")
}

test "a sound choice that lost is called sound" {
  // The first round's prize is behind 4, and the second's behind 1, where 1 and 2 are worth the
  // same.
  text = screen_after("3s 32 3s 3s 3s 3s 1y2")
  expect text.contains("Your choice was sound, and won 0 coins.") and text.contains("just bad luck")
}

test "a costly choice isn't said to be just the 5 coins short that count as close" {
  // The second round's payment is 35, and door 2 is worth 40.0012.
  text = screen_after("34 1t 1s 1s 1s 1s 1y2", seed: 3)
  expect text.contains("Your choice was costly")
  expect text.contains("The best was worth just over 5.00 more.")
}

test "two misses that each round to nothing aren't said to come to under 0.01" {
  // The last two choices give up 0.0138 coins between them.
  expect screen_after("12 14 61 2t 52 13 1y", seed: 70)
    .contains("4 of 6 sound. You gave up under 0.02 coins of worth.")
}

test "a lucky guess isn't called sound" {
  lucky = Review { rounds: [], habit: :fair, guess: :fair, likeliest: [:lefty] }
  expect guess_words(lucky) == "You named Fair: right, but against the evidence."
}

test "a shortfall that rounds to nothing isn't shown as nothing" {
  expect shortfall(0, [:close]) == "under 0.01" and shortfall(0.01, [:close]) == "0.01"
}

fn page_frame(review: Review, page: Page) -> Frame {
  drawn((edit frame) => draw(edit frame, review, page))
}

fn page_text(review: Review, page: Page) -> Text { page_frame(review, page).text() }

test "every fraction is shown whole" (seed: Int) {
  review = Review(Record { rounds: samples.random_rounds(seed), guess: :fair, habit: :fair })
  for at, each in review.rounds {
    words = page_text(review, :round(at)).words().map(word => "{word}")
    for chance in each.alternatives.filter_map(alternative => alternative.chance) {
      expect words.has("{chance}")
    }

    for belief in each.beliefs {
      expect belief.when_choosing.numerator == 0 or words.has("{belief.when_choosing}")
    }
  }

  words = page_text(review, :habit).words().map(word => "{word}")
  for belief in review.rounds[5].beliefs { expect words.has("{belief.afterward}") }
}

// A page's rows, without their bars and with one space between words.
pub fn page_rows(review: Review, page: Page) -> List<Text> {
  page_text(review, page).lines().map(line => squeezed(line.replace("━", "")))
}

fn model_signed(amount: Int) -> Text {
  (if amount > 0 { "+" } else if amount < 0 { "-" } else { "" }) + amount_words(amount.abs())
}

fn model_shortfall(amount: Int, misses: [Str]) -> Text {
  match amount {
    0 => "under 0.0{misses.size}"
    5_00 if misses.has("costly") => "just over 5.00"
    else => amount_words(amount)
  }
}

fn model_choice_row(choice: Choice, past: [Round], round: Round) -> Text {
  var row: Text = if choice == round.choice { "▶ " } else { "" }
  row += model.choice_row(choice, past, round.scene)
  if model.chance_of(choice, past, round.scene) is some(chance) {
    row += " {chance.percent()} {chance.in_lowest_terms()}"
  }

  row
}

fn model_habit_row(habit: Habit, past: [Round], round: Round) -> Text {
  chance = model.of_habit_when_choosing(habit, past, round.scene)
  var row = "{habit.title} {chance.percent()} {chance.in_lowest_terms()}"
  for door in doors.filter(door => not round.scene.opened.has(door)) {
    given =
      model.of_door_given(habit, door, past, round.scene) else return "{habit.title} 0% ruled out"
    row += " {given.percent()}"
  }

  "{row} {model.of_habit(habit, past + [round]).percent()}"
}

// How a round's row of the notebook ends.
fn model_offer(habit: Habit, round: Round) -> Text {
  flag = if model.is_out_of_character(habit, round) { "!" } else { "" }
  "{if round.scene.offers_switch { "yes" } else { "no" }}{flag}"
}

fn check_round_pages(review: Review, record: Record) {
  for at, round in record.rounds {
    (rows, past) = (page_rows(review, :round(at)), record.rounds[..at])
    is_flagged = model.is_out_of_character(record.habit, round)
    expect rows[3].contains(" {model_offer(record.habit, round)} ")
    expect rows[4] == if is_flagged { "! out of character" } else { "" }

    rating = model.grade(round.choice, past, round.scene)
    expect rows[2].ends_with("Your choice was {rating}, and won {round.winnings()} coins.")

    best = model.best_worth(past, round.scene).rounded(100)
    gap = best - model.worth(round.choice, past, round.scene).rounded(100)
    expect rows[3].contains("Nothing was worth more.") == (rating == "sound")
    expect rows[3].contains("bad luck") == (rating == "sound" and round.winnings() == 0)
    if rating != "sound" {
      expect rows[3].ends_with("The best was worth {model_shortfall(gap, [rating])} more.")
    }

    expect rows[6..11].filter(row => row != "")
      == model.choices(round.scene).map(choice => model_choice_row(choice, past, round))

    shut = doors.filter(door => not round.scene.opened.has(door)).map(door => "door {door}")
    expect rows[12] == "habit chance exactly {shut.join(" ")} reveal"
    expect rows[13..20] == Habit.all.map(habit => model_habit_row(habit, past, round))
  }
}

fn check_summary(review: Review, record: Record, coached: [Int] = []) {
  (rows, rounds) = (page_rows(review, :summary), record.rounds)
  var all_chosen = 0, all_best = 0, all_won = 0, misses = List<Str>()
  for at, round in rounds {
    (past, scene, won) = (rounds[..at], round.scene, round.winnings())
    rating = model.grade(round.choice, past, scene)
    chosen = model.worth(round.choice, past, scene).rounded(100)
    best = model.best_worth(past, scene).rounded(100)
    amounts = "{amount_words(chosen)} {amount_words(best)} {won} {model_signed(100 * won - chosen)}"
    offer = model_offer(record.habit, round)
    expect rows[10 + at].ends_with(" {offer} {model.choice_words(round.choice)} {rating} {amounts}")
    expect rows[10 + at].starts_with(if coached.has(at) { "* {at + 1} " } else { "{at + 1} " })

    all_chosen += chosen
    all_best += best
    all_won += won
    if rating != "sound" { misses.push(rating) }
  }

  (worth, luck) = (amount_words(all_chosen), model_signed(100 * all_won - all_chosen))
  flagged = rounds.count(round => model.is_out_of_character(record.habit, round))
  expect rows[8] == match flagged {
    0 => "The host was never out of character."
    1 => "The host was out of character in 1 round."
    else => "The host was out of character in {flagged} rounds."
  }

  var legend: Text = if coached.is_empty() { "" } else { "* coached " }
  if flagged > 0 { legend += "! out of character " }
  expect rows[16] == "{legend}total {worth} {amount_words(all_best)} {all_won} {luck}"
  expect rows[4] == "Luck {luck} Your choices were worth {worth} coins. You won {all_won}."

  expect rows[20].contains("Close: within 5 coins.")

  given_up = all_best - all_chosen
  in_all = given_up + 10_00 * coached.size
  total = amount_words(in_all)
  expect rows[3] == match coached.size {
    0 => ""
    1 => "Coaching in 1 round adds 10.00, for {total} in all."
    else => "Coaching in {coached.size} rounds adds {coached.size}0.00, for {total} in all."
  }

  letter = ["A", "B", "C", "D"][[10, 30, 60].count(limit => in_all > 100 * limit)]
  (sound, amount) = (6 - misses.size, model_shortfall(given_up, misses))
  expect rows[2]
    == if sound == 6 {
      "Decisions {if coached.is_empty() { "A+" } else { letter }} Every choice was sound."
    } else {
      "Decisions {letter} {sound} of 6 sound. You gave up {amount} coins of worth."
    }
}

fn check_habit_page(review: Review, record: Record) {
  rows = page_rows(review, :habit)
  expect not rows.any(row => row.contains("!"))
  expect rows[2].ends_with("Every habit began at {model.of_habit(:fair, []).in_lowest_terms()}.")
  for at, habit in Habit.all {
    chances = List.filled_by(6, played => model.of_habit(habit, record.rounds[..played + 1]))
    expect rows[5 + at] == "{habit.title} {chances.map(chance => chance.percent()).join(" ")}"

    var row = "{habit.title} {chances[5].in_lowest_terms()}"
    if habit == record.guess { row += " your guess" }
    if habit == record.habit { row += " the host's habit" }
    expect rows[14 + at] == row
  }

  guessed = model.of_habit(record.guess, record.rounds)
  likelier = Habit.all.filter(habit => model.of_habit(habit, record.rounds).is_over(guessed))
  verdict = page_rows(review, :summary)[7]
  expect verdict.contains("a sound guess") == likelier.is_empty()
  expect verdict.contains(": right") == (record.guess == record.habit)
  for habit in Habit.all {
    if verdict.contains("{habit.title} was likelier") { expect likelier.has(habit) }
  }
}

// Compares every number, grade and flag on a review's eight pages with the model.
pub fn check_pages(record: Record) {
  review = Review(record)
  check_summary(review, record)
  check_round_pages(review, record)
  check_habit_page(review, record)
}

test "the review's pages agree with the model" (seed: Int, guess: Habit, truth: Habit) {
  check_pages(Record { rounds: samples.random_rounds(seed), guess, habit: truth })
}

test "coaching shows on the summary as the model says, and on no other page" (
  seed: Int,
  coached: Coached,
  truth: Habit,
) {
  rounds = if each(true, false) {
    samples.random_rounds(seed)
  } else {
    samples.near_miss(each(2, 6))
  }

  record = Record { rounds, guess: :fair, habit: truth }
  (review, usual) = (Review(record, coached), Review(record))
  check_summary(review, record, [0, 1, 2, 3, 4, 5].filter(at => coached[at]))
  for page in pages.filter(page => page is not :summary) {
    expect page_frame(review, page).runs() == page_frame(usual, page).runs()
  }
}

test "the pages agree with the model when one round comes up six times" {
  // Such a show has the longest fractions, and the chances nearest to 0 and 1.
  scene = each(
    samples.scene(4, [1, 2, 3]),
    samples.scene(1, [2, 3, 4]),
    samples.scene(6, [1, 2, 3]),
    samples.scene(2, [1, 4, 6], false),
  )
  for prize in doors.filter(door => not scene.opened.has(door)) {
    rounds = List.filled(6, samples.round(scene, prize))
    check_pages(Record { rounds, guess: :lefty, habit: :tempter })
  }
}

test "a show of sound choices is praised, even if it won nothing" {
  rounds = List.filled(6, samples.round(samples.scene(4, [1, 2, 3]), 6, :switch(5)))
  record = Record { rounds, guess: :fair, habit: :fair }
  expect page_rows(Review(record), :summary)[2] == "Decisions A+ Every choice was sound."
  check_pages(record)
}

test "a choice that gave up less than 0.01 is said to" {
  record = Record { rounds: samples.near_miss(6), guess: :fair, habit: :fair }
  review = Review(record)
  expect page_rows(review, :summary)[2]
    == "Decisions A 5 of 6 sound. You gave up under 0.01 coins of worth."
  expect page_rows(review, :round(5))[3].ends_with("The best was worth under 0.01 more.")
  check_pages(record)
}

// The words of this row that stand between `before` and `after`.
fn words_between(row: Str, before: Str, after: Str) -> Text {
  (_, rest) = row.cut_text(before)
  (rest else panic("{row} doesn't say {before}")).cut_text(after).0
}

// Reads "1.23", "under 1.23" or "just over 1.23" as a player would, and expects it to be true of
// what this many misses gave up. Rounding may move each by up to 0.01. Returns the amount.
fn check_amount(words: Str, exact: model.Ratio, misses: Int) -> Int {
  digits = words.trim_prefix("under ").trim_prefix("just over ")
  said = digits.replace(".", "").to_int() else panic("{words} isn't an amount")
  low = if words.starts_with("just over") { said } else { max(said - misses, 0) }
  high = if words.starts_with("under") { said } else { said + misses }
  expect said > 0
  expect exact.is_over(model.of_hundredths(low)) and model.of_hundredths(high).is_over(exact)
  said
}

// Expects all that the review says was given up to be true, and to fit the grade that it gives.
fn check_given_up(rounds: [Round]) {
  review = Review(Record { rounds: copy rounds, guess: :fair, habit: :fair })
  var total = model.of_hundredths(0), misses = 0
  for at, round in rounds {
    exact = model.given_up(round.choice, rounds[..at], round.scene)
    if exact.part.is_zero() { continue }

    rows = page_rows(review, :round(at))
    words = words_between(rows[3], "The best was worth ", " more.")
    said = check_amount(words, exact, 1)
    is_within_five = said < 5_00 or (said == 5_00 and not words.starts_with("just over"))
    expect rows[2].contains("close") == is_within_five

    total = total.plus(exact)
    misses += 1
  }

  if misses > 0 {
    _ = check_amount(
      words_between(page_rows(review, :summary)[2], "gave up ", " coins"),
      total,
      misses,
    )
  }
}

test "what was given up is told truly, in any show" (seed: Int) {
  check_given_up(samples.random_rounds(seed))
}

test "what was given up is told truly, when choices are nearly sound" (seed: Int) {
  set_time_limit(120s)

  check_given_up(samples.borderline_rounds(seed, coins: 0.0, count: 2))
}

test "what was given up is told truly, when choices are nearly close" (seed: Int) {
  set_time_limit(120s)

  check_given_up(samples.borderline_rounds(seed, coins: 5.0, count: 1))
}

// The styles of the runs of text that contain this word, on one row of a page.
fn styles_of(word: Str, row: [tui.Run]) -> List<Style> {
  row.filter(run => run.text.contains(word)).map(run => run.style)
}

// How long each of a row's bars is.
fn bar_sizes(row: [tui.Run]) -> List<Int> {
  words = row.map(run => run.text).join("").words().list()
  words.map(word => word.count("━")).filter(size => size > 0)
}

fn model_color(rating: Str) -> tui.Color {
  if rating == "sound" { :green } else if rating == "close" { :yellow } else { :red }
}

fn model_style(habit: Habit, chances: [model.Ratio]) -> Style {
  chance = chances[Int(habit)]
  if not chances.any(other => other.is_over(chance)) { return paint.gold }
  if chance.part.is_zero() { paint.faint } else { paint.plain }
}

test "the review's bars and colors agree with the model" (seed: Int) {
  rounds = samples.random_rounds(seed)
  review = Review(Record { rounds, guess: :fair, habit: :fair })
  (summary, habit_page) = (page_frame(review, :summary).runs(), page_frame(review, :habit).runs())
  for at, round in rounds {
    (rows, past, scene) = (page_frame(review, :round(at)).runs(), rounds[..at], round.scene)
    rating = model.grade(round.choice, past, scene)
    for row in [rows[2], summary[10 + at]] {
      expect styles_of(rating, row).map(style => style.color) == [model_color(rating)]
    }

    for place, choice in model.choices(scene) {
      worth = model.worth(choice, past, scene)
      share = model.Ratio { part: worth.part, whole: worth.whole.mul(big.Nat.from_u64(100)) }
      expect bar_sizes(rows[6 + place]).sum() == share.rounded(14)
      expect styles_of(model.choice_words(choice), rows[6 + place])
        == [if choice == round.choice { paint.yours } else { paint.plain }]
    }

    chances = Habit.all.map(habit => model.of_habit_when_choosing(habit, past, scene))
    for place, habit in Habit.all {
      expect styles_of(habit.title, rows[13 + place]) == [model_style(habit, chances)]
    }
  }

  by_round =
    List.filled_by(6, at => Habit.all.map(habit => model.of_habit(habit, rounds[..at + 1])))
  for place, habit in Habit.all {
    row = habit_page[5 + place]
    expect bar_sizes(row) == by_round.map(all => all[place].rounded(5)).filter(size => size > 0)
    expect styles_of(habit.title, habit_page[14 + place]) == [model_style(habit, by_round[5])]

    // Neighbors of one style share a run, so this has a style for each percentage in a run.
    expect row.flat_map(run => List.filled(run.text.count("%"), run.style))
      == by_round.map(all => model_style(habit, all))
  }
}
