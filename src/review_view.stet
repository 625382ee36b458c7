// The review that follows a show.
import extra/tui { Frame, Style }
import ./coins { Coins, to_coins }
import ./fraction { Fraction }
import ./grade { Grade, close_margin }
import ./notes_view
import ./odds
import ./odds_view { choice_words, grade_style, habit_style }
import ./paint
import ./review { Review, RoundReview }
import ./review_page { Page, pages }
import ./show { round_count }
import ./wall { Round, prize_coins }

fn signed(amount: Coins) -> Text {
  if amount > 0 { "+{amount}" } else { "{amount}" }
}

// What choices with these grades gave up, if they weren't all sound. Rounding can hide up to 0.01
// of each, so a miss can look like nothing, and a costly one can look close.
fn shortfall(amount: Coins, grades: [Grade]) -> Text {
  if amount == 0 {
    return "under {Coins.units(grades.count(each => each is not :sound))}"
  }

  if amount.units == 100 * close_margin and grades.has(:costly) { return "just over {amount}" }
  "{amount}"
}

pub fn draw(edit frame: Frame, review: Review, page: Page) {
  match page {
    :summary => draw_summary(edit frame, review)
    :round(at) => draw_round(edit frame, review, review.rounds[at])
    :habit => draw_habit_page(edit frame, review)
  }

  paint.title_bar(edit frame, "Review: {topic(page)}   Page {page.number()} of {pages.size}")
  paint.key_bar(edit frame, [
    ("← →", "turn the page"),
    ("1-6", "round"),
    ("n", "next host"),
    ("c", "coach"),
    ("?", "rules"),
    ("q", "quit"),
  ])
}

fn topic(page: Page) -> Text {
  match page {
    :summary => "summary"
    :round(at) => "round {at + 1}"
    :habit => "the habit"
  }
}

const flag_legend = "! out of character"

// A round's row of the notebook, with a flag if the host was out of character.
fn draw_flagged_sketch(edit frame: Frame, column: Int, row: Int, review: Review, round: Round) {
  notes_view.draw_sketch(edit frame, column, row, round.scene, round.prize)
  if review.is_out_of_character(round) { frame.append("!", paint.gold) }
}

const glossary: Text = """
  Worth is what a choice wins on average, given only what you had seen.
  Luck is what you won, less that worth. It never changes a grade.
  Sound: nothing was worth more. Close: within {close_margin} coins. Costly: further off.
  Amounts are rounded here, but each choice is graded by its exact worth.
  """

// The summary's table has a heading, a row for each round, and a row of totals.
const heading_row = 9
const first_round_row = heading_row + 1
const totals_row = first_round_row + round_count

fn draw_summary(edit frame: Frame, review: Review) {
  draw_headlines(edit frame, review)
  draw_table(edit frame, review)
  draw_legend(edit frame, review)
  paint.put_lines(edit frame, 2, totals_row + 2, glossary, paint.faint)
}

fn draw_headlines(edit frame: Frame, review: Review) {
  draw_headline(edit frame, 2, "Decisions", review.letter(), decisions_words(review))
  if review.coached_count() > 0 { frame.put(22, 3, coaching_words(review), paint.plain) }
  luck = "Your choices were worth {review.chosen_worth()} coins. You won {review.winnings()}."
  draw_headline(edit frame, 4, "Luck", signed(review.luck()), luck)
  draw_headline(edit frame, 6, "Habit", review.habit.title, "The host {review.habit.summary}.")
  frame.put(22, 7, guess_words(review), paint.plain)
  frame.put(22, 8, character_words(review), paint.plain)
}

fn draw_headline(edit frame: Frame, row: Int, title: Str, outcome: Str, words: Str) {
  frame.put(2, row, title, paint.heading)
  frame.put(13, row, outcome, paint.gold)
  frame.put(22, row, words, paint.plain)
}

fn draw_table(edit frame: Frame, review: Review) {
  notes_view.draw_sketch_heading(edit frame, 4, heading_row)
  frame.put(29, heading_row, "choice       grade", paint.faint)
  draw_amounts(edit frame, heading_row, ["worth", "best", "won", "luck"], paint.faint)
  for at in 0..review.rounds.size { draw_table_row(edit frame, review, at) }

  totals: [Text; 4] = [
    "{review.chosen_worth()}",
    "{review.best_worth()}",
    "{review.winnings()}",
    signed(review.luck()),
  ]
  frame.put(42, totals_row, "total", paint.strong)
  draw_amounts(edit frame, totals_row, totals, paint.strong)
}

fn draw_table_row(edit frame: Frame, review: Review, at: Size) {
  each = review.rounds[at]
  (row, round) = (first_round_row + at, each.round)
  if review.coached[at] { frame.put(0, row, "*", paint.yours) }
  frame.put(2, row, "{at + 1}", paint.faint)
  draw_flagged_sketch(edit frame, 4, row, review, round)
  frame.put(29, row, choice_words(round.choice), paint.plain)
  frame.put(42, row, each.grade.name, grade_style(each.grade))
  amounts: [Text; 4] = [
    "{each.chosen_worth}",
    "{each.best_worth}",
    "{round.winnings()}",
    signed(each.luck()),
  ]
  draw_amounts(edit frame, row, amounts, paint.plain)
}

fn draw_amounts(edit frame: Frame, row: Int, amounts: [Text; 4], style: Style) {
  for at, end in [56, 64, 69, 78] { paint.put_right(edit frame, end, row, amounts[at], style) }
}

// Explains just the marks that the table has, to the left of its totals.
fn draw_legend(edit frame: Frame, review: Review) {
  if review.coached_count() > 0 { frame.put(0, totals_row, "* coached", paint.yours) }
  if review.out_of_character_count() > 0 { frame.put(11, totals_row, flag_legend, paint.gold) }
}

fn decisions_words(review: Review) -> Text {
  (sound, all) = (review.sound_count(), review.rounds.size)
  if sound == all { return "Every choice was sound." }
  given_up = shortfall(review.given_up(), review.rounds.map(each => each.grade))
  "{sound} of {all} sound. You gave up {given_up} coins of worth."
}

fn coaching_words(review: Review) -> Text {
  rounds = review.coached_count().with_noun("round", "rounds")
  "Coaching in {rounds} adds {review.coaching()}, for {review.penalty()} in all."
}

fn guess_words(review: Review) -> Text {
  verdict: Text = match (review.guess == review.habit, review.is_guess_sound()) {
    (true, true) => "right, and a sound guess."
    (true, false) => "right, but against the evidence."
    (false, true) => "wrong, but a sound guess."
    (false, false) => "wrong, and {review.likeliest[0].title} was likelier."
  }

  "You named {review.guess.title}: {verdict}"
}

fn character_words(review: Review) -> Text {
  count = review.out_of_character_count()
  if count == 0 { return "The host was never out of character." }
  "The host was out of character in {count.with_noun("round", "rounds")}."
}

fn draw_round(edit frame: Frame, review: Review, each: RoundReview) {
  round = each.round
  notes_view.draw_sketch_heading(edit frame, 3, 2)
  draw_flagged_sketch(edit frame, 3, 3, review, round)
  if review.is_out_of_character(round) { frame.put(4, 4, flag_legend, paint.gold) }
  frame.put(31, 2, "Your choice was ", paint.plain)
  frame.append(each.grade.name, grade_style(each.grade))
  frame.append(", and won {round.winnings()} coins.", paint.plain)
  frame.put(31, 3, verdict_words(each), paint.plain)

  draw_alternatives(edit frame, 5, each)
  draw_beliefs(edit frame, 11, each)
}

fn verdict_words(each: RoundReview) -> Text {
  if each.grade is not :sound {
    return "The best was worth {shortfall(each.best_worth - each.chosen_worth, [each.grade])} more."
  }

  if each.round.winnings() > 0 { return "Nothing was worth more." }
  "Nothing was worth more. That's just bad luck."
}

// A share from 0 to 1, as a bar of up to `width` cells.
fn bar(share: Fraction, width: Size) -> Text { "━".repeat(share.share_of(width)) }

fn draw_alternatives(edit frame: Frame, top: Int, each: RoundReview) {
  frame.put(2, top, "What each choice was worth", paint.heading)
  frame.put(31, top, "coins     chance  exactly", paint.faint)
  for at, alternative in each.alternatives {
    (row, worth) = (top + 1 + at, alternative.worth)
    is_chosen = alternative.choice == each.round.choice
    style = if is_chosen { paint.yours } else { paint.plain }
    if is_chosen { frame.put(2, row, "▶", style) }
    frame.put(4, row, choice_words(alternative.choice), style)
    frame.put(16, row, bar(Fraction(worth.numerator, worth.denominator * prize_coins), 14), style)
    paint.put_right(edit frame, 36, row, "{to_coins(worth)}", style)
    if alternative.is_best { frame.put(37, row, "best", grade_style(:sound)) }
    if alternative.chance is some(chance) {
      paint.put_right(edit frame, 47, row, chance.percent(), style)
      frame.put(49, row, "{chance}", style)
    }
  }
}

fn draw_beliefs(edit frame: Frame, top: Int, each: RoundReview) {
  scene = each.round.scene
  closed = scene.shut_doors()
  frame.put(2, top, "What you could have inferred", paint.heading)
  frame.put(52, top, "if so, prize is at   after", paint.faint)
  frame.put(4, top + 1, "habit  chance  exactly", paint.faint)
  frame.put(72, top + 1, "reveal", paint.faint)
  for at, door in closed {
    paint.put_right(edit frame, 56 + 7 * at, top + 1, "door {door}", paint.faint)
  }

  for place, belief in each.beliefs {
    (row, chance) = (top + 2 + place, belief.when_choosing)
    style = habit_style(chance, each.beliefs.map(other => other.when_choosing))
    frame.put(4, row, belief.habit.title, style)
    paint.put_right(edit frame, 17, row, chance.percent(), style)
    if chance.numerator == 0 {
      frame.put(19, row, "ruled out", style)
      continue
    }

    frame.put(19, row, "{chance}", style)
    for at, door in closed {
      given = odds.of_door_given(belief.habit, door, scene) else panic("it isn't ruled out")
      paint.put_right(edit frame, 56 + 7 * at, row, given.percent(), style)
    }

    paint.put_right(edit frame, 78, row, belief.afterward.percent(), style)
  }

  frame.put(
    2,
    top + 10,
    "A door's chance is its column's average, weighted by each habit's chance.",
    paint.faint,
  )
}

fn draw_habit_page(edit frame: Frame, review: Review) {
  prior = odds.of_habit(review.habit, [])
  frame.put(2, 2, "How the evidence built up. Every habit began at {prior}.", paint.heading)
  frame.put(2, 4, "after round", paint.faint)
  for at, each in review.rounds {
    end = 18 + 11 * at
    paint.put_right(edit frame, end, 4, "{at + 1}", paint.faint)
    for place, belief in each.beliefs {
      style = habit_style(belief.afterward, each.beliefs.map(other => other.afterward))
      paint.put_right(edit frame, end, 5 + place, belief.afterward.percent(), style)
      frame.put(end + 1, 5 + place, bar(belief.afterward, 5), style)
    }
  }

  last = review.rounds.last() else panic("a show has rounds")
  frame.put(2, 13, "The exact odds when you guessed", paint.heading)
  for place, belief in last.beliefs {
    style = habit_style(belief.afterward, last.beliefs.map(other => other.afterward))
    frame.put(4, 5 + place, belief.habit.title, paint.plain)
    frame.put(4, 14 + place, belief.habit.title.pad_end(10) + "{belief.afterward}", style)
    if belief.habit == review.guess { frame.put(48, 14 + place, "your guess", paint.yours) }
    if belief.habit == review.habit { frame.put(61, 14 + place, "the host's habit", paint.heading) }
  }
}
