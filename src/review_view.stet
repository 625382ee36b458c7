// The review that follows a show.
import extra/tui { Frame, Style }
import ./grade { Grade }
import ./notes_view
import ./paint
import ./review { Coins, Review }
import ./wall { Choice }

table grade_style(rating: Grade) -> Style {
  :sound  => Style { color: :green, bold: true }
  :close  => Style { color: :yellow, bold: true }
  :costly => Style { color: :red, bold: true }
}

fn choice_words(choice: Choice) -> Text {
  match choice {
    :stay => "stay"
    :switch(door) => "switch to {door}"
    :take_payment => "payment"
  }
}

fn signed(amount: Coins) -> Text {
  if amount > 0 { "+{amount}" } else { "{amount}" }
}

// What a choice that wasn't sound gave up. That's never nothing, though it can round to nothing.
fn shortfall(amount: Coins) -> Text {
  if amount == 0 { "under 0.01" } else { "{amount}" }
}

pub fn draw(edit frame: Frame, review: Review) {
  draw_summary(edit frame, review)
  paint.key_bar(edit frame, [("n", "next host"), ("?", "rules"), ("q", "quit")])
}

const glossary = """
  Worth is what a choice wins on average, given only what you had seen.
  Luck is what you won, less that worth. It never changes a grade.
  Sound: nothing was worth more. Close: within 5 coins. Costly: further off.
  """

fn draw_summary(edit frame: Frame, review: Review) {
  paint.title_bar(edit frame, "Review")
  draw_headline(edit frame, 2, "Decisions", review.letter(), decisions_words(review))
  luck = "Your choices were worth {review.chosen_worth()} coins. You won {review.winnings()}."
  draw_headline(edit frame, 4, "Luck", signed(review.luck()), luck)
  draw_headline(edit frame, 6, "Habit", review.habit.title, "The host {review.habit.summary}.")
  frame.put(22, 7, guess_words(review), paint.plain)

  notes_view.draw_sketch_heading(edit frame, 4, 9)
  frame.put(29, 9, "choice       grade", paint.faint)
  draw_amounts(edit frame, 9, ["worth", "best", "won", "luck"], paint.faint)
  for at, each in review.rounds {
    (row, round) = (10 + at, each.round)
    frame.put(2, row, "{at + 1}", paint.faint)
    notes_view.draw_sketch(edit frame, 4, row, round.scene, round.prize)
    frame.put(29, row, choice_words(round.choice), paint.plain)
    frame.put(42, row, each.grade.name, grade_style(each.grade))
    amounts: [Text; 4] = [
      "{each.chosen_worth}",
      "{each.best_worth}",
      "{round.winnings()}",
      signed(each.luck()),
    ]
    draw_amounts(edit frame, row, amounts, paint.plain)
  }

  totals: [Text; 4] = [
    "{review.chosen_worth()}",
    "{review.best_worth()}",
    "{review.winnings()}",
    signed(review.luck()),
  ]
  frame.put(42, 16, "total", paint.strong)
  draw_amounts(edit frame, 16, totals, paint.strong)
  paint.put_lines(edit frame, 2, 18, glossary, paint.faint)
}

fn draw_headline(edit frame: Frame, row: Int, topic: Str, outcome: Str, words: Str) {
  frame.put(2, row, topic, paint.heading)
  frame.put(13, row, outcome, paint.gold)
  frame.put(22, row, words, paint.plain)
}

fn draw_amounts(edit frame: Frame, row: Int, amounts: [Text; 4], style: Style) {
  for at, end in [56, 64, 69, 78] { paint.put_right(edit frame, end, row, amounts[at], style) }
}

fn decisions_words(review: Review) -> Text {
  (sound, all) = (review.sound_count(), review.rounds.size)
  if sound == all { return "Every choice was sound." }
  "{sound} of {all} sound. You gave up {shortfall(review.given_up())} coins of worth."
}

fn guess_words(review: Review) -> Text {
  verdict: Text = match (review.guess == review.habit, review.is_guess_sound()) {
    (true, true) => "right, and a sound guess."
    (true, false) => "right, but against the evidence."
    (false, true) => "wrong, but a sound guess."
    (false, false) => "wrong, and {review.likeliest[0].title} was likelier."
  }

  "You named {review.guess.title}: {verdict}"
}
