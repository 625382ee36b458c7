// How a choice, a grade and a habit's chance look, both in the review and on the coach's page.
import extra/tui { Style }
import ./fraction { Fraction }
import ./grade { Grade }
import ./odds
import ./paint
import ./wall { Choice }

pub fn choice_words(choice: Choice) -> Text {
  match choice {
    :stay => "stay"
    :switch(door) => "switch to {door}"
    :take_payment => "payment"
  }
}

pub table grade_style(rating: Grade) -> Style {
  :sound  => Style { color: :green, bold: true }
  :close  => Style { color: :yellow, bold: true }
  :costly => Style { color: :red, bold: true }
}

// The likeliest habits stand out, and those that are ruled out fade.
pub fn habit_style(chance: Fraction, all: [Fraction]) -> Style {
  if odds.is_likeliest(chance, all) { return paint.gold }
  if chance.numerator == 0 { paint.faint } else { paint.plain }
}
