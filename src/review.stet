// Everything that the review says about a finished show.
import ./coach { Coached, uncoached }
import ./coins { Coins, to_coins }
import ./fraction { Fraction }
import ./grade { Alternative, Grade }
import ./habit { Habit }
import ./odds
import ./show { Record, round_count }
import ./wall { Round }

// The chance of one habit when the player chose, and once they'd seen the prize.
pub data Belief { habit: Habit, when_choosing: Fraction, afterward: Fraction }

pub data RoundReview {
  round: Round,
  grade: Grade,
  alternatives: List<Alternative>,
  chosen_worth: Coins,
  best_worth: Coins,
  beliefs: List<Belief>,
}

pub fn RoundReview.luck(self) -> Coins { Coins.units(100 * @round.winnings()) - @chosen_worth }

// Whether this is the review of that round, as it was played.
pub spec fn RoundReview.is_of(self, rounds: [Round], at: Int) -> Bool {
  opaque
  if not (0 <= at < rounds.size and at < round_count) { return false }
  (past, scene) = (rounds[..at], rounds[at].scene)
  @round == rounds[at]
    and @grade == grade.judge(rounds, at)
    and grade.lists_choices(@alternatives, past, scene)
    and grade.worth(@round.choice, past, scene).rounds_to(@chosen_worth.units, 100)
    and @alternatives.first_where(each => each.is_best) is some(best)
    and best.worth.rounds_to(@best_worth.units, 100)
    and @beliefs.size == Habit.all.size
    and every place, belief in @beliefs {
      belief.habit == Habit.all[place]
        and belief.when_choosing == odds.of_habit_when_choosing(belief.habit, past, scene)
        and belief.afterward == odds.of_habit(belief.habit, rounds[..at + 1])
    }
}

fn review_round(rounds: [Round], at: Size) -> RoundReview {
  require at < rounds.size, at < round_count
  claim never panics
  claim result.grade == grade.judge(rounds, at)
  claim result.is_of(rounds, at)

  // Rounding never makes a choice look better than the best, or a sound one look worse.
  claim result.chosen_worth <= result.best_worth
  claim if result.grade is :sound { result.chosen_worth == result.best_worth }

  (past, round) = (rounds[..at], rounds[at])
  scene = round.scene
  alternatives = grade.list_alternatives(past, scene)
  proof grade.one_is_best(alternatives, past, scene)
  best = alternatives.first_where(each => each.is_best) else panic("one choice is worth the most")
  chosen = grade.worth(round.choice, past, scene)
  (chosen_worth, best_worth) = (to_coins(chosen), to_coins(best.worth))
  proof fraction.rounding_keeps_order(chosen, chosen_worth.units, best.worth, best_worth.units, 100)
  proof fraction.rounding_keeps_order(best.worth, best_worth.units, chosen, chosen_worth.units, 100)
  RoundReview {
    round,
    grade: grade.judge(rounds, at),
    alternatives,
    chosen_worth,
    best_worth,
    beliefs: Habit.all.map(habit => belief_in(habit, rounds, at)),
  }
}

fn belief_in(habit: Habit, rounds: [Round], at: Size) -> Belief {
  require at < rounds.size, at < round_count
  claim never panics

  Belief {
    habit,
    when_choosing: odds.of_habit_when_choosing(habit, rounds[..at], rounds[at].scene),
    afterward: odds.of_habit(habit, rounds[..at + 1]),
  }
}

pub data Review {
  rounds: List<RoundReview>,
  habit: Habit,
  guess: Habit,
  likeliest: List<Habit>,
  coached: Coached = uncoached,
}

pub spec fn Review.is_of(self, played: [Round]) -> Bool {
  opaque
  @rounds.size == played.size and every at, each in @rounds { each.is_of(played, at) }
}

// Whether two reviews differ only in which rounds were coached.
pub spec fn Review.is_like(self, other: Review) -> Bool {
  @rounds == other.rounds
    and @habit == other.habit
    and @guess == other.guess
    and @likeliest == other.likeliest
}

pub fn Review.new(record: Record, coached: Coached = uncoached) -> Review {
  require record.rounds.size <= round_count
  claim never panics
  claim result.is_of(record.rounds)
  claim result.habit == record.habit and result.guess == record.guess and result.coached == coached

  // A guess is sound exactly when no habit was likelier.
  claim result.is_guess_sound() == Habit.all.all(other => {
    odds.of_habit(record.guess, record.rounds).is_at_least(odds.of_habit(other, record.rounds))
  })

  Review {
    rounds: List.filled_by(record.rounds.size, at => review_round(record.rounds, at)),
    habit: record.habit,
    guess: record.guess,
    likeliest: likeliest_after(record.rounds),
    coached,
  }
}

fn likeliest_after(rounds: [Round]) -> List<Habit> {
  require rounds.size <= round_count
  claim never panics
  claim every habit: Habit {
    result.has(habit) == Habit.all.all(other => {
      odds.of_habit(habit, rounds).is_at_least(odds.of_habit(other, rounds))
    })
  }

  chances = Habit.all.map(habit => odds.of_habit(habit, rounds))
  likeliest = Habit.all.filter(habit => odds.is_likeliest(chances[Int(habit)], chances))

  // Both lists are in the habits' order, so the filter asks of each habit just what the claim does.
  prove every habit: Habit { chances[Int(habit)] == odds.of_habit(habit, rounds) }
  prove every habit: Habit { Habit.all[Int(habit)] == habit }
  prove every habit: Habit {
    likeliest.has(habit) == odds.is_likeliest(chances[Int(habit)], chances)
  } by {
    cases habit
  }

  prove every habit: Habit {
    odds.is_likeliest(chances[Int(habit)], chances) == Habit.all.all(other => {
      odds.of_habit(habit, rounds).is_at_least(odds.of_habit(other, rounds))
    })
  }

  likeliest
}

// A guess is graded like a choice: by the evidence, and not by whether it was right.
pub fn Review.is_guess_sound(self) -> Bool { @likeliest.has(@guess) }

// This takes the real habit, which is why only a review can flag a round.
pub fn Review.is_out_of_character(self, round: Round) -> Bool { @habit.is_out_of_character(round) }

pub fn Review.out_of_character_count(self) -> Int {
  @rounds.count(each => @is_out_of_character(each.round))
}

// The flags and their count go by the rounds that were played and the real habit, not the guess.
pub proof fn flags_follow_the_habit(record: Record, coached: Coached) {
  require record.rounds.size <= round_count

  spec review = Review(record, coached)
  claim every at, round in record.rounds {
    review.is_out_of_character(review.rounds[at].round) == record.habit.is_out_of_character(round)
  }

  claim review.out_of_character_count()
    == record.rounds.count(round => record.habit.is_out_of_character(round))
}

// With another habit, other rounds may be flagged, but all that's graded or won is the same.
pub proof fn flags_change_no_grade(record: Record, other_habit: Habit, coached: Coached) {
  require record.rounds.size <= round_count

  spec one = Review(record, coached)
  spec other = Review(Record { ..record, habit: other_habit }, coached)
  claim one.rounds == other.rounds and one.likeliest == other.likeliest
  claim one.winnings() == other.winnings() and one.letter() == other.letter()
}

pub fn Review.sound_count(self) -> Int { @rounds.count(each => each.grade is :sound) }
pub fn Review.winnings(self) -> Int { @rounds.sum(each => each.round.winnings()) }
pub fn Review.chosen_worth(self) -> Coins { @rounds.sum(each => each.chosen_worth) }
pub fn Review.best_worth(self) -> Coins { @rounds.sum(each => each.best_worth) }
pub fn Review.given_up(self) -> Coins { @best_worth() - @chosen_worth() }
pub fn Review.luck(self) -> Coins { @rounds.sum(each => each.luck()) }
pub fn Review.coached_count(self) -> Int { @coached.count(is_coached => is_coached) }
pub fn Review.coaching(self) -> Coins { Coins.units(100 * coach.price * @coached_count()) }

// The total that decides the letter.
pub fn Review.penalty(self) -> Coins { @given_up() + @coaching() }

// The grade for a whole show's decisions.
pub fn Review.letter(self) -> Str {
  spec is_perfect = not @coached.has(true) and every each in @rounds { each.grade is :sound }
  spec lost = @rounds.sum(each => each.best_worth.units - each.chosen_worth.units)
    + @coached.sum(is_coached => if is_coached { 10_00 } else { 0 })
  claim (result == "A+") == is_perfect
  claim if not is_perfect and lost >= 0 {
    result
      == if lost <= 10_00 {
        "A"
      } else if lost <= 30_00 {
        "B"
      } else if lost <= 60_00 {
        "C"
      } else {
        "D"
      }
  }

  if @sound_count() == @rounds.size and @coached_count() == 0 { return "A+" }
  letter_for(@penalty().units)
}

table letter_for(penalty_in_hundredths: Int) -> Str {
  0..=10_00     => "A"
  10_01..=30_00 => "B"
  30_01..=60_00 => "C"
  else          => "D"
}
