// Everything that the review says about a finished show.
import ./fraction { Fraction }
import ./grade { Grade }
import ./habit { Habit }
import ./odds
import ./show { Record }
import ./wall { Choice, Round }

// An amount as it's shown and added up. A choice is graded by the exact fractions instead.
pub type Coins = Decimal(2)

pub fn to_coins(worth: Fraction) -> Coins { Coins.units(worth.share_of(100)) }

// A choice that was on offer. The payment has no `chance`, since it isn't a gamble.
pub data Alternative { choice: Choice, chance: Fraction?, worth: Fraction, is_best: Bool }

// The chance of one habit when the player chose, and once they'd seen the prize.
pub data Belief { habit: Habit, when_choosing: Fraction, afterward: Fraction }

pub data RoundReview {
  round: Round,
  grade: Grade,
  alternatives: List<Alternative>,
  chosen_worth: Coins,
  best_worth: Coins,
  beliefs: List<Belief>,
}

pub fn RoundReview.luck(self) -> Coins { Coins.units(100 * @round.winnings()) - @chosen_worth }

fn review_round(rounds: [Round], at: Size) -> RoundReview {
  require at < rounds.size
  claim result.grade == grade.judge(rounds, at)

  (past, round) = (rounds[..at], rounds[at])
  scene = round.scene
  alternatives = list_alternatives(past, scene)
  best = alternatives.first_where(each => each.is_best) else panic("one choice is worth the most")
  RoundReview {
    round,
    grade: grade.judge(rounds, at),
    alternatives,
    chosen_worth: to_coins(grade.worth(round.choice, past, scene)),
    best_worth: to_coins(best.worth),
    beliefs: Habit.all.map(host => Belief {
      habit: host,
      when_choosing: odds.of_habit_when_choosing(host, past, scene),
      afterward: odds.of_habit(host, rounds[..at + 1]),
    }),
  }
}

fn list_alternatives(past: [Round], scene: wall.Scene) -> List<Alternative> {
  choices = scene.choices()
  worths = choices.map(choice => grade.worth(choice, past, scene))
  List.filled_by(choices.size, at => Alternative {
    choice: choices[at],
    chance: scene.door_for(choices[at]).map(door => odds.of_door(door, past, scene)),
    worth: worths[at],
    is_best: grade.grade_of(worths[at], worths) is :sound,
  })
}

pub data Review { rounds: List<RoundReview>, habit: Habit, guess: Habit, likeliest: List<Habit> }

pub fn Review.new(record: Record) -> Review {
  chances = Habit.all.map(host => odds.of_habit(host, record.rounds))
  Review {
    rounds: List.filled_by(record.rounds.size, at => review_round(record.rounds, at)),
    habit: record.habit,
    guess: record.guess,
    likeliest: Habit.all.filter(
      host => chances.all(other => chances[Int(host)].is_at_least(other))
    ),
  }
}

// A guess is graded like a choice: by the evidence, and not by whether it was right.
pub fn Review.is_guess_sound(self) -> Bool { @likeliest.has(@guess) }

pub fn Review.sound_count(self) -> Int { @rounds.count(each => each.grade is :sound) }
pub fn Review.winnings(self) -> Int { @rounds.sum(each => each.round.winnings()) }
pub fn Review.chosen_worth(self) -> Coins { @rounds.sum(each => each.chosen_worth) }
pub fn Review.best_worth(self) -> Coins { @rounds.sum(each => each.best_worth) }
pub fn Review.given_up(self) -> Coins { @best_worth() - @chosen_worth() }
pub fn Review.luck(self) -> Coins { @rounds.sum(each => each.luck()) }

// The grade for a whole show's decisions.
pub fn Review.letter(self) -> Str {
  if @sound_count() == @rounds.size { "A+" } else { letter_for(@given_up().units) }
}

table letter_for(hundredths_given_up: Int) -> Str {
  0..=10_00     => "A"
  10_01..=30_00 => "B"
  30_01..=60_00 => "C"
  else          => "D"
}
