// What each choice was worth, and how good the one that was made was.
import ./fraction { Fraction }
import ./odds
import ./show { round_count }
import ./wall { Choice, Round, Scene, prize_coins }

// Nobody does these sums in their head, so a choice within this many coins of the best is close.
pub const close_margin = 5

pub type Grade = sound | close | costly

// What a choice wins, added up over all the cases that fit what was seen.
spec fn takings(choice: Choice, past: [Round], scene: Scene) -> Int {
  match choice {
    :stay => 100 * odds.door_weight(scene.marked, past, scene)
    :switch(door) => 100 * odds.door_weight(door, past, scene)
    :take_payment => scene.payment * odds.total_weight(past, scene)
  }
}

// No choice is worth more than the prize, and its worth is small enough to compare and round.
pub spec fn is_in_range(amount: Fraction) -> Bool {
  amount.numerator <= 100 * amount.denominator and amount.denominator <= odds.most_ways_in_all
}

// The coins that a choice would win on average.
pub fn worth(choice: Choice, past: [Round], scene: Scene) -> Fraction {
  require past.size < round_count
  claim never panics
  claim result.equals(takings(choice, past, scene), odds.total_weight(past, scene))
  claim is_in_range(result)

  door = scene.door_for(choice) else return Fraction(scene.payment, 1)
  odds.of_door(door, past, scene).times(prize_coins)
}

// Whether `other` is worth at most this many coins more than `chosen`.
pub spec fn is_within(coins: Int, chosen: Fraction, other: Fraction) -> Bool {
  other.numerator * chosen.denominator
    <= (chosen.numerator + coins * chosen.denominator) * other.denominator
}

pub fn grade_of(chosen: Fraction, on_offer: [Fraction]) -> Grade {
  // A choice is sound exactly when nothing on offer was worth more.
  claim (result is :sound) == every other in on_offer {
    other.numerator * chosen.denominator <= chosen.numerator * other.denominator
  }

  // It's costly exactly when something was worth over 5 coins more.
  claim (result is not :costly) == every other in on_offer { is_within(5, chosen, other) }

  if on_offer.all(other => chosen.is_at_least(other)) { return :sound }
  if on_offer.all(other => chosen.plus(close_margin).is_at_least(other)) { :close } else { :costly }
}

// Grades the choice in one round of a show.
pub fn judge(rounds: [Round], at: Size) -> Grade {
  require at < rounds.size, at < round_count
  claim never panics

  // Nobody is marked down for the best choice that was on offer, or praised for a worse one.
  claim (result is :sound) == rounds[at].scene.choices().all(other => {
    worth(rounds[at].choice, rounds[..at], rounds[at].scene)
      .is_at_least(worth(other, rounds[..at], rounds[at].scene))
  })

  claim (result is not :costly) == rounds[at].scene.choices().all(other => {
    is_within(
      5,
      worth(rounds[at].choice, rounds[..at], rounds[at].scene),
      worth(other, rounds[..at], rounds[at].scene),
    )
  })

  (past, scene) = (rounds[..at], rounds[at].scene)
  on_offer = scene.choices().map(choice => worth(choice, past, scene))
  grade_of(worth(rounds[at].choice, past, scene), on_offer)
}

// A grade doesn't depend on where the prize turned out to be, or on anything that happened later.
pub proof fn luck_is_ignored(lucky: [Round], unlucky: [Round], at: Size) {
  require at < lucky.size and at < unlucky.size and at < round_count
  require lucky[..at] == unlucky[..at]
  require lucky[at].scene == unlucky[at].scene and lucky[at].choice == unlucky[at].choice
  claim judge(lucky, at) == judge(unlucky, at)
}

// A choice that was on offer. The payment has no `chance`, since it isn't a gamble.
pub data Alternative { choice: Choice, chance: Fraction?, worth: Fraction, is_best: Bool }

// Whether these are the choices that were on offer, each with its own chance and worth, and marked
// as best exactly when none of them is worth more.
pub spec fn lists_choices(listed: [Alternative], past: [Round], scene: Scene) -> Bool {
  past.size < round_count and listed.size == scene.choices().size and every at, each in listed {
    each.choice == scene.choices()[at]
      and each.worth == worth(each.choice, past, scene)
      and if scene.door_for(each.choice) is some(door) {
        each.chance == odds.of_door(door, past, scene)
      } else {
        each.chance is none
      }
      and each.is_best == every other in listed { each.worth.is_at_least(other.worth) }
  }
}

pub fn list_alternatives(past: [Round], scene: Scene) -> List<Alternative> {
  require past.size < round_count
  claim never panics
  claim lists_choices(result, past, scene)

  choices = scene.choices()
  worths = choices.map(choice => worth(choice, past, scene))
  prove every each in worths { is_in_range(each) }
  List.filled_by(choices.size, at => Alternative {
    choice: choices[at],
    chance: scene.door_for(choices[at]).map(door => odds.of_door(door, past, scene)),
    worth: worths[at],
    is_best: grade_of(worths[at], worths) is :sound,
  })
}

pub proof fn one_is_best(listed: [Alternative], past: [Round], scene: Scene) {
  require lists_choices(listed, past, scene)
  claim any each in listed { each.is_best }

  worths = listed.map(each => each.worth)
  prove listed[fraction.greatest_at(worths)].is_best
}
