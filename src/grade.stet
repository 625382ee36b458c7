// What each choice was worth, and how good the one that was made was.
import ./fraction { Fraction }
import ./odds
import ./wall { Choice, Round, Scene, prize_coins }

// Nobody does these sums in their head, so a choice within this many coins of the best is close.
pub const close_margin = 5

pub type Grade = sound | close | costly

// The coins that a choice would win on average.
pub fn worth(choice: Choice, past: [Round], scene: Scene) -> Fraction {
  door = scene.door_for(choice) else return Fraction(scene.payment, 1)
  odds.of_door(door, past, scene).times(prize_coins)
}

pub fn grade_of(chosen: Fraction, on_offer: [Fraction]) -> Grade {
  // A choice is sound exactly when nothing on offer was worth more.
  claim (result is :sound) == every other in on_offer {
    other.numerator * chosen.denominator <= chosen.numerator * other.denominator
  }

  if on_offer.all(other => chosen.is_at_least(other)) { return :sound }
  if on_offer.all(other => chosen.plus(close_margin).is_at_least(other)) { :close } else { :costly }
}

// Grades the choice in one round of a show.
pub fn judge(rounds: [Round], at: Size) -> Grade {
  require at < rounds.size

  // Nobody is marked down for the best choice that was on offer, or praised for a worse one.
  claim (result is :sound) == rounds[at].scene.choices().all(other => {
    worth(rounds[at].choice, rounds[..at], rounds[at].scene)
      .is_at_least(worth(other, rounds[..at], rounds[at].scene))
  })

  (past, scene) = (rounds[..at], rounds[at].scene)
  on_offer = scene.choices().map(choice => worth(choice, past, scene))
  grade_of(worth(rounds[at].choice, past, scene), on_offer)
}

// A grade doesn't depend on where the prize turned out to be, or on anything that happened later.
pub proof fn luck_is_ignored(lucky: [Round], unlucky: [Round], at: Size) {
  require at < lucky.size and at < unlucky.size
  require lucky[..at] == unlucky[..at]
  require lucky[at].scene == unlucky[at].scene and lucky[at].choice == unlucky[at].choice
  claim judge(lucky, at) == judge(unlucky, at)
}
