// Rounds for the tests of several modules.
import random
import ./show { Show }
import ./wall { Choice, Door, Opening, Round, Scene }

pub fn scene(marked: Door, opened: [Door; 3], offers_switch: Bool = true) -> Scene {
  Scene {
    marked,
    opened: Opening { left: opened[0], middle: opened[1], right: opened[2] },
    offers_switch,
    payment: 25,
  }
}

pub fn round(take seen: Scene, prize: Door, choice: Choice = :stay) -> Round {
  Round { scene: seen, choice, prize }
}

// A whole show's rounds, played at random.
pub fn random_rounds(seed: Int) -> List<Round> {
  var rng = random.new(seed)
  var game = Show.new(edit rng)
  while game.has_rounds_left() {
    game.mark(1 + rng.below(6))
    seen = game.scene else panic("a door was marked")
    _ = game.choose(rng.choice(seen.choices()) else panic("staying is always allowed"))
  }

  game.rounds
}
