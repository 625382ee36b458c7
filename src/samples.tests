// Rounds for the tests of several modules.
import random
import ./show { Show }
import ./wall { Choice, Door, Opening, Round, Scene, doors }

pub fn scene(marked: Door, opened: [Door; 3], offers_switch: Bool = true) -> Scene {
  Scene {
    marked,
    opened: Opening { left: opened[0], middle: opened[1], right: opened[2] },
    offers_switch,
    payment: 25,
  }
}

pub fn round(take seen: Scene, prize: Door, choice: Choice = :stay) -> Round {
  Round { scene: seen, choice, prize }
}

// Five sound choices, and then a switch to this door. Door 2 is the best, and door 6 is worth less
// by 0.00008 coins.
pub fn near_miss(last_switch: Door) -> List<Round> {
  List.filled(5, round(scene(1, [4, 5, 6]), 1, :switch(2)))
    + [round(scene(3, [1, 4, 5]), 6, :switch(last_switch))]
}

// Everything that a player can see when it's time to choose, apart from the payment.
pub fn all_scenes() -> List<Scene> {
  var scenes = List<Scene>()
  for marked in doors {
    others = doors.filter(door => door != marked)
    for at, first_shut in others {
      for second_shut in others[at + 1..] {
        open = others.filter(door => door != first_shut and door != second_shut)
        for offers_switch in [true, false] {
          scenes.push(scene(marked, [open[0], open[1], open[2]], offers_switch))
        }
      }
    }
  }

  scenes
}

expect Set.of(all_scenes()).size == 6 * 10 * 2

// A whole show's rounds, played at random.
pub fn random_rounds(seed: Int) -> List<Round> {
  var rng = random.new(seed)
  var game = Show.new(edit rng)
  while game.has_rounds_left() {
    game.mark(1 + rng.below(6))
    seen = game.scene else panic("a door was marked")
    _ = game.choose(rng.choice(seen.choices()) else panic("staying is always allowed"))
  }

  game.rounds
}
