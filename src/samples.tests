// Shows and rounds for the tests of several modules.
import random
import ./habit { Habit }
import ./show { Show }
import ./wall { Choice, Door, Opening, Round, Scene, doors }

pub fn scene(marked: Door, opened: [Door; 3], offers_switch: Bool = true) -> Scene {
  Scene {
    marked,
    opened: Opening { left: opened[0], middle: opened[1], right: opened[2] },
    offers_switch,
    payment: 25,
  }
}

pub fn round(take seen: Scene, prize: Door, choice: Choice = :stay) -> Round {
  Round { scene: seen, choice, prize }
}

// Five sound choices, and then a switch to this door. Door 2 is the best, and door 6 is worth less
// by 0.00008 coins.
pub fn near_miss(last_switch: Door) -> List<Round> {
  List.filled(5, round(scene(1, [4, 5, 6]), 1, :switch(2)))
    + [round(scene(3, [1, 4, 5]), 6, :switch(last_switch))]
}

// Everything that a player can see when it's time to choose, apart from the payment.
pub fn all_scenes() -> List<Scene> {
  var scenes = List<Scene>()
  for marked in doors {
    others = doors.filter(door => door != marked)
    for at, first_shut in others {
      for second_shut in others[at + 1..] {
        open = others.filter(door => door != first_shut and door != second_shut)
        for offers_switch in [true, false] {
          scenes.push(scene(marked, [open[0], open[1], open[2]], offers_switch))
        }
      }
    }
  }

  scenes
}

expect Set.of(all_scenes()).size == 6 * 10 * 2

// The show that this seed deals, and the draws that come after it.
fn deal(seed: Int) -> (Show, random.Rng) {
  var rng = random.new(seed)
  dealt = Show.new(edit rng)
  (dealt, rng)
}

pub fn show_of(seed: Int) -> Show { deal(seed).0 }

// The rounds of that same show, played at random.
pub fn random_rounds(seed: Int) -> List<Round> {
  var (game, rng) = deal(seed)
  while game.has_rounds_left() {
    game.mark(1 + rng.below(6))
    seen = game.scene else panic("a door was marked")
    _ = game.choose(rng.choice(seen.choices()) else panic("staying is always allowed"))
  }

  game.rounds
}

// About what each door is worth. `weights` says how well each habit fits the rounds before.
fn door_worths(seen: Scene, weights: [F64]) -> List<F64> {
  ways =
    doors.map(door => Habit.all.sum(habit => weights[Int(habit)] * F64(habit.ways(seen, door))))
  ways.map(each => 100.0 * each / ways.sum())
}

// Each choice in this scene, with the coins that it gives up.
fn losses(seen: Scene, by_door: [F64]) -> List<(Choice, F64)> {
  worths = seen.choices().map(choice => {
    door = seen.door_for(choice) else return (choice, F64(seen.payment))
    (choice, by_door[door - 1])
  })

  best = (worths.max_by(each => each.1) else panic("staying is always allowed")).1
  worths.map(((choice, worth)) => (choice, best - worth))
}

// The rounds that would give up more than this many coins, by less than 0.01.
fn borderline(coins: F64, weights: [F64], prize: Door) -> List<Round> {
  var found = List<Round>()
  for each in all_scenes().filter(each => not each.opened.has(prize)) {
    by_door = door_worths(each, weights)
    for payment in 15..=40 by 5 {
      seen = Scene { ..each, payment }
      for (choice, loss) in losses(seen, by_door) {
        if coins + 1e-9 < loss < coins + 0.01 { found.push(round(seen, prize, choice)) }
      }
    }
  }

  found
}

// A show in which rounding matters, as it seldom does in a random one. At least `count` of its
// rounds are borderline, and the others give up nothing.
pub fn borderline_rounds(seed: Int, coins: F64, count: Int) -> List<Round> {
  var rng = random.new(seed)
  loop {
    var rounds = List<Round>(), weights = List.filled(Habit.all.size, 1.0), found = 0
    for usual in random_rounds(rng.below(Int.max_value())) {
      near = borderline(coins, weights, usual.prize)
      if not near.is_empty() { found += 1 }

      best = losses(usual.scene, door_worths(usual.scene, weights)).min_by(each => each.1)
        else panic("staying is always allowed")
      played = rng.choice(near) else Round { ..usual, choice: best.0 }
      for at, habit in Habit.all { weights[at] *= F64(habit.ways(played.scene, played.prize)) }
      rounds.push(played)
    }

    if found >= count { return rounds }
  }
}
