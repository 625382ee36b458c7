import ./model
import ./samples

test "a first round, worked by hand" {
  // In 300ths, for the prize behind 4, 5 and 6:
  // Fair 30, 75, 75. Lefty 210, 225, 225. Righty 10, 25, 25. Lazy 10, 25, 25.
  // Nervous 10, 225, 225. Tempter 24, 15, 15. Angel 6, 60, 60.
  scene = samples.scene(4, [1, 2, 3])
  expect doors.map(door => "{of_door(door, [], scene)}")
    == ["0", "0", "0", "3/16", "13/32", "13/32"]
  expect of_habit_when_choosing(:lefty, [], scene) == Fraction(660, 1600)
  expect of_habit(:lefty, [samples.round(scene, 5)]) == Fraction(225, 650)
  expect of_habit(:lefty, []) == Fraction(1, 7)
}

test "one round with no offer leaves only Tempter and Angel" {
  past = [samples.round(samples.scene(1, [2, 3, 4], false), 5)]
  expect Habit.all.map(habit => "{of_habit(habit, past)}")
    == ["0", "0", "0", "0", "0", "4/5", "1/5"]
}

test "the same scene means different things after different pasts" {
  scene = samples.scene(1, [2, 4, 5])
  tempted = List.filled(5, samples.round(samples.scene(1, [2, 3, 4], false), 5))
  leaning_left = List.filled(5, samples.round(samples.scene(2, [1, 4, 5]), 3))
  expect of_door(1, tempted, scene).percent() == "44%"
  expect of_door(3, leaning_left, scene).percent() == "86%"
}

test "every scene's ways agree with the model" {
  habit = each(Habit.all)
  for scene in samples.all_scenes() {
    for prize in doors {
      expect habit.ways(scene, prize) * 3 == model.likelihood(habit, scene, prize)
      expect model.of_scene(habit, scene, prize).is_exactly(of_scene(habit, scene, prize))
    }
  }
}

test "the odds agree with the model, in lowest terms" (seed: Int) {
  rounds = samples.random_rounds(seed)
  for at, round in rounds {
    (past, scene, seen) = (rounds[..at], round.scene, rounds[..at + 1])
    for door in doors {
      expect model.of_door(door, past, scene).is_exactly(of_door(door, past, scene))
    }

    for habit in Habit.all {
      expect model.of_habit_when_choosing(habit, past, scene)
        .is_exactly(of_habit_when_choosing(habit, past, scene))
      expect model.of_habit(habit, seen).is_exactly(of_habit(habit, seen))
    }
  }
}

test "a door's odds under one habit agree with the model" (seed: Int, door: Door) {
  rounds = samples.random_rounds(seed)
  for at, round in rounds {
    for habit in Habit.all {
      chance = model.of_door_given(habit, door, rounds[..at], round.scene) else continue
      expect of_door_given(habit, door, round.scene) is some(given) and chance.is_exactly(given)
    }
  }
}

test "a door has no odds under a habit only if that host would never have done this" {
  habit = each(Habit.all)
  for scene in samples.all_scenes() {
    expect (of_door_given(habit, scene.marked, scene) is none)
      == (model.of_door_given(habit, scene.marked, [], scene) is none)
  }
}

test "against a host who's known to be Fair, the odds are the textbook's" {
  scene = samples.scene(4, [1, 2, 3])
  expect of_door_given(:fair, 4, scene) == Fraction(1, 6)
  expect of_door_given(:fair, 5, scene) == Fraction(5, 12)
  expect of_door_given(:fair, 4, Scene { ..scene, offers_switch: false }) is none
}
