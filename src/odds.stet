// What a perfect reasoner would believe, by Bayes' rule. It's given only what the player saw.
//
// Every habit and every door is as likely as the others at first, and every round has the same
// number of rolls. So a chance is a count of the rolls that fit, over the count for all the cases.
import ./fraction { Fraction }
import ./habit { Habit }
import ./wall { Door, Round, Scene, doors }

// The ways that this host could have done all that they did in these rounds. Six rounds have 300^6
// rolls, which leaves room in an Int to add up the cases and multiply by the prize.
fn ways_so_far(host: Habit, past: [Round]) -> Int {
  var ways = 1
  for round in past { ways *= host.ways(round.scene, round.prize) }
  ways
}

// The ways that this host could have done all that's been seen, with the prize behind this door.
fn ways_with(host: Habit, prize: Door, past: [Round], scene: Scene) -> Int {
  ways_so_far(host, past) * host.ways(scene, prize)
}

fn all_ways(past: [Round], scene: Scene) -> Int {
  doors.sum(prize => Habit.all.sum(host => ways_with(host, prize, past, scene)))
}

// The chance that the prize is behind this door, when it's time to choose.
pub fn of_door(prize: Door, past: [Round], scene: Scene) -> Fraction {
  // A door that's been opened has no chance.
  claim if scene.opened.has(prize) { result.numerator == 0 }

  Fraction(Habit.all.sum(host => ways_with(host, prize, past, scene)), all_ways(past, scene))
}

// The chance that the host has this habit, when it's time to choose.
pub fn of_habit_when_choosing(host: Habit, past: [Round], scene: Scene) -> Fraction {
  Fraction(doors.sum(prize => ways_with(host, prize, past, scene)), all_ways(past, scene))
}

// The chance that the host has this habit, once these rounds' prizes have been shown.
pub fn of_habit(host: Habit, past: [Round]) -> Fraction {
  Fraction(ways_so_far(host, past), Habit.all.sum(other => ways_so_far(other, past)))
}

// The chance that the prize is behind this door, if the host has this habit. It's none if such a
// host would never have done this.
pub fn of_door_given(host: Habit, prize: Door, scene: Scene) -> Fraction? {
  total = doors.sum(door => host.ways(scene, door))
  if total == 0 { none } else { Fraction(host.ways(scene, prize), total) }
}
