// What a perfect reasoner would believe, by Bayes' rule. It's given only what the player saw.
//
// Every habit and every door is as likely as the others at first, and every round has the same
// number of rolls. So a chance is a count of the rolls that fit, over the count for all the cases.
import ./fraction { Fraction }
import ./habit { Habit, roll_count }
import ./show { round_count }
import ./wall { Door, Round, Scene, doors }

// The claims' bounds on a count of ways, in numbers of their own. A case, which is a habit and a
// door, has at most 300 rolls in each round. A door has a case for each of the 7 habits, and there
// are 6 doors.
const most_ways_for_case = 300.pow(round_count)
const most_ways_for_door = 7 * most_ways_for_case
pub const most_ways_in_all = 6 * most_ways_for_door

// Only a round with no offer rules any habits out, and it leaves the two that may make none.
pub spec fn fits(habit: Habit, past: [Round]) -> Bool {
  habit is :tempter | :angel or every round in past { round.scene.offers_switch }
}

// Bayes' rule in exact arithmetic, for the claims. A case's weight is the product of its ways in
// each round.
pub spec fn evidence(habit: Habit, past: [Round]) -> Int {
  claim 0 <= result <= 300.power(past.size)
  claim (result > 0) == fits(habit, past)

  last = past.last() else return 1
  evidence(habit, past[..past.size - 1]) * habit.ways(last.scene, last.prize)
}

pub spec fn door_weight(prize: Door, past: [Round], scene: Scene) -> Int {
  Habit.all.sum(habit => evidence(habit, past) * habit.ways(scene, prize))
}

pub spec fn habit_weight(habit: Habit, past: [Round], scene: Scene) -> Int {
  doors.sum(prize => evidence(habit, past) * habit.ways(scene, prize))
}

pub spec fn total_weight(past: [Round], scene: Scene) -> Int {
  doors.sum(prize => door_weight(prize, past, scene))
}

// The doors' chances add up to 1 by the definition of the total, and so do the habits'.
pub proof fn habits_add_up(past: [Round], scene: Scene) {
  claim Habit.all.sum(habit => habit_weight(habit, past, scene)) == total_weight(past, scene)
}

// The ways that this habit could have led to all that was seen in these rounds. Six rounds have
// 300^6 rolls, which leaves room in an Int to add up the cases and multiply by the prize.
fn ways_so_far(habit: Habit, past: [Round]) -> Int {
  require past.size <= round_count
  claim never panics
  claim result == evidence(habit, past)

  var ways = 1
  for at, round in past {
    invariant ways == evidence(habit, past[..at])

    ways *= habit.ways(round.scene, round.prize)
  }

  ways
}

// The ways that this habit could have led to all that's been seen, with the prize behind this door.
fn ways_with(habit: Habit, prize: Door, past: [Round], scene: Scene) -> Int {
  require past.size < round_count
  claim never panics
  claim result == evidence(habit, past) * habit.ways(scene, prize)
  claim 0 <= result <= most_ways_for_case

  ways_so_far(habit, past) * habit.ways(scene, prize)
}

fn ways_for_door(prize: Door, past: [Round], scene: Scene) -> Int {
  require past.size < round_count
  claim never panics
  claim result == door_weight(prize, past, scene)
  claim 0 <= result <= most_ways_for_door
  claim (result == 0) == scene.opened.has(prize)

  // Tempter can do anything, so a door that's shut always has some ways.
  prove ways_with(:tempter, prize, past, scene) > 0 or scene.opened.has(prize)
  Habit.all.sum(habit => ways_with(habit, prize, past, scene))
}

fn all_ways(past: [Round], scene: Scene) -> Int {
  require past.size < round_count
  claim never panics
  claim result == total_weight(past, scene) and 0 < result <= most_ways_in_all
  claim every prize in doors { door_weight(prize, past, scene) <= result }

  prove ways_for_door(scene.marked, past, scene) > 0
  doors.sum(prize => ways_for_door(prize, past, scene))
}

// How often a host with this habit would do just what was seen, if the prize is behind this door.
pub fn of_scene(habit: Habit, scene: Scene, prize: Door) -> Fraction {
  claim never panics
  claim result.equals(habit.ways(scene, prize), 300)

  Fraction(habit.ways(scene, prize), roll_count)
}

// The chance that the prize is behind this door, when it's time to choose.
pub fn of_door(prize: Door, past: [Round], scene: Scene) -> Fraction {
  require past.size < round_count
  claim never panics
  claim result.equals(door_weight(prize, past, scene), total_weight(past, scene))

  // A door that's been opened has no chance, and every other door has some.
  claim (result.numerator == 0) == scene.opened.has(prize)
  claim result.numerator <= result.denominator <= most_ways_in_all

  Fraction(ways_for_door(prize, past, scene), all_ways(past, scene))
}

// The chance that the host has this habit, when it's time to choose.
pub fn of_habit_when_choosing(habit: Habit, past: [Round], scene: Scene) -> Fraction {
  require past.size < round_count
  claim never panics
  claim result.equals(habit_weight(habit, past, scene), total_weight(past, scene))
  claim (result.numerator > 0)
    == (fits(habit, past) and (scene.offers_switch or habit is :tempter | :angel))

  Fraction(doors.sum(prize => ways_with(habit, prize, past, scene)), all_ways(past, scene))
}

// The chance that the host has this habit, once these rounds' prizes have been shown.
pub fn of_habit(habit: Habit, past: [Round]) -> Fraction {
  require past.size <= round_count
  claim never panics
  claim result.equals(evidence(habit, past), Habit.all.sum(other => evidence(other, past)))
  claim (result.numerator > 0) == fits(habit, past)

  Fraction(ways_so_far(habit, past), Habit.all.sum(other => ways_so_far(other, past)))
}

// Whether the habit with this chance is likeliest, given all the habits' chances. Several may tie.
pub fn is_likeliest(chance: Fraction, all: [Fraction]) -> Bool {
  claim result == every other in all { chance.is_at_least(other) }

  all.all(other => chance.is_at_least(other))
}

// The chance that the prize is behind this door, if the host has this habit. It's none if such a
// host would never have done this.
pub fn of_door_given(habit: Habit, prize: Door, scene: Scene) -> Fraction? {
  claim never panics
  claim (result is none) == (not scene.offers_switch and habit is not :tempter | :angel)
  claim if result is some(chance) {
    chance.equals(habit.ways(scene, prize), doors.sum(door => habit.ways(scene, door)))
  }

  total = doors.sum(door => habit.ways(scene, door))
  if total == 0 { none } else { Fraction(habit.ways(scene, prize), total) }
}
