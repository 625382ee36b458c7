import big { Nat }
import ./samples

test "a first round, worked by hand" {
  // In 300ths, for the prize behind 4, 5 and 6:
  // Fair 30, 75, 75. Lefty 210, 225, 225. Righty 10, 25, 25. Lazy 10, 25, 25.
  // Nervous 10, 225, 225. Tempter 24, 15, 15. Angel 6, 60, 60.
  scene = samples.scene(4, [1, 2, 3])
  expect doors.map(door => "{of_door(door, [], scene)}")
    == ["0", "0", "0", "3/16", "13/32", "13/32"]
  expect of_habit_when_choosing(:lefty, [], scene) == Fraction(660, 1600)
  expect of_habit(:lefty, [samples.round(scene, 5)]) == Fraction(225, 650)
  expect of_habit(:lefty, []) == Fraction(1, 7)
}

test "one round with no offer leaves only Tempter and Angel" {
  past = [samples.round(samples.scene(1, [2, 3, 4], false), 5)]
  expect Habit.all.map(host => "{of_habit(host, past)}") == ["0", "0", "0", "0", "0", "4/5", "1/5"]
}

test "the same scene means different things after different pasts" {
  scene = samples.scene(1, [2, 4, 5])
  tempted = List.filled(5, samples.round(samples.scene(1, [2, 3, 4], false), 5))
  leaning_left = List.filled(5, samples.round(samples.scene(2, [1, 4, 5]), 3))
  expect of_door(1, tempted, scene).percent() == "44%"
  expect of_door(3, leaning_left, scene).percent() == "86%"
}

// A model, written from the words on the help screen. It returns a chance, in 900ths.
fn model_chance(host: Habit, scene: Scene, prize: Door) -> Int {
  opened = doors.filter(door => scene.opened.has(door))
  goats = doors.filter(door => door != prize and door != scene.marked)
  if not opened.all(door => goats.has(door)) { return 0 }

  ranks = goats.map(door => match host {
    :lefty => door
    :righty => 7 - door
    :lazy => (door - scene.marked).abs()
    :nervous => 7 - (door - prize).abs()
    :fair | :tempter | :angel => 0
  })

  // A host who follows a taste never passes over a goat for one that they like less.
  last_rank = ranks.sorted()[2]
  is_favored = goats.all(door => {
    rank = ranks[goats.find(door) else panic("it's one of them")]
    rank == last_rank or (rank < last_rank) == opened.has(door)
  })

  ties =
    combinations(ranks.count(rank => rank == last_rank), 3 - ranks.count(rank => rank < last_rank))
  opening = (if is_favored { 120 / ties } else { 0 }) + 60 / combinations(goats.size, 3)

  is_right = prize == scene.marked
  offer = match host {
    :tempter => if is_right { 4 } else { 1 }
    :angel => if is_right { 1 } else { 4 }
    else => 5
  }

  opening * if scene.offers_switch { offer } else { 5 - offer }
}

fn combinations(n: Int, k: Int) -> Int {
  if k == 0 { 1 } else { combinations(n - 1, k - 1) * n / k }
}

fn nat(n: Int) -> Nat { Nat.from_u64(u64(n)) }

// Whether `chance` is the share of all habits and doors, weighed by the model, that `holds` picks.
fn agrees(chance: Fraction, past: [Round], scene: Scene, holds: fn(Habit, Door) -> Bool) -> Bool {
  var part = Nat.zero(), whole = Nat.zero()
  for host in Habit.all {
    for prize in doors {
      var weight = nat(model_chance(host, scene, prize))
      for round in past {
        weight = weight.mul(nat(model_chance(host, round.scene, round.prize)))
      }

      whole = whole.add(weight)
      if holds(host, prize) { part = part.add(weight) }
    }
  }

  common = part.gcd(whole)
  part == nat(chance.numerator).mul(common) and whole == nat(chance.denominator).mul(common)
}

test "every scene's ways agree with the model" (host: Habit, scene: Scene) {
  for prize in doors {
    expect host.ways(scene, prize) * 3 == model_chance(host, scene, prize)
  }
}

test "the odds agree with the model, in lowest terms" (seed: Int, host: Habit, door: Door) {
  rounds = samples.random_rounds(seed)
  for at, round in rounds {
    (past, scene) = (rounds[..at], round.scene)
    expect agrees(of_door(door, past, scene), past, scene, (_, prize) => prize == door)
    expect agrees(
      of_habit_when_choosing(host, past, scene),
      past,
      scene,
      (other, _) => other == host,
    )
  }
}

test "against a host who's known to be Fair, the odds are the textbook's" {
  scene = samples.scene(4, [1, 2, 3])
  expect of_door_given(:fair, 4, scene) == Fraction(1, 6)
  expect of_door_given(:fair, 5, scene) == Fraction(5, 12)
  expect of_door_given(:fair, 4, Scene { ..scene, offers_switch: false }) is none
}
