// A slow model of the odds, written from the words on the help screen. It uses big integers, and
// none of the code that it checks.
import big { Nat }
import ./fraction { Fraction }
import ./habit { Habit }
import ./wall { Door, Round, Scene, doors }

// The chance, in 900ths, that this host does this with the prize behind this door.
pub fn likelihood(host: Habit, scene: Scene, prize: Door) -> Int {
  opened = doors.filter(door => scene.opened.has(door))
  goats = doors.filter(door => door != prize and door != scene.marked)
  if not opened.all(door => goats.has(door)) { return 0 }

  ranks = goats.map(door => match host {
    :lefty => door
    :righty => 7 - door
    :lazy => (door - scene.marked).abs()
    :nervous => 7 - (door - prize).abs()
    :fair | :tempter | :angel => 0
  })

  // A host who follows a taste never passes over a goat for one that they like less.
  last_rank = ranks.sorted()[2]
  is_favored = goats.all(door => {
    rank = ranks[goats.find(door) else panic("it's one of them")]
    rank == last_rank or (rank < last_rank) == opened.has(door)
  })

  ties =
    combinations(ranks.count(rank => rank == last_rank), 3 - ranks.count(rank => rank < last_rank))
  opening = (if is_favored { 120 / ties } else { 0 }) + 60 / combinations(goats.size, 3)

  is_right = prize == scene.marked
  offer = match host {
    :tempter => if is_right { 4 } else { 1 }
    :angel => if is_right { 1 } else { 4 }
    else => 5
  }

  opening * if scene.offers_switch { offer } else { 5 - offer }
}

fn combinations(n: Int, k: Int) -> Int {
  if k == 0 { 1 } else { combinations(n - 1, k - 1) * n / k }
}

fn nat(n: Int) -> Nat { Nat.from_u64(u64(n)) }

pub data Ratio { part: Nat, whole: Nat }

// Whether `fraction` is this ratio, in lowest terms.
pub fn Ratio.is_exactly(self, fraction: Fraction) -> Bool {
  common = @part.gcd(@whole)
  @part == nat(fraction.numerator).mul(common) and @whole == nat(fraction.denominator).mul(common)
}

fn weight_of(host: Habit, past: [Round]) -> Nat {
  var weight = nat(1)
  for round in past {
    weight = weight.mul(nat(likelihood(host, round.scene, round.prize)))
  }

  weight
}

// The share of all habits and doors, each weighed by what has been seen, that `holds` picks.
fn share(past: [Round], scene: Scene, holds: fn(Habit, Door) -> Bool) -> Ratio {
  var part = Nat.zero(), whole = Nat.zero()
  for host in Habit.all {
    so_far = weight_of(host, past)
    for prize in doors {
      weight = so_far.mul(nat(likelihood(host, scene, prize)))
      whole = whole.add(weight)
      if holds(host, prize) { part = part.add(weight) }
    }
  }

  Ratio { part, whole }
}

pub fn of_door(door: Door, past: [Round], scene: Scene) -> Ratio {
  share(past, scene, (_, prize) => prize == door)
}

pub fn of_habit_when_choosing(host: Habit, past: [Round], scene: Scene) -> Ratio {
  share(past, scene, (other, _) => other == host)
}

pub fn of_habit(host: Habit, past: [Round]) -> Ratio {
  var whole = Nat.zero()
  for other in Habit.all { whole = whole.add(weight_of(other, past)) }
  Ratio { part: weight_of(host, past), whole }
}

// Unlike the game, this takes the earlier rounds into account, which should make no difference once
// the habit is known. It's none if the habit has been ruled out.
pub fn of_door_given(host: Habit, door: Door, past: [Round], scene: Scene) -> Ratio? {
  whole = of_habit_when_choosing(host, past, scene).part
  if whole.is_zero() { return none }
  Ratio { part: share(past, scene, (other, prize) => other == host and prize == door).part, whole }
}
