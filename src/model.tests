// A slow model of the odds, the grades and the flags, and of the words that the screens have for
// them. It's written from the rules, with big integers and none of the code that it checks.
import big { Nat }
import ./fraction { Fraction }
import ./habit { Habit }
import ./wall { Choice, Door, Round, Scene, doors }

// The chance, in 900ths, that this host does this with the prize behind this door.
pub fn likelihood(habit: Habit, scene: Scene, prize: Door) -> Int {
  opened = doors.filter(door => scene.opened.has(door))
  goats = doors.filter(door => door != prize and door != scene.marked)
  if not opened.all(door => goats.has(door)) { return 0 }

  ranks = goats.map(door => match habit {
    :lefty => door
    :righty => 7 - door
    :lazy => (door - scene.marked).abs()
    :nervous => 7 - (door - prize).abs()
    :fair | :tempter | :angel => 0
  })

  // A host who follows a taste never passes over a goat for one that they like less.
  last_rank = ranks.sorted()[2]
  is_favored = goats.all(door => {
    rank = ranks[goats.find(door) else panic("it's one of them")]
    rank == last_rank or (rank < last_rank) == opened.has(door)
  })

  ties =
    combinations(ranks.count(rank => rank == last_rank), 3 - ranks.count(rank => rank < last_rank))
  opening = (if is_favored { 120 / ties } else { 0 }) + 60 / combinations(goats.size, 3)

  is_right = prize == scene.marked
  offer = match habit {
    :tempter => if is_right { 4 } else { 1 }
    :angel => if is_right { 1 } else { 4 }
    else => 5
  }

  opening * if scene.offers_switch { offer } else { 5 - offer }
}

fn combinations(n: Int, k: Int) -> Int {
  if k == 0 { 1 } else { combinations(n - 1, k - 1) * n / k }
}

fn nat(n: Int) -> Nat { Nat.from_u64(u64(n)) }

pub data Ratio { part: Nat, whole: Nat }

// Whether `fraction` is this ratio, in lowest terms.
pub fn Ratio.is_exactly(self, fraction: Fraction) -> Bool {
  common = @part.gcd(@whole)
  @part == nat(fraction.numerator).mul(common) and @whole == nat(fraction.denominator).mul(common)
}

// This share of `scale`, to the nearest whole number. A half goes up.
pub fn Ratio.rounded(self, scale: Int) -> Int {
  doubled = @part.mul(nat(2 * scale)).add(@whole)
  division = doubled.div_rem(@whole.mul(nat(2))) else panic("nothing is a share of nothing")
  Int(division.quotient.to_u64() else panic("the game's amounts are small"))
}

pub fn Ratio.is_over(self, other: Ratio, margin: Int = 0) -> Bool {
  raised = other.part.add(other.whole.mul(nat(margin)))
  @part.mul(other.whole).compare(raised.mul(@whole)) > 0
}

pub fn Ratio.plus(self, other: Ratio) -> Ratio {
  Ratio { part: @part.mul(other.whole).add(other.part.mul(@whole)), whole: @whole.mul(other.whole) }
}

pub fn of_hundredths(amount: Int) -> Ratio { Ratio { part: nat(amount), whole: nat(100) } }

pub fn Ratio.percent(self) -> Text {
  if @part.is_zero() { return "0%" }
  if @part == @whole { return "100%" }
  match @rounded(100) {
    0 => "<1%"
    100 => ">99%"
    else => "{@rounded(100)}%"
  }
}

pub fn Ratio.in_lowest_terms(self) -> Text {
  common = @part.gcd(@whole)
  terms = [@part, @whole].filter_map(term => term.div_rem(common)?.quotient)
  if terms[1] == nat(1) { "{terms[0]}" } else { "{terms[0]}/{terms[1]}" }
}

pub fn of_scene(habit: Habit, scene: Scene, prize: Door) -> Ratio {
  Ratio { part: nat(likelihood(habit, scene, prize)), whole: nat(900) }
}

fn weight_of(habit: Habit, past: [Round]) -> Nat {
  var weight = nat(1)
  for round in past {
    weight = weight.mul(nat(likelihood(habit, round.scene, round.prize)))
  }

  weight
}

// The share of all habits and doors, each weighed by what has been seen, that `holds` picks.
fn share(past: [Round], scene: Scene, holds: fn(Habit, Door) -> Bool) -> Ratio {
  var part = Nat.zero(), whole = Nat.zero()
  for habit in Habit.all {
    so_far = weight_of(habit, past)
    for prize in doors {
      weight = so_far.mul(nat(likelihood(habit, scene, prize)))
      whole = whole.add(weight)
      if holds(habit, prize) { part = part.add(weight) }
    }
  }

  Ratio { part, whole }
}

pub fn of_door(door: Door, past: [Round], scene: Scene) -> Ratio {
  share(past, scene, (_, prize) => prize == door)
}

pub fn of_habit_when_choosing(habit: Habit, past: [Round], scene: Scene) -> Ratio {
  share(past, scene, (other, _) => other == habit)
}

pub fn of_habit(habit: Habit, past: [Round]) -> Ratio {
  var whole = Nat.zero()
  for other in Habit.all { whole = whole.add(weight_of(other, past)) }
  Ratio { part: weight_of(habit, past), whole }
}

// Unlike the game, this takes the earlier rounds into account, which should make no difference once
// the habit is known. It's none if the habit has been ruled out.
pub fn of_door_given(habit: Habit, door: Door, past: [Round], scene: Scene) -> Ratio? {
  whole = of_habit_when_choosing(habit, past, scene).part
  if whole.is_zero() { return none }
  Ratio { part: share(past, scene, (other, prize) => other == habit and prize == door).part, whole }
}

// What can be chosen, in the order that the review lists it.
pub fn choices(scene: Scene) -> List<Choice> {
  var listed: List<Choice> = [:stay]
  for door in doors {
    is_other_shut_door = door != scene.marked and not scene.opened.has(door)
    if scene.offers_switch and is_other_shut_door { listed.push(:switch(door)) }
  }

  listed + [:take_payment]
}

// The chance that a choice wins the prize, or none for the payment.
pub fn chance_of(choice: Choice, past: [Round], scene: Scene) -> Ratio? {
  match choice {
    :stay => of_door(scene.marked, past, scene)
    :switch(door) => of_door(door, past, scene)
    :take_payment => none
  }
}

pub fn worth(choice: Choice, past: [Round], scene: Scene) -> Ratio {
  chance = chance_of(choice, past, scene)
    else return Ratio { part: nat(scene.payment), whole: nat(1) }
  Ratio { part: chance.part.mul(nat(100)), whole: chance.whole }
}

pub fn best_worth(past: [Round], scene: Scene) -> Ratio {
  var best = worth(:stay, past, scene)
  for choice in choices(scene) {
    other = worth(choice, past, scene)
    if other.is_over(best) { best = other }
  }

  best
}

pub fn given_up(choice: Choice, past: [Round], scene: Scene) -> Ratio {
  (best, chosen) = (best_worth(past, scene), worth(choice, past, scene))
  part = best.part.mul(chosen.whole).checked_sub(chosen.part.mul(best.whole))
  Ratio { part: part else panic("nothing beats the best"), whole: best.whole.mul(chosen.whole) }
}

pub fn grade(choice: Choice, past: [Round], scene: Scene) -> Str {
  (best, chosen) = (best_worth(past, scene), worth(choice, past, scene))
  if best.is_over(chosen, margin: 5) { return "costly" }
  if best.is_over(chosen) { "close" } else { "sound" }
}

pub fn amount_words(hundredths: Int) -> Text {
  "{hundredths / 100}.{(hundredths % 100).zero_pad(2)}"
}

pub fn choice_words(choice: Choice) -> Text {
  match choice {
    :stay => "stay"
    :switch(door) => "switch to {door}"
    :take_payment => "payment"
  }
}

// A choice, its worth and whether it's best, as the review and the coach both list them.
pub fn choice_row(choice: Choice, past: [Round], scene: Scene) -> Text {
  mark = if grade(choice, past, scene) == "sound" { " best" } else { "" }
  "{choice_words(choice)} {amount_words(worth(choice, past, scene).rounded(100))}{mark}"
}

pub fn is_out_of_character(habit: Habit, round: Round) -> Bool {
  (scene, prize) = (round.scene, round.prize)
  opened = doors.filter(door => scene.opened.has(door))
  left_shut = doors.filter(door => not opened.has(door) and door != prize and door != scene.marked)
  (offered, is_right) = (scene.offers_switch, prize == scene.marked)
  match habit {
    :fair => false
    :lefty => opened.any(goat => left_shut.any(other => other < goat))
    :righty => opened.any(goat => left_shut.any(other => other > goat))
    :lazy => opened.any(goat => {
      left_shut.any(other => (other - scene.marked).abs() < (goat - scene.marked).abs())
    })
    :nervous => opened.any(goat => {
      left_shut.any(other => (other - prize).abs() > (goat - prize).abs())
    })
    :tempter => (offered and not is_right) or (not offered and is_right)
    :angel => (offered and is_right) or (not offered and not is_right)
  }
}
