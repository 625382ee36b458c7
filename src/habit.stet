// The habits that a host can have: what a host does, and how likely each thing is.
part proofs/habit

import ./wall { Door, Opening, Round, Scene, door_count, doors }

// Which goats a host likes to show.
type Taste = no_preference | leftmost | rightmost | near_mark | far_from_prize

// When a host offers a switch.
type Offer = always | usually_if_right | usually_if_wrong

pub table Habit | title: Str | taste: Taste    | offer: Offer      | summary: Str {
  fair          | "Fair"     | :no_preference  | :always           | "opens goats at random"
  lefty         | "Lefty"    | :leftmost       | :always           | "favors the leftmost goats"
  righty        | "Righty"   | :rightmost      | :always           | "favors the rightmost goats"
  lazy          | "Lazy"     | :near_mark      | :always           | "favors goats nearest your door"
  nervous       | "Nervous"  | :far_from_prize | :always           | "favors goats farthest from the prize"
  tempter       | "Tempter"  | :no_preference  | :usually_if_right | "usually offers a switch if you're right"
  angel         | "Angel"    | :no_preference  | :usually_if_wrong | "usually offers a switch if you're wrong"
}

// A host follows their taste 2 times in 3, and otherwise opens any goats.
pub const taste_sides = 3
const taste_hits = 2

// A host picks among 1, 2, 4 or 10 openings, and each of those divides this evenly.
pub const pick_sides = 20

// A host who usually offers in one case does so 4 times in 5 then, and 1 in 5 in the other.
pub const offer_sides = 5
const likely_offers = 4
const unlikely_offers = 1

// Those odds as the screens give them.
pub const favors_odds: Text = "{taste_hits} times in {taste_sides}"
pub const usually_odds: Text = "{likely_offers} times in {offer_sides}"
pub const otherwise_odds: Text = "{unlikely_offers} in {offer_sides}"

type TasteRoll = Int where 0 <= it < taste_sides
type PickRoll = Int where 0 <= it < pick_sides
type OfferRoll = Int where 0 <= it < offer_sides

// All of the chance in what a host does in one round. There are 300 equally likely rolls.
pub data Dice { taste: TasteRoll, pick: PickRoll, offer: OfferRoll }

pub const roll_count = taste_sides * pick_sides * offer_sides

const all_openings: List<Opening> = list_openings()

fn list_openings() -> List<Opening> {
  var openings = List<Opening>()
  for left in 1..=door_count {
    for middle in left + 1..=door_count {
      for right in middle + 1..=door_count { openings.push(Opening { left, middle, right }) }
    }
  }

  openings
}

fn legal_openings(prize: Door, marked: Door) -> List<Opening> {
  claim never panics
  claim 1 <= result.size <= 20
  claim every opening: Opening {
    result.has(opening) == (not opening.has(prize) and not opening.has(marked))
  }

  all_openings.filter(opening => not opening.has(prize) and not opening.has(marked))
}

fn Taste.liking(self, door: Door, prize: Door, marked: Door) -> Int {
  match self {
    :no_preference => 0
    :leftmost => -door
    :rightmost => door
    :near_mark => -(door - marked).abs()
    :far_from_prize => (door - prize).abs()
  }
}

fn Taste.score(self, opening: Opening, prize: Door, marked: Door) -> Int {
  [opening.left, opening.middle, opening.right].sum(door => @liking(door, prize, marked))
}

spec fn Taste.is_best(self, opening: Opening, prize: Door, marked: Door) -> Bool {
  not opening.has(prize) and not opening.has(marked) and every other: Opening {
    other.has(prize)
      or other.has(marked)
      or @score(other, prize, marked) <= @score(opening, prize, marked)
  }
}

// The legal openings that suit this taste best. There's more than one if they tie.
fn Taste.favorites(self, prize: Door, marked: Door) -> List<Opening> {
  claim every opening in result { @is_best(opening, prize, marked) }

  legal = legal_openings(prize, marked)
  best = legal.map(opening => @score(opening, prize, marked)).max()
  legal.filter(opening => @score(opening, prize, marked) == best)
}

// Whether this opening leaves shut a goat that's liked more than one that it shows.
fn Taste.is_ignored_by(self, opening: Opening, prize: Door, marked: Door) -> Bool {
  left_shut = doors.filter(door => not opening.has(door) and door != prize and door != marked)
  [opening.left, opening.middle, opening.right].any(shown => {
    left_shut.any(hidden => @liking(hidden, prize, marked) > @liking(shown, prize, marked))
  })
}

// How many sides of the offer's die lead to an offer.
table offer_hits(offer: Offer, is_right: Bool) -> Int {
  :always           | _     => offer_sides
  :usually_if_right | true  => likely_offers
  :usually_if_right | false => unlikely_offers
  :usually_if_wrong | true  => unlikely_offers
  :usually_if_wrong | false => likely_offers
}

// Whether the list of habits says that this host would rather show one goat than another.
spec fn Habit.prefers(self, goat: Door, other: Door, prize: Door, marked: Door) -> Bool {
  match self {
    :lefty => goat < other
    :righty => goat > other
    :lazy => (goat - marked).abs() < (other - marked).abs()
    :nervous => (goat - prize).abs() > (other - prize).abs()
    :fair | :tempter | :angel => false
  }
}

// Whether this opening passes over no goat for one that the host likes less.
spec fn Habit.is_favored(self, opening: Opening, prize: Door, marked: Door) -> Bool {
  every shown: Door, hidden: Door {
    if opening.has(shown) and not opening.has(hidden) and hidden != prize and hidden != marked {
      not @prefers(hidden, shown, prize, marked)
    }
  }
}

pub fn Habit.open_doors(self, prize: Door, marked: Door, dice: Dice) -> Opening {
  claim never panics
  claim not result.has(prize) and not result.has(marked)

  // The host follows their taste on two sides of the die.
  claim if dice.taste < 2 { @is_favored(result, prize, marked) } by {
    no_goat_is_passed_over(self, result, prize, marked)
  }

  candidates = if dice.taste < taste_hits {
    @taste.favorites(prize, marked)
  } else {
    legal_openings(prize, marked)
  }

  candidates[dice.pick % candidates.size]
}

pub fn Habit.offers_switch(self, prize: Door, marked: Door, dice: Dice) -> Bool {
  claim result == match self {
    :tempter => dice.offer < if prize == marked { 4 } else { 1 }
    :angel => dice.offer < if prize == marked { 1 } else { 4 }
    else => true
  }

  dice.offer < offer_hits(@offer, prize == marked)
}

// How many of the 300 rolls make this host do what was seen, if the prize is behind this door.
pub fn Habit.ways(self, scene: Scene, prize: Door) -> Int {
  claim never panics
  claim 0 <= result <= 300

  // Only an open door, or no offer from a host who always makes one, rules a case out.
  claim (result > 0)
    == (not scene.opened.has(prize) and (scene.offers_switch or self is :tempter | :angel))

  if scene.opened.has(prize) { return 0 }

  favorites = @taste.favorites(prize, scene.marked)
  by_taste = if favorites.has(scene.opened) { pick_sides / favorites.size } else { 0 }
  by_whim = pick_sides / legal_openings(prize, scene.marked).size
  ways_to_open = taste_hits * by_taste + (taste_sides - taste_hits) * by_whim

  offers = offer_hits(@offer, prize == scene.marked)
  ways_to_open * if scene.offers_switch { offers } else { offer_sides - offers }
}

// Whether a host with this habit went against it in this round. That goes by what they did and not
// by their dice, so an opening that only happened to suit them is in character.
pub fn Habit.is_out_of_character(self, round: Round) -> Bool {
  spec offered = round.scene.offers_switch
  spec is_right = round.prize == round.scene.marked
  claim never panics
  claim result == match self {
    :fair => false
    :tempter => (offered and not is_right) or (not offered and is_right)
    :angel => (offered and is_right) or (not offered and not is_right)
    :lefty | :righty | :lazy | :nervous =>
      not @is_favored(round.scene.opened, round.prize, round.scene.marked)
  }

  (scene, prize) = (round.scene, round.prize)
  match @offer {
    :always => @taste.is_ignored_by(scene.opened, prize, scene.marked)
    :usually_if_right => scene.offers_switch != (prize == scene.marked)
    :usually_if_wrong => scene.offers_switch == (prize == scene.marked)
  }
}

// A host whose dice told them to follow their habit is never out of character. The offer's die does
// that on all but its first and last sides, where it ignores the mark.
pub proof fn following_is_never_flagged(habit: Habit, round: Round, dice: Dice) {
  require round.scene.opened == habit.open_doors(round.prize, round.scene.marked, dice)
  require round.scene.offers_switch == habit.offers_switch(round.prize, round.scene.marked, dice)
  require if habit is :tempter | :angel { 1 <= dice.offer <= 3 } else { dice.taste < 2 }
  claim not habit.is_out_of_character(round)
}
