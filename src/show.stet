// One host's show. Only this module knows the habit, and where the prizes still to come are.
import random
import ./habit { Dice, Habit }
import ./wall { Choice, Door, Payment, Round, Scene }

pub const round_count = 6

// Where a round comes in its show, from 0.
pub type RoundIndex = Int where 0 <= it < round_count

const payments: [Payment; 6] = [15, 20, 25, 30, 35, 40]

// All of a round's luck. It's settled before the show starts, so it can't depend on the player.
type Deal { prize: Door, payment: Payment, dice: Dice }

pub type Show {
  habit: Habit,
  deals: List<Deal>,
  pub readonly rounds: List<Round> = [],
  // The round that's waiting for a choice, once a door has been marked.
  pub readonly scene: Scene? = none,
  pub readonly guess: Habit? = none,
}
  claim @deals.size == round_count and @rounds.size <= round_count
  claim if @guess is not none { @rounds.size == round_count }
  // Each round ended with the prize where it was dealt, and was hosted by the one habit.
  claim every at, round in @rounds {
    round.prize == @deals[at].prize and follows(round.scene, @habit, @deals[at])
  }
  claim if @scene is some(scene) {
    @rounds.size < round_count and follows(scene, @habit, @deals[@rounds.size])
  }
  // Nothing that the player does changes the habit or moves a prize.
  claim every method { @habit == old @habit and @deals == old @deals }
  claim every method { @continues(old self) }

// Whether this is the same show as `earlier`, with nothing that has happened taken back.
pub spec fn Show.continues(self, earlier: Show) -> Bool {
  @habit == earlier.habit
    and @deals == earlier.deals
    and earlier.rounds.is_prefix_of(@rounds)
    and (earlier.guess is none or @guess == earlier.guess)
    and if earlier.scene is some(scene) {
      if @rounds.size == earlier.rounds.size {
        @scene == scene
      } else {
        @rounds[earlier.rounds.size].scene == scene
      }
    }
}

// Only claims can ask this.
pub spec fn Show.has_habit(self, habit: Habit) -> Bool { @habit == habit }

spec fn follows(scene: Scene, habit: Habit, deal: Deal) -> Bool {
  not scene.opened.has(deal.prize)
    and scene.opened == habit.open_doors(deal.prize, scene.marked, deal.dice)
    and scene.offers_switch == habit.offers_switch(deal.prize, scene.marked, deal.dice)
    and scene.payment == deal.payment
}

// The odds assume that each of these draws is even, and independent of the others.
pub fn Show.new(edit rng: random.Rng) -> Show {
  Show {
    habit: Habit.all[rng.below(Habit.all.size)],
    deals: List.filled_by(round_count, _ => draw_deal(edit rng)),
  }
}

fn draw_deal(edit rng: random.Rng) -> Deal {
  Deal {
    prize: 1 + rng.below(wall.door_count),
    payment: payments[rng.below(payments.size)],
    dice: Dice {
      taste: rng.below(habit.taste_sides),
      pick: rng.below(habit.pick_sides),
      offer: rng.below(habit.offer_sides),
    },
  }
}

pub fn Show.has_rounds_left(self) -> Bool { @rounds.size < round_count }

pub fn Show.winnings(self) -> Int { @rounds.sum(round => round.winnings()) }

// Marks a door, and has the host respond. A mark can't be moved once it's made.
pub fn Show.mark(edit self, marked: Door) {
  require @scene is none and @has_rounds_left()
  claim @scene is some(scene) and scene.marked == marked
  claim @rounds == old @rounds

  deal = @deals[@rounds.size]
  @scene = Scene {
    marked,
    opened: @habit.open_doors(deal.prize, marked, deal.dice),
    offers_switch: @habit.offers_switch(deal.prize, marked, deal.dice),
    payment: deal.payment,
  }
}

// Ends the round. Returns false, and changes nothing, if the choice isn't on offer.
pub fn Show.choose(edit self, choice: Choice) -> Bool {
  claim result == (old @scene is some(scene) and scene.allows(choice))
  claim if not result { self == old self }
  claim if result and old @scene is some(scene) {
    @scene is none
      and @rounds.size == (old @rounds).size + 1
      and @rounds[..@rounds.size - 1] == old @rounds
      and @rounds[@rounds.size - 1].scene == scene
      and @rounds[@rounds.size - 1].choice == choice
  }

  scene = @scene else return false
  if not scene.allows(choice) { return false }
  @rounds.push(Round { scene, choice, prize: @deals[@rounds.size].prize })
  @scene = none
  true
}

// All that the player knows once a show is over.
pub data Record { rounds: List<Round>, guess: Habit, habit: Habit }

// Takes the player's one guess at the habit. This is the only way to learn what it was.
pub fn Show.finish(edit self, guess: Habit) -> Record {
  require not @has_rounds_left() and @guess is none
  claim result.habit == @habit and result.rounds == @rounds and result.guess == guess
  claim @guess == guess and @rounds == old @rounds

  @guess = guess
  Record { rounds: @rounds, guess, habit: @habit }
}
