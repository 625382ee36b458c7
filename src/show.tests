import ./evenness { Draw }
import ./samples

test "a show has six rounds, and pays for what was dealt" (seed: Int, marked: Door) {
  var show = samples.show_of(seed)
  dealt = copy show.deals
  for _ in 0..6 {
    expect show.has_rounds_left()
    show.mark(marked)
    expect show.choose(:stay)
  }

  expect not show.has_rounds_left()
  expect show.winnings() == 100 * dealt.count(deal => deal.prize == marked)
  expect show.finish(:fair).habit == samples.show_of(seed).habit
}

test "a choice that isn't on offer is refused" (seed: Int) {
  var show = samples.show_of(seed)
  expect not show.choose(:stay)

  show.mark(3)
  scene = show.scene else panic("a door was marked")
  expect not show.choose(:switch(3)) and not show.choose(:switch(scene.opened.left))
  expect show.rounds.is_empty() and show.scene == scene
}

fn deal_draws(deal: Deal) -> List<Draw> {
  payment = [15, 20, 25, 30, 35, 40].find(deal.payment) else panic("payments go in steps of 5")
  [
    Draw { value: deal.prize - 1, sides: 6 },
    Draw { value: payment, sides: 6 },
    Draw { value: deal.dice.taste, sides: 3 },
    Draw { value: deal.dice.pick, sides: 20 },
    Draw { value: deal.dice.offer, sides: 5 },
  ]
}

// All that was drawn for a show, with the habit first.
pub fn draws(show: Show) -> List<Draw> {
  [Draw { value: Int(show.habit), sides: 7 }] + show.deals.flat_map(deal => deal_draws(deal))
}

fn many_draws(count: Size, seed: Int) -> List<List<Draw>> {
  var rng = random.new(seed)
  List.filled_by(count, _ => draws(Show.new(edit rng)))
}

test "habits, prizes and dice are drawn evenly, and the payment is no clue" {
  shows = many_draws(20_000, seed: 1)
  expect evenness.is_each_side_within_a_tenth(shows.map(drawn => drawn[0]))

  // These are the prizes of the first two rounds.
  expect evenness.is_each_side_within_a_tenth(shows.map(drawn => drawn[1].joined(drawn[6])))

  var with_payment = List<Draw>(), with_offer = List<Draw>(), openings = List<Draw>()
  for drawn in shows {
    for deal in drawn[1..].chunks(5) {
      [prize, payment, taste, pick, offer] = deal else panic("a deal has five draws")
      with_payment.push(prize.joined(payment))
      with_offer.push(prize.joined(offer))
      openings.push(taste.joined(pick))
    }
  }

  for pairs in [with_payment, with_offer, openings] {
    expect evenness.is_each_side_within_a_tenth(pairs)
  }
}

test "no draw of a show says anything about another, in the same round or a different one" {
  shows = many_draws(10_000, seed: 2)
  expect shows[0].size == 1 + 6 * 5
  for first in 0..shows[0].size {
    for second in 0..first {
      expect evenness.is_even(shows.map(drawn => drawn[first].joined(drawn[second])))
    }
  }
}

test "the habit and a round's five draws are independent when they're all taken together" {
  shows = many_draws(30_000, seed: 2)
  for round in 0..round_count {
    expect evenness.is_even(shows.map(drawn => {
      var together = drawn[0]
      for draw in drawn[1 + 5 * round..][..5] { together = together.joined(draw) }
      together
    }))
  }
}

// Rolls with which this host does what was seen, if there are any.
fn dice_for(habit: Habit, scene: Scene, prize: Door, edit rng: random.Rng) -> Dice? {
  var rolls = List.filled_by(60, at => (at / 20, at % 20)), offers = [0, 1, 2, 3, 4]
  rng.shuffle(edit rolls)
  rng.shuffle(edit offers)
  (taste, pick) = try rolls.first_where(((taste, pick)) => {
    habit.open_doors(prize, scene.marked, Dice { taste, pick, offer: 0 }) == scene.opened
  })

  offer = try offers.first_where(offer => {
    habit.offers_switch(prize, scene.marked, Dice { taste, pick, offer }) == scene.offers_switch
  })

  Dice { taste, pick, offer }
}

// A show with this habit, and other dice, that goes through these rounds and then, if there is one,
// this scene with the prize behind this door. Its later rounds are drawn afresh. It's none if such
// a host couldn't have done all that.
pub fn lookalike(habit: Habit, rounds: [Round], next: (Scene, Door)?, seed: Int) -> Show? {
  var rng = random.new(seed), seen = rounds.map(round => (round.scene, round.prize))
  if next is some(pending) { seen.push(pending) }

  var deals = List<Deal>()
  for (scene, prize) in seen {
    deals.push(Deal {
      prize,
      payment: scene.payment,
      dice: try dice_for(habit, scene, prize, edit rng),
    })
  }

  while deals.size < round_count { deals.push(draw_deal(edit rng)) }
  Show { habit, deals }
}

pub fn prizes(show: Show) -> List<Door> { show.deals.map(deal => deal.prize) }

pub fn true_habit(show: Show) -> Habit { show.habit }
