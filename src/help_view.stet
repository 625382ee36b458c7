// The rules, with every number that the odds depend on. The game opens on this screen.
import extra/tui { Frame }
import ./coach
import ./habit { Habit, favors_odds, otherwise_odds, usually_odds }
import ./paint
import ./wall { prize_coins }

const how_to_play: Text = """
  Six doors hide five goats and a prize of {prize_coins} coins, placed at random. You
  mark a door, and the host opens three others, all goats. Then you may stay,
  take a small payment, or switch doors if the host offers that.
  """

const small_print: Text = """
  Favors: does so {favors_odds}, and otherwise opens goats at random. Ties are
  settled at random. Usually: offers {usually_odds} then, and {otherwise_odds} otherwise.
  Tempter and Angel open goats at random. The others always offer a switch.
  The payment, and the host's looks and patter, tell you nothing.
  """

const grading = """
  After six rounds, a review grades each choice by the odds that you could
  have known. A sound choice that lost is still sound.
  """

const coaching: Text = """
  Before you choose, c asks a coach. Each coached round costs {coach.price} toward your
  letter and rules out an A+, but takes no coins. In the review, c is free.
  """

pub fn draw(edit frame: Frame) {
  paint.title_bar(edit frame, "How to play")
  paint.put_lines(edit frame, 2, 2, how_to_play, paint.plain)
  frame.put(2, 6, "Each host keeps one secret habit. All seven are equally likely.", paint.heading)
  for at, habit in Habit.all {
    frame.put(4, 7 + at, habit.title.pad_end(9), paint.strong)
    frame.append(habit.summary, paint.plain)
  }

  paint.put_lines(edit frame, 2, 14, small_print, paint.plain)
  paint.put_lines(edit frame, 2, 19, grading, paint.strong)
  paint.put_lines(edit frame, 2, 21, coaching, paint.plain)
  paint.key_bar(edit frame, [("Space", "play"), ("q", "quit")])
}
