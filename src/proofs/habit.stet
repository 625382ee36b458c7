// Why an opening with the best score is one that the list of habits calls favored.
part of habit

// The same opening, with one door in place of another.
spec fn exchanged(opening: Opening, shown: Door, hidden: Door) -> Opening {
  if not opening.has(shown) or opening.has(hidden) { return opening }
  low = if shown == opening.left { opening.middle } else { opening.left }
  high = if shown == opening.right { opening.middle } else { opening.right }
  if hidden < low { return Opening { left: hidden, middle: low, right: high } }
  if hidden < high { return Opening { left: low, middle: hidden, right: high } }
  Opening { left: low, middle: high, right: hidden }
}

// If a goat had been passed over, opening that one instead would have scored more.
proof fn no_goat_is_passed_over(habit: Habit, opening: Opening, prize: Door, marked: Door) {
  claim if habit.taste.is_best(opening, prize, marked) { habit.is_favored(opening, prize, marked) }

  prove every shown: Door, hidden: Door {
    if habit.taste.is_best(opening, prize, marked)
        and opening.has(shown)
        and not opening.has(hidden)
        and hidden != prize
        and hidden != marked {
      not habit.prefers(hidden, shown, prize, marked)
    }
  } by {
    other = exchanged(opening, shown, hidden)
    prove if opening.has(shown) and not opening.has(hidden) {
      habit.taste.score(other, prize, marked) - habit.taste.score(opening, prize, marked)
        == habit.taste.liking(hidden, prize, marked) - habit.taste.liking(shown, prize, marked)
    }
  }
}
