// Why an opening with the best score is one that the list of habits calls favored.
part of habit

// The same opening, with one door in place of another.
spec fn exchanged(opening: Opening, shown: Door, hidden: Door) -> Opening {
  if not opening.has(shown) or opening.has(hidden) { return opening }
  low = if shown == opening.left { opening.middle } else { opening.left }
  high = if shown == opening.right { opening.middle } else { opening.right }
  if hidden < low { return Opening { left: hidden, middle: low, right: high } }
  if hidden < high { return Opening { left: low, middle: hidden, right: high } }
  Opening { left: low, middle: high, right: hidden }
}

// If a goat had been passed over, opening that one instead would have scored more.
proof fn no_goat_is_passed_over(host: Habit, opening: Opening, prize: Door, marked: Door) {
  claim if host.taste.is_best(opening, prize, marked) { host.is_favored(opening, prize, marked) }

  prove every shown: Door, hidden: Door {
    if host.taste.is_best(opening, prize, marked)
        and opening.has(shown)
        and not opening.has(hidden)
        and hidden != prize
        and hidden != marked {
      not host.prefers(hidden, shown, prize, marked)
    }
  } by {
    other = exchanged(opening, shown, hidden)
    prove if opening.has(shown) and not opening.has(hidden) {
      host.taste.score(other, prize, marked) - host.taste.score(opening, prize, marked)
        == host.taste.liking(hidden, prize, marked) - host.taste.liking(shown, prize, marked)
    }
  }
}
