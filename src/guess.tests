// Naming the habit: the guess's screen, picking a habit and confirming it.
import ./driver { Game, screen_after, six_stays }
import ./habit { Habit }
import ./screens { doors_with, key_line }

test "after six rounds, the player names the habit before it's revealed" {
  text = screen_after(six_stays)
  expect text.contains("name my little habit") and text.contains("7 Angel")
  expect screen_after("{six_stays} n8s") == text
}

test "the guess has a heading of its own, over six open doors" {
  text = screen_after(six_stays, seed: 7)
  rows = text.lines()
  expect rows[0].ends_with("Name the habit   Coins 0") and not text.contains("Round 6 of 6")
  expect doors_with(rows[4], "|100|") == [1] and doors_with(rows[4], "(o o)") == [2, 3, 4, 5, 6]
}

test "at the guess, the doors and the notebook are at once as the sixth round ended" (seed: Int) {
  keys = "3s ".repeat(5) + each("3s", "5t")
  ended = screen_after(keys, seed)

  // No time passes, so the sixth round's doors haven't begun to roll up.
  var game = Game(seed)
  text = game.glance(" {keys} ").text()
  expect text.lines()[1..11] == ended.lines()[1..11]
  for row in 13..22 { expect text.lines()[row].ends_with(ended.lines()[row][4..]) }
}

// The text on the screen after the six rounds of seed 7, whose host is Nervous, and these keys.
fn guess_screen(keys: Str) -> Text { screen_after(six_stays + keys, seed: 7) }

// Expects the guess's screen, with just this habit picked in the list and in the key line.
fn check_picked(text: Str, picked: Habit?) {
  rows = text.lines()
  expect rows[0].contains("Name the habit")
  for at, habit in Habit.all {
    marker = if habit == picked { "▶" } else { " " }
    expect rows[14 + at].starts_with("{marker} {at + 1} {habit.title}")
  }

  offer: Text = if picked is some(habit) { "y  name {habit.title}   " } else { "" }
  expect key_line(text) == "1-7  pick a habit   {offer}?  rules   q  quit"
}

test "no habit is picked at first, and then y does nothing" {
  check_picked(guess_screen(""), none)
  expect guess_screen("y") == guess_screen("")
}

test "playing on as if it were a round only picks a habit" {
  check_picked(guess_screen("3s t\r"), :righty)
  expect guess_screen("3s t\r") == guess_screen("3")
}

test "another digit moves the pick, the same one leaves it, and y names it" {
  check_picked(guess_screen("3s t\r5"), :nervous)
  check_picked(guess_screen("3s t\r55"), :nervous)
  text = guess_screen("3s t\r55y")
  expect text.contains("You named Nervous: right, and a sound guess.")
  expect text.contains("Decisions  D ") and text.contains("You gave up 236.38 coins of worth.")
}

test "no run of a round's keys spends the guess, and the last pick counts" (picks: List<u8>) {
  round_keys = "1234567st \r".char_list()
  keys = picks.first_items(30).map(pick => "{round_keys[pick % round_keys.size]}").join("")
  picked = keys.bytes.filter(key => key.is_digit()).last().map(key => Habit.all[key - '1'])
  check_picked(guess_screen(keys), picked)
  if picked is some(habit) {
    expect guess_screen("{keys}y").contains("You named {habit.title}:")
  }
}

test "the pick survives a look at the rules, where y does nothing" {
  expect guess_screen("3?y").contains("How to play")
  check_picked(guess_screen("3?y "), :righty)
  check_picked(guess_screen("3?5y?"), :righty)
  expect guess_screen("3?y y").contains("You named Righty: wrong, and Nervous was likelier.")
}

test "the pick survives a terminal that's too small, where y does nothing" {
  var game = Game(7)
  _ = game.press(" {six_stays}3")
  game.session.resize(each((79, 24), (80, 23)))
  expect game.press("y5y").lines()[0].contains("at least 80 by 24")
  game.session.resize((80, 24))
  check_picked(game.glance().text(), :righty)
  expect game.press("y").lines()[7].contains("You named Righty:")
}

test "the pick isn't carried over to the next host" {
  text = guess_screen("3s t\r55yn")
  expect text.contains("Baron Sable") and text.contains("Round 1 of 6") and not text.contains("▶")
  check_picked(guess_screen("3s t\r55yn{six_stays}"), none)
  check_picked(guess_screen("3s t\r55yn{six_stays}y"), none)
}
