// Playing the rounds, from the keys to the screen.
import random
import ./driver { Game, screen_after, six_stays, to_review }
import ./review { Review }
import ./screens { doors_with }
import ./show { Record }

// With seed 1 and door 3 marked, the host opens 1, 2 and 6, and the prize is behind 4.

test "marking a door opens three goats, and brings an offer" {
  expect screen_after("").count("(o o)") == 0
  text = screen_after("3")
  expect text.count("(o o)") == 3 and not text.contains("|100|")
  expect text.contains("Will you stay, switch, or take 30 coins?")
    and text.contains("4 or 5  switch")
}

test "each choice opens every door, and pays what it should" {
  (keys, words, coins) = each(
    ("3s", "The prize was behind door 4.", 0),
    ("34", "Door 4 it is.", 100),
    ("35", "A goat!", 0),
    ("3t", "Here are your 30 coins.", 30),
  )
  text = screen_after(keys)
  expect text.contains(words) and text.contains("Round 1 of 6   Coins {coins}")
  expect text.count("(o o)") == 5 and text.count("|100|") == 1
}

test "the host cheers a win and gloats over a goat, and Enter goes on as Space does" {
  var game = Game(1)
  text = game.press("\r34")
  expect text.contains("Baron Tuppence")
    and text.contains("Curses! Door 4 it is. You win 100 coins.")
  expect game.press("\r").contains("Round 2 of 6   Coins 100")
  expect game.press("3s").contains("A goat! How delicious. The prize was behind door 1.")
}

test "a door that can't be switched to is refused, with the reason" {
  expect screen_after("33").contains("Door 3 is yours already.")
  expect screen_after("31").contains("Door 1 is open")
  expect screen_after("31s 3") == screen_after("3s 3")
}

test "a key that means nothing just now does nothing" {
  expect screen_after("st 07x") == screen_after("")
  expect screen_after("3 \r") == screen_after("3")
  expect screen_after("3s4ts") == screen_after("3s")
}

test "every habit is listed while the player chooses" {
  for habit in Habit.all { expect screen_after("3").contains(habit.summary) }
}

test "the notebook shows a prize only once its round is over" {
  expect screen_after("3").contains("1  g  g [?] ?  ?  g  yes")
  text = screen_after("3s 3")
  expect text.contains("1  g  g [·] $  ·  g  yes") and text.contains("2  ?  ? [?] g  g  g  yes")
}

test "when no switch is offered, the screen says so, and one can't be made" {
  seed = List.filled_by(100, n => n).first_where(n => screen_after("3", n).contains("No switching"))
    else panic("two habits in seven often offer none")
  expect not screen_after("3", seed).contains("switch?")

  text = screen_after("3123456", seed)
  expect text.count("(o o)") == 3 and text.contains("Coins 0")
  expect wall.doors.any(
    door => screen_after("3{door}", seed).contains("I'm not offering a switch.")
  )
}

test "doors roll up a row at a time" {
  var game = Game(1)
  expect game.glance(" 3").text().count("    V    ") == 0
  game.session.advance(60ms)
  text = game.glance().text()
  expect text.count("    V    ") == 3 and text.count("(Y)") == 0
}

test "a key isn't lost if it comes just as the doors move" {
  var game = Game(1)
  _ = game.glance(" 3")
  game.session.advance(60ms)
  expect game.glance("t").text().contains("Here are your 30 coins.")
}

test "the same host stands by the doors all through a show" (seed: Int) {
  var game = Game(seed)
  hat_and_name = game.press(" ").lines()[10]
  for key in six_stays.chars { expect game.press("{key}").lines()[10] == hat_and_name }
}

test "the next host starts afresh" {
  text = screen_after("{six_stays}1yn")
  expect text.contains("Round 1 of 6   Coins 0") and not text.contains("yes")
}

test "the hosts' names come round again after 66, with a number" {
  var game = Game(1)
  _ = game.press(" ")
  names = List.filled_by(68, _ => {
    name = "{game.press("").lines()[10][11..]}"
    _ = game.press("{to_review}n")
    name
  })

  expect names[..2] == ["Baron Tuppence", "Chef Vesper"]
  expect names[65..] == ["Auntie Fennick", "Baron Tuppence 2", "Chef Vesper 2"]
}

fn notebook_line(scene: Scene, prize: Door?) -> Text {
  cells = doors.map(door => {
    shut = if prize is none { "?" } else if door == prize { "$" } else { "·" }
    cell = if scene.opened.has(door) { "g" } else { shut }
    if door == scene.marked { "[{cell}]" } else { " {cell} " }
  })

  cells.join("") + if scene.offers_switch { " yes" } else { " no" }
}

// Plays one round at random, and checks the screens against where the prize was dealt.
fn play_round(edit game: Game, edit rng: random.Rng, prize: Door) -> Round {
  (marked, line) = (1 + rng.below(6), 15 + game.app.show.rounds.size)
  asking = game.press("{marked}").lines()
  scene = game.app.show.scene else panic("a door was marked")
  open = doors_with(asking[4], "(o o)")
  expect open == [scene.opened.left, scene.opened.middle, scene.opened.right]
  expect not open.has(prize) and not open.has(marked)
  expect doors_with(asking[8], "MARKED") == [marked]
  expect doors_with(asking[8], "switch?") == doors.filter(door => scene.allows(:switch(door)))
  expect asking[11].contains("take {scene.payment} coins?")
  expect asking[line].ends_with(notebook_line(scene, none))

  choice = rng.choice(scene.choices()) else panic("staying is always allowed")
  (key, yours): (Text, List<Door>) = match choice {
    :stay => ("s", [marked])
    :switch(door) => ("{door}", [door])
    :take_payment => ("t", [])
  }

  won = if choice is :take_payment { scene.payment } else if yours.has(prize) { 100 } else { 0 }
  coins = game.app.show.winnings() + won
  reveal_rows = game.press(key).lines()
  expect doors_with(reveal_rows[4], "|100|") == [prize]
  expect doors_with(reveal_rows[4], "(o o)") == doors.filter(door => door != prize)
  expect doors_with(reveal_rows[8], "YOURS") == yours
  expect reveal_rows[11].lower_ascii().contains("door {prize}")
  expect reveal_rows[0].ends_with("Round {line - 14} of 6   Coins {coins}")
  expect reveal_rows[line].ends_with(notebook_line(scene, prize))

  _ = game.press(" ")
  Round { scene, choice, prize }
}

test "two shows in a row are drawn as they were dealt, and reviewed as they were played" (
  seed: Int,
) {
  var game = Game(seed), rng = random.new(seed)
  _ = game.press(" ")
  for _ in 0..2 {
    (prizes, habit) = (show.prizes(game.app.show), show.true_habit(game.app.show))
    rounds = prizes.map(prize => play_round(edit game, edit rng, prize))
    guess = rng.below(7)
    summary = game.press("{guess + 1}y").lines()
    expect game.app.stage == :reviewing(Review(Record { rounds, guess: Habit.all[guess], habit }))
    for at, round in rounds {
      sketch = notebook_line(round.scene, round.prize)
      expect summary[10 + at].contains(sketch)
      expect game.press("{at + 1}").lines()[3].contains(sketch)
    }

    expect summary[6].contains(habit.title)
      and summary[7].contains("You named {Habit.all[guess].title}")
    _ = game.press("n")
  }
}
