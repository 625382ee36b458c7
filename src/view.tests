// What holds on every screen: the rules, the terminal's size and capitals.
import ./app { Stage }
import ./driver { Game, every_screen, screen_after, six_stays }

test "the rules can be read at any time, and the game waits behind them" {
  expect screen_after("3?").contains("How to play")
  expect screen_after("3?st4 ") == screen_after("3")
}

test "the game waits while the terminal is too small" {
  var game = Game(1, each((79, 24), (80, 23)))
  expect game.glance(" 3s").text().contains("at least 80 by 24")
  game.session.resize((80, 24))
  expect game.glance().text() == screen_after("?")
  expect game.app.stage is :marking
}

test "a larger terminal has the game in its middle" {
  expect screen_after("", size: (100, 30)).lines()[3].starts_with(" ".repeat(12) + "The Host's")
}

test "no run of keys breaks the game" (seed: Int, picks: List<u8>) {
  var game = Game(seed)
  _ = game.glance()
  for pick in picks.first_items(150) {
    events =
      game.session.active_events().filter(event => event is not :key(:char('q' | 'Q'), :plain))
    game.session.send_event(events[pick % events.size])
    expect game.glance().text().contains("quit")
  }
}

test "a game can be played with Caps Lock on" {
  text = screen_after("3T", seed: 7)
  expect text.lines()[0].contains("Coins 40") and text.contains("The prize was behind door 2.")
  expect screen_after("3S ".repeat(6) + "5Y", seed: 7)
    == screen_after("{six_stays}3s t\r55y", seed: 7)

  next_show = screen_after("{six_stays}3s t\r55yN", seed: 7)
  expect next_show.contains("Baron Sable") and next_show.contains("Round 1 of 6")
}

// The frame, the stage and whether the game has quit, once this key is typed into a copy of
// `start`.
fn outcome_of(key: Char, start: App, size: (Int, Int)) -> (List<List<tui.Run>>, Stage, Bool) {
  var game = Game { app: start, session: ui.Session.new(size) }
  frame = game.glance("{key}")
  (frame.runs(), game.app.stage, game.session.has_quit())
}

test "every capital does just what its small letter does, on every screen" {
  var game = Game(7)
  _ = game.press(" {each(every_screen)}")

  size = each((80, 24), (60, 20))
  for letter in "abcdefghijklmnopqrstuvwxyz".chars {
    outcome = outcome_of(letter.upper_ascii(), game.app, size)
    expect outcome == outcome_of(letter, game.app, size)
    expect outcome.2 == (letter == 'q')
  }
}
