import random
import ./app { Stage }
import ./driver { Game, every_screen, left, right, screen_after, six_stays }
import ./review { Review }
import ./screens { doors_with, key_line, starred }
import ./wall { Door }

test "the rules can be read at any time, and the game waits behind them" {
  expect screen_after("3?").contains("How to play")
  expect screen_after("3?st4 ") == screen_after("3")
}

test "the game waits while the terminal is too small" {
  var game = Game(1, each((79, 24), (80, 23)))
  expect game.glance(" 3s").text().contains("at least 80 by 24")
  game.session.resize((80, 24))
  expect game.glance().text() == screen_after("?")
  expect game.app.stage is :marking
}

test "a larger terminal has the game in its middle" {
  expect screen_after("", size: (100, 30)).lines()[3].starts_with(" ".repeat(12) + "The Host's")
}

test "no run of keys breaks the game" (seed: Int, picks: List<u8>) {
  var game = Game(seed)
  _ = game.glance()
  for pick in picks.first_items(150) {
    events =
      game.session.active_events().filter(event => event is not :key(:char('q' | 'Q'), :plain))
    game.session.send_event(events[pick % events.size])
    expect game.glance().text().contains("quit")
  }
}

test "a game can be played with Caps Lock on" {
  text = screen_after("3T", seed: 7)
  expect text.lines()[0].contains("Coins 40") and text.contains("The prize was behind door 2.")
  expect screen_after("3S ".repeat(6) + "5Y", seed: 7)
    == screen_after("{six_stays}3s t\r55y", seed: 7)

  next_show = screen_after("{six_stays}3s t\r55yN", seed: 7)
  expect next_show.contains("Baron Sable") and next_show.contains("Round 1 of 6")
}

// The frame, the stage and whether the game has quit, once this key is typed into a copy of
// `start`.
fn outcome_of(key: Char, start: App, size: (Int, Int)) -> (List<List<tui.Run>>, Stage, Bool) {
  var game = Game { app: start, session: ui.Session.new(size) }
  frame = game.glance("{key}")
  (frame.runs(), game.app.stage, game.session.has_quit())
}

test "every capital does just what its small letter does, on every screen" {
  var game = Game(7)
  _ = game.press(" {each(every_screen)}")

  size = each((80, 24), (60, 20))
  for letter in "abcdefghijklmnopqrstuvwxyz".chars {
    outcome = outcome_of(letter.upper_ascii(), game.app, size)
    expect outcome == outcome_of(letter, game.app, size)
    expect outcome.2 == (letter == 'q')
  }
}

// With seed 7, these choices are all sound.
const best_choices = ["1", "1", "4", "1", "4", "1"]

// The keys for the first rounds of that show, with `asking` typed before each of these choices.
fn best_rounds(count: Size, coached: [Int] = [], asking: Str = "cc") -> Text {
  List
    .filled_by(count, at => "3{if coached.has(at + 1) { asking } else { "" }}{best_choices[at]} ")
    .join("")
}

// The text on the screen after that whole show, its guess and these keys.
fn best_review(keys: Str) -> Text { screen_after("{best_rounds(6)}5y{keys}", seed: 7) }

test "every page of the review offers the coach, for nothing" {
  page = each(0..=last_page)
  expect key_line(best_review(" ".repeat(page)))
    == "← →  turn the page   1-6  round   n  next host   c  coach   ?  rules   q  quit"
}

test "a round's review opens the coach's page from before its choice" {
  text = best_review("4c")
  lines = text.lines()
  expect lines[0].ends_with("Coach: round 4")
  rows = coach_view.table_rows(lines)
  expect rows[0] == "Habit round 1 round 2 round 3 door 1 door 2 door 3 chance"
  expect rows[3] == "Righty 3/4 3/4 1/12 3/4 3/4 7/10 22%"
  expect rows[5] == "Nervous 3/4 3/4 5/12 3/4 3/4 1/30 76%"
  expect rows[8] == "Likeliest: Nervous"
  expect coach_view.choice_rows(lines)
    == ["stay 8.92", "switch to 1 45.54 best", "switch to 2 45.54 best", "payment 25.00"]
  expect lines[18].ends_with("4  ?  ? [?] g  g  g  yes") and lines[19].ends_with(" 5")

  expect best_review("4c ") == best_review("4")
  expect best_review("4c {left.repeat(4)}") == best_review("")
  expect best_review("").contains("Decisions  A+ ")
}

test "the summary and the habit's page open the coach's page for the whole show" {
  text = best_review("c")
  lines = text.lines()
  expect lines[0].ends_with("Coach: the whole show")
  rows = coach_view.table_rows(lines)
  expect rows[3] == "Righty 3/4 3/4 1/12 3/4 1/12 3/4 2%"
  expect rows[5] == "Nervous 3/4 3/4 5/12 3/4 3/4 3/4 98%"
  expect coach_view.choice_rows(lines).is_empty()
  expect best_review("6 c") == text
}

fn place_in(app: App) -> (Stage, Page, Door?) { (app.stage, app.page, app.refused) }

const escape: tui.Event = :key(:escape, :plain)

test "the coach's page takes only its own keys, and goes back to just where it was opened" {
  start: Text =
    each("3cc", "3cc4", "{best_rounds(6)}5y", "{best_rounds(6)}5y4", "{best_rounds(6)}5y6 ")
  var game = Game(7)
  before = game.press(" {start}")
  page = game.press("c")
  expect page.lines()[0].contains("Coach: ")
    and key_line(page) == "Space  back   ?  rules   q  quit"

  place = place_in(game.app)
  for key in u8('!')..=u8('~') {
    if "cCqQ?".has(key) { continue }
    expect game.press("{Char(key)}") == page and place_in(game.app) == place
  }

  expect game.press("{left}{right}{right}\t") == page and place_in(game.app) == place
  expect game.press("?c").lines()[0].contains("How to play")
  expect game.press(" ") == page
  for key in ["c", "C", " ", "\r"] {
    expect game.press(key) == before
    expect game.press("c") == page
  }

  game.session.send_event(escape)
  expect game.press("") == before
  _ = game.press("cq")
  expect game.session.has_quit()
}

test "while the host waits, c opens the coach's page for that round" {
  expect key_line(screen_after("3", seed: 7))
    == "s  stay  1 or 2  switch  t  take 40  c  coach (costs 10)  ?  rules  q  quit"

  text = screen_after("3c", seed: 7)
  expect text.lines()[0].ends_with("Coach: round 1")
  expect coach_view.table_rows(text.lines()) == [
    "Habit door 1 door 2 door 3 chance",
    "Fair 1/4 1/4 1/10 11%",
    "Lefty 1/12 1/12 1/30 4%",
    "Righty 3/4 3/4 7/10 41%",
    "Lazy 1/12 1/12 1/30 4%",
    "Nervous 3/4 3/4 1/30 29%",
    "Tempter 1/20 1/20 2/25 3%",
    "Angel 1/5 1/5 1/50 8%",
    "Likeliest: Righty",
  ]
  expect coach_view.choice_rows(text.lines())
    == ["stay 18.75", "switch to 1 40.63 best", "switch to 2 40.63 best", "payment 40.00"]
}

test "the round waits behind the coach's page, and then asking again is free" {
  keys = "3cst1yn{right}"
  page = screen_after("3c", seed: 7)
  expect screen_after(keys, seed: 7) == page
  expect screen_after("{keys}?", seed: 7).contains("How to play")
  expect screen_after("{keys}? ", seed: 7) == page

  (back, before) = (screen_after("{keys}?  ", seed: 7), screen_after("3", seed: 7))
  expect back.lines()[..23] == before.lines()[..23]
  expect back.contains("Round 1 of 6   Coins 0") and doors_with(back.lines()[8], "MARKED") == [3]
  expect key_line(back)
    == "s  stay   1 or 2  switch   t  take 40 coins   c  coach   ?  rules   q  quit"
  expect screen_after("3cc1 3", seed: 7).contains("c  coach (costs 10)")
}

test "the fourth round's page is the same when it's played as in the review" {
  expect screen_after("{best_rounds(3)}3C", seed: 7) == best_review("4c")
}

test "asking costs the letter 10 a round, however often, and costs nothing else" {
  (coached, letter, words): (List<Int>, Str, Str) = each(
    ([1], "A", "1 round adds 10.00, for 10.00"),
    ([1, 3, 6], "B", "3 rounds adds 30.00, for 30.00"),
    ([2, 3, 4, 5], "C", "4 rounds adds 40.00, for 40.00"),
    ([1, 2, 3, 4, 5, 6], "C", "6 rounds adds 60.00, for 60.00"),
  )
  text = screen_after("{best_rounds(6, coached, each("cc", "cccc"))}5y", seed: 7)
  expect text.contains("Decisions  {letter}        Every choice was sound.")
  expect text.contains("Coaching in {words} in all.") and starred(text) == coached
  expect text.contains("Luck       +4.97 ") and text.contains("You won 300.")
}

test "the price is added to the worth given up" {
  text = screen_after("3cct 31 34 31 34 31 5y", seed: 7)
  expect text.contains("Decisions  B        5 of 6 sound. You gave up 0.63 coins of worth.")
  expect text.contains("Coaching in 1 round adds 10.00, for 10.63 in all.")
  expect text.lines()[10].contains("payment      close")
}

test "before a mark, after a choice, at the guess and during the rules, c does nothing" {
  var game = Game(7)
  keys = best_choices.map(choice => "3?? {choice} ").join("")
  for key in " {keys}5y".chars {
    if game.app.shows_help or game.app.stage is not :choosing(_) {
      before = game.press("")
      expect game.press("c") == before and not key_line(before).contains("coach")
    }

    _ = game.press("{key}")
  }

  summary = game.glance().text()
  expect summary == best_review("") and summary.contains("Decisions  A+ ")
  expect not summary.contains("Coaching") and not summary.contains("*")
}

test "in a terminal that's too small, c neither opens the coach's page nor closes it" {
  start = each("3", "3c")
  var game = Game(7)
  _ = game.press(" {start}")
  game.session.resize(each((79, 24), (80, 23)))
  expect game.press("c").lines()[0].contains("at least 80 by 24")
  game.session.resize((80, 24))
  expect game.glance().text() == screen_after(start, seed: 7)
}

test "the next host starts with no coached round, and the coach can rule habits out" {
  keys = "{best_rounds(6, [1], "cccc")}5yn3"
  text = screen_after(keys, seed: 7)
  expect text == best_review("n3")
    and text.contains("Baron Sable")
    and text.contains("No switching")
  expect key_line(text) == "s  stay   t  take 40 coins   c  coach (costs 10)   ?  rules   q  quit"

  page = screen_after("{keys}c", seed: 7)
  expect coach_view.table_rows(page.lines()) == [
    "Habit door 1 door 3 door 6 chance",
    "Fair 0 0 0 0%",
    "Lefty 0 0 0 0%",
    "Righty 0 0 0 0%",
    "Lazy 0 0 0 0%",
    "Nervous 0 0 0 0%",
    "Tempter 1/5 1/50 1/5 70%",
    "Angel 1/20 2/25 1/20 30%",
    "Likeliest: Tempter",
  ]
  expect coach_view.choice_rows(page.lines()) == ["stay 16.67", "payment 40.00 best"]
}

test "asking at any moment changes only the price, in this show and the next" (seed: Int) {
  set_time_limit(120s)

  var rng = random.new(seed)
  var asker = Game(seed), loner = Game(seed)
  expect asker.press(" ") == loner.press(" ")
  for _ in 0..2 {
    var coached = List<Int>()
    keys = List.filled_by(6, _ => "{1 + rng.below(6)}{["s", "t"][rng.below(2)]} ").join("")
    for at, key in "{keys}1y".char_list() {
      for _ in 0..rng.below(3) {
        if not asker.press("c").lines()[0].contains("Coach: ") { continue }
        _ = asker.press("c")
        _ = coached.push_unique(at / 3 + 1)
      }

      rows = asker.press("{key}")
      usual = loner.press("{key}")
      if key != 'y' { expect rows == usual }
    }

    :reviewing(review) = asker.app.stage else panic("the guess was made")
    expect loner.app.stage == :reviewing(Review { ..review, coached: [false; 6] })
    expect starred(asker.press("")) == coached
    expect asker.press("cc3ccn") == loner.press("n")
  }
}
