// The coach's page: first against the model, and then as a player opens and leaves it.
import ./app { App, Stage }
import ./coach { best_choices, best_review, best_rounds }
import ./driver { Game, left, right, screen_after }
import ./habit { Habit }
import ./model
import ./review_page { Page }
import ./samples
import ./screens { doors_with, drawn, key_line, squeezed }
import ./wall { Door, Round, Scene }

fn page_text(lesson: Lesson) -> Text { drawn((edit frame) => draw(edit frame, lesson)).text() }

// The rows to the left of the notebook that list choices, with one space between words.
fn choice_rows(lines: [Str]) -> List<Text> {
  lines[19..23].map(line => squeezed(line.first_bytes(54))).filter(row => row != "")
}

// The table with its heading, and then the likeliest habits, with one space between words.
fn table_rows(lines: [Str]) -> List<Text> { lines[3..12].map(line => squeezed(line)) }

fn model_table(past: [Round], current: Scene?) -> List<Text> {
  var headings = List.filled_by(past.size, at => "round {at + 1}")
  var cases = past.map(round => (round.scene, round.prize))
  var chances = Habit.all.map(habit => model.of_habit(habit, past))
  if current is some(scene) {
    for door in wall.doors.filter(door => not scene.opened.has(door)) {
      headings.push("door {door}")
      cases.push((scene, door))
    }

    chances = Habit.all.map(habit => model.of_habit_when_choosing(habit, past, scene))
  }

  var rows: List<Text> = ["Habit {headings.join(" ")} chance"], likeliest = List<Text>()
  for at, habit in Habit.all {
    cells = cases.map(((scene, prize)) => model.of_scene(habit, scene, prize).in_lowest_terms())
    rows.push("{habit.title} {cells.join(" ")} {chances[at].percent()}")
    if not chances.any(other => other.is_over(chances[at])) { likeliest.push(habit.title) }
  }

  rows + ["Likeliest: {likeliest.join(", ")}"]
}

// Expects the notebook that the stage would have, with nothing drawn over it or under it.
fn check_notebook(lines: [Str], past: [Round], current: Scene?) {
  notebook = drawn((edit frame) => notes_view.draw_notebook(edit frame, past, current))
  for row, line in notebook.text().lines()[13..22] { expect lines[13 + row][53..] == line[53..] }
}

// Compares the coach's seven pages for this show with the model.
fn check_pages(rounds: [Round]) {
  for at, round in rounds {
    (past, scene) = (rounds[..at], round.scene)
    text = page_text(coach.for_round(past, scene))
    lines = text.lines()
    expect lines[0].ends_with("Coach: round {at + 1}")
    expect table_rows(lines) == model_table(past, scene)
    expect choice_rows(lines)
      == model.choices(scene).map(choice => model.choice_row(choice, past, scene))
    check_notebook(lines, past, scene)
  }

  text = page_text(coach.for_show(rounds))
  lines = text.lines()
  expect lines[0].ends_with("Coach: the whole show")
  expect table_rows(lines) == model_table(rounds, none)
  expect choice_rows(lines).is_empty() and not text.contains("choice")
  check_notebook(lines, rounds, none)
}

test "the coach's pages agree with the model" (seed: Int) {
  check_pages(samples.random_rounds(seed))
}

test "the coach's pages agree with the model when habits tie, or choices nearly do" {
  check_pages(samples.near_miss(6))
  scene = each(samples.scene(4, [1, 2, 3]), samples.scene(2, [1, 4, 6], false))
  for prize in scene.shut_doors() { check_pages(List.filled(6, samples.round(scene, prize))) }
}

test "every cell is shown whole and apart from its neighbors, in the widest table" {
  for scene in samples.all_scenes() {
    past = List.filled_by(5, at => samples.round(scene, scene.shut_doors()[at % 3]))
    text = page_text(coach.for_round(past, scene))
    expect table_rows(text.lines()) == model_table(past, scene)
  }
}

fn number(cell: Str) -> F64 {
  (top, bottom) = cell.trim_suffix("%").cut('/')
  terms = [top, bottom else "1"].map(term => term.to_float() else panic("{cell} isn't a number"))
  terms[0] / terms[1]
}

// Whether a rounded percentage on the page is this share.
fn is_percent(cell: Str, share: F64) -> Bool {
  if cell == "<1%" { return 0.0 < share < 0.005 + 1e-9 }
  if cell == ">99%" { return 0.995 - 1e-9 < share <= 1.0 }
  (number(cell) - 100.0 * share).abs() < 0.5 + 1e-9
}

test "doing as the page says with its cells gives its chances and its worths" (seed: Int) {
  rounds = samples.random_rounds(seed)
  for at in 0..=6 {
    lesson = if at < 6 {
      coach.for_round(rounds[..at], rounds[at].scene)
    } else {
      coach.for_show(rounds)
    }

    text = page_text(lesson)
    rows = text.lines()[4..11].map(line => line.words().map(word => "{word}"))
    weights = rows.map(cells => {
      var product = 1.0
      for cell in cells[1..=at] { product *= number(cell) }
      if at < 6 { cells[1 + at..][..3].map(cell => product * number(cell)) } else { [product] }
    })

    total = weights.sum(row => row.sum())
    for place, cells in rows {
      expect is_percent(cells[cells.size - 1], weights[place].sum() / total)
    }

    scene = lesson.scene else continue
    for place, choice in scene.choices() {
      door = scene.door_for(choice) else continue
      column = scene.shut_doors().find(door) else panic("a door on offer is shut")
      worth = choice_rows(text.lines())[place].trim_suffix(" best").cut_last(' ').1
        else panic("it has a worth")
      expect (number(worth) - 100.0 * weights.sum(row => row[column]) / total).abs() < 0.005 + 1e-9
    }
  }
}

test "every page of the review offers the coach, for nothing" {
  page = each(0..8)
  expect key_line(best_review(" ".repeat(page)))
    == "← →  turn the page   1-6  round   n  next host   c  coach   ?  rules   q  quit"
}

test "a round's review opens the coach's page from before its choice" {
  text = best_review("4c")
  lines = text.lines()
  expect lines[0].ends_with("Coach: round 4")
  rows = table_rows(lines)
  expect rows[0] == "Habit round 1 round 2 round 3 door 1 door 2 door 3 chance"
  expect rows[3] == "Righty 3/4 3/4 1/12 3/4 3/4 7/10 22%"
  expect rows[5] == "Nervous 3/4 3/4 5/12 3/4 3/4 1/30 76%"
  expect rows[8] == "Likeliest: Nervous"
  expect choice_rows(lines)
    == ["stay 8.92", "switch to 1 45.54 best", "switch to 2 45.54 best", "payment 25.00"]
  expect lines[18].ends_with("4  ?  ? [?] g  g  g  yes") and lines[19].ends_with(" 5")

  expect best_review("4c ") == best_review("4")
  expect best_review("4c {left.repeat(4)}") == best_review("")
  expect best_review("").contains("Decisions  A+ ")
}

test "the summary and the habit's page open the coach's page for the whole show" {
  text = best_review("c")
  lines = text.lines()
  expect lines[0].ends_with("Coach: the whole show")
  rows = table_rows(lines)
  expect rows[3] == "Righty 3/4 3/4 1/12 3/4 1/12 3/4 2%"
  expect rows[5] == "Nervous 3/4 3/4 5/12 3/4 3/4 3/4 98%"
  expect choice_rows(lines).is_empty()
  expect best_review("6 c") == text
}

fn place_in(app: App) -> (Stage, Page, Door?) { (app.stage, app.page, app.refused) }

const escape: tui.Event = :key(:escape, :plain)

test "the coach's page takes only its own keys, and goes back to just where it was opened" {
  start: Text =
    each("3cc", "3cc4", "{best_rounds(6)}5y", "{best_rounds(6)}5y4", "{best_rounds(6)}5y6 ")
  var game = Game(7)
  before = game.press(" {start}")
  page = game.press("c")
  expect page.lines()[0].contains("Coach: ")
    and key_line(page) == "Space  back   ?  rules   q  quit"

  place = place_in(game.app)
  for key in u8('!')..=u8('~') {
    if "cCqQ?".has(key) { continue }
    expect game.press("{Char(key)}") == page and place_in(game.app) == place
  }

  expect game.press("{left}{right}{right}\t") == page and place_in(game.app) == place
  expect game.press("?c").lines()[0].contains("How to play")
  expect game.press(" ") == page
  for key in ["c", "C", " ", "\r"] {
    expect game.press(key) == before
    expect game.press("c") == page
  }

  game.session.send_event(escape)
  expect game.press("") == before
  _ = game.press("cq")
  expect game.session.has_quit()
}

test "while the host waits, c opens the coach's page for that round" {
  expect key_line(screen_after("3", seed: 7))
    == "s  stay  1 or 2  switch  t  take 40  c  coach (costs 10)  ?  rules  q  quit"

  text = screen_after("3c", seed: 7)
  expect text.lines()[0].ends_with("Coach: round 1")
  expect table_rows(text.lines()) == [
    "Habit door 1 door 2 door 3 chance",
    "Fair 1/4 1/4 1/10 11%",
    "Lefty 1/12 1/12 1/30 4%",
    "Righty 3/4 3/4 7/10 41%",
    "Lazy 1/12 1/12 1/30 4%",
    "Nervous 3/4 3/4 1/30 29%",
    "Tempter 1/20 1/20 2/25 3%",
    "Angel 1/5 1/5 1/50 8%",
    "Likeliest: Righty",
  ]
  expect choice_rows(text.lines())
    == ["stay 18.75", "switch to 1 40.63 best", "switch to 2 40.63 best", "payment 40.00"]
}

test "the round waits behind the coach's page, and then asking again is free" {
  keys = "3cst1yn{right}"
  page = screen_after("3c", seed: 7)
  expect screen_after(keys, seed: 7) == page
  expect screen_after("{keys}?", seed: 7).contains("How to play")
  expect screen_after("{keys}? ", seed: 7) == page

  (back, before) = (screen_after("{keys}?  ", seed: 7), screen_after("3", seed: 7))
  expect back.lines()[..23] == before.lines()[..23]
  expect back.contains("Round 1 of 6   Coins 0") and doors_with(back.lines()[8], "MARKED") == [3]
  expect key_line(back)
    == "s  stay   1 or 2  switch   t  take 40 coins   c  coach   ?  rules   q  quit"
  expect screen_after("3cc1 3", seed: 7).contains("c  coach (costs 10)")
}

test "the fourth round's page is the same when it's played as in the review" {
  expect screen_after("{best_rounds(3)}3C", seed: 7) == best_review("4c")
}

test "before a mark, after a choice, at the guess and during the rules, c does nothing" {
  var game = Game(7)
  keys = best_choices.map(choice => "3?? {choice} ").join("")
  for key in " {keys}5y".chars {
    if game.app.shows_help or game.app.stage is not :choosing(_) {
      before = game.press("")
      expect game.press("c") == before and not key_line(before).contains("coach")
    }

    _ = game.press("{key}")
  }

  summary = game.glance().text()
  expect summary == best_review("") and summary.contains("Decisions  A+ ")
  expect not summary.contains("Coaching") and not summary.contains("*")
}

test "in a terminal that's too small, c neither opens the coach's page nor closes it" {
  start = each("3", "3c")
  var game = Game(7)
  _ = game.press(" {start}")
  game.session.resize(each((79, 24), (80, 23)))
  expect game.press("c").lines()[0].contains("at least 80 by 24")
  game.session.resize((80, 24))
  expect game.glance().text() == screen_after(start, seed: 7)
}

test "the next host starts with no coached round, and the coach can rule habits out" {
  keys = "{best_rounds(6, [1], "cccc")}5yn3"
  text = screen_after(keys, seed: 7)
  expect text == best_review("n3")
    and text.contains("Baron Sable")
    and text.contains("No switching")
  expect key_line(text) == "s  stay   t  take 40 coins   c  coach (costs 10)   ?  rules   q  quit"

  page = screen_after("{keys}c", seed: 7)
  expect table_rows(page.lines()) == [
    "Habit door 1 door 3 door 6 chance",
    "Fair 0 0 0 0%",
    "Lefty 0 0 0 0%",
    "Righty 0 0 0 0%",
    "Lazy 0 0 0 0%",
    "Nervous 0 0 0 0%",
    "Tempter 1/5 1/50 1/5 70%",
    "Angel 1/20 2/25 1/20 30%",
    "Likeliest: Tempter",
  ]
  expect choice_rows(page.lines()) == ["stay 16.67", "payment 40.00 best"]
}
