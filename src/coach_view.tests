import ./habit { Habit }
import ./model
import ./samples
import ./screens { drawn, squeezed }
import ./wall { Round, Scene }

fn page_text(lesson: Lesson) -> Text { drawn((edit frame) => draw(edit frame, lesson)).text() }

// The rows to the left of the notebook that list choices, with one space between words.
pub fn choice_rows(lines: [Str]) -> List<Text> {
  lines[19..23].map(line => squeezed(line.first_bytes(54))).filter(row => row != "")
}

// The table with its heading, and then the likeliest habits, with one space between words.
pub fn table_rows(lines: [Str]) -> List<Text> { lines[3..12].map(line => squeezed(line)) }

fn model_table(past: [Round], current: Scene?) -> List<Text> {
  var headings = List.filled_by(past.size, at => "round {at + 1}")
  var cases = past.map(round => (round.scene, round.prize))
  var chances = Habit.all.map(host => model.of_habit(host, past))
  if current is some(scene) {
    for door in wall.doors.filter(door => not scene.opened.has(door)) {
      headings.push("door {door}")
      cases.push((scene, door))
    }

    chances = Habit.all.map(host => model.of_habit_when_choosing(host, past, scene))
  }

  var rows: List<Text> = ["Habit {headings.join(" ")} chance"], likeliest = List<Text>()
  for at, host in Habit.all {
    cells = cases.map(((scene, prize)) => model.of_scene(host, scene, prize).in_lowest_terms())
    rows.push("{host.title} {cells.join(" ")} {chances[at].percent()}")
    if not chances.any(other => other.is_over(chances[at])) { likeliest.push(host.title) }
  }

  rows + ["Likeliest: {likeliest.join(", ")}"]
}

// Expects the notebook that the stage would have, with nothing drawn over it or under it.
fn check_notebook(lines: [Str], past: [Round], current: Scene?) {
  notebook = drawn((edit frame) => notes_view.draw_notebook(edit frame, past, current))
  for row, line in notebook.text().lines()[13..22] { expect lines[13 + row][53..] == line[53..] }
}

// Compares the coach's seven pages for this show with the model.
fn check_pages(rounds: [Round]) {
  for at, round in rounds {
    (past, scene) = (rounds[..at], round.scene)
    text = page_text(coach.for_round(past, scene))
    lines = text.lines()
    expect lines[0].ends_with("Coach: round {at + 1}")
    expect table_rows(lines) == model_table(past, scene)
    expect choice_rows(lines)
      == model.choices(scene).map(choice => model.choice_row(choice, past, scene))
    check_notebook(lines, past, scene)
  }

  text = page_text(coach.for_show(rounds))
  lines = text.lines()
  expect lines[0].ends_with("Coach: the whole show")
  expect table_rows(lines) == model_table(rounds, none)
  expect choice_rows(lines).is_empty() and not text.contains("choice")
  check_notebook(lines, rounds, none)
}

test "the coach's pages agree with the model" (seed: Int) {
  check_pages(samples.random_rounds(seed))
}

test "the coach's pages agree with the model when habits tie, or choices nearly do" {
  check_pages(samples.near_miss(6))
  scene = each(samples.scene(4, [1, 2, 3]), samples.scene(2, [1, 4, 6], false))
  for prize in scene.shut_doors() { check_pages(List.filled(6, samples.round(scene, prize))) }
}

test "every cell is shown whole and apart from its neighbors, in the widest table" {
  for scene in samples.all_scenes() {
    past = List.filled_by(5, at => samples.round(scene, scene.shut_doors()[at % 3]))
    text = page_text(coach.for_round(past, scene))
    expect table_rows(text.lines()) == model_table(past, scene)
  }
}

fn number(cell: Str) -> F64 {
  (top, bottom) = cell.trim_suffix("%").cut('/')
  terms = [top, bottom else "1"].map(term => term.to_float() else panic("{cell} isn't a number"))
  terms[0] / terms[1]
}

// Whether a rounded percentage on the page is this share.
fn is_percent(cell: Str, share: F64) -> Bool {
  if cell == "<1%" { return 0.0 < share < 0.005 + 1e-9 }
  if cell == ">99%" { return 0.995 - 1e-9 < share <= 1.0 }
  (number(cell) - 100.0 * share).abs() < 0.5 + 1e-9
}

test "doing as the page says with its cells gives its chances and its worths" (seed: Int) {
  rounds = samples.random_rounds(seed)
  for at in 0..=6 {
    lesson = if at < 6 {
      coach.for_round(rounds[..at], rounds[at].scene)
    } else {
      coach.for_show(rounds)
    }

    text = page_text(lesson)
    rows = text.lines()[4..11].map(line => line.words().map(word => "{word}"))
    weights = rows.map(cells => {
      var product = 1.0
      for cell in cells[1..=at] { product *= number(cell) }
      if at < 6 { cells[1 + at..][..3].map(cell => product * number(cell)) } else { [product] }
    })

    total = weights.sum(row => row.sum())
    for place, cells in rows {
      expect is_percent(cells[cells.size - 1], weights[place].sum() / total)
    }

    scene = lesson.scene else continue
    for place, choice in scene.choices() {
      door = scene.door_for(choice) else continue
      column = scene.shut_doors().find(door) else panic("a door on offer is shut")
      worth = choice_rows(text.lines())[place].trim_suffix(" best").cut_last(' ').1
        else panic("it has a worth")
      expect (number(worth) - 100.0 * weights.sum(row => row[column]) / total).abs() < 0.005 + 1e-9
    }
  }
}
