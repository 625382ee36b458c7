// The coach's page. It's drawn from a Lesson alone, so it can't show a secret.
import extra/tui { Frame, Style }
import ./coach { Lesson }
import ./coins { to_coins }
import ./grade { Alternative }
import ./notes_view
import ./odds_view { choice_words, grade_style, habit_style }
import ./paint
import ./wall { prize_coins }

const table_row = 3
const choices_row = 18

const round_caption = """
  Each cell is how often that habit would open those three doors and make or
  withhold the offer, with the prize where it was that round, or at that door.
  """

const show_caption = """
  Each cell is how often that habit would open those three doors and make or
  withhold the offer, with the prize where it was that round.
  """

const first_round_method = """
  With no rounds over yet, each cell is a weight.
  A habit's chance is its row's share of all the
  weights, and a door's chance is its column's
  share.
  """

const round_method = """
  Multiply each door's cell by every round's cell
  in its row, to get a weight. A habit's chance is
  its row's share of all the weights, and a door's
  chance is its column's share.
  """

const show_method = """
  Multiply a row's cells together, to get a
  weight. The habits were equally likely at first,
  so a habit's chance is its share of all seven
  weights.
  """

pub fn draw(edit frame: Frame, lesson: Lesson) {
  (topic, caption, method): (Text, Str, Str) = if lesson.scene is none {
    ("the whole show", show_caption, show_method)
  } else if lesson.past.is_empty() {
    ("round 1", round_caption, first_round_method)
  } else {
    ("round {lesson.past.size + 1}", round_caption, round_method)
  }

  paint.title_bar(edit frame, "Coach: {topic}")
  paint.put_lines(edit frame, 2, 1, caption, paint.plain)
  draw_table(edit frame, lesson)
  likeliest = lesson.likeliest().map(habit => habit.title).join(", ")
  frame.put(2, 11, "Likeliest: {likeliest}", paint.gold)

  paint.put_lines(edit frame, 2, 13, method, paint.plain)
  if lesson.scene is not none { draw_choices(edit frame, lesson.alternatives) }
  notes_view.draw_notebook(edit frame, lesson.past, lesson.scene)
  paint.key_bar(edit frame, [("Space", "back"), ("?", "rules"), ("q", "quit")])
}

fn draw_table(edit frame: Frame, lesson: Lesson) {
  rounds = List.filled_by(lesson.past.size, at => "round {at + 1}")
  shut = if lesson.scene is some(scene) { scene.shut_doors() } else { [] }
  doors = shut.map(door => "door {door}")
  draw_line(edit frame, table_row, "Habit", rounds, doors + ["chance"], paint.heading)

  chances = lesson.rows.map(row => row.chance)
  for at, row in lesson.rows {
    past = row.by_round.map(cell => "{cell}")
    now = row.by_door.map(cell => "{cell}") + [row.chance.percent()]
    style = habit_style(row.chance, chances)
    draw_line(edit frame, table_row + 1 + at, row.habit.title, past, now, style)
  }
}

// The sixth round's table fits only if each column is no wider than its heading needs.
fn draw_line(edit frame: Frame, row: Int, title: Str, past: [Text], now: [Text], style: Style) {
  frame.put(2, row, title.pad_end(8), style)
  for cell in past { frame.append(cell.pad_start(8), style) }
  for cell in now { frame.append(cell.pad_start(7), style) }
}

fn draw_choices(edit frame: Frame, alternatives: [Alternative]) {
  frame.put(2, choices_row, "Worth of each choice", paint.heading)
  frame.append(" (a door's chance times {prize_coins})", paint.faint)
  for at, each in alternatives {
    row = choices_row + 1 + at
    frame.put(4, row, choice_words(each.choice), paint.plain)
    paint.put_right(edit frame, 22, row, "{to_coins(each.worth)}", paint.plain)
    if each.is_best { frame.put(23, row, "best", grade_style(:sound)) }
  }
}
