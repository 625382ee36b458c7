// What the player reasons from: the list of habits, and a notebook of the rounds so far.
import extra/tui { Frame, Style }
import ./habit { Habit, favors_odds, usually_odds }
import ./paint
import ./show { round_count }
import ./wall { Door, Round, Scene, doors }

const top_row = 13
const legend_row = 21
const notebook_column = 54

pub fn draw_habits(edit frame: Frame, is_numbered: Bool) {
  frame.put(2, top_row, "The host has one of these habits", paint.heading)
  for at, habit in Habit.all {
    if is_numbered { frame.put(2, top_row + 1 + at, "{at + 1}", paint.yours) }
    frame.put(4, top_row + 1 + at, habit.title.pad_end(8), paint.strong)
    frame.append(habit.summary, paint.plain)
  }

  frame.put(4, legend_row, "Favors: {favors_odds}. Usually: {usually_odds}.", paint.faint)
}

// Makes one of the listed habits stand out.
pub fn draw_pick(edit frame: Frame, picked: Habit) {
  row = top_row + 1 + Int(picked)
  frame.put(0, row, "▶", paint.yours)
  frame.put(4, row, picked.title, Style { ..paint.yours, reverse: true })
}

pub fn draw_notebook(edit frame: Frame, rounds: [Round], current: Scene?) {
  frame.put(notebook_column, top_row, "Notebook", paint.heading)
  draw_sketch_heading(edit frame, notebook_column + 2, top_row + 1)
  for at in 0..round_count {
    row = top_row + 2 + at
    frame.put(notebook_column, row, "{at + 1}", paint.faint)
    if rounds.get(at) is some(round) {
      draw_sketch(edit frame, notebook_column + 2, row, round.scene, round.prize)
    } else if at == rounds.size and current is some(scene) {
      draw_sketch(edit frame, notebook_column + 2, row, scene, none)
    }
  }

  frame.put(notebook_column, legend_row, "[ ] mark g opened $ prize", paint.faint)
}

pub fn draw_sketch_heading(edit frame: Frame, column: Int, row: Int) {
  frame.put(column, row, doors.map(door => " {door} ").join("") + "offer", paint.faint)
}

// A round in one line: the mark, the doors that were opened, the prize if it's known, and whether a
// switch was offered.
pub fn draw_sketch(edit frame: Frame, column: Int, row: Int, scene: Scene, prize: Door?) {
  frame.put(column, row, "", paint.plain)
  for door in doors {
    is_marked = door == scene.marked
    frame.append(if is_marked { "[" } else { " " }, paint.yours)
    if scene.opened.has(door) {
      frame.append("g", paint.plain)
    } else if door == prize {
      frame.append("$", paint.gold)
    } else {
      frame.append(if prize is none { "?" } else { "·" }, paint.faint)
    }

    frame.append(if is_marked { "]" } else { " " }, paint.yours)
  }

  frame.append(if scene.offers_switch { " yes" } else { " no" }, paint.plain)
}
