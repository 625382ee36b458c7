// The styles and small drawings that the screens share. Color never carries a meaning by itself.
import extra/tui { Frame, Style }

// Every screen is drawn at this size, in the middle of the terminal.
pub const columns = 80
pub const rows = 24

pub const plain = Style {}
pub const strong = Style { bold: true }
pub const faint = Style { dim: true }
pub const gold = Style { color: :yellow, bold: true }
pub const yours = Style { color: :cyan, bold: true }
pub const heading = Style { color: :magenta, bold: true }

// Writes text so that it ends just before this column.
pub fn put_right(edit frame: Frame, end: Int, row: Int, text: Str, style: Style) {
  frame.put(end - text.char_count(), row, text, style)
}

pub fn put_centered(edit frame: Frame, middle: Int, row: Int, text: Str, style: Style) {
  frame.put(middle - text.char_count() / 2, row, text, style)
}

pub fn put_lines(edit frame: Frame, column: Int, row: Int, text: Str, style: Style) {
  for at, line in text.lines() { frame.put(column, row + at, line, style) }
}

pub fn title_bar(edit frame: Frame, status: Str) {
  style = Style { ..heading, reverse: true }
  frame.put(0, 0, "  The Host's Little Habits".pad_end(columns), style)
  put_right(edit frame, columns - 2, 0, status, style)
}

// Lists keys, each with what it does, on the bottom row. They close up if they need the room.
pub fn key_bar(edit frame: Frame, keys: [(Text, Text)]) {
  labels = keys.map(((key, action)) => " {key}  {action}")
  gap = if 1 + labels.join("  ").char_count() <= columns { "  " } else { " " }
  frame.put(1, rows - 1, "", plain)
  for (key, action) in keys {
    frame.append(" {key} ", Style { bold: true, reverse: true })
    frame.append(" {action}{gap}", plain)
  }
}
