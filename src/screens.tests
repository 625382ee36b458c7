// Draws a screen for the tests, and reads its parts back.
import extra/tui { Frame }
import ./paint
import ./wall { Door, doors }

pub fn drawn(paint_on: fn(edit Frame)) -> Frame {
  var frame = Frame.new((paint.columns, paint.rows))
  paint_on(edit frame)
  frame
}

// The same words, with one space between them.
pub fn squeezed(text: Str) -> Text { text.words().list().join(" ") }

pub fn key_line(text: Str) -> Text { text.lines()[23].trim() }

// The doors on which this row of the screen has this mark.
pub fn doors_with(row: Str, mark: Str) -> List<Door> {
  cells = row.pad_end(240).char_list()
  doors.filter(door => cells[13 * door - 11..][..11].map(cell => "{cell}").join("").contains(mark))
}

// The rounds that the summary marks as coached.
pub fn starred(summary: Str) -> List<Int> {
  [1, 2, 3, 4, 5, 6].filter(round => summary.lines()[9 + round].starts_with("*"))
}
