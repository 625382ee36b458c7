// Draws the wall of doors.
import extra/tui { Frame, Style }
import ./app { ShutterRows, shutter_height }
import ./paint
import ./wall { Door, Round, Scene, doors }

const top_row = 2
const door_width = 11
const door_gap = 2

type Picture = [Str; shutter_height]

const panel: Picture = ["▒▒▒▒▒▒▒▒▒", "▒▒▒▒▒▒▒▒▒", "▒▒▒▒▒▒▒o▒", "▒▒▒▒▒▒▒▒▒", "▒▒▒▒▒▒▒▒▒"]

const goat: Picture = [`  (\ /)  `, `<=(o o)=>`, `   \ /   `, `   (Y)   `, `    V    `]

const trophy: Picture = [`* _____ *`, ` (|100|) `, `  \___/  `, `*  | |  *`, `  [___]  `]

const wood = Style { color: :blue }

fn left_edge(door: Door) -> Int { 2 + (door - 1) * (door_width + door_gap) }

fn draw_door(edit frame: Frame, door: Door, picture: Picture, style: Style, border: Style) {
  left = left_edge(door)
  frame.put(left, top_row, "╭───   ───╮", border)
  frame.put(left + 5, top_row, "{door}", Style { ..border, bold: not border.dim })
  for row, line in picture {
    frame.put(left, top_row + 1 + row, "│         │", border)
    frame.put(left + 1, top_row + 1 + row, line, style)
  }

  frame.put(left, top_row + 6, "┴─────────┴", border)
}

// Covers the top of a door that's still rolling up.
fn draw_shutter(edit frame: Frame, door: Door, rows: ShutterRows) {
  for row, line in panel[shutter_height - rows..] {
    frame.put(left_edge(door) + 1, top_row + 1 + row, line, wood)
  }
}

// Labels a door on its sill.
fn caption(edit frame: Frame, door: Door, text: Str, style: Style) {
  paint.put_centered(edit frame, left_edge(door) + door_width / 2, top_row + 6, " {text} ", style)
}

pub fn draw_closed(edit frame: Frame) {
  for door in doors { draw_door(edit frame, door, panel, wood, paint.plain) }
}

pub fn draw_scene(edit frame: Frame, scene: Scene, shutter_rows: ShutterRows) {
  for door in doors {
    if scene.opened.has(door) {
      draw_door(edit frame, door, goat, paint.plain, paint.faint)
      draw_shutter(edit frame, door, shutter_rows)
    } else if door == scene.marked {
      draw_door(edit frame, door, panel, Style { color: :cyan }, paint.yours)
      caption(edit frame, door, "MARKED", paint.yours)
    } else {
      draw_door(edit frame, door, panel, wood, paint.plain)
      if scene.offers_switch { caption(edit frame, door, "switch?", paint.faint) }
    }
  }
}

pub fn draw_reveal(edit frame: Frame, round: Round, shutter_rows: ShutterRows) {
  scene = round.scene
  chosen = scene.door_for(round.choice)
  for door in doors {
    usual = if scene.opened.has(door) { paint.faint } else { paint.plain }
    (picture, style) = if door == round.prize { (trophy, paint.gold) } else { (goat, usual) }
    draw_door(edit frame, door, picture, style, if door == chosen { paint.yours } else { usual })
    if not scene.opened.has(door) { draw_shutter(edit frame, door, shutter_rows) }
    if door == chosen {
      caption(edit frame, door, "YOURS", paint.yours)
    } else if door == scene.marked {
      caption(edit frame, door, "marked", paint.faint)
    }
  }
}
