// Which screen is shown, and what each key does.
import extra/term_ui as ui
import extra/tui { Frame }
import ./app { Action, App }
import ./coach_view
import ./habit { Habit }
import ./help_view
import ./paint
import ./review_page { Page }
import ./review_view
import ./show { round_count }
import ./stage_view
import ./wall { doors }

const shutter_step = 60ms

// This runs again after every key or timer, so it changes the state only inside a handler.
pub fn show(edit app: App) {
  // No key or timer swaps the show for another before its review.
  claim (old app).may_become(app)

  // The game changes only by an Action, so the proof that actions keep secrets leaves nothing out.
  claim identical(app, old app) or any action: Action { identical(app, (old app).after(action)) }

  if is_letter_pressed('q') { ui.quit() }
  ui.with_size((columns, rows) => {
    // A player who can't see the whole screen mustn't be graded on it, so the game waits.
    if columns < paint.columns or rows < paint.rows {
      return ui.text(
        "Make the terminal at least {paint.columns} by {paint.rows}, or press q to quit."
      )
    }

    if next_action(app) is some(action) { app.act(action) }
    ui.canvas((edit frame) => {
      frame.put_frame((columns - paint.columns) / 2, (rows - paint.rows) / 2, screen(app))
    })
  })
}

fn screen(app: App) -> Frame {
  var frame = Frame.new((paint.columns, paint.rows))
  if app.shows_help {
    help_view.draw(edit frame)
  } else if app.lesson is some(lesson) {
    coach_view.draw(edit frame, lesson)
  } else if app.stage is :reviewing(review) {
    review_view.draw(edit frame, review, app.page)
  } else {
    stage_view.draw(edit frame, app)
  }

  frame
}

// No character or color on the screen depends on a secret.
pub proof fn screen_keeps_secrets(one: App, other: App) {
  require one.looks_like(other)
  claim identical(screen(one), screen(other))
}

// A capital counts too, since Caps Lock may be on.
fn is_letter_pressed(letter: Char) -> Bool {
  ui.is_pressed(:char(letter)) or ui.is_pressed(:char(letter.upper_ascii()))
}

fn is_digit_pressed(digit: Int) -> Bool { ui.is_pressed(:char(Char(u8('0' + digit)))) }

fn is_go_on_pressed() -> Bool { ui.is_pressed(:char(' ')) or ui.is_pressed(:enter) }

fn is_back_pressed() -> Bool { is_go_on_pressed() or ui.is_pressed(:escape) }

// What the key or the timer that has just come in asks for.
fn next_action(app: App) -> Action? {
  if app.shutter_rows > 0 and ui.every("shutters", shutter_step) { return :raise_shutters }
  if ui.is_pressed(:char('?')) { return :set_help(not app.shows_help) }
  if app.shows_help { return help_action() }
  if app.lesson is not none { return coach_action() }
  if is_letter_pressed('c') { return :ask_coach }

  match app.stage {
    :marking | :choosing(_) | :revealing(_) => round_action()
    :guessing(_) => guess_action()
    :reviewing(_) => review_action(app.page)
  }
}

fn help_action() -> Action? {
  if is_back_pressed() { :set_help(false) } else { none }
}

fn coach_action() -> Action? {
  if is_back_pressed() or is_letter_pressed('c') { :leave_coach } else { none }
}

fn round_action() -> Action? {
  for door in doors {
    if is_digit_pressed(door) { return :pick_door(door) }
  }

  if is_letter_pressed('s') { return :choose(:stay) }
  if is_letter_pressed('t') { return :choose(:take_payment) }
  if is_go_on_pressed() { :go_on } else { none }
}

fn guess_action() -> Action? {
  for at, habit in Habit.all {
    if is_digit_pressed(at + 1) { return :pick_habit(habit) }
  }

  if is_letter_pressed('y') { :confirm_guess } else { none }
}

fn review_action(page: Page) -> Action? {
  for at in 0..round_count {
    if is_digit_pressed(at + 1) { return :turn_to(:round(at)) }
  }

  if ui.is_pressed(:left) { return :turn_to(try page.previous()) }
  if ui.is_pressed(:right) or is_go_on_pressed() { return :turn_to(try page.next()) }
  if is_letter_pressed('n') { :meet_next_host } else { none }
}
