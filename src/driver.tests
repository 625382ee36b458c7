// Plays the game for the tests, with no terminal.
import extra/term_ui as ui
import extra/tui { Frame }
import ./app { App }
import ./view

pub data Game { app: App, session: ui.Session = ui.Session.new((80, 24)) }

// A game that has just started, and so is showing the rules.
pub fn Game.new(seed: Int, size: (Int, Int) = (80, 24)) -> Game {
  Game { app: App.new(seed), session: ui.Session.new(size) }
}

// Types these keys, and returns the very next frame. No time passes.
pub fn Game.glance(edit self, keys: Str = "") -> Frame {
  @session.send_keys(keys)
  @session.render((edit provider) => with ui.View = edit provider { view.show(edit @app) })
}

// Types these keys, and passes each frame to `see` until the doors are still. Returns the last.
pub fn Game.watch(edit self, keys: Str, see: fn(Frame, ui.Session)) -> Frame {
  var frame = @glance(keys)
  loop {
    see(frame, @session)
    @session.advance(@session.next_timeout() else return frame)
    frame = @glance()
  }
}

// Types these keys, and returns the text on the screen once the doors are still.
pub fn Game.press(edit self, keys: Str) -> Text {
  @watch(keys, (_, _) => {}).text()
}

// The same in a new game, after leaving the rules.
pub fn screen_after(keys: Str, seed: Int = 1, size: (Int, Int) = (80, 24)) -> Text {
  var game = Game(seed, size)
  game.press(" {keys}")
}

pub const left = "\x1b[D"
pub const right = "\x1b[C"

// These mark door 3 in every round, and then take the payment, or stay.
pub const six_rounds = "3t 3t 3t 3t 3t 3t "
pub const six_stays = "3s 3s 3s 3s 3s 3s "

// This goes on to name Fair, which opens the review.
pub const to_review: Text = "{six_rounds}1y"

// The keys that lead from the first round to each kind of screen.
pub const every_screen: List<Text> = [
  "",
  "?",
  "3",
  "3?",
  "3c",
  "3s",
  "3t",
  six_rounds,
  "{six_rounds}1",
  "{six_rounds}1?",
  to_review,
  "{to_review}c",
  "{to_review}2",
  "{to_review}2c",
  "{to_review}6 ",
]
