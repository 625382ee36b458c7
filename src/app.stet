// Where the player is in the game, and what they can do there. It knows nothing about the screen.
import random
import ./cast { Host }
import ./habit { Habit }
import ./review { Review }
import ./show { Show, round_count }
import ./wall { Choice, Door, Round, Scene }

pub type Stage =
  | marking
  | choosing(Scene)
  // The round is over, and every door is open.
  | revealing(Round)
  | guessing
  | reviewing(Review)

// The review's pages are its summary, one for each round, and one about the habit.
pub const last_page = round_count + 1
pub type Page = Int where 0 <= it <= last_page

// A door rolls up like a shutter, a row at a time.
pub const shutter_height = 5
pub type ShutterRows = Int where 0 <= it <= shutter_height

pub type App {
  rng: random.Rng,
  first_host: Size,
  hosts_met: Size = 0,
  pub readonly show: Show,
  pub readonly stage: Stage = :marking,
  // The door that the player has just tried to switch to, and couldn't.
  pub readonly refused: Door? = none,
  // How much of each door that has just been opened is still covered.
  pub readonly shutter_rows: ShutterRows = 0,
  pub readonly page: Page = 0,
  pub shows_help: Bool = true,
}

pub fn App.new(seed: i128) -> App {
  var rng = random.new(seed)
  show = Show.new(edit rng)
  first_host = rng.below(cast.pairings)
  App { rng, first_host, show }
}

pub fn App.host(self) -> Host { cast.host(@first_host, @hosts_met) }

// A door's number marks it, or once the host has acted, switches to it.
pub fn App.pick_door(edit self, door: Door) {
  if @stage is :marking {
    @show.mark(door)
    @stage = :choosing(@show.scene else panic("a door was just marked"))
    @shutter_rows = shutter_height
  } else {
    @choose(:switch(door))
  }
}

pub fn App.choose(edit self, choice: Choice) {
  if @stage is not :choosing(_) { return }
  if @show.choose(choice) {
    @stage = :revealing(@show.rounds.last() else panic("a round has just ended"))
    @shutter_rows = shutter_height
    @refused = none
  } else if choice is :switch(door) {
    @refused = door
  }
}

pub fn App.raise_shutters(edit self) {
  if @shutter_rows > 0 { @shutter_rows -= 1 }
}

pub fn App.go_on(edit self) {
  if @stage is not :revealing(_) { return }
  @stage = if @show.has_rounds_left() { :marking } else { :guessing }
}

pub fn App.guess(edit self, host: Habit) {
  if @stage is :guessing { @stage = :reviewing(Review(@show.finish(host))) }
}

// There's no page before the first or after the last, so asking for one does nothing.
pub fn App.turn_to(edit self, page: Int) {
  if Page.of(page) is some(found) { @page = found }
}

pub fn App.meet_next_host(edit self) {
  if @stage is not :reviewing(_) { return }
  @show = Show.new(edit @rng)
  @hosts_met += 1
  @page = 0
  @stage = :marking
}

// Rounds are numbered from 1.
pub fn App.round_number(self) -> Int {
  if @stage is :marking | :choosing(_) { @show.rounds.size + 1 } else { @show.rounds.size }
}
