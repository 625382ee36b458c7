// Where the player is in the game, and what they can do there. It knows nothing about the screen.
part proofs/app

import random
import ./cast { Host }
import ./coach { Coached, Lesson, uncoached }
import ./habit { Habit }
import ./review { Review }
import ./review_page { Page }
import ./show { Show, round_count }
import ./wall { Choice, Door, Round, Scene }

pub type Stage =
  | marking
  | choosing(Scene)
  // The round is over, and every door is open.
  | revealing(Round)
  // A habit that's picked isn't the guess until it's confirmed.
  | guessing(picked: Habit?)
  | reviewing(Review)

// All that a key or a timer can do to the game.
pub type Action =
  | set_help(Bool)
  | pick_door(Door)
  | choose(Choice)
  | raise_shutters
  | go_on
  | pick_habit(Habit)
  | confirm_guess
  | turn_to(Page)
  | meet_next_host
  | ask_coach
  | leave_coach

// A door rolls up like a shutter, a row at a time.
pub const shutter_height = 5
pub type ShutterRows = Int where 0 <= it <= shutter_height

pub type App {
  rng: random.Rng,
  first_host: Size,
  hosts_met: Size = 0,
  pub readonly show: Show,
  pub readonly stage: Stage = :marking,
  pub readonly coached: Coached = uncoached,
  // The door that the player has just tried to switch to, and couldn't.
  pub readonly refused: Door? = none,
  // How much of each door that has just been opened is still covered.
  pub readonly shutter_rows: ShutterRows = 0,
  pub readonly page: Page = :summary,
  // The coach's page, while it's open. It covers the stage or the review, and the rules cover it.
  pub readonly lesson: Lesson? = none,
  pub readonly shows_help: Bool = true,
}
  // The stage is always this show's, and so is the review.
  claim match @stage {
    :marking => @show.scene is none and @show.has_rounds_left()
    :choosing(scene) => @show.scene == scene
    :revealing(round) => @show.scene is none and @show.rounds.last() == round
    :guessing(_) => not @show.has_rounds_left()
    :reviewing(review) =>
      review.is_of(@show.rounds) and @show.has_habit(review.habit) and @show.guess == review.guess
  }
  // The review, which names the habit, comes only after the guess.
  claim (@stage is :reviewing(_)) == (@show.guess is not none)
  // The review charges for just the rounds that were coached.
  claim if @stage is :reviewing(review) { review.coached == @coached }
  claim every method { (old self).may_become(self) }

// The show and its host stay until the review, and then only a fresh show can take their place.
pub spec fn App.may_become(self, later: App) -> Bool {
  if later.hosts_met == @hosts_met {
    later.first_host == @first_host and later.show.continues(@show)
  } else {
    @stage is :reviewing(_) and later.stage is :marking and later.show.rounds.is_empty()
  }
}

// Whether two games differ only in their secrets: the habit, the deals and the draws still to come.
pub spec fn App.looks_like(self, other: App) -> Bool {
  @first_host == other.first_host
    and @hosts_met == other.hosts_met
    and @show.rounds == other.show.rounds
    and @show.scene == other.show.scene
    and @stage == other.stage
    and @coached == other.coached
    and @refused == other.refused
    and @shutter_rows == other.shutter_rows
    and @page == other.page
    and @lesson == other.lesson
    and @shows_help == other.shows_help
}

pub fn App.new(seed: i128) -> App {
  claim not result.coached.has(true) and result.lesson is none

  var rng = random.new(seed)
  show = Show.new(edit rng)
  first_host = rng.below(cast.pairings)
  App { rng, first_host, show }
}

pub fn App.host(self) -> Host { cast.host(@first_host, @hosts_met) }

pub fn App.act(edit self, action: Action) {
  // Nobody is graded on a mark, a choice or a guess that they didn't make.
  claim @show == old @show or match (old @stage, action, @stage) {
    (:marking, :pick_door(door), :choosing(scene)) => scene.marked == door
    (:choosing(_), :pick_door(door), :revealing(round)) => round.choice == :switch(door)
    (:choosing(_), :choose(choice), :revealing(round)) => round.choice == choice
    (:guessing(picked), :confirm_guess, :reviewing(review)) => picked == review.guess
    (:reviewing(_), :meet_next_host, :marking) => true
    else => false
  }

  // And nobody is refused a choice that's on offer.
  claim if old @stage is :choosing(scene) {
    (@stage is :revealing(_)) == match action {
      :pick_door(door) => scene.allows(:switch(door))
      :choose(choice) => scene.allows(choice)
      else => false
    }
  }

  // The review opens only when a picked habit is confirmed, and then it always does.
  claim (old @stage is not :reviewing(_) and @stage is :reviewing(_))
    == (old @stage is :guessing(some(_)) and action is :confirm_guess)

  // Nothing is picked at first, and only picking a habit moves the pick.
  claim if @stage is :guessing(picked) {
    match (old @stage, action) {
      (:guessing(_), :pick_habit(habit)) => picked == habit
      (:guessing(earlier), _) => picked == earlier
      else => picked is none
    }
  }

  // Until the player confirms it, no action spends the guess or leaves its screen.
  claim if old @stage is :guessing(_) and action is not :confirm_guess {
    @stage is :guessing(_) and @show.guess is none
  }

  // A round is coached just by asking while its host waits, and stays so until the next host.
  claim every at in 0..round_count {
    @coached[at] == match (old @stage, action) {
      (:choosing(_), :ask_coach) => (old @coached)[at] or at == @show.rounds.size
      (:reviewing(_), :meet_next_host) => false
      else => (old @coached)[at]
    }
  }

  // Only asking opens the coach's page, and only while the host waits or in the review.
  claim match (old @stage, action) {
    (:choosing(_) | :reviewing(_), :ask_coach) =>
      @lesson is not none and @lesson == (old self).lesson_on_offer()
    (_, :leave_coach) => @lesson is none
    else => @lesson == old @lesson
  }

  // Asking and leaving touch nothing else, not even the draws to come.
  claim if action is :ask_coach | :leave_coach {
    identical(self, App { ..old self, coached: @coached, lesson: @lesson })
  }

  match action {
    :set_help(is_shown) => @set_help(is_shown)
    :pick_door(door) => @pick_door(door)
    :choose(choice) => @choose(choice)
    :raise_shutters => @raise_shutters()
    :go_on => @go_on()
    :pick_habit(habit) => @pick_habit(habit)
    :confirm_guess => @confirm_guess()
    :turn_to(page) => @turn_to(page)
    :meet_next_host => @meet_next_host()
    :ask_coach => @ask_coach()
    :leave_coach => @leave_coach()
  }
}

fn App.set_help(edit self, is_shown: Bool) { @shows_help = is_shown }

// A door's number marks it, or once the host has acted, switches to it.
fn App.pick_door(edit self, door: Door) {
  claim never panics
  claim if old @stage is :marking { @stage is :choosing(scene) and scene.marked == door }

  if @stage is :marking {
    @show.mark(door)
    @stage = :choosing(@show.scene else panic("a door was just marked"))
    @shutter_rows = shutter_height
  } else {
    @choose(:switch(door))
  }
}

fn App.choose(edit self, choice: Choice) {
  claim never panics

  // A choice that's on offer is always taken, and no other is.
  claim if old @stage is :choosing(scene) and scene.allows(choice) {
    @stage is :revealing(round) and round.scene == scene and round.choice == choice
  } else {
    @show == old @show
  }

  if @stage is not :choosing(_) { return }
  if @show.choose(choice) {
    @stage = :revealing(@show.rounds.last() else panic("a round has just ended"))
    @shutter_rows = shutter_height
    @refused = none
  } else if choice is :switch(door) {
    @refused = door
  }
}

fn App.raise_shutters(edit self) {
  if @shutter_rows > 0 { @shutter_rows -= 1 }
}

fn App.go_on(edit self) {
  if @stage is not :revealing(_) { return }
  @stage = if @show.has_rounds_left() { :marking } else { :guessing(none) }
}

fn App.pick_habit(edit self, habit: Habit) {
  if @stage is :guessing(_) { @stage = :guessing(habit) }
}

fn App.confirm_guess(edit self) {
  claim never panics
  claim if old @stage is :guessing(some(habit)) {
    @stage is :reviewing(review) and review.guess == habit
  }

  :guessing(some(habit)) = @stage else return
  record = @show.finish(habit)
  review = Review(record, @coached)
  prove review.is_of(@show.rounds)
  @stage = :reviewing(review)
}

fn App.turn_to(edit self, page: Page) { @page = page }

fn App.meet_next_host(edit self) {
  if @stage is not :reviewing(_) { return }
  @show = Show.new(edit @rng)
  @hosts_met += 1
  @coached = uncoached
  @page = :summary
  @stage = :marking
}

fn App.ask_coach(edit self) {
  @lesson = @lesson_on_offer() else return
  if @stage is :choosing(_) { @coached[@show.rounds.size] = true }
}

fn App.leave_coach(edit self) { @lesson = none }

// The page that the coach would open just now, if any.
pub fn App.lesson_on_offer(self) -> Lesson? {
  claim never panics
  claim if @stage is :choosing(scene) { result == coach.for_round(@show.rounds, scene) }
  claim if @stage is :reviewing(_) and @page is not :round(_) {
    result == coach.for_show(@show.rounds)
  }

  rounds = @show.rounds
  match @stage {
    :choosing(scene) => coach.for_round(rounds, scene)
    :reviewing(_) => match @page {
      :round(at) => coach.for_round(rounds[..at], rounds[at].scene)
      :summary | :habit => coach.for_show(rounds)
    }
    :marking | :revealing(_) | :guessing(_) => none
  }
}

// Rounds are numbered from 1.
pub fn App.round_number(self) -> Int {
  if @stage is :marking | :choosing(_) { @show.rounds.size + 1 } else { @show.rounds.size }
}
