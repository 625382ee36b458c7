// Nothing gives away a prize or the habit before its time. These tests type the same keys into two
// games that have different secrets, but whose hosts happen to act alike, and compare every frame,
// with its colors.
import random
import extra/tui { Run }
import ./app { Action, App }
import ./driver { Game, screen_after }
import ./habit { Habit }
import ./samples { show_of }
import ./show { RoundIndex, Show }
import ./wall { Choice, Door, Round, Scene, doors }

// A frame, the keys that it listens for, and how long it is until the next.
data Sight { runs: List<List<Run>>, keys: List<tui.Event>, wait: Duration? }

// All that's seen after typing this key, until the doors have stopped moving.
fn sights(edit game: Game, key: Str) -> List<Sight> {
  var seen = List<Sight>()
  _ = game.watch(key, (frame, session) => {
    seen.push(Sight {
      runs: frame.runs(),
      keys: session.active_events(),
      wait: session.next_timeout(),
    })
  })

  seen
}

// Marks the door, looks at the rules, and tries every switch that will be refused.
fn keys_before_choosing(round: Round) -> Text {
  refused = doors.filter(door => not round.scene.allows(:switch(door)))
  "{round.scene.marked}??" + refused.map(door => "{door}").join("")
}

fn keys_for(round: Round) -> Text {
  choice: Text = match round.choice {
    :stay => "s"
    :switch(door) => "{door}"
    :take_payment => "t"
  }

  "{keys_before_choosing(round)}{choice} "
}

fn check_alike(seed: Int, take first: Show, take second: Show, keys: Str) {
  var one = Game { app: app.with_show(seed, first) }
  var other = Game { app: app.with_show(seed, second) }
  for key in " {keys}".chars {
    expect sights(edit one, "{key}") == sights(edit other, "{key}")
  }
}

test "a show opens on the same screen wherever the prize is, apart from who's hosting" (seed: Int) {
  (text, usual) = (screen_after("", seed), screen_after(""))
  expect text.lines()[..10] == usual.lines()[..10] and text.lines()[12..] == usual.lines()[12..]
}

test "every habit that fits a show looks the same, up to the guess" (seed: Int) {
  set_time_limit(120s)

  rounds = samples.random_rounds(seed)
  twins = Habit.all.filter_map(habit => show.lookalike(habit, rounds, none, seed))

  // Tempter and Angel can do anything that another host can.
  expect twins.size >= 2
  for twin in twins {
    keys = rounds.map(round => keys_for(round)).join("") + "??y1234567??"
    check_alike(seed, show_of(seed), twin, keys)
  }
}

test "a round looks the same until the choice, wherever the prize is" (seed: Int, at: RoundIndex) {
  set_time_limit(120s)

  var rng = random.new(seed)
  rounds = samples.random_rounds(seed)
  (past, round) = (rounds[..at], rounds[at])
  keys = past.map(each => keys_for(each)).join("") + keys_before_choosing(round) + "c?  "
  for prize in doors.filter(door => not round.scene.opened.has(door)) {
    twins = Habit.all.filter_map(habit => show.lookalike(habit, past, (round.scene, prize), seed))
    twin = rng.choice(twins) else panic("Tempter can do anything")
    check_alike(seed, show_of(seed), twin, keys)
  }
}

// What the player has done so far. Picking a habit isn't a move, so it has to look the same.
fn moves(game: App) -> (List<(Door, Choice)>, Door?, Habit?) {
  played = game.show.rounds.map(round => (round.scene.marked, round.choice))
  (played, game.show.scene?.marked, game.show.guess)
}

// Tries each key that the screen listens for, including any that's added later. It has to make the
// same move in both games, and if it makes none, they have to look the same.
fn check_every_key(first: App, second: App) {
  var idle = Game { app: first }
  for event in sights(edit idle, "")[0].keys {
    var one = Game { app: first }, other = Game { app: second }
    one.session.send_event(event)
    other.session.send_event(event)
    is_alike = sights(edit one, "") == sights(edit other, "")
    expect moves(one.app) == moves(other.app)
    expect is_alike or moves(one.app) != moves(first)
  }
}

// The game with this show, once these actions are over and the doors are still.
fn game_after(seed: Int, take dealt: Show, actions: [Action]) -> App {
  var game = app.with_show(seed, dealt)
  game.act(:set_help(false))
  for action in actions { game.act(action) }
  while game.shutter_rows > 0 { game.act(:raise_shutters) }
  game
}

fn actions_for(rounds: [Round]) -> List<Action> {
  rounds.flat_map(round => [Action.pick_door(round.scene.marked), :choose(round.choice), :go_on])
}

// A show is a mark, a choice and going on, for each round.
type Step = Int where 0 <= it <= 3 * show.round_count

test "no key gives a secret away, at any step of a show" (seed: Int, step: Step) {
  set_time_limit(120s)

  var rng = random.new(seed)
  rounds = samples.random_rounds(seed)
  actions = actions_for(rounds)

  // The twin may have another habit, and another prize in any round that isn't over.
  past = rounds[..(step + 1) / 3]
  var pending: (Scene, Door)? = none
  if step % 3 == 1 {
    scene = rounds[past.size].scene
    prize =
      rng.choice(doors.filter(door => not scene.opened.has(door))) else panic("three are shut")
    pending = (scene, prize)
  }

  twins = Habit.all.filter_map(habit => show.lookalike(habit, past, pending, seed))
  twin = rng.choice(twins) else panic("Tempter can do anything")
  check_every_key(
    game_after(seed, show_of(seed), actions[..step]),
    game_after(seed, twin, actions[..step]),
  )
}

test "no key gives the habit away while one is picked" (seed: Int, picked: Habit) {
  set_time_limit(120s)

  var rng = random.new(seed)
  rounds = samples.random_rounds(seed)
  actions = actions_for(rounds) + [:pick_habit(picked)]
  others = Habit.all.filter(habit => habit != show.true_habit(show_of(seed)))
  twins = others.filter_map(habit => show.lookalike(habit, rounds, none, seed))
  twin = rng.choice(twins) else panic("Tempter and Angel can do anything")
  check_every_key(game_after(seed, show_of(seed), actions), game_after(seed, twin, actions))
}

test "a round's coach's page is the same in the review, whatever the secrets and the choice" (
  seed: Int,
  at: RoundIndex,
) {
  set_time_limit(120s)

  var rng = random.new(seed)
  rounds = samples.random_rounds(seed)
  (past, scene) = (rounds[..at], rounds[at].scene)
  reviewed = actions_for(rounds) + [:pick_habit(:fair), :confirm_guess, :turn_to(:round(at))]
  var later = Game { app: game_after(seed, show_of(seed), reviewed) }
  page = sights(edit later, "c")

  for prize in scene.shut_doors() {
    twins = Habit.all.filter_map(habit => show.lookalike(habit, past, (scene, prize), seed))
    twin = rng.choice(twins) else panic("Tempter can do anything")
    var during = Game { app: game_after(seed, twin, actions_for(rounds)[..3 * at + 1]) }
    expect sights(edit during, "c") == page
  }
}
