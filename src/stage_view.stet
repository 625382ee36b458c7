// The screen on which the rounds are played and the habit is named.
import extra/tui { Frame }
import ./app { App }
import ./cast { Character, Host }
import ./coach
import ./doors_view
import ./habit { Habit }
import ./notes_view
import ./paint
import ./show { round_count }
import ./wall { Door, Round, Scene, doors, prize_coins }

const host_row = 10

pub fn draw(edit frame: Frame, app: App) {
  paint.title_bar(edit frame, "{heading(app)}   Coins {app.show.winnings()}")
  notes_view.draw_habits(edit frame, is_numbered: app.stage is :guessing(_))
  notes_view.draw_notebook(edit frame, app.show.rounds, app.show.scene)
  match app.stage {
    :marking => draw_marking(edit frame, app)
    :choosing(scene) => draw_choosing(edit frame, app, scene)
    :revealing(round) => draw_revealing(edit frame, app, round)
    :guessing(picked) => draw_guessing(edit frame, app, picked)
    :reviewing(_) => panic("the review is drawn by review_view, and never on the stage")
  }
}

fn heading(app: App) -> Text {
  if app.stage is :guessing(_) { return "Name the habit" }
  "Round {app.round_number()} of {round_count}"
}

fn draw_marking(edit frame: Frame, app: App) {
  doors_view.draw_closed(edit frame)
  draw_host(edit frame, app.host(), "One door hides {prize_coins} coins. Which will you mark?")
  draw_keys(edit frame, [("1-6", "mark a door")])
}

fn draw_choosing(edit frame: Frame, app: App, scene: Scene) {
  doors_view.draw_scene(edit frame, scene, app.shutter_rows)
  words = if app.refused is some(door) { refusal(scene, door) } else { offer(scene) }
  draw_host(edit frame, app.host(), words)
  draw_keys(edit frame, choice_keys(scene, is_coached: app.coached[app.show.rounds.size]))
}

fn draw_revealing(edit frame: Frame, app: App, round: Round) {
  doors_view.draw_reveal(edit frame, round, app.shutter_rows)
  host = app.host()
  draw_host(edit frame, host, outcome(round, host.character))
  draw_keys(edit frame, [("Space", "go on")])
}

fn draw_guessing(edit frame: Frame, app: App, picked: Habit?) {
  // Shut doors would look like a new round, so these don't wait for their shutters.
  last = app.show.rounds.last() else panic("the guess comes after the rounds")
  doors_view.draw_reveal(edit frame, last, shutter_rows: 0)
  draw_host(edit frame, app.host(), "That's the show! Now, can you name my little habit?")

  var keys: List<(Text, Text)> = [("1-7", "pick a habit")]
  if picked is some(habit) {
    notes_view.draw_pick(edit frame, habit)
    keys.push(("y", "name {habit.title}"))
  }

  draw_keys(edit frame, keys)
}

fn draw_host(edit frame: Frame, host: Host, words: Str) {
  frame.put(2, host_row, host.character.hat, paint.gold)
  frame.put(2, host_row + 1, host.character.face, paint.gold)
  frame.put(11, host_row, host.name, paint.gold)
  frame.put(11, host_row + 1, words, paint.strong)
}

fn draw_keys(edit frame: Frame, take keys: List<(Text, Text)>) {
  paint.key_bar(edit frame, keys + [("?", "rules"), ("q", "quit")])
}

fn offer(scene: Scene) -> Text {
  if scene.offers_switch {
    "Will you stay, switch, or take {scene.payment} coins?"
  } else {
    "No switching this time. Will you stay, or take {scene.payment} coins?"
  }
}

fn refusal(scene: Scene, door: Door) -> Text {
  if door == scene.marked {
    return "Door {door} is yours already. Press s to stay with it."
  }

  if scene.opened.has(door) { return "Door {door} is open, and that goat isn't on offer." }
  "I'm not offering a switch. Stay, or take the {scene.payment} coins."
}

fn outcome(round: Round, character: Character) -> Text {
  door = round.scene.door_for(round.choice)
    else return "Here are your {round.winnings()} coins. The prize was behind door {round.prize}."
  if door == round.prize {
    return "{character.cheer} Door {door} it is. You win {round.winnings()} coins."
  }

  "A goat! {character.gloat} The prize was behind door {round.prize}."
}

fn choice_keys(scene: Scene, is_coached: Bool) -> List<(Text, Text)> {
  var listed: List<(Text, Text)> = [("s", "stay")]
  targets = doors.filter(door => scene.allows(:switch(door))).map(door => "{door}")
  if not targets.is_empty() { listed.push((targets.join(" or "), "switch")) }

  // A line with both a switch and the coach's price has no room for the word "coins".
  unit = if targets.is_empty() or is_coached { " coins" } else { "" }
  price: Text = if is_coached { "" } else { " (costs {coach.price})" }
  listed + [("t", "take {scene.payment}{unit}"), ("c", "coach{price}")]
}
