import ./evenness { Draw }

// Plays a show to its review.
fn play_through(edit app: App) {
  for _ in 0..round_count {
    app.pick_door(1)
    app.choose(:stay)
    app.go_on()
  }

  app.pick_habit(:fair)
  app.confirm_guess()
}

// The host's looks and name, as the player sees them.
fn host_draw(app: App) -> Draw {
  host = app.host()
  at = pairings.find_where(each => each.character == host.character and host.name == each.name)
  Draw { value: at else panic("the first hosts have no number"), sides: cast.pairings }
}

const pairings: List<Host> = List.filled_by(cast.pairings, at => cast.host(at, 0))

// Expects that a clue says nothing about any one of a show's draws.
fn check_no_clue(seen: [(Draw, List<Draw>)]) {
  for at in 0..seen[0].1.size {
    expect evenness.is_even(seen.map(((clue, secrets)) => clue.joined(secrets[at])))
  }
}

test "the first host's name and looks are no clue" {
  check_no_clue(List.filled_by(10_000, seed => {
    app = App.new(seed)
    (host_draw(app), show.draws(app.show))
  }))
}

test "a later host's name and looks are no clue, and nor is the show before" {
  set_time_limit(120s)

  var by_host = List<(Draw, List<Draw>)>(), repeats = List<List<Draw>>()
  for seed in 0..40 {
    var app = App.new(seed)
    for _ in 0..10 {
      before = show.draws(app.show)
      play_through(edit app)
      app.meet_next_host()
      after = show.draws(app.show)
      by_host.push((host_draw(app), after))
      repeats.push(List.filled_by(after.size, at => before[at].joined(after[at])))
    }
  }

  check_no_clue(by_host)
  for at in 0..repeats[0].size { expect evenness.is_even(repeats.map(drawn => drawn[at])) }
}

test "no name comes up twice in one sitting" {
  var app = App.new(1), names = Set<Text>()
  for _ in 0..70 {
    names.add(app.host().name)
    play_through(edit app)
    app.meet_next_host()
  }

  expect names.size == 70
}

// A new game with the same first host as this seed's, but the given show.
pub fn with_show(seed: Int, take show: Show) -> App {
  App { ..App.new(seed), show, rng: random.new(Int.max_value()) }
}
