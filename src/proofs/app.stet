// No action lets a secret into the state that the screens are drawn from, before its time.
part of app

// There's a case for each method that changes an App. Nothing here is called by the game.
pub type Action =
  | set_help(Bool)
  | pick_door(Door)
  | choose(Choice)
  | raise_shutters
  | go_on
  | guess(Habit)
  | turn_to(Int)
  | meet_next_host

fn act(edit app: App, action: Action) {
  match action {
    :set_help(is_shown) => app.set_help(is_shown)
    :pick_door(door) => app.pick_door(door)
    :choose(choice) => app.choose(choice)
    :raise_shutters => app.raise_shutters()
    :go_on => app.go_on()
    :guess(host) => app.guess(host)
    :turn_to(page) => app.turn_to(page)
    :meet_next_host => app.meet_next_host()
  }
}

// Whether two games have just been told apart in one of the three ways that the rules intend: by
// how the host answers a mark, by the prize after a choice, or by the habit after the guess.
spec fn is_due(before: Stage, one: Stage, other: Stage) -> Bool {
  match (before, one, other) {
    (:marking, :choosing(a), :choosing(b)) => a != b
    (:choosing(_), :revealing(a), :revealing(b)) => a.prize != b.prize
    (:guessing, :reviewing(a), :reviewing(b)) => a.habit != b.habit
    else => false
  }
}

pub fn action_keeps_secrets(edit one: App, edit other: App, action: Action) -> ProofOnly<Bool> {
  proved require one.looks_like(other)
  claim result

  spec before = one.stage
  act(edit one, action)
  act(edit other, action)
  proof_only(one.looks_like(other) or is_due(before, one.stage, other.stage))
}
