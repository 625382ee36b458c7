// No action lets a secret into the state that the screens are drawn from, before its time.
part of app

// This game after one action. Only claims call this.
pub fn App.after(self, action: Action) -> App {
  var next = copy self
  next.act(action)
  next
}

// Whether two games have just been told apart in one of the three ways that the rules intend: by
// how the host answers a mark, by the prize after a choice, or by the habit after the guess.
spec fn is_due(before: Stage, one: Stage, other: Stage) -> Bool {
  match (before, one, other) {
    (:marking, :choosing(a), :choosing(b)) => a != b
    (:choosing(_), :revealing(a), :revealing(b)) => a.prize != b.prize
    (:guessing(_), :reviewing(a), :reviewing(b)) => a.habit != b.habit
    else => false
  }
}

pub fn action_keeps_secrets(edit one: App, edit other: App, action: Action) -> ProofOnly<Bool> {
  proved require one.looks_like(other)
  claim result

  spec before = one.stage
  one.act(action)
  other.act(action)
  proof_only(one.looks_like(other) or is_due(before, one.stage, other.stage))
}

// Picking a habit never tells two games apart, even if it's right in just one of them.
pub fn pick_keeps_secrets(edit one: App, edit other: App, host: Habit) -> ProofOnly<Bool> {
  proved require one.looks_like(other)
  claim result

  one.act(:pick_habit(host))
  other.act(:pick_habit(host))
  proof_only(one.looks_like(other))
}
