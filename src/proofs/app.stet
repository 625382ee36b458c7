// No action lets a secret into the state that the screens are drawn from, before its time.
part of app

// This game after one action. Only claims call this.
pub fn App.after(self, action: Action) -> App {
  var next = copy self
  next.act(action)
  next
}

// Whether two games have just been told apart in one of the three ways that the rules intend: by
// how the host answers a mark, by the prize after a choice, or by the habit after the guess.
spec fn is_due(before: Stage, one: Stage, other: Stage) -> Bool {
  match (before, one, other) {
    (:marking, :choosing(a), :choosing(b)) => a != b
    (:choosing(_), :revealing(a), :revealing(b)) => a.prize != b.prize
    (:guessing(_), :reviewing(a), :reviewing(b)) => a.habit != b.habit
    else => false
  }
}

pub fn action_keeps_secrets(edit one: App, edit other: App, action: Action) -> ProofOnly<Bool> {
  proved require one.looks_like(other)
  claim result

  spec before = one.stage
  one.act(action)
  other.act(action)
  proof_only(one.looks_like(other) or is_due(before, one.stage, other.stage))
}

// Picking a habit never tells two games apart, even if it's right in just one of them.
pub fn pick_keeps_secrets(edit one: App, edit other: App, habit: Habit) -> ProofOnly<Bool> {
  proved require one.looks_like(other)
  claim result

  one.act(:pick_habit(habit))
  other.act(:pick_habit(habit))
  proof_only(one.looks_like(other))
}

// In the review, a round's coach's page is the one that was on offer before its choice, in any game
// that had shown the player the same by then.
pub proof fn lesson_is_unchanged(during: App, later: App) {
  require during.stage is :choosing(_) and later.stage is :reviewing(_)
  require during.show.rounds.is_prefix_of(later.show.rounds)
  require during.show.scene == later.show.rounds[during.show.rounds.size].scene
  require later.page is :round(at) and at + 1 == during.round_number()
  claim during.lesson_on_offer() == later.lesson_on_offer()
}

// Whether two games differ only in what was asked of the coach.
spec fn App.plays_like(self, other: App) -> Bool {
  identical(@rng, other.rng)
    and @first_host == other.first_host
    and @hosts_met == other.hosts_met
    and identical(@show, other.show)
    and @refused == other.refused
    and @shutter_rows == other.shutter_rows
    and @page == other.page
    and @shows_help == other.shows_help
    and match (@stage, other.stage) {
      (:reviewing(a), :reviewing(b)) => a.is_like(b)
      else => @stage == other.stage
    }
}

// Having asked never comes back later as another host, deal, win, worth, grade or guess.
pub fn coaching_changes_no_play(edit one: App, edit other: App, action: Action) -> ProofOnly<Bool> {
  proved require one.plays_like(other)
  claim result

  one.act(action)
  other.act(action)
  proof_only(one.plays_like(other))
}
