// What the coach says. It's given only what the player had seen.
import ./fraction { Fraction }
import ./habit { Habit }
import ./odds
import ./review { Alternative }
import ./show { round_count }
import ./wall { Round, Scene }

// How often one habit would do what the host did in each finished round, and in this one with the
// prize behind each shut door. `chance` is what all the rows together make of that habit.
pub data Row { habit: Habit, by_round: List<Fraction>, by_door: List<Fraction>, chance: Fraction }

// One page of advice. If it's about a whole show, it has no scene, no doors and no choices.
pub data Lesson {
  past: List<Round>,
  scene: Scene?,
  rows: List<Row>,
  alternatives: List<Alternative>,
}

pub fn for_round(past: [Round], scene: Scene) -> Lesson {
  require past.size < round_count

  rows = Habit.all.map(host => Row {
    habit: host,
    by_round: round_cells(host, past),
    by_door: scene.shut_doors().map(door => odds.of_scene(host, scene, door)),
    chance: odds.of_habit_when_choosing(host, past, scene),
  })

  Lesson { past: copy past, scene, rows, alternatives: review.list_alternatives(past, scene) }
}

pub fn for_show(past: [Round]) -> Lesson {
  require past.size <= round_count

  rows = Habit.all.map(host => Row {
    habit: host,
    by_round: round_cells(host, past),
    by_door: [],
    chance: odds.of_habit(host, past),
  })

  Lesson { past: copy past, scene: none, rows, alternatives: [] }
}

fn round_cells(host: Habit, past: [Round]) -> List<Fraction> {
  past.map(round => odds.of_scene(host, round.scene, round.prize))
}

pub fn Lesson.likeliest(self) -> List<Habit> {
  @rows
    .filter(row => @rows.all(other => row.chance.is_at_least(other.chance)))
    .map(row => row.habit)
}
