// What the coach says, and what it costs to ask. The coach is given only what the player had seen.
import ./fraction { Fraction }
import ./grade { Alternative }
import ./habit { Habit }
import ./odds
import ./show { round_count }
import ./wall { Door, Round, Scene }

// For each round, whether the player asked the coach before choosing.
pub type Coached = [Bool; round_count]

pub const uncoached: Coached = [false; round_count]

// What a coached round adds to the total that decides the letter. It isn't paid in coins.
pub const price = 10

// How often one habit would do what the host did in each finished round, and in this one with the
// prize behind each shut door. `chance` is what all the rows together make of that habit.
pub data Row { habit: Habit, by_round: List<Fraction>, by_door: List<Fraction>, chance: Fraction }

// Each cell is the share of the 300 rolls that make this habit do what was seen.
spec fn Row.has_rounds(self, past: [Round]) -> Bool {
  @by_round.size == past.size and every at, round in past {
    @by_round[at].equals(@habit.ways(round.scene, round.prize), 300)
  }
}

spec fn Row.has_doors(self, scene: Scene) -> Bool {
  @by_door.size == scene.shut_doors().size
    and every at, door in scene.shut_doors() { @by_door[at].equals(@habit.ways(scene, door), 300) }
}

// One page of advice. If it's about a whole show, it has no scene, no doors and no choices.
pub data Lesson {
  past: List<Round>,
  scene: Scene?,
  rows: List<Row>,
  alternatives: List<Alternative>,
}

pub fn for_round(past: [Round], scene: Scene) -> Lesson {
  require past.size < round_count
  claim never panics
  claim result.past == past and result.scene == scene
  claim grade.lists_choices(result.alternatives, past, scene)
  claim result.rows.size == Habit.all.size and every at, row in result.rows {
    row.habit == Habit.all[at]
      and row.has_rounds(past)
      and row.has_doors(scene)
      and row.chance == odds.of_habit_when_choosing(row.habit, past, scene)
  }

  rows = Habit.all.map(habit => Row {
    habit,
    by_round: round_cells(habit, past),
    by_door: scene.shut_doors().map(door => odds.of_scene(habit, scene, door)),
    chance: odds.of_habit_when_choosing(habit, past, scene),
  })

  Lesson { past: copy past, scene, rows, alternatives: grade.list_alternatives(past, scene) }
}

pub fn for_show(past: [Round]) -> Lesson {
  require past.size <= round_count
  claim never panics
  claim result.past == past and result.scene is none and result.alternatives.is_empty()
  claim result.rows.size == Habit.all.size and every at, row in result.rows {
    row.habit == Habit.all[at]
      and row.has_rounds(past)
      and row.by_door.is_empty()
      and row.chance == odds.of_habit(row.habit, past)
  }

  rows = Habit.all.map(habit => Row {
    habit,
    by_round: round_cells(habit, past),
    by_door: [],
    chance: odds.of_habit(habit, past),
  })

  Lesson { past: copy past, scene: none, rows, alternatives: [] }
}

fn round_cells(habit: Habit, past: [Round]) -> List<Fraction> {
  past.map(round => odds.of_scene(habit, round.scene, round.prize))
}

pub fn Lesson.likeliest(self) -> List<Habit> {
  claim every habit: Habit {
    result.has(habit) == any row in @rows {
      row.habit == habit and every other in @rows { row.chance.is_at_least(other.chance) }
    }
  }

  chances = @rows.map(row => row.chance)
  @rows.filter(row => odds.is_likeliest(row.chance, chances)).map(row => row.habit)
}

// Whatever the player goes on to choose, the coach listed it, and marked it best exactly if it's
// graded sound.
pub proof fn advice_is_the_grade(rounds: [Round], at: Size) {
  require at < rounds.size and at < round_count

  spec listed = for_round(rounds[..at], rounds[at].scene).alternatives
  claim any each in listed { each.choice == rounds[at].choice }
  claim every each in listed {
    if each.choice == rounds[at].choice { each.is_best == (grade.judge(rounds, at) is :sound) }
  }
}
