// The hosts' names, faces and patter. None of it has anything to do with their habits.

pub table Character | title: Str  | hat: Str  | face: Str | cheer: Str               | gloat: Str {
  madame            | "Madame"    | ` @@@@@ ` | `@(o_o)@` | "Magnifique!"            | "Quel dommage."
  professor         | "Professor" | ` _===_ ` | ` (O-O) ` | "Quite correct!"         | "See me after class."
  captain           | "Captain"   | `_/^^^\_` | ` (o_#) ` | "Treasure ho!"           | "Sunk, matey."
  auntie            | "Auntie"    | `  (@)  ` | ` (^_^) ` | "There's my clever one!" | "Oh, poppet."
  baron             | "Baron"     | ` _|#|_ ` | ` (o_Q) ` | "Curses!"                | "How delicious."
  chef              | "Chef"      | ` (~~~) ` | ` (-w-) ` | "Perfection!"            | "Underdone, I fear."
}

// The two lists' sizes have no common factor, so stepping through both meets every pairing.
const surnames: [Str; 11] = [
  "Quill", "Marlow", "Fennick", "Tuppence", "Vesper", "Oddly", "Bramble", "Larkspur", "Pym",
  "Noggin", "Sable",
]

pub const pairings = 66

pub data Host { name: Text, character: Character }

// The host who comes after `met` others, if the first was pairing number `first`. No name is used
// twice, since it would look as if one host had changed their habit.
pub fn host(first: Size, met: Size) -> Host {
  at = first + met
  character = Character.all[at % Character.all.size]
  name = "{character.title} {surnames[at % surnames.size]}"
  Host { name: if met < pairings { name } else { "{name} {met / pairings + 1}" }, character }
}

test "no two hosts have the same name" {
  expect Set.of(List.filled_by(500, met => host(17, met).name)).size == 500
}
