// What players call the metronomes, planks and moves.
import ./board { Color, Id, Plank }
import ./round { Move }

// There's no I, L or O, which look like each other or like digits.
const letters = "ABCDEFGHJKMNPQRSTU"

// A metronome keeps its letter, which is a capital while it's red.
pub fn letter(id: Id, owner: Color) -> Text {
  capital = letters[id..id + 1]
  if owner is :red { capital } else { capital.lower_ascii() }
}

pub fn metronome_named(word: Str) -> Id? {
  if word.size != 1 { return none }
  try letters.find(word[0].upper_ascii())
}

pub fn plank_number(plank: Plank) -> Int { plank + 1 }

pub fn plank_named(word: Str) -> Plank? {
  number = try word.to_int()
  if number < 1 { none } else { Plank.of(number - 1) }
}

// The move as a player would type it.
pub fn typed(move: Move, mover: Color) -> Text {
  match move {
    :carry(id, plank) => "carry {letter(id, mover)} {plank_number(plank)}"
    :hold(id) => "hold {letter(id, mover)}"
    :wedge(plank) => "wedge {plank_number(plank)}"
  }
}
