// A look back over the moves of a match.
import ./board { Plank }
import ./game { Game, Turn }
import ./outlooks { does_tip, outlook }
import ./round { Move, would_own }
import ./seats { Seats }

// A move whose last outlook is larger than that of the move that was made, and by how much.
pub data Safer { move: Move, margin: Int }

// `red` and `blue` are the outlooks after the move.
pub data Entry { turn: Turn, red: Int, blue: Int, tips: List<Plank>, safer: Safer? }

fn safer_than(turn: Turn) -> Safer? {
  spec rows = outlooks.ranked(turn.before)
  spec made = outlooks.weigh(turn.before, turn.move).last_outlook
  claim match result {
    some(safer) => safer.move == rows[0].move
      and safer.margin == rows[0].last_outlook - made
      and safer.margin > 0
    none => every row in rows { row.last_outlook <= made }
  }

  top = outlooks.ranked(turn.before)[0]
  margin = top.last_outlook - outlooks.weigh(turn.before, turn.move).last_outlook
  if margin > 0 { Safer { move: top.move, margin } } else { none }
}

fn entry(turn: Turn, seats: Seats) -> Entry {
  spec left = turn.before.after_legal(turn.move)
  claim result.red == would_own(left, :red) and result.blue == would_own(left, :blue)
  claim every plank in 0..3 { result.tips.has(plank) == does_tip(turn.before, left, plank) }
  claim result.safer
    == if (if turn.before.mover() == :red { seats.red } else { seats.blue }) == :human {
      safer_than(turn)
    } else {
      none
    }

  after = turn.before.after_legal(turn.move)
  Entry {
    turn,
    red: outlook(after, :red),
    blue: outlook(after, :blue),
    tips: outlooks.tipped(turn.before, after),
    safer: if seats.of(turn.before.mover()) is :human { safer_than(turn) } else { none },
  }
}

pub fn entries(game: Game, seats: Seats) -> List<Entry> {
  claim result.size == game.history.size
  claim every at, turn in game.history {
    result[at].turn == turn and result[at] == entry(turn, seats)
  }

  game.history.map(turn => entry(turn, seats))
}
