// A look back over the moves of a match.
import ./board { Plank }
import ./game { Game, Turn }
import ./outlooks { outlook }
import ./round { Move }
import ./seats { Seats }

// A move whose last outlook is larger than that of the move that was made, and by how much.
pub data Safer { move: Move, margin: Int }

// `red` and `blue` are the outlooks after the move.
pub data Entry { turn: Turn, red: Int, blue: Int, tips: List<Plank>, safer: Safer? }

fn safer_than(turn: Turn) -> Safer? {
  top = outlooks.ranked(turn.before)[0]
  margin = top.last_outlook - outlooks.weigh(turn.before, turn.move).last_outlook
  if margin > 0 { Safer { move: top.move, margin } } else { none }
}

fn entry(turn: Turn, seats: Seats) -> Entry {
  after = turn.before.after_legal(turn.move)
  Entry {
    turn,
    red: outlook(after, :red),
    blue: outlook(after, :blue),
    tips: outlooks.tipped(turn.before, after),
    safer: if seats.of(turn.before.mover()) is :human { safer_than(turn) } else { none },
  }
}

pub fn entries(game: Game, seats: Seats) -> List<Entry> {
  game.history.map(turn => entry(turn, seats))
}
