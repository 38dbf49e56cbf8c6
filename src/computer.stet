// The computer's choice of move. It lets each position run on by itself before it counts, which is
// how it finds a small move that tips a whole plank several beats later.
import random
import ./board { Board, Color }
import ./round { Move, Round, kind_order }

// `depth` is how many moves it tries in turn, counting its opponent's, and `foresight` is how many
// beats it then lets pass. In trial matches, more than four beats of foresight didn't help.
pub table Level | depth: Int | foresight: Int {
  easy          | 1          | 2
  normal        | 2          | 4
  hard          | 4          | 4
}

const beyond_any_value = 1000

fn lead(board: Board, color: Color) -> Int { board.owned_by(color) - board.owned_by(color.other()) }

// How good this is for the player to move. A capture that's only forecast can still be dodged, so
// it counts for half as much as one that has been made.
fn estimate(round: Round, foresight: Int) -> Int {
  lead(round.board, round.mover()) + lead(round.left_alone(foresight), round.mover())
}

// Negamax with alpha-beta pruning. The value is exact if it's between `floor` and `ceiling`.
fn search(round: Round, depth: Int, foresight: Int, floor: Int, ceiling: Int) -> Int {
  if depth == 0 or round.is_over() { return estimate(round, foresight) }
  var best = floor
  for move in round.legal_moves() {
    best = max(best, -search(round.after_legal(move), depth - 1, foresight, -ceiling, -best))
    if best >= ceiling { break }
  }

  best
}

// Of the best moves it makes one of the earliest kind, and the seed settles any tie that's left.
pub fn choose(round: Round, level: Level, seed: Int) -> Move {
  require not round.is_over()
  claim round.refusal(result) is none

  var moves = round.legal_moves(), rng = random.new(seed)
  rng.shuffle(edit moves)
  moves.sort_by(kind_order)

  var chosen = moves[0], best = -beyond_any_value
  for move in moves {
    next = round.after_legal(move)
    value = -search(next, level.depth - 1, level.foresight, -beyond_any_value, -best)
    if value > best {
      chosen = move
      best = value
    }
  }

  chosen
}
