// Twins are metronomes that differ only in their letters, so a list needs a row for just one of
// them. proofs/twins.stet has the argument that nothing is lost by that.
part proofs/twins

import ./board { Board, Color, Id, Metronome, Plank, is_captured }
import ./outlooks { Prospect, is_ranked, is_true, leaves_at_least }
import ./phases { Phase }
import ./round { Move, Round, after_quiet_beats, at_end, would_own, would_own_on }

// Twins have the same owner, plank and step.
fn are_twins(board: Board, a: Id, b: Id) -> Bool { board.metronomes[a] == board.metronomes[b] }

// For claims: the two hold twins, or carry twins to the same plank.
pub spec fn is_repeat(board: Board, move: Move, other: Move) -> Bool {
  :hold(a) | :carry(a, _) = move else return false
  :hold(b) | :carry(b, _) = other else return false
  board.metronomes[a].owner == board.metronomes[b].owner
    and board.metronomes[a].plank == board.metronomes[b].plank
    and board.metronomes[a].phase == board.metronomes[b].phase
    and other == if move is :carry(_, to) { :carry(b, to) } else { :hold(b) }
}

// For claims: the rows that don't repeat a higher one, in their order.
pub spec fn first_of_each(board: Board, rows: [Prospect]) -> [Prospect] {
  claim every row in result { rows.has(row) }

  last = rows.last() else return []
  higher = rows[..rows.size - 1]
  if higher.any(row => is_repeat(board, last.move, row.move)) {
    first_of_each(board, higher)
  } else {
    first_of_each(board, higher) + [last]
  }
}

// For claims: the two rows have the same outlooks, and tip the same planks.
pub spec fn is_alike(a: Prospect, b: Prospect) -> Bool {
  a.outlook == b.outlook
    and a.last_outlook == b.last_outlook
    and every plank in 0..3 { a.tips.has(plank) == b.tips.has(plank) }
}

fn repeats(board: Board, move: Move, other: Move) -> Bool {
  claim result == is_repeat(board, move, other)

  match (move, other) {
    (:hold(a), :hold(b)) => are_twins(board, a, b)
    (:carry(a, to), :carry(b, other_to)) => are_twins(board, a, b) and to == other_to
    else => false
  }
}

pub fn without_repeats(round: Round, rows: [Prospect]) -> List<Prospect> {
  claim result == first_of_each(round.board, rows)
  claim result.first() == rows.first()
  claim every row in result { rows.has(row) }
  claim every row in rows {
    result.has(row) or result.any(shown => is_repeat(round.board, row.move, shown.move))
  }

  // A row that's left out has one with the same numbers in its place, and the rest stay ranked.
  claim if every row in rows { is_true(round, row) } {
    every row in rows { result.any(shown => is_alike(row, shown)) }
  } by {
    none_is_lost(round, rows)
  }

  claim if is_ranked(rows) { is_ranked(result) }

  var kept = List<Prospect>()
  for at, row in rows {
    // It's enough to look among those that were kept, since a twin's twin is a twin too.
    invariant kept == first_of_each(round.board, rows[..at])

    if not kept.any(higher => repeats(round.board, row.move, higher.move)) { kept.push(row) }
  }

  kept
}
