// Which rows each form of `moves` shows.
import ./board { Id, Plank }
import ./outlooks { Prospect, is_true, ranked }
import ./round { Move, Refusal, Round }
import ./twins {
  first_of_each, is_alike, is_repeat, none_is_lost, repeats_are_alike, stays_ranked,
  without_repeats,
}

const top_count = 5

// Which moves a player has asked to see.
pub type Selection = top | all | metronome(Id) | plank(Plank)

fn is_of_metronome(move: Move, wanted: Id) -> Bool {
  move is :hold(id) | :carry(id, _) and id == wanted
}

fn touches_plank(round: Round, move: Move, wanted: Plank) -> Bool {
  match move {
    :wedge(plank) => plank == wanted
    :hold(id) => round.board.metronomes[id].plank == wanted
    :carry(id, to) => round.board.metronomes[id].plank == wanted or to == wanted
  }
}

// The moves that were asked for, still in the order of their rank. Only `:all` has repeats, since
// it has to list every legal move. One metronome's moves never repeat each other.
pub fn selected(round: Round, selection: Selection) -> List<Prospect> {
  claim fails == (selection is :metronome(id) and round.board.metronomes[id].owner != round.mover())
  claim if succeeds {
    every row in result { is_true(round, row) }
  }

  claim if succeeds and selection is :all { result == ranked(round) }
  claim if succeeds and selection is :top {
    result == first_of_each(round.board, ranked(round)).first_items(5)
  }

  claim if succeeds and selection is :metronome(id) {
    result == ranked(round).filter(row => is_of_metronome(row.move, id))
  }

  claim if succeeds and selection is :plank(plank) {
    result == first_of_each(
      round.board,
      ranked(round).filter(row => touches_plank(round, row.move, plank)),
    )
  }

  // No real choice is lost. A move that's left out has a row with the same outlooks and tips,
  // unless it just missed the top five.
  claim if succeeds {
    every row in ranked(round) {
      every shown in result {
        if is_repeat(round.board, row.move, shown.move) { is_alike(row, shown) }
      }
    }
  } by {
    repeats_are_alike(round, row, shown)
  }

  claim if succeeds and selection is :plank(plank) {
    every row in ranked(round) {
      if touches_plank(round, row.move, plank) { result.any(shown => is_alike(row, shown)) }
    }
  }

  claim if succeeds and selection is :top {
    every row in ranked(round) {
      result.any(shown => is_alike(row, shown))
        or (result.size == 5
          and (row.last_outlook, row.outlook) <= (result[4].last_outlook, result[4].outlook))
    }
  }

  // Leaving out repeats never changes the top row.
  claim if succeeds and selection is :top { result.first() == ranked(round).first() }
  claim if succeeds and selection is :plank(plank) {
    result.first() == ranked(round).filter(row => touches_plank(round, row.move, plank)).first()
  }

  if selection is :metronome(id) and round.board.metronomes[id].owner != round.mover() {
    fail Refusal.not_yours
  }

  rows = ranked(round)
  match selection {
    :top => {
      proof none_is_lost(round, rows)
      proof stays_ranked(round.board, rows)
      copy without_repeats(round.board, rows).first_items(top_count)
    }
    :all => rows
    :metronome(id) => rows.filter(row => is_of_metronome(row.move, id))
    :plank(plank) => {
      nearby = rows.filter(row => touches_plank(round, row.move, plank))
      proof none_is_lost(round, nearby)
      without_repeats(round.board, nearby)
    }
  }
}
