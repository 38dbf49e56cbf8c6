// Which rows each form of `moves` shows.
import ./board { Id, Plank }
import ./outlooks { Prospect, is_true, ranked }
import ./round { Move, Refusal, Round }
import ./twins { first_of_each, is_alike, is_repeat, repeats_are_alike, without_repeats }

const top_count = 5

// Which moves a player has asked to see.
pub type Selection = top | all | metronome(Id) | plank(Plank)

fn is_of_metronome(move: Move, wanted: Id) -> Bool {
  move is :hold(id) | :carry(id, _) and id == wanted
}

fn touches_plank(round: Round, move: Move, wanted: Plank) -> Bool {
  match move {
    :wedge(plank) => plank == wanted
    :hold(id) => round.board.metronomes[id].plank == wanted
    :carry(id, to) => round.board.metronomes[id].plank == wanted or to == wanted
  }
}

fn top_list(round: Round) -> List<Prospect> {
  claim result == first_of_each(round.board, ranked(round)).first_items(5)

  // No real choice is lost. A move that's left out has a row with the same outlooks and tips,
  // unless it just missed the top five.
  claim every row in ranked(round) {
    result.any(shown => is_alike(row, shown))
      or (result.size == 5
        and (row.last_outlook, row.outlook) <= (result[4].last_outlook, result[4].outlook))
  }

  // Leaving out repeats never changes the top row.
  claim result.first() == ranked(round).first()

  copy without_repeats(round, ranked(round)).first_items(top_count)
}

// One metronome's moves never repeat each other.
fn metronome_list(round: Round, id: Id) -> List<Prospect> {
  claim fails == (round.board.metronomes[id].owner != round.mover())
  claim if succeeds {
    result == ranked(round).filter(row => is_of_metronome(row.move, id))
  }

  if round.board.metronomes[id].owner != round.mover() { fail Refusal.not_yours }
  ranked(round).filter(row => is_of_metronome(row.move, id))
}

fn plank_list(round: Round, plank: Plank) -> List<Prospect> {
  spec nearby = ranked(round).filter(row => touches_plank(round, row.move, plank))
  claim result == first_of_each(round.board, nearby)

  // No real choice is lost, and the top row stays.
  claim every row in nearby { result.any(shown => is_alike(row, shown)) }
  claim result.first() == nearby.first()

  without_repeats(round, ranked(round).filter(row => touches_plank(round, row.move, plank)))
}

// The moves that were asked for, still in the order of their rank. Only `:all` has repeats, since
// it has to list every legal move.
pub fn selected(round: Round, selection: Selection) -> List<Prospect> {
  claim fails == (selection is :metronome(id) and round.board.metronomes[id].owner != round.mover())

  // This says which list is shown. The claims above say what's in each.
  claim if succeeds {
    result == match selection {
      :top => top_list(round)
      :all => ranked(round)
      :metronome(id) => metronome_list(round, id)
      :plank(plank) => plank_list(round, plank)
    }
  }

  claim if succeeds {
    every row in result { is_true(round, row) }
  }

  // A row has the same outlooks and tips as any move that repeats it.
  claim if succeeds {
    every row in ranked(round) {
      every shown in result {
        if is_repeat(round.board, row.move, shown.move) { is_alike(row, shown) }
      }
    }
  } by {
    repeats_are_alike(round, row, shown)
  }

  match selection {
    :top => top_list(round)
    :all => ranked(round)
    :metronome(id) => metronome_list(round, id)
    :plank(plank) => plank_list(round, plank)
  }
}
