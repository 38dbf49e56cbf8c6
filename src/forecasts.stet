// What would happen on one plank if nobody moved again.
import ./board { Board, Plank, ids_where }
import ./round { Round, after_quiet_beats, stays_decided, would_own_on }

// How many beats until the first on a plank would change hands, and who would own what there at the
// end of the round.
pub data PlankForecast { beats: Int, reds: Int, blues: Int }

spec fn has_changed_hands(board: Board, plank: Plank, beats: Int) -> Bool {
  any id, one in board.metronomes {
    one.plank == plank and after_quiet_beats(board, beats).metronomes[id].owner != one.owner
  }
}

// This is none if nothing on the plank would be captured.
pub fn of_plank(round: Round, plank: Plank) -> PlankForecast? {
  spec left = 10 - round.beats_played
  claim match result {
    none => every beats in 1..=left { not has_changed_hands(round.board, plank, beats) }
    some(ahead) => 1 <= ahead.beats <= left
      and has_changed_hands(round.board, plank, ahead.beats)
      and every sooner in 1..ahead.beats { not has_changed_hands(round.board, plank, sooner) }
  }

  claim if result is some(ahead) {
    ahead.reds == would_own_on(round, plank, :red)
      and ahead.blues == would_own_on(round, plank, :blue)
  }

  riders = ids_where(id => round.board.metronomes[id].plank == plank)
  future = round.forecast()

  // If the forecast stops short of the tenth beat, nothing would change hands in those it leaves
  // out.
  prove every beats in future.size + 1..=left {
    has_changed_hands(round.board, plank, beats)
      == has_changed_hands(round.board, plank, future.size)
  } by {
    stays_decided(round.board, future.size, beats)
  }

  beat = try future.find_where(later => {
    riders.any(id => later.metronomes[id].owner != round.board.metronomes[id].owner)
  })

  ending = round.left_alone().metronomes.filter(one => one.plank == plank)
  reds = ending.count(one => one.owner == :red)
  PlankForecast { beats: beat + 1, reds, blues: ending.size - reds }
}
