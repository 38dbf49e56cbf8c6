// What a move leads to. A side's outlook is what it would own at this round's end if nobody moved
// again.
import ./board { Plank, plank_count }
import ./round { Round }

// The planks where the move between these two positions takes the opponent's outlook from
// something to 0.
pub fn tipped(before: Round, after: Round) -> List<Plank> {
  opponent = before.mover().other()
  was = before.left_alone()
  now = after.left_alone()
  var planks = List<Plank>()
  for plank in 0..plank_count {
    if was.has_any_on(plank, opponent) and not now.has_any_on(plank, opponent) {
      planks.push(plank)
    }
  }

  planks
}

// Those that are tipped, but where the opponent still has something to lose.
pub fn threatened(before: Round, after: Round) -> List<Plank> {
  tipped(before, after).filter(plank => after.board.has_any_on(plank, before.mover().other()))
}
