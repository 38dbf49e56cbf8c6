// What a move leads to. A side's outlook is what it would own at this round's end if nobody moved
// again.
import ./board { Color, Id, Plank, plank_count }
import ./round { Move, Refusal, Round }

const top_count = 5

// Which moves a player has asked to see.
pub type Selection = top | all | metronome(Id) | plank(Plank)

// A move, as its mover sees it.
pub data Prospect {
  move: Move,
  outlook: Int,  // This is after the move.
  tips: List<Plank>,
  reply: Move?,       // A move that ends the round has none.
  last_outlook: Int,  // This is after the reply, if there is one.
}

pub fn outlook(round: Round, color: Color) -> Int { round.left_alone().owned_by(color) }

// The planks where the move between these two positions takes the opponent's outlook from
// something to 0.
pub fn tipped(before: Round, after: Round) -> List<Plank> {
  opponent = before.mover().other()
  was = before.left_alone()
  now = after.left_alone()
  var planks = List<Plank>()
  for plank in 0..plank_count {
    if was.has_any_on(plank, opponent) and not now.has_any_on(plank, opponent) {
      planks.push(plank)
    }
  }

  planks
}

// Those that are tipped, but where the opponent still has something to lose.
pub fn threatened(before: Round, after: Round) -> List<Plank> {
  tipped(before, after).filter(plank => after.board.has_any_on(plank, before.mover().other()))
}

// Ties go to holds, then wedges, then carries, and then by letter and plank.
table tie_order(move: Move) -> (Int, Int, Int) {
  :hold(id)         => (0, id, 0)
  :wedge(plank)     => (1, 0, plank)
  :carry(id, plank) => (2, id, plank)
}

// The move that leaves the player who has just moved the smallest outlook.
fn best_reply(round: Round) -> Move? {
  waiting = round.mover().other()
  round.legal_moves()
    .min_by(reply => (outlook(round.after_legal(reply), waiting), tie_order(reply)))
}

// The move has to be legal.
pub fn weigh(round: Round, move: Move) -> Prospect {
  after = round.after_legal(move)
  reply = best_reply(after)
  last = if reply is some(answer) { after.after_legal(answer) } else { after }
  Prospect {
    move,
    outlook: outlook(after, round.mover()),
    tips: tipped(round, after),
    reply,
    last_outlook: outlook(last, round.mover()),
  }
}

// Every legal move, from the safest down.
pub fn ranked(round: Round) -> List<Prospect> {
  round.legal_moves()
    .map(move => weigh(round, move))
    .sorted_by(each => (-each.last_outlook, -each.outlook, tie_order(each.move)))
}

fn is_of_metronome(move: Move, wanted: Id) -> Bool {
  move is :hold(id) | :carry(id, _) and id == wanted
}

fn touches_plank(round: Round, move: Move, wanted: Plank) -> Bool {
  match move {
    :wedge(plank) => plank == wanted
    :hold(id) => round.board.metronomes[id].plank == wanted
    :carry(id, to) => round.board.metronomes[id].plank == wanted or to == wanted
  }
}

// The moves that were asked for, still in the order of their rank.
pub fn selected(round: Round, selection: Selection) -> List<Prospect> {
  if selection is :metronome(id) and round.board.metronomes[id].owner != round.mover() {
    fail Refusal.not_yours
  }

  rows = ranked(round)
  match selection {
    :top => copy rows.first_items(top_count)
    :all => rows
    :metronome(id) => rows.filter(row => is_of_metronome(row.move, id))
    :plank(plank) => rows.filter(row => touches_plank(round, row.move, plank))
  }
}
