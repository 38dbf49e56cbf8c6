// What a move leads to. A side's outlook is what it would own at this round's end if nobody moved
// again.
import ./board { Color, Plank, plank_count }
import ./round { Move, Round, kind_order, would_own, would_own_on }

// A move, as its mover sees it.
pub data Prospect {
  move: Move,
  outlook: Int,  // This is after the move.
  tips: List<Plank>,
  reply: Move?,       // A move that ends the round has none.
  last_outlook: Int,  // This is after the reply, if there is one.
}

pub spec fn does_tip(before: Round, after: Round, plank: Plank) -> Bool {
  opponent = before.mover().other()
  would_own_on(before, plank, opponent) > 0 and would_own_on(after, plank, opponent) == 0
}

pub fn outlook(round: Round, color: Color) -> Int {
  claim result == would_own(round, color)

  round.left_alone().owned_by(color)
}

// The planks where the move between these two positions takes the opponent's outlook from
// something to 0.
pub fn tipped(before: Round, after: Round) -> List<Plank> {
  claim every plank in 0..3 { result.has(plank) == does_tip(before, after, plank) }

  opponent = before.mover().other()
  was = before.left_alone()
  now = after.left_alone()
  var planks = List<Plank>()
  for plank in 0..plank_count {
    if was.has_any_on(plank, opponent) and not now.has_any_on(plank, opponent) {
      planks.push(plank)
    }
  }

  planks
}

// Those that are tipped, but where the opponent still has something to lose.
pub fn threatened(before: Round, after: Round) -> List<Plank> {
  claim every plank in 0..3 {
    result.has(plank)
      == (does_tip(before, after, plank)
        and after.board.metronomes.any(one => one.plank == plank and one.owner != before.mover()))
  }

  tipped(before, after).filter(plank => after.board.has_any_on(plank, before.mover().other()))
}

// Ties go by the kind of move, and then by letter and plank.
fn tie_order(move: Move) -> (Int, Int, Int) {
  kind = kind_order(move)
  match move {
    :hold(id) => (kind, id, 0)
    :wedge(plank) => (kind, 0, plank)
    :carry(id, plank) => (kind, id, plank)
  }
}

// The move that leaves the player who has just moved the smallest outlook.
fn best_reply(round: Round) -> Move? {
  claim (result is none) == round.is_over()
  claim if result is some(best) {
    round.refusal(best) is none and every other: Move {
      if round.refusal(other) is none {
        would_own(round.after_legal(best), round.mover().other())
          <= would_own(round.after_legal(other), round.mover().other())
      }
    }
  }

  waiting = round.mover().other()
  round.legal_moves()
    .min_by(reply => (outlook(round.after_legal(reply), waiting), tie_order(reply)))
}

// For claims: the move is legal, and its row promises no more and no less than it should.
pub spec fn is_true(round: Round, row: Prospect) -> Bool {
  after = round.after(row.move) catch _ { return false }
  mover = round.mover()
  row.outlook == would_own(after, mover)
    and every plank in 0..3 { row.tips.has(plank) == does_tip(round, after, plank) }
    and every reply: Move { leaves_at_least(after, reply, mover, row.last_outlook) }
    and match row.reply {
      some(reply) => leaves_exactly(after, reply, mover, row.last_outlook)
      none => after.is_over() and row.last_outlook == row.outlook
    }
}

pub spec fn leaves_at_least(round: Round, reply: Move, color: Color, least: Int) -> Bool {
  after = round.after(reply) catch _ { return true }
  would_own(after, color) >= least
}

spec fn leaves_exactly(round: Round, reply: Move, color: Color, count: Int) -> Bool {
  after = round.after(reply) catch _ { return false }
  would_own(after, color) == count
}

// The move has to be legal.
pub fn weigh(round: Round, move: Move) -> Prospect {
  claim result.move == move and is_true(round, result)

  after = round.after_legal(move)
  reply = best_reply(after)
  last = if reply is some(answer) { after.after_legal(answer) } else { after }
  Prospect {
    move,
    outlook: outlook(after, round.mover()),
    tips: tipped(round, after),
    reply,
    last_outlook: outlook(last, round.mover()),
  }
}

// For claims: the rows run from the largest last outlook down, and then by the first.
pub spec fn is_ranked(rows: [Prospect]) -> Bool {
  every later in 0..rows.size {
    every sooner in 0..later {
      (rows[sooner].last_outlook, rows[sooner].outlook)
        >= (rows[later].last_outlook, rows[later].outlook)
    }
  }
}

// Every legal move, from the safest down.
pub fn ranked(round: Round) -> List<Prospect> {
  claim every row in result { is_true(round, row) }
  claim every move: Move {
    result.count(row => row.move == move) == if round.refusal(move) is none { 1 } else { 0 }
  }

  claim is_ranked(result)

  moves = round.legal_moves()
  rows = moves.map(move => weigh(round, move))
  prove every move: Move {
    rows.count(row => row.move == move) == moves.count(each => each == move)
  } by {
    rows_count_as_their_moves(rows, moves, move)
  }

  prove every move: Move {
    moves.count(each => each == move) == if round.refusal(move) is none { 1 } else { 0 }
  }

  rows.sorted_by(each => (-each.last_outlook, -each.outlook, tie_order(each.move)))
}

proof fn rows_count_as_their_moves(rows: [Prospect], moves: [Move], move: Move) {
  require rows.size == moves.size, every at, row in rows { row.move == moves[at] }
  claim rows.count(row => row.move == move) == moves.count(each => each == move)
}
