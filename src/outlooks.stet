// What a move leads to. A side's outlook is what it would own at this round's end if nobody moved
// again.
part proofs/outlooks

import ./board { Board, Color, Id, Plank, is_relettered, plank_count, traded }
import ./round {
  Move, Refusal, Round, after_quiet_beats, at_end, kind_order, would_own, would_own_on,
}

const top_count = 5

// Which moves a player has asked to see.
pub type Selection = top | all | metronome(Id) | plank(Plank)

// A move, as its mover sees it.
pub data Prospect {
  move: Move,
  outlook: Int,  // This is after the move.
  tips: List<Plank>,
  reply: Move?,       // A move that ends the round has none.
  last_outlook: Int,  // This is after the reply, if there is one.
}

pub spec fn does_tip(before: Round, after: Round, plank: Plank) -> Bool {
  opponent = before.mover().other()
  would_own_on(before, plank, opponent) > 0 and would_own_on(after, plank, opponent) == 0
}

pub fn outlook(round: Round, color: Color) -> Int {
  claim result == would_own(round, color)

  round.left_alone().owned_by(color)
}

// The planks where the move between these two positions takes the opponent's outlook from
// something to 0.
pub fn tipped(before: Round, after: Round) -> List<Plank> {
  claim every plank in 0..3 { result.has(plank) == does_tip(before, after, plank) }

  opponent = before.mover().other()
  was = before.left_alone()
  now = after.left_alone()
  var planks = List<Plank>()
  for plank in 0..plank_count {
    if was.has_any_on(plank, opponent) and not now.has_any_on(plank, opponent) {
      planks.push(plank)
    }
  }

  planks
}

// Those that are tipped, but where the opponent still has something to lose.
pub fn threatened(before: Round, after: Round) -> List<Plank> {
  claim every plank in 0..3 {
    result.has(plank)
      == (does_tip(before, after, plank)
        and after.board.metronomes.any(one => one.plank == plank and one.owner != before.mover()))
  }

  tipped(before, after).filter(plank => after.board.has_any_on(plank, before.mover().other()))
}

// Ties go by the kind of move, and then by letter and plank.
fn tie_order(move: Move) -> (Int, Int, Int) {
  kind = kind_order(move)
  match move {
    :hold(id) => (kind, id, 0)
    :wedge(plank) => (kind, 0, plank)
    :carry(id, plank) => (kind, id, plank)
  }
}

// The move that leaves the player who has just moved the smallest outlook.
fn best_reply(round: Round) -> Move? {
  claim (result is none) == round.is_over()
  claim if result is some(best) {
    round.refusal(best) is none and every other: Move {
      if round.refusal(other) is none {
        would_own(round.after_legal(best), round.mover().other())
          <= would_own(round.after_legal(other), round.mover().other())
      }
    }
  }

  waiting = round.mover().other()
  round.legal_moves()
    .min_by(reply => (outlook(round.after_legal(reply), waiting), tie_order(reply)))
}

// For claims: the move is legal, and its row promises no more and no less than it should.
pub spec fn is_true(round: Round, row: Prospect) -> Bool {
  after = round.after(row.move) catch _ { return false }
  mover = round.mover()
  row.outlook == would_own(after, mover)
    and every plank in 0..3 { row.tips.has(plank) == does_tip(round, after, plank) }
    and every reply: Move { leaves_at_least(after, reply, mover, row.last_outlook) }
    and match row.reply {
      some(reply) => leaves_exactly(after, reply, mover, row.last_outlook)
      none => after.is_over() and row.last_outlook == row.outlook
    }
}

spec fn leaves_at_least(round: Round, reply: Move, color: Color, least: Int) -> Bool {
  after = round.after(reply) catch _ { return true }
  would_own(after, color) >= least
}

spec fn leaves_exactly(round: Round, reply: Move, color: Color, count: Int) -> Bool {
  after = round.after(reply) catch _ { return false }
  would_own(after, color) == count
}

// The move has to be legal.
pub fn weigh(round: Round, move: Move) -> Prospect {
  claim result.move == move and is_true(round, result)

  after = round.after_legal(move)
  reply = best_reply(after)
  last = if reply is some(answer) { after.after_legal(answer) } else { after }
  Prospect {
    move,
    outlook: outlook(after, round.mover()),
    tips: tipped(round, after),
    reply,
    last_outlook: outlook(last, round.mover()),
  }
}

// Every legal move, from the safest down.
pub fn ranked(round: Round) -> List<Prospect> {
  claim every row in result { is_true(round, row) }
  claim every move: Move {
    result.count(row => row.move == move) == if round.refusal(move) is none { 1 } else { 0 }
  }

  claim every later in 0..result.size {
    every sooner in 0..later {
      (result[sooner].last_outlook, result[sooner].outlook)
        >= (result[later].last_outlook, result[later].outlook)
    }
  }

  moves = round.legal_moves()
  rows = moves.map(move => weigh(round, move))
  prove every move: Move {
    rows.count(row => row.move == move) == moves.count(each => each == move)
  } by {
    same_moves(rows, moves, move)
  }

  prove every move: Move {
    moves.count(each => each == move) == if round.refusal(move) is none { 1 } else { 0 }
  }

  rows.sorted_by(each => (-each.last_outlook, -each.outlook, tie_order(each.move)))
}

proof fn same_moves(rows: [Prospect], moves: [Move], move: Move) {
  require rows.size == moves.size, every at, row in rows { row.move == moves[at] }
  claim rows.count(row => row.move == move) == moves.count(each => each == move)
}

fn is_of_metronome(move: Move, wanted: Id) -> Bool {
  move is :hold(id) | :carry(id, _) and id == wanted
}

fn touches_plank(round: Round, move: Move, wanted: Plank) -> Bool {
  match move {
    :wedge(plank) => plank == wanted
    :hold(id) => round.board.metronomes[id].plank == wanted
    :carry(id, to) => round.board.metronomes[id].plank == wanted or to == wanted
  }
}

// Twins have the same owner, plank and step.
fn are_twins(board: Board, a: Id, b: Id) -> Bool { board.metronomes[a] == board.metronomes[b] }

// For claims: the two hold twins, or carry twins to the same plank.
spec fn is_repeat(board: Board, move: Move, other: Move) -> Bool {
  :hold(a) | :carry(a, _) = move else return false
  :hold(b) | :carry(b, _) = other else return false
  board.metronomes[a].owner == board.metronomes[b].owner
    and board.metronomes[a].plank == board.metronomes[b].plank
    and board.metronomes[a].phase == board.metronomes[b].phase
    and other == if move is :carry(_, to) { :carry(b, to) } else { :hold(b) }
}

// For claims: the rows that don't repeat a higher one, in their order.
spec fn first_of_each(board: Board, rows: [Prospect]) -> [Prospect] {
  last = rows.last() else return []
  higher = rows[..rows.size - 1]
  if higher.any(row => is_repeat(board, last.move, row.move)) {
    first_of_each(board, higher)
  } else {
    first_of_each(board, higher) + [last]
  }
}

// For claims: the two rows have the same outlooks, and tip the same planks.
spec fn is_alike(a: Prospect, b: Prospect) -> Bool {
  a.outlook == b.outlook
    and a.last_outlook == b.last_outlook
    and every plank in 0..3 { a.tips.has(plank) == b.tips.has(plank) }
}

fn repeats(board: Board, move: Move, other: Move) -> Bool {
  claim result == is_repeat(board, move, other)

  match (move, other) {
    (:hold(a), :hold(b)) => are_twins(board, a, b)
    (:carry(a, to), :carry(b, other_to)) => are_twins(board, a, b) and to == other_to
    else => false
  }
}

fn without_repeats(board: Board, rows: [Prospect]) -> List<Prospect> {
  claim result == first_of_each(board, rows)
  claim result.first() == rows.first()
  claim every row in result { rows.has(row) }
  claim every row in rows {
    result.has(row) or result.any(shown => is_repeat(board, row.move, shown.move))
  }

  var kept = List<Prospect>()
  for at, row in rows {
    // It's enough to look among those that were kept, since a twin's twin is a twin too.
    invariant kept == first_of_each(board, rows[..at])
    invariant every shown in kept { rows[..at].has(shown) }
    invariant every done in rows[..at] {
      kept.has(done) or kept.any(shown => is_repeat(board, done.move, shown.move))
    }

    if not kept.any(higher => repeats(board, row.move, higher.move)) { kept.push(row) }
  }

  kept
}

// The moves that were asked for, still in the order of their rank. Only `:all` has repeats, since
// it has to list every legal move. One metronome's moves never repeat each other.
pub fn selected(round: Round, selection: Selection) -> List<Prospect> {
  claim fails == (selection is :metronome(id) and round.board.metronomes[id].owner != round.mover())
  claim if succeeds {
    every row in result { is_true(round, row) }
  }

  claim if succeeds and selection is :all { result == ranked(round) }
  claim if succeeds and selection is :top {
    result == first_of_each(round.board, ranked(round)).first_items(5)
  }

  claim if succeeds and selection is :metronome(id) {
    result == ranked(round).filter(row => is_of_metronome(row.move, id))
  }

  claim if succeeds and selection is :plank(plank) {
    result == first_of_each(
      round.board,
      ranked(round).filter(row => touches_plank(round, row.move, plank)),
    )
  }

  // No real choice is lost. A move that's left out has a row with the same outlooks and tips,
  // unless it just missed the top five.
  claim if succeeds {
    every row in ranked(round) {
      every shown in result {
        if is_repeat(round.board, row.move, shown.move) { is_alike(row, shown) }
      }
    }
  } by {
    repeats_are_alike(round, row, shown)
  }

  claim if succeeds and selection is :plank(plank) {
    every row in ranked(round) {
      if touches_plank(round, row.move, plank) { result.any(shown => is_alike(row, shown)) }
    }
  }

  claim if succeeds and selection is :top {
    every row in ranked(round) {
      result.any(shown => is_alike(row, shown))
        or (result.size == 5
          and (row.last_outlook, row.outlook) <= (result[4].last_outlook, result[4].outlook))
    }
  }

  // Leaving out repeats never changes the top row.
  claim if succeeds and selection is :top { result.first() == ranked(round).first() }
  claim if succeeds and selection is :plank(plank) {
    result.first() == ranked(round).filter(row => touches_plank(round, row.move, plank)).first()
  }

  if selection is :metronome(id) and round.board.metronomes[id].owner != round.mover() {
    fail Refusal.not_yours
  }

  rows = ranked(round)
  match selection {
    :top => {
      proof none_is_lost(round, rows)
      proof stays_ranked(round.board, rows)
      copy without_repeats(round.board, rows).first_items(top_count)
    }
    :all => rows
    :metronome(id) => rows.filter(row => is_of_metronome(row.move, id))
    :plank(plank) => {
      nearby = rows.filter(row => touches_plank(round, row.move, plank))
      proof none_is_lost(round, nearby)
      without_repeats(round.board, nearby)
    }
  }
}
