import ./board { Board }
import ./deal
import ./samples { after_waiting, blue, board_with, count_on, positions, red }

test "the safest move needn't be the one with the largest outlook" {
  rows = ranked(Round { board: deal.numbered(1), starter: :red })
  expect rows.size == 30
  expect rows[0] == Prospect {
    move: :carry(1, 2),
    outlook: 15,
    tips: [2],
    reply: :carry(7, 0),
    last_outlook: 12,
  }

  expect rows[2] == Prospect {
    move: :carry(6, 2),
    outlook: 18,
    tips: [1, 2],
    reply: :carry(11, 0),
    last_outlook: 8,
  }
}

test "a move on the last beat has no reply" {
  last = Round { board: board_with([red(0, 2), blue(1, 10)]), starter: :blue, beats_played: 9 }
  expect weigh(last, :hold(0))
    == Prospect { move: :hold(0), outlook: 9, tips: [], reply: none, last_outlook: 9 }
}

test "nor has a move that leaves one side everything, even if that's the opponent" {
  var board = Board { metronomes: [blue(0, 0); 18] }
  board.metronomes[0] = red(1, 0)
  expect weigh(Round { board, starter: :red }, :carry(0, 0))
    == Prospect { move: :carry(0, 0), outlook: 0, tips: [], reply: none, last_outlook: 0 }
}

test "a plank is only tipped if the opponent would have had something there" {
  start = Round { board: board_with([red(0, 5), red(1, 5), blue(1, 5), blue(2, 0)]), starter: :red }
  expect weigh(start, :carry(0, 1)).tips == [1]
  expect weigh(start, :hold(0)).tips == []
}

// All moves, legal or not, in the order that settles ties.
fn every_move() -> List<Move> {
  var moves = List<Move>()
  for id in 0..18 { moves.push(:hold(id)) }
  for plank in 0..3 { moves.push(:wedge(plank)) }
  for id in 0..18 {
    for plank in 0..3 { moves.push(:carry(id, plank)) }
  }

  moves
}

fn ending(round: Round) -> Board { after_waiting(round.board, 10 - round.beats_played) }

fn kept(round: Round, color: Color) -> Int {
  ending(round).metronomes.count(one => one.owner == color)
}

// A plain model of the rows, as README.md describes them. It offers the game every move, and sorts
// nothing.
fn model_rows(start: Round) -> List<Prospect> {
  mover = start.mover()
  var rows = List<Prospect>()
  for move in every_move() {
    after = start.after(move) catch _ { continue }
    first = kept(after, mover)
    var row = Prospect { move, outlook: first, tips: [], reply: none, last_outlook: first }
    for plank in 0..3 {
      if count_on(ending(start), plank, after.mover()) > 0
          and count_on(ending(after), plank, after.mover()) == 0 {
        row.tips.push(plank)
      }
    }

    for reply in every_move() {
      left = kept(after.after(reply) catch _ { continue }, mover)
      if row.reply is none or left < row.last_outlook {
        row.reply = reply
        row.last_outlook = left
      }
    }

    place = rows.count(other => {
      other.last_outlook > row.last_outlook
        or (other.last_outlook == row.last_outlook and other.outlook >= row.outlook)
    })

    rows.insert(place, row)
  }

  rows
}

test "the rows of a played position agree with a plain model" (
  seed: u32,
  choices: [u8; 10],
  beat: u8,
) {
  seen = positions(seed, choices)
  now = seen[Int(beat) % seen.size]
  expect ranked(now) == model_rows(now)
}

test "so do those of any other position" (odd: Round) { expect ranked(odd) == model_rows(odd) }
