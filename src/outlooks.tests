import ./board { Board }
import ./deal
import ./samples { after_waiting, blue, board_with, count_on, positions, red }

test "the safest move needn't be the one with the largest outlook" {
  rows = ranked(Round { board: deal.numbered(1), starter: :red })
  expect rows.size == 30
  expect rows[0] == Prospect {
    move: :carry(1, 2),
    outlook: 15,
    tips: [2],
    reply: :carry(7, 0),
    last_outlook: 12,
  }

  expect rows[2] == Prospect {
    move: :carry(6, 2),
    outlook: 18,
    tips: [1, 2],
    reply: :carry(11, 0),
    last_outlook: 8,
  }
}

test "a move on the last beat has no reply" {
  last = Round { board: board_with([red(0, 2), blue(1, 10)]), starter: :blue, beats_played: 9 }
  expect weigh(last, :hold(0))
    == Prospect { move: :hold(0), outlook: 9, tips: [], reply: none, last_outlook: 9 }
}

test "nor has a move that leaves one side everything, even if that's the opponent" {
  var board = Board { metronomes: [blue(0, 0); 18] }
  board.metronomes[0] = red(1, 0)
  expect weigh(Round { board, starter: :red }, :carry(0, 0))
    == Prospect { move: :carry(0, 0), outlook: 0, tips: [], reply: none, last_outlook: 0 }
}

test "a plank is only tipped if the opponent would have had something there" {
  start = Round { board: board_with([red(0, 5), red(1, 5), blue(1, 5), blue(2, 0)]), starter: :red }
  expect weigh(start, :carry(0, 1)).tips == [1]
  expect weigh(start, :hold(0)).tips == []
}

// All moves, legal or not, in the order that settles ties.
fn every_move() -> List<Move> {
  var moves = List<Move>()
  for id in 0..18 { moves.push(:hold(id)) }
  for plank in 0..3 { moves.push(:wedge(plank)) }
  for id in 0..18 {
    for plank in 0..3 { moves.push(:carry(id, plank)) }
  }

  moves
}

fn ending(round: Round) -> Board { after_waiting(round.board, 10 - round.beats_played) }

fn kept(round: Round, color: Color) -> Int {
  ending(round).metronomes.count(one => one.owner == color)
}

// A plain model of the rows, as README.md describes them. It offers the game every move, and sorts
// nothing.
fn model_rows(start: Round) -> List<Prospect> {
  mover = start.mover()
  var rows = List<Prospect>()
  for move in every_move() {
    after = start.after(move) catch _ { continue }
    first = kept(after, mover)
    var row = Prospect { move, outlook: first, tips: [], reply: none, last_outlook: first }
    for plank in 0..3 {
      if count_on(ending(start), plank, after.mover()) > 0
          and count_on(ending(after), plank, after.mover()) == 0 {
        row.tips.push(plank)
      }
    }

    for reply in every_move() {
      left = kept(after.after(reply) catch _ { continue }, mover)
      if row.reply is none or left < row.last_outlook {
        row.reply = reply
        row.last_outlook = left
      }
    }

    place = rows.count(other => {
      other.last_outlook > row.last_outlook
        or (other.last_outlook == row.last_outlook and other.outlook >= row.outlook)
    })

    rows.insert(place, row)
  }

  rows
}

test "the rows of a played position agree with a plain model" (
  seed: u32,
  choices: [u8; 10],
  beat: u8,
) {
  seen = positions(seed, choices)
  now = seen[Int(beat) % seen.size]
  expect ranked(now) == model_rows(now)
}

test "so do those of any other position" (odd: Round) { expect ranked(odd) == model_rows(odd) }

// What a move holds or carries, by where it stands and not by its letter. Two moves repeat each
// other if this is the same for both.
fn unlettered(now: Round, move: Move) -> Text {
  match move {
    :hold(id) => "hold {place_of(now, id)}"
    :carry(id, to) => "carry {place_of(now, id)} to {to}"
    :wedge(plank) => "wedge {plank}"
  }
}

fn place_of(now: Round, id: Id) -> (Int, Int) {
  (now.board.metronomes[id].plank, now.board.metronomes[id].phase)
}

fn model_list(now: Round, rows: [Prospect]) -> List<Prospect> {
  rows.filter(row => {
    rows.first_where(first => unlettered(now, first.move) == unlettered(now, row.move))?.move
      == row.move
  })
}

fn expect_selections(now: Round, id: Id, plank: Plank) {
  rows = ranked(now)
  expect selected(now, :all) == rows
  expect selected(now, :top) == model_list(now, rows).first_items(5)

  var nearby: List<Move> = [:wedge(plank)]
  for each_id, one in now.board.metronomes {
    nearby.push(:carry(each_id, plank))
    if one.plank == plank { nearby.append(own_moves(each_id)) }
  }

  expect selected(now, :plank(plank)) == model_list(now, rows.filter(row => nearby.has(row.move)))
  if now.board.metronomes[id].owner == now.mover() {
    expect selected(now, :metronome(id)) == rows.filter(row => own_moves(id).has(row.move))
  } else {
    expect selected(now, :metronome(id)) fails :not_yours
  }
}

fn own_moves(id: Id) -> List<Move> { [:hold(id), :carry(id, 0), :carry(id, 1), :carry(id, 2)] }

test "a selection keeps its moves in the order of their rank" (odd: Round, id: Id, plank: Plank) {
  // Near the round's end, there's less to work out.
  expect_selections(Round { ..odd, beats_played: max(odd.beats_played, 7) }, id, plank)
}

test "so does one late in a played round, when twins have gathered" (
  seed: u32,
  choices: [u8; 10],
  id: Id,
  plank: Plank,
) {
  seen = positions(seed, choices)
  expect_selections(seen[max(seen.size - 4, 0)], id, plank)
}

test "only twins repeat each other, though other moves have the same numbers" {
  // 0 and 1 are twins. 2 shares only their plank, and 3 only their step.
  var board = Board { metronomes: [blue(2, 12); 18] }
  for id, one in [red(0, 5), red(0, 5), red(0, 6), red(1, 5)] { board.metronomes[id] = one }
  board.wedges[0] = each(0, 1)
  last = Round { board, starter: :blue, beats_played: 9 }
  rows = selected(last, :plank(0))
  expect rows.all(row => row.outlook == 4 and row.last_outlook == 4)
  expect rows.map(row => row.move).filter(move => move != :wedge(0))
    == [:hold(0), :hold(2), :carry(0, 1), :carry(0, 2), :carry(2, 1), :carry(2, 2), :carry(3, 0)]
}

test "the top list is short if there are fewer than five real choices" {
  var board = Board { metronomes: [red(0, 5); 18], wedges: [1, 1, 0] }
  board.metronomes[0] = blue(2, 12)
  last = Round { board, starter: :blue, beats_played: 9 }
  expect selected(last, :top).map(row => row.move)
    == [:hold(1), :wedge(2), :carry(1, 1), :carry(1, 2)]
  expect selected(last, :all).size == 17 * 3 + 1
}
