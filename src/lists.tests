import ./board { Board }
import ./samples { blue, positions, red }

// What a move holds or carries, by where it stands and not by its letter. Two moves repeat each
// other if this is the same for both.
fn unlettered(now: Round, move: Move) -> Text {
  match move {
    :hold(id) => "hold {place_of(now, id)}"
    :carry(id, to) => "carry {place_of(now, id)} to {to}"
    :wedge(plank) => "wedge {plank}"
  }
}

fn place_of(now: Round, id: Id) -> (Int, Int) {
  (now.board.metronomes[id].plank, now.board.metronomes[id].phase)
}

fn model_list(now: Round, rows: [Prospect]) -> List<Prospect> {
  rows.filter(row => {
    rows.first_where(first => unlettered(now, first.move) == unlettered(now, row.move))?.move
      == row.move
  })
}

fn own_moves(id: Id) -> List<Move> { [:hold(id), :carry(id, 0), :carry(id, 1), :carry(id, 2)] }

fn expect_selections(now: Round, id: Id, plank: Plank) {
  rows = ranked(now)
  expect selected(now, :all) == rows
  expect selected(now, :top) == model_list(now, rows).first_items(5)

  var nearby: List<Move> = [:wedge(plank)]
  for each_id, one in now.board.metronomes {
    nearby.push(:carry(each_id, plank))
    if one.plank == plank { nearby.append(own_moves(each_id)) }
  }

  expect selected(now, :plank(plank)) == model_list(now, rows.filter(row => nearby.has(row.move)))
  if now.board.metronomes[id].owner == now.mover() {
    expect selected(now, :metronome(id)) == rows.filter(row => own_moves(id).has(row.move))
  } else {
    expect selected(now, :metronome(id)) fails :not_yours
  }
}

test "a selection keeps its moves in the order of their rank" (odd: Round, id: Id, plank: Plank) {
  // Near the round's end, there's less to work out.
  expect_selections(Round { ..odd, beats_played: max(odd.beats_played, 7) }, id, plank)
}

test "so does one late in a played round, when twins have gathered" (
  seed: u32,
  choices: [u8; 10],
  id: Id,
  plank: Plank,
) {
  seen = positions(seed, choices)
  expect_selections(seen[max(seen.size - 4, 0)], id, plank)
}

test "only twins repeat each other, though other moves have the same numbers" {
  // 0 and 1 are twins. 2 shares only their plank, and 3 only their step.
  var board = Board { metronomes: [blue(2, 12); 18] }
  for id, one in [red(0, 5), red(0, 5), red(0, 6), red(1, 5)] { board.metronomes[id] = one }
  board.wedges[0] = each(0, 1)
  last = Round { board, starter: :blue, beats_played: 9 }
  rows = selected(last, :plank(0))
  expect rows.all(row => row.outlook == 4 and row.last_outlook == 4)
  expect rows.map(row => row.move).filter(move => move != :wedge(0))
    == [:hold(0), :hold(2), :carry(0, 1), :carry(0, 2), :carry(2, 1), :carry(2, 2), :carry(3, 0)]
}

test "the top list is short if there are fewer than five real choices" {
  var board = Board { metronomes: [red(0, 5); 18], wedges: [1, 1, 0] }
  board.metronomes[0] = blue(2, 12)
  last = Round { board, starter: :blue, beats_played: 9 }
  expect selected(last, :top).map(row => row.move)
    == [:hold(1), :wedge(2), :carry(1, 1), :carry(1, 2)]
  expect selected(last, :all).size == 17 * 3 + 1
}
