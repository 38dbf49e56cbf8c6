import ./samples { blue, board_with, pick_move, red }

fn round_with(first: [Metronome]) -> Round { Round { board: board_with(first), starter: :red } }

test "a carried metronome keeps its phase, and can break an even split" {
  next = round_with([red(1, 5), blue(0, 5), red(0, 5), blue(0, 5), red(0, 5)]).after(:carry(0, 0))
  expect next.board.metronomes[..5].all(each => each == red(0, 6))
  expect next.mover() == :blue
}

test "a hold lasts for one beat" {
  held = round_with([red(0, 5), blue(1, 5)]).after(:hold(0))
  expect held.board.metronomes[..2] == [red(0, 5), blue(1, 6)]
  expect held.after(:hold(1)).board.metronomes[..2] == [red(0, 6), blue(1, 6)]
}

test "a wedge lasts through the opponent's reply" {
  wedged = round_with([red(0, 2), blue(0, 10)]).after(:wedge(0))
  expect wedged.after(:wedge(0)) fails :already_wedged
  replied = wedged.after(:wedge(1))
  expect replied.board.metronomes[..2] == [red(0, 4), blue(0, 12)]
  expect replied.after(:wedge(2)).board.metronomes[..2] == [red(0, 6), blue(0, 12)]
}

test "players only move their own, and a carry has to go somewhere" {
  start = round_with([red(0, 2), blue(0, 10)])
  expect start.after(:hold(1)) fails :not_yours
  expect start.after(:carry(1, 1)) fails :not_yours
  expect start.after(:carry(0, 0)) fails :already_there
}

test "a round ends after its last beat" {
  last = Round { ..round_with([red(0, 2), blue(1, 10)]), beats_played: 9 }
  expect last.after(:hold(1)).after(:hold(0)) fails :round_is_over
}

test "a round ends when one side has everything" {
  var start = Round { board: Board { metronomes: [red(0, 0); 18] }, starter: :red }
  start.board.metronomes[17] = blue(0, 0)
  expect not start.is_over()
  expect start.after(:hold(0)).is_over()
}

test "every move that's accepted is listed" (start: Round, move: Move) {
  expect start.legal_moves().has(move) == (start.refusal(move) is none)
  expect start.legal_moves().is_empty() == start.is_over()
}

// The rules again, from the spec's words. It calls nothing of the game's.
fn model_after(start: Board, move: Move) -> Board {
  var now = start
  if move is :carry(id, plank) { now.metronomes[id].plank = plank }
  if move is :wedge(plank) { now.wedges[plank] = 2 }

  var swung = now
  for id, one in now.metronomes {
    if move == :hold(id) { continue }

    // The arrow of each on the plank, as seen from this one.
    var x = 0.0, y = 0.0
    for other in now.metronomes {
      if other.plank != one.plank { continue }
      x += F64((other.phase - one.phase) * 15).to_radians().cos()
      y += F64((other.phase - one.phase) * 15).to_radians().sin()
    }

    steps_ahead = (y.atan2(x) / F64(15).to_radians() + 0.5 + 1e-9).floor()
    is_tugged =
      now.wedges[one.plank] == 0 and x.abs() + y.abs() > 1e-9 and 0.0 < steps_ahead.abs() < 12.0
    stride = if not is_tugged { 1 } else if steps_ahead > 0.0 { 2 } else { 0 }
    swung.metronomes[id].phase = (one.phase + stride) % 24
  }

  var ending = swung
  for id, one in swung.metronomes {
    if now.wedges[one.plank] > 0 { continue }
    group = swung.metronomes.filter(other => other.plank == one.plank and other.phase == one.phase)
    reds = group.count(other => other.owner == :red)
    if reds * 2 > group.size { ending.metronomes[id].owner = :red }
    if reds * 2 < group.size { ending.metronomes[id].owner = :blue }
  }

  for plank in 0..3 { ending.wedges[plank] = max(now.wedges[plank] - 1, 0) }
  ending
}

test "whole rounds agree with a plain model" (board: Board, choices: [u8; 10]) {
  var now = Round { board, starter: :red }
  while not now.is_over() {
    for move in now.legal_moves() { expect now.after(move).board == model_after(now.board, move) }
    now = now.after(pick_move(now, choices[now.beats_played]))
  }
}

test "left alone, a round runs to its last beat and no further" (board: Board) {
  var later: List<Board> = [board]
  for beat in 0..10 { later.push(later[beat].after_beat()) }
  for beats_played in 0..=10 {
    now = Round { board, starter: :red, beats_played }
    left = 10 - beats_played
    decided = later[..left].find_where(each => each.owned_by(:red) is 0 | 18)
    expect now.forecast() == later[1..(decided else left) + 1]
    expect now.left_alone() == later[left]
    for beats in 0..=11 { expect now.left_alone(beats) == later[min(beats, left)] }
  }
}

test "the forecast comes true if the moves are made elsewhere" (start: Board) {
  opening = Round { board: start, starter: :red }
  predicted = opening.forecast()
  ending = predicted.last() else start
  for id, one in opening.left_alone().metronomes { expect one.owner == ending.metronomes[id].owner }

  var round = opening
  while not round.is_over() {
    move = round.legal_moves().first_where(each => {
      each is :wedge(2) or (each is :hold(id) and round.board.metronomes[id].plank == 2)
    }) else return

    round = round.after(move)

    // These moves can save a side's last metronome, and then the round outlasts its forecast.
    expected = predicted.get(round.beats_played - 1) else opening.left_alone(round.beats_played)
    for id, one in round.board.metronomes {
      if one.plank != 2 { expect one == expected.metronomes[id] }
    }
  }
}
