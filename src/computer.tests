import ./deal
import ./game { Game }
import ./samples { blue, board_with, positions, red }

test "it spoils an even split to tip a whole plank" {
  board = board_with([
    red(0, 5),
    blue(0, 5),
    red(0, 5),
    blue(0, 5),
    red(0, 5),
    blue(0, 5),
    red(0, 5),
    blue(0, 5),
    red(0, 5),
    blue(0, 5),
    red(1, 5),
    blue(1, 17),
  ])
  last_move = Round { board, starter: :blue, beats_played: 9 }
  expect choose(last_move, each(Level.all), 0) == :carry(10, 0)
}

// Minimax, with nothing pruned.
fn plain_value(round: Round, depth: Int) -> Int {
  if depth == 0 or round.is_over() { return estimate(round, 4) }
  values = round.legal_moves().map(move => -plain_value(round.after_legal(move), depth - 1))
  values.max() else panic("there's always a move")
}

test "pruning never loses the best move" {
  var round = Round { board: deal.numbered(u32(each(1..4))), starter: :red }
  for _ in 0..6 { round = round.after(choose(round, :easy, 0)) }
  expect -plain_value(round.after(choose(round, :normal, 0)), 1) == plain_value(round, 2)
  expect search(round, 3, 4, -1000, 1000) == plain_value(round, 3)
}

// What this color ends the round with, if both sides play as well as they can.
fn perfect_ending(round: Round, color: Color) -> Int {
  if round.is_over() {
    return round.board.metronomes.count(one => one.owner == color)
  }

  endings = round.legal_moves().map(move => perfect_ending(round.after_legal(move), color))
  best = if round.mover() == color { endings.max() } else { endings.min() }
  best else panic("there's always a move")
}

// In this game, normal and hard would both go wrong if they looked one move less far.
test "once it can see the round's end, it plays perfectly" {
  set_time_limit(120s)
  level = each(Level.all)
  moves_left = match level {
    :easy => 1
    :normal => 2
    :hard => 4
  }

  round = positions(25, [3, 14, 15, 92, 65, 35, 89, 79, 32, 38])[10 - moves_left]
  chosen = round.after(choose(round, level, 0))
  expect perfect_ending(chosen, round.mover()) == perfect_ending(round, round.mover())
}

// The mover's lead after this move, plus its lead two quiet beats later.
fn value_to_easy(round: Round, move: Move) -> Int {
  next = round.after_legal(move)
  var later = next.board
  for _ in 0..min(2, 10 - next.beats_played) { later = later.after_beat() }
  both = next.board.metronomes[..] + later.metronomes[..]
  both.sum(one => if one.owner == round.mover() { 1 } else { -1 })
}

test "of its best moves it prefers a hold, then a wedge, then a carry" (
  seed: u32,
  choices: [u8; 10],
) {
  for round in positions(seed, choices) {
    if round.is_over() { break }
    moves = round.legal_moves()
    top = moves.map(move => value_to_easy(round, move)).max()
    best = moves.filter(move => value_to_easy(round, move) == top)
    chosen = choose(round, :easy, Int(seed))
    expect best.has(chosen)
    if best.any(move => move is :hold(_)) {
      expect chosen is :hold(_)
    } else if best.any(move => move is :wedge(_)) {
      expect chosen is :wedge(_)
    }
  }
}

test "it has a legal move in any position" (round: Round, seed: Int) {
  if not round.is_over() { expect round.refusal(choose(round, :normal, seed)) is none }
}

fn wins(level: Level, opponent: Level, deals: Int) -> Int {
  var count = 0
  for seed in 0..deals {
    var game = Game(deal.numbered(u32(seed)))
    while not game.is_over() {
      if game.round.is_over() { game.begin_second_round() }
      game.play(choose(game.round, if game.round.mover() is :red { level } else { opponent }, seed))
    }

    if game.leader() == :red { count += 1 }
  }

  count
}

test "normal usually beats easy" { expect wins(:normal, :easy, 20) > 10 }

test "hard usually beats normal" {
  set_time_limit(120s)
  expect wins(:hard, :normal, 3) >= 2
}
