import ./deal
import ./samples { pick_move }

fn play_round(edit game: Game, choices: [u8; 10]) {
  while not game.round.is_over() {
    game.play(pick_move(game.round, choices[game.round.beats_played]))
  }
}

test "the same play in both rounds is a draw" (seed: u32, choices: [u8; 10]) {
  var game = Game(deal.numbered(seed))
  play_round(edit game, choices)
  expect not game.is_over()
  game.begin_second_round()
  expect game.round.mover() == :blue
  play_round(edit game, choices)
  expect game.is_over()
  expect game.score(:red) == 18 and game.score(:blue) == 18
  expect game.leader() is none
}

test "the score adds up both rounds" (seed: u32, first: [u8; 10], second: [u8; 10]) {
  var game = Game(deal.numbered(seed))
  play_round(edit game, first)
  banked = game.round.board.metronomes.count(one => one.owner == :red)
  game.begin_second_round()
  play_round(edit game, second)
  expect game.score(:red) == banked + game.round.board.metronomes.count(one => one.owner == :red)
  expect game.score(:red) + game.score(:blue) == 36
}

test "the history has the moves of both rounds" (seed: u32, choices: [u8; 20]) {
  var game = Game(deal.numbered(seed)), made = List<Turn>()
  while not game.is_over() {
    if game.round.is_over() { game.begin_second_round() }
    move = pick_move(game.round, choices[made.size])
    made.push(Turn { before: game.round, move })
    game.play(move)
    expect game.history == made
    expect game.earlier() == made
      .filter(turn => turn.before.number() == game.round.number())
      .map(turn => turn.before.board)
  }
}

test "a game can go back to before any of its moves" (seed: u32, choices: [u8; 20]) {
  var game = Game(deal.numbered(seed)), past = List<Game>()
  while not game.is_over() {
    if game.round.is_over() { game.begin_second_round() }
    past.push(game)
    game.play(pick_move(game.round, choices[game.history.size]))
    for at, earlier in past { expect game.before_move(at) == earlier }
  }
}
