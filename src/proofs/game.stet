// Why any start of a game's history is itself a game.
part of game

proof fn beats_are_recorded(game: Game, at: Int) {
  require 0 <= at <= game.history.size
  claim game.position(at).beats_played <= at
  decreases at

  if at > 0 { beats_are_recorded(game, at - 1) }
}

proof fn rounds_are_in_order(game: Game, at: Int) {
  require 0 <= at <= game.history.size
  claim game.position(at).number() <= game.round.number()
  decreases game.history.size - at

  if at < game.history.size { rounds_are_in_order(game, at + 1) }
}
