// A match is two rounds on one deal. In the second, Blue takes over Red's opening position and
// moves first, so that neither the deal nor the first move favors anyone.
part proofs/game

import ./board { Board, Color, is_swapped }
import ./round { Move, Round }

// A move, and the position that it was made in.
pub data Turn { before: Round, move: Move }

pub type Game {
  pub readonly round: Round,
  pub readonly history: List<Turn> = [],  // The moves of both rounds, for charts, recaps and undo.
  pub readonly first_ending: Board? = none,  // This is kept for the score.
}
  claim @history.size >= @round.beats_played
  claim (@round.number() == 1) == (@first_ending is none)

  // The history starts with the match, and each of its moves led to the next position. Only a board
  // that's all one color, which is never dealt, gets to the second round with no moves.
  claim @position(0).beats_played == 0 and (@position(0).number() == 1 or @position(0).is_over())
  claim every at, turn in @history { leads_to(turn, @position(at + 1)) }

// For claims: the position in which this many moves had been made.
spec fn Game.position(self, moves: Int) -> Round {
  if 0 <= moves < @history.size { @history[moves].before } else { @round }
}

// For claims: the move was legal, and `next` is what it left. Or else it ended the first round, and
// `next` opens the second.
spec fn leads_to(turn: Turn, next: Round) -> Bool {
  after = turn.before.after(turn.move) catch _ { return false }
  next == after
    or (after.is_over() and after.number() == 1 and next.number() == 2 and next.beats_played == 0)
}

// For claims: the board that this round began with.
pub spec fn Game.opening(self) -> Board {
  if @round.beats_played == 0 { return @round.board }
  @history[@history.size - @round.beats_played].before.board
}

// The board before each of this round's beats.
pub fn Game.earlier(self) -> List<Board> {
  claim result.size == @round.beats_played
  claim every beat, board in result {
    board == @history[@history.size - @round.beats_played + beat].before.board
  }

  @history.last_items(@round.beats_played).map(turn => turn.before.board)
}

pub fn Game.new(deal: Board) -> Game {
  claim result.round.board == deal
    and result.round.beats_played == 0
    and result.round.number() == 1
    and result.history.is_empty()

  Game { round: Round { board: deal, starter: :red } }
}

pub fn Game.is_over(self) -> Bool {
  // The match doesn't end until Blue has had its whole round as the first mover.
  claim result == (@round.starter == :blue and @round.is_over())

  @round.number() == 2 and @round.is_over()
}

pub fn Game.play(edit self, move: Move) {
  claim fails == ((old @round).refusal(move) is not none)
  claim if fails { identical(self, old self) }
  claim if succeeds {
    @round == (old @round).after(move) and @first_ending == old @first_ending
  }

  claim if succeeds {
    @history == old @history + [Turn { before: old @round, move }]
  }

  claim @opening() == (old self).opening()

  next = @round.after(move)
  @history.push(Turn { before: @round, move })
  @round = next
}

pub fn Game.begin_second_round(edit self) {
  proved require @round.number() == 1 and @round.is_over()
  claim @first_ending == old @round.board and @history == old @history
  claim @round.beats_played == 0 and @round.mover() == :blue

  // It's the first round's opening again, and not its ending, with every color changed.
  claim is_swapped((old self).opening(), @round.board)

  var swapped = @earlier().first() else @round.board
  for edit metronome in swapped.metronomes { metronome.owner = metronome.owner.other() }
  self = Game {
    round: Round { board: swapped, starter: :blue },
    history: @history,
    first_ending: @round.board,
  }
}

// The game as it stood before this move of its history.
pub fn Game.before_move(self, at: Int) -> Game {
  require 0 <= at < @history.size
  claim result.round == @history[at].before and result.history == @history[..at]
  claim result.first_ending == if result.round.number() == 1 { none } else { @first_ending }
  claim not result.is_over()

  proof beats_are_recorded(self, at)
  proof rounds_are_in_order(self, at)
  earlier_round = @history[at].before
  Game {
    round: earlier_round,
    history: @history[..at],
    first_ending: if earlier_round.number() == 1 { none } else { @first_ending },
  }
}

// What this color owns now, plus what it ended the first round with.
pub fn Game.score(self, color: Color) -> Int {
  spec now = @round.board.metronomes.count(each => each.owner == color)
  claim result == match @first_ending {
    some(ending) => now + ending.metronomes.count(each => each.owner == color)
    none => now
  }

  @round.board.owned_by(color) + (@first_ending?.owned_by(color) else 0)
}

// Each metronome scores once in each round, for one side or the other.
pub proof fn no_point_is_lost(game: Game) {
  claim game.score(:red) + game.score(:blue) == if game.round.number() == 1 { 18 } else { 36 }
}

pub fn Game.leader(self) -> Color? {
  claim every color: Color { (result == color) == (@score(color) > @score(color.other())) }

  lead = @score(:red) - @score(:blue)
  if lead > 0 { :red } else if lead < 0 { :blue } else { none }
}
