// A match is two rounds on one deal. In the second, Blue takes over Red's opening position and
// moves first, so that neither the deal nor the first move favors anyone.
import ./board { Board, Color }
import ./round { Move, Round }

pub type Game {
  pub readonly round: Round,
  pub readonly earlier: List<Board> = [],    // The board before each of this round's beats.
  pub readonly first_ending: Board? = none,  // This is set when the second round begins.
}
  claim @earlier.size == @round.beats_played

pub fn Game.new(deal: Board) -> Game { Game { round: Round { board: deal, starter: :red } } }

pub fn Game.round_number(self) -> Int {
  if @first_ending is none { 1 } else { 2 }
}

pub fn Game.is_over(self) -> Bool { @round_number() == 2 and @round.is_over() }

pub fn Game.play(edit self, move: Move) {
  claim fails == ((old @round).refusal(move) is not none)
  claim if fails { identical(self, old self) }
  claim if succeeds {
    @round == (old @round).after(move) and @first_ending == old @first_ending
  }

  next = @round.after(move)
  @earlier.push(@round.board)
  @round = next
}

pub fn Game.begin_second_round(edit self) {
  require @round.is_over() and @round_number() == 1

  var swapped = @earlier.first() else @round.board
  for edit metronome in swapped.metronomes { metronome.owner = metronome.owner.other() }
  self = Game { round: Round { board: swapped, starter: :blue }, first_ending: @round.board }
}

// What this color owns now, plus what it ended the first round with.
pub fn Game.score(self, color: Color) -> Int {
  @round.board.owned_by(color) + (@first_ending?.owned_by(color) else 0)
}

pub fn Game.leader(self) -> Color? {
  claim every color: Color { (result == color) == (@score(color) > @score(color.other())) }

  lead = @score(:red) - @score(:blue)
  if lead > 0 { :red } else if lead < 0 { :blue } else { none }
}
