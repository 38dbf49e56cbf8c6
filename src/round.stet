// A round: the players take turns, and each move is followed by one beat.
import ./board { Board, Color, Id, Metronome, Plank, metronome_count, plank_count, wedge_beats }

pub const beats_per_round = 10

pub type Beats = Int where 0 <= it <= beats_per_round
pub type Move = carry(Id, Plank) | hold(Id) | wedge(Plank)

// Among equally good moves, holds come first, then wedges, then carries. That goes for the
// computer's choice, the rows of a list and their replies.
pub table kind_order(move: Move) -> Int {
  :hold(_)     => 0
  :wedge(_)    => 1
  :carry(_, _) => 2
}

pub table Refusal | message: Str {
  round_is_over   | "The round is over."
  not_yours       | "That metronome isn't yours."
  already_there   | "That metronome is already on that plank."
  already_wedged  | "That plank is already wedged."
}

pub data Round { board: Board, starter: Color, beats_played: Beats = 0 }

// Which round of its match this is. Ask this, and leave `starter` for whose turn it is.
pub fn Round.number(self) -> Int {
  // Red starts the first round, and Blue the second.
  claim (result == 1) == (@starter == :red) and (result == 2) == (@starter == :blue)

  if @starter is :red { 1 } else { 2 }
}

pub fn Round.mover(self) -> Color {
  claim (result == @starter) == (@beats_played % 2 == 0)

  if @beats_played % 2 == 0 { @starter } else { @starter.other() }
}

pub fn Round.is_over(self) -> Bool {
  // A round ends after ten beats, or as soon as all the metronomes are one color.
  claim result
    == (@beats_played == 10
      or every one in @board.metronomes { one.owner == @board.metronomes[0].owner })

  @beats_played == beats_per_round or @board.owned_by(:red) == 0 or @board.owned_by(:blue) == 0
}

pub fn Round.refusal(self, move: Move) -> Refusal? {
  if @is_over() { return :round_is_over }
  match move {
    :carry(id, _) | :hold(id) if @board.metronomes[id].owner != @mover() => :not_yours
    :carry(id, plank) if @board.metronomes[id].plank == plank => :already_there
    :wedge(plank) if @board.is_wedged(plank) => :already_wedged
    else => none
  }
}

// Every move that can be named, whether it's legal or not.
fn all_moves() -> List<Move> {
  claim every move: Move { result.count(each => each == move) == 1 }

  var moves = List<Move>()
  for id in 0..metronome_count {
    invariant every move: Move {
      moves.count(each => each == move) == Int(move is :hold(done) | :carry(done, _) and done < id)
    }

    moves.push(:hold(id))
    for plank in 0..plank_count {
      invariant every move: Move {
        moves.count(each => each == move) == match move {
          :hold(done) => Int(done <= id)
          :carry(done, to) => Int(done < id or (done == id and to < plank))
          :wedge(_) => 0
        }
      }

      moves.push(:carry(id, plank))
    }
  }

  for plank in 0..plank_count {
    invariant every move: Move {
      moves.count(each => each == move) == if move is :wedge(done) { Int(done < plank) } else { 1 }
    }

    moves.push(:wedge(plank))
  }

  moves
}

pub fn Round.legal_moves(self) -> List<Move> {
  claim every move in result { @refusal(move) is none }
  claim every move: Move {
    if @refusal(move) is none { result.has(move) }
  }

  claim every move: Move { result.count(each => each == move) <= 1 }

  // There's no pass, so nobody may be left without a move.
  claim result.is_empty() == @is_over()

  prove every id, one in @board.metronomes {
    if not @is_over() and one.owner == @mover() { @refusal(:hold(id)) is none }
  }

  all_moves().filter(move => @refusal(move) is none)
}

// For claims: the board after a carry or a wedge, before its beat. `Round.after` is stated with
// these two, and proofs/twins.stet follows a move through them.
pub spec fn with_carried(board: Board, id: Id, plank: Plank) -> Board {
  var changed = board
  changed.metronomes[id] = Metronome { ..board.metronomes[id], plank }
  changed
}

pub spec fn with_wedge(board: Board, plank: Plank) -> Board {
  var changed = board
  changed.wedges[plank] = 2
  changed
}

// The round after this move and its beat.
pub fn Round.after(self, move: Move) -> Round {
  claim succeeds
    == (not @is_over() and match move {
      :carry(id, plank) =>
        @board.metronomes[id].owner == @mover() and @board.metronomes[id].plank != plank
      :hold(id) => @board.metronomes[id].owner == @mover()
      :wedge(plank) => @board.wedges[plank] == 0
    })

  claim if succeeds {
    result.mover() != @mover() and result.beats_played == @beats_played + 1
  }

  // The move is made, and then exactly one beat passes.
  claim if succeeds {
    result.board == match move {
      :carry(id, plank) => with_carried(@board, id, plank).after_beat()
      :hold(id) => @board.after_beat(id)
      :wedge(plank) => with_wedge(@board, plank).after_beat()
    }
  }

  // Only the metronome that's carried changes plank.
  claim if succeeds {
    every id, was in @board.metronomes {
      result.board.metronomes[id].plank
        == if move is :carry(carried, plank) and carried == id { plank } else { was.plank }
    }
  }

  claim if succeeds and move is :hold(id) {
    result.board.metronomes[id].phase == @board.metronomes[id].phase
  }

  // A wedge works at once, and is still there for the reply.
  claim if succeeds and move is :wedge(plank) {
    result.board.wedges[plank] == 1 and every id, was in @board.metronomes {
      if was.plank == plank {
        result.board.metronomes[id] == Metronome { ..was, phase: (was.phase + 1) % 24 }
      }
    }
  }

  if @refusal(move) is some(reason) { fail reason }
  var moved = @board, held: Id? = none
  match move {
    :carry(id, plank) => moved.metronomes[id].plank = plank
    :hold(id) => held = id
    :wedge(plank) => moved.wedges[plank] = wedge_beats
  }

  Round { ..self, board: moved.after_beat(held), beats_played: @beats_played + 1 }
}

// The same, for a move that's known to be legal.
pub fn Round.after_legal(self, move: Move) -> Round {
  @after(move) catch _ { panic("a legal move was refused") }
}

// For claims: the board after this many beats with no moves.
pub spec fn after_quiet_beats(board: Board, beats: Int) -> Board {
  if beats <= 0 { board } else { after_quiet_beats(board, beats - 1).after_beat() }
}

// For claims: the board at the round's end, if nobody moved again.
pub spec fn at_end(round: Round) -> Board {
  after_quiet_beats(round.board, 10 - round.beats_played)
}

pub spec fn would_own(round: Round, color: Color) -> Int {
  at_end(round).metronomes.count(one => one.owner == color)
}

pub spec fn would_own_on(round: Round, plank: Plank, color: Color) -> Int {
  at_end(round).metronomes.count(one => one.plank == plank and one.owner == color)
}

// Once one side has everything, further beats change no owner.
pub proof fn stays_decided(board: Board, decided: Int, beats: Int) {
  spec owners = after_quiet_beats(board, decided).metronomes

  require 0 <= decided <= beats
  require every one in owners { one.owner == owners[0].owner }

  claim every id, one in after_quiet_beats(board, beats).metronomes {
    one.owner == owners[id].owner
  }

  decreases beats

  if decided < beats { stays_decided(board, decided, beats - 1) }
}

spec fn Round.would_be_over(self, beats: Int) -> Bool {
  board = after_quiet_beats(@board, beats)
  Round { ..self, board, beats_played: @beats_played + beats }.is_over()
}

// The board after each of the round's remaining beats, if nobody moved again.
pub fn Round.forecast(self) -> List<Board> {
  claim result.size <= 10 - @beats_played
  claim every at, board in result { board == after_quiet_beats(@board, at + 1) }

  // It shows no beat after the round would be over, and leaves out none before that.
  claim every beats in 0..=result.size { @would_be_over(beats) == (beats == result.size) }

  var boards = List<Board>(), later = self
  while not later.is_over() {
    later.board = later.board.after_beat()
    later.beats_played += 1
    boards.push(later.board)
  }

  boards
}

// The board after this many beats if nobody moved again, or after the tenth if that's sooner. It's
// for counting who owns what, so it needn't stop when one side has everything, as `forecast` does.
pub fn Round.left_alone(self, beats: Int = beats_per_round) -> Board {
  claim result == after_quiet_beats(@board, min(beats, 10 - @beats_played))

  var later = @board
  for _ in 0..min(beats, beats_per_round - @beats_played) { later = later.after_beat() }
  later
}
