// A round: the players take turns, and each move is followed by one beat.
import ./board { Board, Color, Id, Metronome, Plank, metronome_count, plank_count, wedge_beats }

pub const beats_per_round = 10

pub type Beats = Int where 0 <= it <= beats_per_round
pub type Move = carry(Id, Plank) | hold(Id) | wedge(Plank)

pub table Refusal | message: Str {
  round_is_over   | "The round is over."
  not_yours       | "That metronome isn't yours."
  already_there   | "That metronome is already on that plank."
  already_wedged  | "That plank is already wedged."
}

pub data Round { board: Board, starter: Color, beats_played: Beats = 0 }

pub fn Round.mover(self) -> Color {
  if @beats_played % 2 == 0 { @starter } else { @starter.other() }
}

pub fn Round.is_over(self) -> Bool {
  @beats_played == beats_per_round or @board.owned_by(:red) == 0 or @board.owned_by(:blue) == 0
}

pub fn Round.refusal(self, move: Move) -> Refusal? {
  if @is_over() { return :round_is_over }
  match move {
    :carry(id, _) | :hold(id) if @board.metronomes[id].owner != @mover() => :not_yours
    :carry(id, plank) if @board.metronomes[id].plank == plank => :already_there
    :wedge(plank) if @board.is_wedged(plank) => :already_wedged
    else => none
  }
}

pub fn Round.legal_moves(self) -> List<Move> {
  claim every move in result { @refusal(move) is none }

  var moves = List<Move>()
  for id in 0..metronome_count {
    moves.push(:hold(id))
    for plank in 0..plank_count { moves.push(:carry(id, plank)) }
  }

  for plank in 0..plank_count { moves.push(:wedge(plank)) }
  moves.filter(move => @refusal(move) is none)
}

// These two are for the claims below, which say what a move does before its beat.
fn with_carried(board: Board, id: Id, plank: Plank) -> Board {
  var changed = board
  changed.metronomes[id] = Metronome { ..board.metronomes[id], plank }
  changed
}

fn with_wedge(board: Board, plank: Plank) -> Board {
  var changed = board
  changed.wedges[plank] = 2
  changed
}

// The round after this move and its beat.
pub fn Round.after(self, move: Move) -> Round {
  claim succeeds
    == (not @is_over() and match move {
      :carry(id, plank) =>
        @board.metronomes[id].owner == @mover() and @board.metronomes[id].plank != plank
      :hold(id) => @board.metronomes[id].owner == @mover()
      :wedge(plank) => @board.wedges[plank] == 0
    })

  claim if succeeds {
    result.mover() != @mover() and result.beats_played == @beats_played + 1
  }

  // The move is made, and then exactly one beat passes.
  claim if succeeds {
    result.board == match move {
      :carry(id, plank) => with_carried(@board, id, plank).after_beat()
      :hold(id) => @board.after_beat(id)
      :wedge(plank) => with_wedge(@board, plank).after_beat()
    }
  }

  // Only the metronome that's carried changes plank.
  claim if succeeds {
    every id, was in @board.metronomes {
      result.board.metronomes[id].plank
        == if move is :carry(carried, plank) and carried == id { plank } else { was.plank }
    }
  }

  claim if succeeds and move is :hold(id) {
    result.board.metronomes[id].phase == @board.metronomes[id].phase
  }

  // A wedge works at once, and is still there for the reply.
  claim if succeeds and move is :wedge(plank) {
    result.board.wedges[plank] == 1 and every id, was in @board.metronomes {
      if was.plank == plank {
        result.board.metronomes[id] == Metronome { ..was, phase: (was.phase + 1) % 24 }
      }
    }
  }

  if @refusal(move) is some(reason) { fail reason }
  var moved = @board, held: Id? = none
  match move {
    :carry(id, plank) => moved.metronomes[id].plank = plank
    :hold(id) => held = id
    :wedge(plank) => moved.wedges[plank] = wedge_beats
  }

  Round { ..self, board: moved.after_beat(held), beats_played: @beats_played + 1 }
}

// The board after each of the round's remaining beats, if nobody moved again.
pub fn Round.forecast(self) -> List<Board> {
  var boards = List<Board>(), latest = @board
  for _ in @beats_played..beats_per_round {
    latest = latest.after_beat()
    boards.push(latest)
  }

  boards
}

// The board after this many beats if nobody moved again, or at the round's end if that's sooner.
pub fn Round.left_alone(self, beats: Int = beats_per_round) -> Board {
  var later = @board
  for _ in 0..min(beats, beats_per_round - @beats_played) { later = later.after_beat() }
  later
}
