// Boards, moves and other helpers that several files of tests share.
import ./board { Board, Color, Metronome, Plank }
import ./deal
import ./phases { Phase }
import ./round { Move, Round }

pub fn red(plank: Plank, phase: Phase) -> Metronome { Metronome { owner: :red, plank, phase } }
pub fn blue(plank: Plank, phase: Phase) -> Metronome { Metronome { owner: :blue, plank, phase } }

// These come first. The rest are parked on the last plank, in one group of alternating colors.
pub fn board_with(first: [Metronome]) -> Board {
  var result = Board { metronomes: [red(2, 0); 18] }
  for id in 0..18 {
    result.metronomes[id] = first.get(id) else if id % 2 == 0 { red(2, 0) } else { blue(2, 0) }
  }

  result
}

// One of the legal moves, picked by a drawn number.
pub fn pick_move(round: Round, choice: u8) -> Move {
  moves = round.legal_moves()
  moves[Int(choice) % moves.size]
}

// Each position of a round that's played from a deal, up to and including its end. A generated
// Round seldom has the slow, late captures that these do.
pub fn positions(seed: u32, choices: [u8; 10]) -> List<Round> {
  var now = Round { board: deal.numbered(seed), starter: :red }
  var seen: List<Round> = [now]
  while not now.is_over() {
    now = now.after(pick_move(now, choices[now.beats_played]))
    seen.push(now)
  }

  seen
}

// For models: the board after this many beats with no moves, or as soon as one side has everything.
pub fn after_waiting(board: Board, beats: Int) -> Board {
  var later = board
  for _ in 0..beats {
    if later.metronomes.all(one => one.owner == later.metronomes[0].owner) { break }
    later = later.after_beat()
  }

  later
}

pub fn count_on(board: Board, plank: Plank, color: Color) -> Int {
  board.metronomes.count(one => one.plank == plank and one.owner == color)
}

pub fn without_color(line: Str) -> Text {
  line.replace("\u{1b}[1;91m", "").replace("\u{1b}[1;94m", "").replace("\u{1b}[0m", "")
}
