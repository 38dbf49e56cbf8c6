// Boards for tests.
import ./board { Board, Metronome, Plank }
import ./phases { Phase }

pub fn red(plank: Plank, phase: Phase) -> Metronome { Metronome { owner: :red, plank, phase } }
pub fn blue(plank: Plank, phase: Phase) -> Metronome { Metronome { owner: :blue, plank, phase } }

// These come first. The rest are parked on the last plank, in one group of alternating colors.
pub fn board_with(first: [Metronome]) -> Board {
  var result = Board { metronomes: [red(2, 0); 18] }
  for id in 0..18 {
    result.metronomes[id] = first.get(id) else if id % 2 == 0 { red(2, 0) } else { blue(2, 0) }
  }

  result
}
