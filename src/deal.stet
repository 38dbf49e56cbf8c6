// Opening positions.
import random
import ./board { Board, Color, Metronome, metronome_count, plank_count }
import ./phases
import ./round { Round, after_quiet_beats }

const per_plank = metronome_count / plank_count

// Each plank gets as many red as blue, all at different phases. They're in order of phase, so
// that their letters read from left to right.
fn scatter(edit rng: random.Rng) -> Board {
  var board = Board { metronomes: [Metronome { owner: :red, plank: 0, phase: 0 }; metronome_count] }
  all_phases = List.filled_by(phases.steps, step => step)
  for plank in 0..plank_count {
    var owners = List.filled_by(per_plank, slot => Color.all[slot % 2])
    rng.shuffle(edit owners)
    for slot, phase in rng.sample(all_phases, per_plank).sorted() {
      board.metronomes[plank * per_plank + slot] = Metronome { owner: owners[slot], plank, phase }
    }
  }

  board
}

// A position that would end level if nobody moved, so that it's the moves that decide a round.
pub fn numbered(seed: u32) -> Board {
  claim result.wedges == [0, 0, 0]
  claim after_quiet_beats(result, 10).metronomes.count(each => each.owner == :red) == 9

  var rng = random.new(seed)
  loop {
    board = scatter(edit rng)
    ending = Round { board, starter: :red }.left_alone()
    if ending.owned_by(:red) == ending.owned_by(:blue) { return board }
  }
}
