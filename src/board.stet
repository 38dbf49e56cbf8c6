// The planks and their metronomes, and what one beat does to them.
import ./phases { Phase }

pub const plank_count = 3
pub const metronome_count = 18

// A wedge lasts for the beat after its own move, and the one after the opponent's reply.
pub const wedge_beats = 2

pub type Plank = Int where 0 <= it < plank_count
pub type Id = Int where 0 <= it < metronome_count
pub type WedgeBeats = Int where 0 <= it <= wedge_beats

pub table Color | title: Str {
  red           | "Red"
  blue          | "Blue"
}

pub fn Color.other(self) -> Color {
  if self is :red { :blue } else { :red }
}

pub data Metronome { owner: Color, plank: Plank, phase: Phase }

pub data Board {
  metronomes: [Metronome; metronome_count],
  wedges: [WedgeBeats; plank_count] = [0; plank_count],
}

pub fn Board.is_wedged(self, plank: Plank) -> Bool { @wedges[plank] > 0 }

pub fn Board.owned_by(self, color: Color) -> Int { @metronomes.count(each => each.owner == color) }

// The combined rhythm of all that's on the plank.
pub fn Board.rhythm(self, plank: Plank) -> Phase? {
  phases.rhythm(@metronomes.filter(each => each.plank == plank).map(each => each.phase))
}

// How many of this color are on the plank at exactly this phase.
pub fn Board.team_size(self, color: Color, plank: Plank, phase: Phase) -> Int {
  @metronomes.count(each => each.owner == color and each.plank == plank and each.phase == phase)
}

// The rhythm that the plank tugs toward, if it tugs at all.
pub fn Board.pull(self, plank: Plank) -> Phase? {
  if @is_wedged(plank) { none } else { @rhythm(plank) }
}

fn next_phase(phase: Phase, pull: Phase?) -> Phase {
  tug = if pull is some(rhythm) { phases.tug(phase, rhythm) } else { 0 }
  phases.shifted(phase, 1 + tug)
}

// This reads only `self` and writes only the copy, so that all swing from the same moment.
fn Board.after_swings(self, held: Id?) -> Board {
  pulls = [@pull(0), @pull(1), @pull(2)]
  var next = self
  for id, metronome in @metronomes {
    if held != id {
      next.metronomes[id].phase = next_phase(metronome.phase, pulls[metronome.plank])
    }
  }

  next
}

fn Board.is_outnumbered(self, metronome: Metronome) -> Bool {
  Metronome { owner, plank, phase } = metronome
  @team_size(owner.other(), plank, phase) > @team_size(owner, plank, phase)
}

fn Board.after_captures(self) -> Board {
  var next = self
  for id, metronome in @metronomes {
    if not @is_wedged(metronome.plank) and @is_outnumbered(metronome) {
      next.metronomes[id].owner = metronome.owner.other()
    }
  }

  next
}

// Everything but the held metronome swings, then groups capture, and then the wedges loosen.
pub fn Board.after_beat(self, held: Id? = none) -> Board {
  var next = @after_swings(held).after_captures()
  for plank in 0..plank_count {
    if next.is_wedged(plank) { next.wedges[plank] -= 1 }
  }

  next
}
