// The planks and their metronomes, and what one beat does to them.
part proofs/board

import ./phases { Phase }

pub const plank_count = 3
pub const metronome_count = 18

// A wedge lasts for the beat after its own move, and the one after the opponent's reply.
pub const wedge_beats = 2

pub type Plank = Int where 0 <= it < plank_count
pub type Id = Int where 0 <= it < metronome_count
pub type WedgeBeats = Int where 0 <= it <= wedge_beats

pub table Color | title: Str {
  red           | "Red"
  blue          | "Blue"
}

pub fn Color.other(self) -> Color {
  claim result != self

  if self is :red { :blue } else { :red }
}

pub fn ids_where(keep: fn(Id) -> Bool) -> List<Id> {
  claim every id in 0..18 { result.has(id) == keep(id) }

  var ids = List<Id>()
  for id in 0..metronome_count {
    if keep(id) { ids.push(id) }
  }

  ids
}

pub data Metronome { owner: Color, plank: Plank, phase: Phase }

pub data Board {
  metronomes: [Metronome; metronome_count],
  wedges: [WedgeBeats; plank_count] = [0; plank_count],
}

pub fn Board.is_wedged(self, plank: Plank) -> Bool { @wedges[plank] > 0 }

pub fn Board.owned_by(self, color: Color) -> Int {
  claim result + @metronomes.count(each => each.owner == color.other()) == 18

  @metronomes.count(each => each.owner == color)
}

pub fn Board.has_any_on(self, plank: Plank, color: Color) -> Bool {
  @metronomes.any(each => each.plank == plank and each.owner == color)
}

// For claims: each metronome on the plank counts once, whatever its color, and no other counts.
spec fn reach_on(board: Board, plank: Plank, step: Int) -> Int {
  board.metronomes.sum(each => if each.plank == plank {
    phases.cosine(each.phase - step)
  } else {
    0
  })
}

// The combined rhythm of all that's on the plank.
pub fn Board.rhythm(self, plank: Plank) -> Phase? {
  claim never panics
  claim (result is none) == every step in 0..24 { reach_on(self, plank, step) == 0 }
  claim if result is some(found) {
    reach_on(self, plank, found + 1) < reach_on(self, plank, found)
      and every step in 0..24 { reach_on(self, plank, step) <= reach_on(self, plank, found) }
  }

  // A plank that has fallen into step keeps its own time, and so does a lone metronome.
  claim every one in @metronomes {
    if one.plank == plank
        and @metronomes.all(each => each.plank != plank or each.phase == one.phase) {
      result == one.phase
    }
  }

  riding = @metronomes.filter(each => each.plank == plank).map(each => each.phase)
  prove every step in 0..=24 { phases.reach(riding, step) == reach_on(self, plank, step) }

  phases.rhythm(riding)
}

// How many have this one's color, plank and phase.
fn Board.team_size(self, member: Metronome) -> Int { @metronomes.count(each => each == member) }

// The rhythm that the plank tugs toward, if it tugs at all.
pub fn Board.pull(self, plank: Plank) -> Phase? {
  if @is_wedged(plank) { none } else { @rhythm(plank) }
}

fn next_phase(phase: Phase, pull: Phase?) -> Phase {
  tug = if pull is some(rhythm) { phases.tug(phase, rhythm) } else { 0 }
  phases.shifted(phase, 1 + tug)
}

// This reads only `self` and writes only the copy, so that all swing from the same moment. It's
// public, as `is_captured` is, so that proofs elsewhere can use the claims of `after_beat`.
pub fn Board.after_swings(self, held: Id?) -> Board {
  claim result.wedges == @wedges
  claim every id, was in @metronomes {
    result.metronomes[id].owner == was.owner and result.metronomes[id].plank == was.plank
  }

  // Each swings one step, plus a tug toward the rhythm that its plank had before the beat.
  claim every id, was in @metronomes {
    result.metronomes[id].phase
      == if held == id {
        was.phase
      } else if @wedges[was.plank] == 0 and @rhythm(was.plank) is some(rhythm) {
        (was.phase + 1 + phases.tug(was.phase, rhythm)) % 24
      } else {
        (was.phase + 1) % 24
      }
  }

  pulls = [@pull(0), @pull(1), @pull(2)]
  var next = self
  for id, metronome in @metronomes {
    if held != id {
      next.metronomes[id].phase = next_phase(metronome.phase, pulls[metronome.plank])
    }
  }

  next
}

fn Board.is_outnumbered(self, metronome: Metronome) -> Bool {
  rival = Metronome { ..metronome, owner: metronome.owner.other() }
  @team_size(rival) > @team_size(metronome)
}

// The rule of capture, for claims: the plank is free, and the other color has more than half of
// those on it at this exact phase.
pub spec fn is_captured(board: Board, one: Metronome) -> Bool {
  allies = board.metronomes.count(each => each == one)
  rivals = board.metronomes.count(each => {
    each.plank == one.plank and each.phase == one.phase and each.owner != one.owner
  })

  board.wedges[one.plank] == 0 and rivals > allies
}

fn Board.after_captures(self) -> Board {
  claim result.wedges == @wedges
  claim every id, was in @metronomes {
    result.metronomes[id].plank == was.plank
      and result.metronomes[id].phase == was.phase
      and (result.metronomes[id].owner != was.owner) == is_captured(self, was)
  }

  var next = self
  for id, metronome in @metronomes {
    if not @is_wedged(metronome.plank) and @is_outnumbered(metronome) {
      next.metronomes[id].owner = metronome.owner.other()
    }
  }

  next
}

// Everything but the held metronome swings, then groups capture, and then the wedges loosen.
pub fn Board.after_beat(self, held: Id? = none) -> Board {
  spec swung = @after_swings(held)
  claim every id, was in swung.metronomes {
    result.metronomes[id].plank == was.plank
      and result.metronomes[id].phase == was.phase
      and (result.metronomes[id].owner != was.owner) == is_captured(swung, was)
  }

  claim every plank in 0..plank_count { result.wedges[plank] == max(@wedges[plank] - 1, 0) }

  // Nobody loses a metronome unless an opponent's ends up at its exact phase on its plank.
  claim every id, now in result.metronomes {
    if now.owner != @metronomes[id].owner {
      any other, was in @metronomes { was.owner == now.owner and result.metronomes[other] == now }
    }
  }

  // A wedged plank passes no influence.
  claim every id, was in @metronomes {
    if @wedges[was.plank] > 0 and held != id {
      result.metronomes[id] == Metronome { ..was, phase: (was.phase + 1) % 24 }
    }
  }

  // Those that tick together on a plank stay together, unless one of them is held.
  claim every a, first in @metronomes {
    every b, second in @metronomes {
      if first.plank == second.plank and first.phase == second.phase and held != a and held != b {
        result.metronomes[a].phase == result.metronomes[b].phase
      }
    }
  }

  var next = @after_swings(held).after_captures()
  for plank in 0..plank_count {
    if next.is_wedged(plank) { next.wedges[plank] -= 1 }
  }

  next
}

// For claims: the two are the same position, except that every metronome has changed color.
pub spec fn is_swapped(a: Board, b: Board) -> Bool {
  a.wedges == b.wedges and every id, one in a.metronomes {
    b.metronomes[id].plank == one.plank
      and b.metronomes[id].phase == one.phase
      and b.metronomes[id].owner != one.owner
  }
}
