// Points in a swing, and the rhythm that several of them make together.
part proofs/phases

pub const steps = 24
const half_swing = steps / 2

pub type Phase = Int where 0 <= it < steps

// A step back, nothing, or a step forward.
pub type Tug = Int where -1 <= it <= 1

// The cosine of each gap from 0 to 12 steps, in billionths. These are rounded so that phases that
// should cancel out do so exactly, which floats wouldn't.
const cosines: [i32; 13] = [
  1_000_000_000, 965_925_826, 866_025_404, 707_106_781, 500_000_000, 258_819_045, 0,
  -258_819_045, -500_000_000, -707_106_781, -866_025_404, -965_925_826, -1_000_000_000,
]

pub fn shifted(phase: Phase, amount: Int) -> Phase { (phase + amount).floor_mod(steps) }

// The steps between two phases, the short way around.
pub fn gap(a: Phase, b: Phase) -> Int {
  claim 0 <= result <= 12
  claim shifted(a, result) == b or shifted(b, result) == a

  apart = (a - b).abs()
  min(apart, steps - apart)
}

// The cosine of any number of steps, in billionths. Claims have this table to themselves, so that a
// slip in `cosines` or `gap` can't change both them and the code.
pub spec fn cosine(apart: Int) -> Int {
  match apart.floor_mod(24) {
    0 => 1_000_000_000
    1 | 23 => 965_925_826
    2 | 22 => 866_025_404
    3 | 21 => 707_106_781
    4 | 20 => 500_000_000
    5 | 19 => 258_819_045
    6 | 18 => 0
    7 | 17 => -258_819_045
    8 | 16 => -500_000_000
    9 | 15 => -707_106_781
    10 | 14 => -866_025_404
    11 | 13 => -965_925_826
    else => -1_000_000_000
  }
}

// With each phase as an arrow on a circle, this is how far their sum reaches toward a step. The
// nearer a step is to their average, the further it reaches.
pub spec fn reach(phases: [Phase], step: Int) -> Int { phases.sum(phase => cosine(phase - step)) }

// How well a step matches these phases. It's highest at their average around the circle.
fn agreement(phases: [Phase], step: Phase) -> Int {
  claim result == reach(phases, step)

  phases.sum(phase => Int(cosines[gap(phase, step)]))
}

// The combined rhythm is the step nearest to the phases' average, or the later of two that are
// equally near. Phases that cancel out have none.
pub fn rhythm(phases: [Phase]) -> Phase? {
  claim (result is none) == every step in 0..24 { reach(phases, step) == 0 }
  claim if result is some(found) { reach(phases, found + 1) < reach(phases, found) }

  // The code stops at the first peak. With a game's 18 phases or fewer, no other step is higher.
  claim if result is some(found) {
    is_peak(phases, found) and every earlier in 0..found { not is_peak(phases, earlier) }
  }

  claim if result is some(found) and phases.size <= 18 {
    every step in 0..24 { reach(phases, step) <= reach(phases, found) }
  }

  // Phases that are all in step have that step as their rhythm.
  claim if 1 <= phases.size <= 18 and phases.all(phase => phase == phases[0]) {
    result == phases[0]
  }

  prove if phases.size > 0 and phases.all(phase => phase == phases[0]) {
    every step in 0..24 {
      reach(phases, step) == phases.size * cosine(phases[0] - step)
    }
  }

  proof reach_wraps(phases, -1, 23)
  proof reach_wraps(phases, 24, 0)
  var here = agreement(phases, 0), has_risen = agreement(phases, steps - 1) <= here
  for step in 0..steps {
    invariant here == reach(phases, step) and has_risen == (reach(phases, step - 1) <= here)
    invariant every earlier in 0..step { not is_peak(phases, earlier) }

    next = agreement(phases, shifted(step, 1))
    proof peak_is_highest(phases, step)
    if has_risen and next < here { return step }
    has_risen = here <= next
    here = next
  }

  prove every step in 0..24 { reach(phases, step) == 0 } by { no_peak_is_flat(phases, step) }
  none
}

// A phase that's exactly opposite the rhythm is pulled both ways alike, so it isn't tugged.
pub fn tug(phase: Phase, toward: Phase) -> Tug {
  claim (result == 0) == (gap(phase, toward) is 0 | 12)
  claim if result != 0 {
    gap(shifted(phase, result), toward) == gap(phase, toward) - 1
  }

  ahead = shifted(toward, -phase)
  if ahead == 0 or ahead == half_swing { 0 } else if ahead < half_swing { 1 } else { -1 }
}
