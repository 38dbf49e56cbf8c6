// Points in a swing, and the rhythm that several of them make together.

pub const steps = 24
const half_swing = steps / 2

pub type Phase = Int where 0 <= it < steps

// A step back, nothing, or a step forward.
pub type Tug = Int where -1 <= it <= 1

// The cosine of each gap from 0 to 12 steps, in billionths. These are rounded so that phases that
// should cancel out do so exactly, which floats wouldn't.
const cosines: [i32; 13] = [
  1_000_000_000, 965_925_826, 866_025_404, 707_106_781, 500_000_000, 258_819_045, 0,
  -258_819_045, -500_000_000, -707_106_781, -866_025_404, -965_925_826, -1_000_000_000,
]

pub fn shifted(phase: Phase, amount: Int) -> Phase { (phase + amount).floor_mod(steps) }

// The steps between two phases, the short way around.
pub fn gap(a: Phase, b: Phase) -> Int {
  claim 0 <= result <= 12
  claim shifted(a, result) == b or shifted(b, result) == a

  apart = (a - b).abs()
  min(apart, steps - apart)
}

// How well a step matches these phases. It's highest at their average around the circle.
fn agreement(phases: [Phase], step: Phase) -> Int {
  phases.sum(phase => Int(cosines[gap(phase, step)]))
}

// The combined rhythm is the step nearest to the phases' average, or the later of two that are
// equally near. Phases that cancel out have none.
pub fn rhythm(phases: [Phase]) -> Phase? {
  var here = agreement(phases, 0), has_risen = agreement(phases, steps - 1) <= here
  for step in 0..steps {
    next = agreement(phases, shifted(step, 1))
    if has_risen and next < here { return step }
    has_risen = here <= next
    here = next
  }

  none
}

// A phase that's exactly opposite the rhythm is pulled both ways alike, so it isn't tugged.
pub fn tug(phase: Phase, toward: Phase) -> Tug {
  claim (result == 0) == (gap(phase, toward) is 0 | 12)
  claim if result != 0 {
    gap(shifted(phase, result), toward) == gap(phase, toward) - 1
  }

  ahead = shifted(toward, -phase)
  if ahead == 0 or ahead == half_swing { 0 } else if ahead < half_swing { 1 } else { -1 }
}
