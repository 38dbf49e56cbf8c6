// Why `rhythm` may stop at the first peak. Around the circle, `reach` is a cosine wave, so it has
// one peak unless it's flat. The cosines are rounded, but by too little to add another.
part of phases

spec fn slope(phases: [Phase], step: Int) -> Int { reach(phases, step + 1) - reach(phases, step) }

spec fn is_peak(phases: [Phase], step: Int) -> Bool {
  slope(phases, step - 1) >= 0 and slope(phases, step) < 0
}

proof fn reach_wraps(phases: [Phase], a: Int, b: Int) {
  require a.floor_mod(24) == b.floor_mod(24)
  claim reach(phases, a) == reach(phases, b)
}

proof fn reach_is_opposite(phases: [Phase], step: Int) {
  claim reach(phases, step + 12) == -reach(phases, step)
}

// With no peak to stop it, a rise goes on around the circle.
proof fn keeps_rising(phases: [Phase], step: Int, count: Int) {
  require every each in 0..24 { not is_peak(phases, each) }
  require count >= 0, slope(phases, step - 1) >= 0
  claim reach(phases, step) <= reach(phases, step + count) and slope(phases, step + count - 1) >= 0
  decreases count

  if count > 0 {
    keeps_rising(phases, step, count - 1)
    spec last = step + count - 1
    reach_wraps(phases, last - 1, last.floor_mod(24) - 1)
    reach_wraps(phases, last, last.floor_mod(24))
    reach_wraps(phases, last + 1, last.floor_mod(24) + 1)
  }
}

proof fn no_peak_is_flat(phases: [Phase], step: Int) {
  require every each in 0..24 { not is_peak(phases, each) }
  claim reach(phases, step) == 0

  reach_is_opposite(phases, step - 1)
  reach_is_opposite(phases, step)
  reach_is_opposite(phases, step + 11)
  reach_is_opposite(phases, step + 12)
  if slope(phases, step - 1) < 0 { keeps_rising(phases, step + 12, 12) }
  keeps_rising(phases, step, 12)
  keeps_rising(phases, step + 12, 12)
}

// Every cosine is made of whole multiples of four of them. This is how many of `base` it takes.
spec fn multiple(apart: Int, base: Int) -> Int {
  size = cosine(apart).abs()
  times = match (size, base) {
    (1_000_000_000, 500_000_000) => 2
    (707_106_781, 965_925_826) => 1
    (707_106_781, 258_819_045) => -1
    else => if size == base { 1 } else { 0 }
  }

  if cosine(apart) < 0 { -times } else { times }
}

spec fn multiple_in_slope(phases: [Phase], step: Int, base: Int) -> Int {
  phases.sum(phase => multiple(phase - step - 1, base) - multiple(phase - step, base))
}

// Up to 18 of each can't add up to nearly nothing.
proof fn no_tiny_total(a: Int, b: Int, c: Int, d: Int) {
  require -18 <= b <= 18, -18 <= c <= 18, -18 <= d <= 18
  claim not (-1000 < 500_000_000 * a + 866_025_404 * b + 965_925_826 * c + 258_819_045 * d < 0) by {
    cases b
  }
}

proof fn no_tiny_fall(phases: [Phase], step: Int) {
  require phases.size <= 18
  claim not (-1000 < slope(phases, step) < 0)

  spec a = multiple_in_slope(phases, step, 500_000_000)
  spec b = multiple_in_slope(phases, step, 866_025_404)
  spec c = multiple_in_slope(phases, step, 965_925_826)
  spec d = multiple_in_slope(phases, step, 258_819_045)
  prove slope(phases, step) == 500_000_000 * a + 866_025_404 * b + 965_925_826 * c + 258_819_045 * d
  prove -phases.size <= b <= phases.size
  prove -phases.size <= c <= phases.size
  prove -phases.size <= d <= phases.size
  no_tiny_total(a, b, c, d)
}

spec fn sine(apart: Int) -> Int { cosine(apart - 6) }

// A wave's slopes on each side of one step decide its slope further `ahead`. This is how far the
// rounded slopes are from that.
spec fn rounding_error(before: Int, after: Int, later: Int, ahead: Int) -> Int {
  sine(1) * later - sine(ahead + 1) * after + sine(ahead) * before
}

spec fn slope_of_one(apart: Int) -> Int { cosine(apart - 1) - cosine(apart) }

proof fn one_is_a_wave(apart: Int, ahead: Int) {
  require 0 <= ahead <= 10
  claim rounding_error(
    slope_of_one(apart + 1),
    slope_of_one(apart),
    slope_of_one(apart - ahead),
    ahead,
  ) <= 5_000_000_000 by {
    cases apart.floor_mod(24)
  }
}

proof fn sum_is_a_wave(phases: [Phase], step: Int, ahead: Int) {
  require 0 <= ahead <= 10
  claim rounding_error(
    slope(phases, step - 1),
    slope(phases, step),
    slope(phases, step + ahead),
    ahead,
  ) <= 5_000_000_000 * phases.size

  if phases.last() is some(last) {
    spec rest = phases[..phases.size - 1]
    sum_is_a_wave(rest, step, ahead)
    one_is_a_wave(last - step, ahead)

    // The last phase adds its own part to each of the three slopes, and so its own error.
    prove slope(phases, step - 1) == slope(rest, step - 1) + slope_of_one(last - step + 1)
    prove slope(phases, step) == slope(rest, step) + slope_of_one(last - step)
    prove slope(phases, step + ahead)
      == slope(rest, step + ahead) + slope_of_one(last - step - ahead)
  }
}

// After a peak, it falls for half the circle.
proof fn keeps_falling(phases: [Phase], peak: Int, ahead: Int) {
  require phases.size <= 18, is_peak(phases, peak), 0 <= ahead < 12
  claim slope(phases, peak + ahead) <= 0

  no_tiny_fall(phases, peak)
  if ahead <= 10 { sum_is_a_wave(phases, peak, ahead) }
  reach_is_opposite(phases, peak - 1)
}

proof fn stays_between(phases: [Phase], peak: Int, from: Int, to: Int) {
  require phases.size <= 18, is_peak(phases, peak), 0 <= from <= to <= 12
  claim reach(phases, peak + to) <= reach(phases, peak + from)
  decreases to

  if from < to {
    stays_between(phases, peak, from, to - 1)
    keeps_falling(phases, peak, to - 1)
  }
}

proof fn peak_is_highest(phases: [Phase], peak: Int) {
  claim if phases.size <= 18 and is_peak(phases, peak) {
    every step in 0..24 { reach(phases, step) <= reach(phases, peak) }
  }

  if phases.size <= 18 and is_peak(phases, peak) {
    prove every step in 0..24 { reach(phases, step) <= reach(phases, peak) } by {
      spec ahead = (step - peak).floor_mod(12)
      stays_between(phases, peak, 0, ahead)
      stays_between(phases, peak, ahead, 12)
      reach_is_opposite(phases, peak)
      if (step - peak).floor_mod(24) < 12 {
        reach_wraps(phases, step, peak + ahead)
      } else {
        reach_wraps(phases, step, peak + ahead + 12)
      }
    }
  }
}
