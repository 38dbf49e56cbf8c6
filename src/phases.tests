import math { tau }

test "the cosines are right to a billionth" {
  for apart, cosine in cosines {
    expect F64(cosine) == ((F64(apart) * tau / 24.0).cos() * 1e9).round()
  }
}

expect rhythm([7]) == 7
expect rhythm([2, 6]) == 4
expect rhythm([22, 2]) == 0
expect rhythm([3, 3, 15]) == 3

test "a rhythm halfway between two steps is the later one" {
  phase = each(0..steps)
  expect rhythm([phase, shifted(phase, 1)]) == shifted(phase, 1)
}

test "phases that cancel out have no rhythm" {
  phase = each(0..steps)
  expect rhythm([]) is none
  expect rhythm([phase, shifted(phase, 12)]) is none
  expect rhythm([phase, shifted(phase, 8), shifted(phase, 16)]) is none
}

// Adds the phases up as arrows on a circle, and rounds the direction of the sum.
fn rhythm_by_angles(phases: [Phase]) -> Int? {
  var x = 0.0, y = 0.0
  for phase in phases {
    x += (F64(phase) * tau / 24.0).cos()
    y += (F64(phase) * tau / 24.0).sin()
  }

  if x.abs() + y.abs() < 1e-9 { return none }
  nearest = (y.atan2(x) * 24.0 / tau + 0.5 + 1e-9).floor().to_int() else panic("it's an angle")
  nearest.floor_mod(24)
}

test "the rhythm is the average angle" (phases: [Phase; 18]) {
  for size in 0..=18 {
    expect rhythm(phases[..size]) == rhythm_by_angles(phases[..size])
  }
}

test "the rhythm of any three is their average angle" {
  for a in 0..steps {
    for b in a..steps {
      for c in b..steps { expect rhythm([a, b, c]) == rhythm_by_angles([a, b, c]) }
    }
  }
}

expect tug(23, 2) == 1
expect tug(2, 23) == -1
expect tug(5, 5) == 0
expect tug(5, 17) == 0
