import ./samples { blue, board_with, red }

fn after_one_beat(first: [Metronome], held: Id? = none) -> List<Metronome> {
  copy board_with(first).after_beat(held).metronomes[..first.size]
}

test "a lone metronome swings one step, around the circle" {
  expect after_one_beat([red(0, 5), blue(1, 23)]) == [red(0, 6), blue(1, 0)]
}

test "those behind the rhythm hurry, and those ahead wait" {
  expect after_one_beat([red(0, 2), blue(0, 10)]) == [red(0, 4), blue(0, 10)]
}

test "neighbors fall into step, and don't swap places" {
  expect after_one_beat([red(0, 2), blue(0, 3)]) == [red(0, 4), blue(0, 4)]
}

test "the majority captures one that joins it, but not one a step away" {
  expect after_one_beat([red(0, 5), red(0, 5), blue(0, 4)]) == [red(0, 6), red(0, 6), red(0, 6)]
  expect after_one_beat([red(0, 5), red(0, 5), red(0, 5), red(0, 5), blue(0, 3)])[4] == blue(0, 5)
}

test "the same phase on another plank is another group" {
  expect after_one_beat([red(0, 5), red(0, 5), blue(1, 5)])[2] == blue(1, 6)
}

test "an even split stays, until one of it is held back" {
  group = [red(0, 5), red(0, 5), blue(0, 5), blue(0, 5)]
  expect after_one_beat(group) == [red(0, 6), red(0, 6), blue(0, 6), blue(0, 6)]
  expect after_one_beat(group, held: 0) == [red(0, 5), blue(0, 6), blue(0, 6), blue(0, 6)]
}

test "a wedged plank neither tugs nor captures, until the wedge falls out" {
  var start = board_with([red(0, 5), red(0, 5), blue(0, 5), blue(0, 9)])
  start.wedges[0] = 2
  loose = start.after_beat().after_beat()
  expect loose.metronomes[..4] == [red(0, 7), red(0, 7), blue(0, 7), blue(0, 11)]
  expect loose.after_beat().metronomes[..4] == [red(0, 9), red(0, 9), red(0, 9), blue(0, 11)]
}

test "the order of the metronomes makes no difference" (start: Board) {
  var backward = start
  backward.metronomes.reverse()
  expect backward.after_beat().metronomes.reversed() == start.after_beat().metronomes[..]
}

test "no point in the swing is special" (start: Board, amount: Phase) {
  var turned = start, expected = start.after_beat()
  for edit metronome in turned.metronomes { metronome.phase = (metronome.phase + amount) % 24 }
  for edit metronome in expected.metronomes { metronome.phase = (metronome.phase + amount) % 24 }
  expect turned.after_beat() == expected
}
