import ./samples { blue, board_with, red }

test "the overview shows each group, the tugs, and what's coming" {
  var board = board_with([red(0, 2), red(0, 2), blue(0, 9), blue(1, 23), red(1, 11), blue(1, 23)])
  board.wedges[1] = 1
  expect overview(Round { board, starter: :red }, Style {}).join("\n") == """
    step  0  1  2  3  4  5  6  7  8  9  10 11 12 13 14 15 16 17 18 19 20 21 22 23

                AB                   c
     [1] ->-->-->-->-=^=-<--<--<--<--<--<--<--<--<--<--<----->-->-->-->-->-->-->-
         Rhythm 4. Left alone: a capture in 4 beats, ending Red 3, Blue 0.

                                           E                                   df
     [2] ########################################################################
         Wedged. Left alone: no captures.

          Tu
          Rs
          Pq
          Mn
          Jk
          Gh
     [3] =^=-<--<--<--<--<--<--<--<--<--<--<----->-->-->-->-->-->-->-->-->-->-->-
         Rhythm 0. Left alone: no captures.
    """
}

test "every metronome is drawn once, over its plank and phase, in 80 columns" (round: Round) {
  var plank = 0, drawn = List<(Int, Color, Int, Int)>()
  lines = overview(round, Style {})
  for line in lines[1..] {
    expect line.size <= 80
    if line.starts_with(" [") { plank += 1 }
    if line.starts_with(" [") or line.ends_with(".") { continue }
    for column, letter in line.bytes {
      id = "ABCDEFGHJKMNPQRSTU".find(letter.upper_ascii()) else continue
      drawn.push((id, if letter is 'A'..='Z' { :red } else { :blue }, plank, (column - 5) / 3))
    }
  }

  expect drawn.size == 18
  for id, one in round.board.metronomes { expect drawn.has((id, one.owner, one.plank, one.phase)) }
}

test "color changes nothing but the color" (round: Round) {
  painted = overview(round, Style { has_color: true }).join("\n")
  expect painted.replace("\u{1b}[1;91m", "").replace("\u{1b}[1;94m", "").replace("\u{1b}[0m", "")
    == overview(round, Style {}).join("\n")
}
