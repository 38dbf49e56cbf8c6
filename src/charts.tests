import ./board { Color, Metronome }
import ./deal
import ./round { Beats, Move }
import ./samples { blue, board_with, positions, red, without_color }

test "the overview shows each group, the tugs, and what's coming" {
  var board = board_with([red(0, 2), red(0, 2), blue(0, 9), blue(1, 23), red(1, 11), blue(1, 23)])
  board.wedges[1] = 1
  expect overview(Round { board, starter: :red }, Style {}).join("\n") == """
    step  0  1  2  3  4  5  6  7  8  9  10 11 12 13 14 15 16 17 18 19 20 21 22 23

                AB                   c
     [1] ->-->-->-->-=^=-<--<--<--<--<--<--<--<--<--<--<----->-->-->-->-->-->-->-
         Rhythm 4. Left alone: a capture in 4 beats, ending Red 3, Blue 0.

                                           E                                   df
     [2] ########################################################################
         Wedged. Left alone: no captures.

          Tu
          Rs
          Pq
          Mn
          Jk
          Gh
     [3] =^=-<--<--<--<--<--<--<--<--<--<--<----->-->-->-->-->-->-->-->-->-->-->-
         Rhythm 0. Left alone: no captures.
    """
}

test "every metronome is drawn once, over its plank and phase, in 80 columns" (round: Round) {
  var plank = 0, drawn = List<(Int, Color, Int, Int)>()
  lines = overview(round, Style {})
  for line in lines[1..] {
    expect line.size <= 80
    if line.starts_with(" [") { plank += 1 }
    if line.starts_with(" [") or line.ends_with(".") { continue }
    for column, letter in line.bytes {
      id = "ABCDEFGHJKMNPQRSTU".find(letter.upper_ascii()) else continue
      drawn.push((id, if letter is 'A'..='Z' { :red } else { :blue }, plank, (column - 5) / 3))
    }
  }

  expect drawn.size == 18
  for id, one in round.board.metronomes { expect drawn.has((id, one.owner, one.plank, one.phase)) }
}

test "color changes nothing but the color" (round: Round) {
  painted = overview(round, Style { has_color: true }).join("\n")
  expect without_color(painted) == overview(round, Style {}).join("\n")
}

test "the timeline has the past, the present and the forecast" {
  var round = Round { board: board_with([red(0, 2), red(0, 2), blue(0, 9)]), starter: :red }
  var earlier = List<Board>()
  for move in [Move.wedge(0), :wedge(1), :hold(0)] {
    earlier.push(round.board)
    round = round.after(move)
  }

  expect timeline(earlier, round, 0, Style {})[1..13]
      .map(line => Text(line.first_bytes(56).trim_end()))
      .join("\n")
    == """
      step  0  1  2  3  4  5  6  7  8  9  10 11 12 13 14 15 16
         0  .  .  2R .  ^  .  .  .  .  c  .  .  .  .  .  .  .
         1  #  #  #  2R #  #  #  #  #  #  c  #  #  #  #  #  #
         2  .  .  .  .  2R .  ^  .  .  .  .  c  .  .  .  .  .
       now  .  .  .  .  A  .  B  ^  .  .  .  c  .  .  .  .  .
         4  .  .  .  .  .  .  A  .  B  .  .  c  .  .  .  .  .
         5  .  .  .  .  .  .  .  .  A  B  .  c  .  .  .  .  .
         6  .  .  .  .  .  .  .  .  .  .  2R c  .  .  .  .  .
         7  .  .  .  .  .  .  .  .  .  .  .  3R .  .  .  .  .
         8  .  .  .  .  .  .  .  .  .  .  .  .  3R .  .  .  .
         9  .  .  .  .  .  .  .  .  .  .  .  .  .  3R .  .  .
        10  .  .  .  .  .  .  .  .  .  .  .  .  .  .  3R .  .
      """
}

test "a mixed group says whether it's even" {
  board = board_with([red(0, 0), blue(0, 0), red(0, 0)])
  expect group_cell(board, [0, 1], Style {}) == " 2="
  expect group_cell(board, [0, 1, 2], Style {}) == " 3*"
  expect group_cell(board, [1, 3], Style {}) == " 2b"
}

test "a group of one color is painted that color" {
  style = Style { has_color: true }
  board = board_with([red(0, 0), red(0, 0), blue(0, 5), blue(0, 5)])
  expect group_cell(board, [0, 1], style) == "\u{1b}[1;91m 2R\u{1b}[0m"
  expect group_cell(board, [2, 3], style) == "\u{1b}[1;94m 2b\u{1b}[0m"
}

// The sentence under each plank of the overview.
fn captions(round: Round) -> List<Text> {
  overview(round, Style {}).filter(line => line.ends_with(".")).map(line => Text(line.trim()))
}

fn first_caption(first: [Metronome], beats_played: Beats = 0) -> Text {
  captions(Round { board: board_with(first), starter: :red, beats_played })[0]
}

test "the forecast tells of either side's capture" {
  expect first_caption([red(0, 2), red(0, 2), blue(0, 9)])
    == "Rhythm 4. Left alone: a capture in 4 beats, ending Red 3, Blue 0."
  expect first_caption([blue(0, 2), blue(0, 2), red(0, 9)])
    == "Rhythm 4. Left alone: a capture in 4 beats, ending Red 0, Blue 3."
}

test "the forecast looks as far as the round's last beat, and no further" {
  slow = [red(0, 2), red(0, 2), blue(0, 13)]
  expect first_caption(slow, 4)
    == "Rhythm 3. Left alone: a capture in 6 beats, ending Red 3, Blue 0."
  expect first_caption(slow, 5) == "Rhythm 3. Left alone: no captures."
  expect first_caption(slow, 10) == "Rhythm 3."
}

test "the forecast counts to the first capture, and ends with what's left after the last" {
  group = [red(0, 2), red(0, 2), blue(0, 2), blue(0, 11), blue(0, 11), blue(0, 11), blue(0, 11)]
  expect first_caption(group) == "Rhythm 8. Left alone: a capture in 1 beat, ending Red 0, Blue 7."
  expect first_caption(group, 8)
    == "Rhythm 8. Left alone: a capture in 1 beat, ending Red 3, Blue 4."
}

test "a plank says when it's empty, or has no rhythm" {
  expect first_caption([]) == "Empty."
  expect first_caption([red(0, 2), blue(0, 14)]) == "No rhythm. Left alone: no captures."
}

// What the caption should say, found by watching the plank for the rest of the round.
fn caption_by_watching(round: Round, plank: Plank) -> Text {
  is_wedged = round.board.wedges[plank] > 0
  if not is_wedged and round.board.metronomes.all(one => one.plank != plank) { return "Empty." }
  state = if is_wedged {
    "Wedged."
  } else {
    round.board.rhythm(plank).map(step => "Rhythm {step}.") else "No rhythm."
  }

  if round.is_over() { return state }
  var board = round.board, capture_beats = List<Int>()
  for beat in 1..=10 - round.beats_played {
    next = board.after_beat()
    for id, one in board.metronomes {
      if one.plank == plank and next.metronomes[id].owner != one.owner { capture_beats.push(beat) }
    }

    board = next
  }

  first = capture_beats.first() else return "{state} Left alone: no captures."
  wait = if first == 1 { "1 beat" } else { "{first} beats" }
  reds = board.metronomes.count(one => one.plank == plank and one.owner == :red)
  blues = board.metronomes.count(one => one.plank == plank and one.owner == :blue)
  "{state} Left alone: a capture in {wait}, ending Red {reds}, Blue {blues}."
}

test "each caption says what then happens" (odd: Round, seed: u32, choices: [u8; 10]) {
  for round in positions(seed, choices) + [odd] {
    expect captions(round) == List.filled_by(3, plank => caption_by_watching(round, plank))
  }
}

// The label and then the 24 cells of a chart's row, without their padding.
fn cells(line: Str) -> List<Text> {
  padded = line.pad_end(5 + 24 * 3)
  [Text(padded[..5].trim())] + List.filled_by(24, step => Text(padded[5 + step * 3..][..3].trim()))
}

test "the arrows on a plank say how far each metronome then swings" (
  odd: Round,
  seed: u32,
  choices: [u8; 10],
) {
  for round in positions(seed, choices) + [odd] {
    planks = overview(round, Style {}).filter(line => line.starts_with(" [")).map(cells)
    expect planks.map(plank => plank[0]) == ["[1]", "[2]", "[3]"]
    next = round.board.after_beat()
    for id, one in round.board.metronomes {
      mark = planks[one.plank][1 + one.phase]
      stride = if mark == "->-" { 2 } else if mark == "-<-" { 0 } else { 1 }
      expect next.metronomes[id].phase == (one.phase + stride) % 24
    }

    for plank, marks in planks {
      is_wedged = round.board.wedges[plank] > 0
      expect marks.count(mark => mark == "###") == if is_wedged { 24 } else { 0 }
      expect marks[1..].find("=^=") == if is_wedged { none } else { round.board.rhythm(plank) }
    }
  }
}

// What the timeline's legend says should be at this step.
fn cell_by_legend(board: Board, plank: Plank, step: Phase) -> Text {
  var reds = "", blues = ""
  for id, one in board.metronomes {
    if one.plank != plank or one.phase != step { continue }
    if one.owner is :red { reds.push("ABCDEFGHJKMNPQRSTU"[id]) }
    if one.owner is :blue { blues.push("abcdefghjkmnpqrstu"[id]) }
  }

  match (reds.size, blues.size) {
    (0, 0) if board.wedges[plank] > 0 => "#"
    (0, 0) => if board.rhythm(plank) == step { "^" } else { "." }
    (1, 0) | (0, 1) => reds + blues
    (size, 0) => "{size}R"
    (0, size) => "{size}b"
    else => "{reds.size + blues.size}{if reds.size == blues.size { "=" } else { "*" }}"
  }
}

// Compares each plank's timeline with what's seen by watching until the round is over.
fn expect_timelines(earlier: [Board], round: Round) {
  var boards = earlier + [round.board]
  for beat in earlier.size..10 {
    if boards[beat].owned_by(:red) is 0 | 18 { break }
    boards.push(boards[beat].after_beat())
  }

  for plank in 0..3 {
    lines = timeline(earlier, round, plank, Style {})
    expect lines.size == boards.size + 3 and lines[0].starts_with("Plank {plank + 1}, ")
    for beat, board in boards {
      label = if beat == earlier.size { "now" } else { "{beat}" }
      expect cells(lines[2 + beat])
        == [label] + List.filled_by(24, step => cell_by_legend(board, plank, step))
    }
  }
}

test "each plank's timeline shows that plank at every beat" (seed: u32, choices: [u8; 10]) {
  played = positions(seed, choices)
  for now, round in played {
    expect_timelines(played[..now].map(each => each.board), round)
  }
}

test "a timeline ends when a side's last metronome is captured" (seed: u32, loser: Color) {
  var board = deal.numbered(seed)
  for last in 0..18 {
    for id in 0..18 {
      board.metronomes[id].owner = if id == last { loser } else { loser.other() }
    }

    expect_timelines([], Round { board, starter: :red })
  }
}
