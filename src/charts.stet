// Phase charts, in which each of the 24 steps of a swing has a column.
import ./board { Board, Id, Plank, ids_where, plank_count }
import ./forecasts
import ./names
import ./phases { Phase }
import ./round { Round }
import ./style { Style }

const cell_width = 3
const letters_per_cell = 2  // This leaves a space between neighboring groups.

fn group_at(board: Board, plank: Plank, phase: Phase) -> List<Id> {
  ids_where(id => board.metronomes[id].plank == plank and board.metronomes[id].phase == phase)
}

// The label is set in a margin, and `cell` gives each step's three columns.
fn row(label: Str, cell: fn(Phase) -> Text) -> Text {
  var line = label.pad_start(4) + " "
  for phase in 0..phases.steps { line.add(cell(phase)) }
  line.trim_end()
}

fn ruler(label: Str) -> Text { row(label, phase => " {phase}".pad_end(cell_width)) }

// The metronomes stand on their plank, and a large group piles up.
fn piles(board: Board, plank: Plank, style: Style) -> List<Text> {
  groups = List.filled_by(phases.steps, phase => group_at(board, plank, phase))
  height = groups.map(group => group.size.ceil_div(letters_per_cell)).max() else 0
  var lines = List<Text>()
  for level in reverse 0..height {
    lines.push(row("", phase => {
      ids = groups[phase].chunks(letters_per_cell).get(level) else return "   "
      " " + style.letters(board, ids, "") + " ".repeat(letters_per_cell - ids.size)
    }))
  }

  lines
}

// The plank itself is drawn with the way that it tugs at each step.
fn plank_row(board: Board, plank: Plank) -> Text {
  pull = board.pull(plank)
  row("[{names.plank_number(plank)}]", phase => {
    if board.is_wedged(plank) { return "###" }
    rhythm = pull else return "---"
    match phases.tug(phase, rhythm) {
      1 => "->-"
      -1 => "-<-"
      else => if phase == rhythm { "=^=" } else { "---" }
    }
  })
}

fn describe_forecast(round: Round, plank: Plank, style: Style) -> Text {
  ahead = forecasts.of_plank(round, plank) else return "no captures"
  tally = style.tally(ahead.reds, ahead.blues)
  "a capture in {ahead.beats.with_noun("beat", "beats")}, ending {tally}"
}

fn caption(round: Round, plank: Plank, style: Style) -> Text {
  if not round.board.metronomes.any(one => one.plank == plank)
      and not round.board.is_wedged(plank) {
    return "Empty."
  }

  state = if round.board.is_wedged(plank) {
    "Wedged."
  } else if round.board.rhythm(plank) is some(rhythm) {
    "Rhythm {rhythm}."
  } else {
    "No rhythm."
  }

  if round.is_over() {
    state
  } else {
    "{state} Left alone: {describe_forecast(round, plank, style)}."
  }
}

// All the planks as they stand now.
pub fn overview(round: Round, style: Style) -> List<Text> {
  var lines: List<Text> = [ruler("step")]
  for plank in 0..plank_count {
    lines.push("")
    lines.append(piles(round.board, plank, style))
    lines.push(plank_row(round.board, plank))
    lines.push("     " + caption(round, plank, style))
  }

  lines
}

// One metronome shows as its letter, and a group as its size and a mark for its colors.
fn group_cell(board: Board, group: [Id], style: Style) -> Text {
  if group.size == 1 { return " {style.letters(board, group, "")} " }
  size = "{group.size}".pad_start(cell_width - 1)
  reds = group.count(id => board.metronomes[id].owner == :red)
  if reds == group.size {
    style.paint("{size}R", :red)
  } else if reds == 0 {
    style.paint("{size}b", :blue)
  } else if reds * 2 == group.size {
    "{size}="
  } else {
    "{size}*"
  }
}

// One plank through the whole round, with a row for each beat. `earlier` has the beats so far.
pub fn timeline(earlier: [Board], round: Round, plank: Plank, style: Style) -> List<Text> {
  var lines: List<Text> = [
    "Plank {names.plank_number(plank)}, with a row for each beat. Those below \"now\" show it left alone.",
    ruler("step"),
  ]
  for beat, board in earlier + [round.board] + round.forecast() {
    pull = board.pull(plank)
    lines.push(row(if beat == round.beats_played { "now" } else { "{beat}" }, phase => {
      group = group_at(board, plank, phase)
      if not group.is_empty() { return group_cell(board, group, style) }
      if board.is_wedged(plank) { " # " } else if pull == phase { " ^ " } else { " . " }
    }))
  }

  lines.push("^ rhythm  # wedged  Groups: 3R all Red, 3b all Blue, 4= even, 3* uneven")
  lines
}
