// Reads a printed row back into its columns.

// The text in each column of a line, given where the columns start.
pub fn cells(line: Str, starts: [Int]) -> List<Text> {
  padded = line.pad_end(80)
  List.filled_by(
    starts.size,
    at => Text(padded[starts[at]..(starts.get(at + 1) else 80)].trim_end()),
  )
}

// `ending` is the reply and the last outlook, or the words that take their place.
pub data MoveRow { move: Text, outlook: Text, tips: Text, ending: Text }

pub fn move_row(line: Str) -> MoveRow {
  [move, outlook, tips, ending] = cells(line, [0, 11, 22, 28]) else panic("there are four")
  MoveRow { move, outlook, tips, ending }
}

pub data RecapRow {
  round: Text,
  beat: Text,
  side: Text,
  move: Text,
  red: Text,
  blue: Text,
  tips: Text,
  safer: Text,
}

pub fn recap_row(line: Str) -> RecapRow {
  [round, beat, side, move, red, blue, tips, safer] =
    cells(line, [0, 7, 13, 19, 30, 35, 41, 47]) else panic("there are eight")
  RecapRow { round, beat, side, move, red, blue, tips, safer }
}
