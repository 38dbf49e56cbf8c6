import ./board { Color }
import ./columns
import ./deal
import ./samples { blue, board_with, positions, red, without_color }

fn tips_cell(planks: [Plank]) -> Text {
  match planks {
    [] => "-"
    [one] => "{one + 1}"
    [one, two] => "{one + 1} {two + 1}"
    else => panic("a move tipped all three planks")
  }
}

test "each value is under its heading" (seed: u32, choices: [u8; 10], beat: u8) {
  seen = positions(seed, choices)
  now = seen[Int(beat) % (seen.size - 1)]
  lines = moves(now, :all, Style {})
  rows = outlooks.ranked(now)
  expect lines.size == rows.size + 3
  expect lines.last() == "Showing {rows.size} of {rows.size} moves."
  expect lines.all(line => not line.ends_with(" "))
  for at, row in rows {
    shown = columns.move_row(lines[at + 2])
    expect [shown.move, shown.outlook, shown.tips]
      == [names.typed(row.move, now.mover()), "{row.outlook}", tips_cell(row.tips)]
    if row.reply is some(reply) {
      expect columns.cells(shown.ending, [0, "Best reply  ".size])
        == [names.typed(reply, now.mover().other()), "{row.last_outlook}"]
    } else {
      expect shown.ending == "ends the round"
    }
  }
}

test "a row with no reply says what the move would end" {
  board = board_with([red(0, 2), blue(1, 10)])
  expect moves(Round { board, starter: :red, beats_played: 9 }, :metronome(1), Style {})[2]
    == "hold b     9          -     ends the round"
  expect moves(Round { board, starter: :blue, beats_played: 9 }, :metronome(0), Style {})[2]
    == "hold A     9          -     ends the match"
}

test "color changes nothing else in the list of moves" {
  start = Round { board: deal.numbered(1), starter: each(Color.all) }
  colored = moves(start, :top, Style { has_color: true })
  expect colored[0].has('\u{1b}')
  expect colored.map(line => without_color(line)) == moves(start, :top, Style {})
}

test "the recap's columns line up in color too" {
  var game = Game(deal.numbered(1))
  game.play(:carry(6, 2))
  game.play(:wedge(0))
  seats = Seats { red: :human, blue: :easy }
  colored = moves_so_far(game, seats, Style { has_color: true })
  expect colored.all(line => line.has('\u{1b}'))
  expect colored.map(line => without_color(line)) == moves_so_far(game, seats, Style {})
  expect without_color(colored[1])
    == "1      1     Red   carry G 3  18   0     2 3   carry B 3, by 4"
}
