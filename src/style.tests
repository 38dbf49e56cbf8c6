import ./samples { blue, board_with, red }

test "Red is painted red, and Blue blue" {
  style = Style { has_color: true }
  board = board_with([red(0, 0), red(0, 0), blue(0, 5), blue(0, 5)])
  expect style.player(:red) == "\u{1b}[1;91mRed\u{1b}[0m"
  expect style.player(:blue) == "\u{1b}[1;94mBlue\u{1b}[0m"
  expect style.letters(board, [0, 2], " ") == "\u{1b}[1;91mA\u{1b}[0m \u{1b}[1;94mc\u{1b}[0m"
}
