import ./board { Color }

expect parse("carry A 2") == :play(:carry(0, 1))
expect parse("  Carry u to 3 ") == :play(:carry(17, 2))
expect parse("c j 1") == :play(:carry(8, 0))
expect parse("h b") == :play(:hold(1))
expect parse("w 3") == :play(:wedge(2))
expect parse("chart 2") == :chart(1)
expect parse("try hold a") == :preview(:hold(0))
expect parse("moves") == :moves(:top)
expect parse("MOVES ALL") == :moves(:all)
expect parse("moves {each("b", "B")}") == :moves(:metronome(1))
expect parse("moves 2") == :moves(:plank(1))
expect parse(each("recap", "RECAP")) == :recap
expect parse("") == :board
expect parse(each("help", "?")) == :help
expect parse(each("quit", "QUIT", " Quit ")) == :quit
expect parse("hold q") == :play(:hold(13))
expect parse("carry q 1") == :play(:carry(13, 0))
expect parse("moves q") == :moves(:metronome(13))

expect parse(each("dance", "q", "Q", "qui", "quit now")) fails :unknown
expect parse("carry A") fails :bad_carry
expect parse("hold A B") fails :bad_hold
expect parse("chart") fails :bad_chart
expect parse(each("try", "try quit")) fails :bad_try
expect parse("try hold") fails :bad_hold
expect parse("moves {each("0", "4", "i", "ab", "é", "b 2", "all all", "hold b")}") fails :bad_moves
expect parse("wedge") fails :bad_wedge
expect parse("hold {each("i", "z", "ab", "1", "é")}") fails :bad_metronome

expect parse(
  "wedge {each("0", "4", "a", "-9223372036854775808", "99999999999999999999")}"
) fails :bad_plank

test "every move reads back as it's written" (move: Move, mover: Color) {
  expect parse(names.typed(move, mover)) == :play(move)
}

test "any line is a command or a mistake" (line: Text) {
  _ = parse(line) catch Mistake(_) { :help }
}
