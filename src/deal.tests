test "each plank starts with three of each color, all at different phases" (seed: u32) {
  board = numbered(seed)
  expect board.wedges == [0, 0, 0]
  for plank in 0..3 {
    riders = board.metronomes.filter(rider => rider.plank == plank)
    expect riders.size == 6 and riders.count(rider => rider.owner == :red) == 3
    expect Set.of(riders.map(rider => rider.phase)).size == 6
  }
}

test "a deal ends level if nobody moves" (seed: u32) {
  var board = numbered(seed)
  for _ in 0..10 { board = board.after_beat() }
  expect board.owned_by(:red) == 9
}

expect numbered(1) == numbered(1)
expect numbered(1) != numbered(2)
