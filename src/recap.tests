import ./board { Color }
import ./deal
import ./round { Round }
import ./samples { positions }
import ./seats { Player }

const people = Seats { red: :human, blue: :human }

fn opening_with(move: Move, starter: Color = :red) -> Turn {
  Turn { before: Round { board: deal.numbered(1), starter }, move }
}

test "an entry has both outlooks, the planks tipped and the safest move" {
  turn = opening_with(:carry(1, 1))
  expect entry(turn, people)
    == Entry { turn, red: 12, blue: 6, tips: [1], safer: Safer { move: :carry(1, 2), margin: 12 } }
}

test "only a person is told of a safer move" {
  seats = Seats { red: each(Player.all), blue: each(Player.human, :hard) }
  expect (entry(opening_with(:hold(1)), seats).safer is not none) == (seats.red is :human)
  expect (entry(opening_with(:hold(0), :blue), seats).safer is not none) == (seats.blue is :human)
}

test "a move is only called safer if its last outlook is larger" (
  seed: u32,
  choices: [u8; 10],
  pick: u8,
) {
  // This is one of a round's last three moves, where ties are common.
  seen = positions(seed, choices)
  before = seen[max(seen.size - 2 - Int(pick) % 3, 0)]
  rows = outlooks.ranked(before)
  made = rows[Int(pick) % rows.size]
  found = safer_than(Turn { before, move: made.move })
  if rows.any(row => row.last_outlook > made.last_outlook) {
    expect found == Safer { move: rows[0].move, margin: rows[0].last_outlook - made.last_outlook }
  } else {
    expect found is none
  }
}
