import ./board { Metronome }
import ./deal
import ./samples { after_waiting, blue, board_with, count_on, pick_move, positions, red }

fn told(first: [Metronome], move: Move, starter: Color = :red) -> List<Text> {
  before = Round { board: board_with(first), starter }
  turn(before, move, before.after(move), Style {})
}

test "a move is told with its beat, its mover and its plank" {
  pair = [red(0, 2), blue(1, 10)]
  expect told(pair, :carry(0, 1)) == ["Beat 1: Red carries A to plank 2."]
  expect told(pair, :carry(1, 0), :blue) == ["Beat 1: Blue carries b to plank 1."]
  expect told(pair, :hold(1), :blue) == ["Beat 1: Blue holds b."]
  expect told(pair, :wedge(2)) == ["Beat 1: Red wedges plank 3."]
}

test "a side only owns all of a plank if its capture leaves the other nothing there" {
  group = [red(1, 5), red(1, 5), blue(1, 5)]
  expect told(group + [red(1, 17)], :wedge(2))[1..]
    == ["  Red captures c and now owns all of plank 2!"]
  expect told(group + [blue(1, 17)], :wedge(2))[1..] == ["  Red captures c on plank 2."]
}

test "both sides can capture on one plank in one beat" {
  groups = [red(0, 5), red(0, 5), blue(0, 5), blue(0, 17), blue(0, 17), red(0, 17)]
  expect told(groups, :wedge(2))[1..]
    == ["  Red captures c on plank 1.", "  Blue captures F on plank 1."]
}

test "one that's captured as it arrives is told on its new plank, in its old color" {
  expect told([red(0, 5), blue(1, 5), blue(1, 5), red(0, 9)], :carry(0, 1))
    == ["Beat 1: Red carries A to plank 2.", "  Blue captures A and now owns all of plank 2!"]
}

test "threats come below the captures, a line for each plank" {
  start = Round { board: deal.numbered(1), starter: :red }
  expect turn(start, :carry(6, 2), start.after(:carry(6, 2)), Style {}) == [
    "Beat 1: Red carries G to plank 3.",
    "  Red captures s on plank 3.",
    "  This threatens to tip plank 2.",
    "  This threatens to tip plank 3.",
  ]
}

test "a plank that's taken at once isn't a threat" {
  expect told([red(0, 5), red(1, 5), blue(1, 5), blue(0, 17)], :carry(0, 1))
    == ["Beat 1: Red carries A to plank 2.", "  Red captures c and now owns all of plank 2!"]
}

// The report of a beat, worked out from the two boards with none of the game's helpers.
fn turn_by_comparing(before: Round, move: Move, after: Board) -> List<Text> {
  letters = List.filled_by(18, id => {
    alphabet = if before.board.metronomes[id].owner is :red {
      "ABCDEFGHJKMNPQRSTU"
    } else {
      "abcdefghjkmnpqrstu"
    }

    Text(alphabet[id..id + 1])
  })

  mover = if (before.starter == :red) == (before.beats_played % 2 == 0) { "Red" } else { "Blue" }
  deed = match move {
    :carry(id, _) => "carries {letters[id]} to plank {after.metronomes[id].plank + 1}"
    :hold(id) => "holds {letters[id]}"
    :wedge(plank) => "wedges plank {plank + 1}"
  }

  var lines: List<Text> = ["Beat {before.beats_played + 1}: {mover} {deed}."]
  for plank in 0..3 {
    for (taker, title) in [(Color.red, "Red"), (Color.blue, "Blue")] {
      var taken = "", survivors = 0
      for id, now in after.metronomes {
        if now.plank != plank { continue }
        if now.owner != taker {
          survivors += 1
        } else if before.board.metronomes[id].owner != taker {
          taken.add(" {letters[id]}")
        }
      }

      ending = if survivors == 0 {
        "and now owns all of plank {plank + 1}!"
      } else {
        "on plank {plank + 1}."
      }

      if taken != "" { lines.push("  {title} captures{taken} {ending}") }
    }
  }

  left = 10 - before.beats_played
  was = after_waiting(before.board, left)
  now = after_waiting(after, left - 1)
  opponent = if mover == "Red" { Color.blue } else { Color.red }
  for plank in 0..3 {
    if count_on(was, plank, opponent) > 0
        and count_on(now, plank, opponent) == 0
        and count_on(after, plank, opponent) > 0 {
      lines.push("  This threatens to tip plank {plank + 1}.")
    }
  }

  lines
}

test "every move's report says just what changed" (odd: Round, seed: u32, choices: [u8; 10]) {
  for before in positions(seed, choices) + [odd] {
    for move in before.legal_moves() {
      after = before.after(move)
      expect turn(before, move, after, Style {}) == turn_by_comparing(before, move, after.board)
    }
  }
}

test "a preview ends with how to make the move" {
  start = Round { board: board_with([red(0, 2), blue(1, 10)]), starter: :blue }
  lines = preview(start, :carry(1, 2), Style {})
  expect lines.first() == "This is what would happen."
  expect lines.last() == "That was only a try. To make the move, type: carry b 3"
}

test "the standing and the verdict give each side its own total" (seed: u32, choices: [u8; 20]) {
  var game = Game(deal.numbered(seed)), banked: Int? = none
  for choice in choices {
    game.play(pick_move(game.round, choice))
    reds = game.round.board.metronomes.count(one => one.owner == :red)
    is_over = game.round.beats_played == 10 or reds == 0 or reds == 18
    stage = if is_over { "is over" } else { "at beat {game.round.beats_played} of 10" }
    now = "{stage}: Red {reds}, Blue {18 - reds}."
    first_reds = banked else {
      expect standing(game, Style {}) == "Round 1 {now}"
      if is_over {
        banked = reds
        game.begin_second_round()
      }

      continue
    }

    total = first_reds + reds
    expect standing(game, Style {}) == "Round 2 {now} Both rounds: Red {total}, Blue {36 - total}."
    if not is_over { continue }
    expect verdict(game, Style {}) == match total {
      0..=17 => "Blue wins the match, {36 - total} to {total}."
      18 => "The match is drawn, 18 to 18."
      else => "Red wins the match, {total} to {36 - total}."
    }

    return
  }

  panic("a match ends within twenty moves")
}

// All 18 stay in one even group, until the loser holds one back on a round's last beat.
test "the winner's total comes first" {
  winner = each(Color.all)
  var game = Game(board_with([]))
  while not game.is_over() {
    if game.round.is_over() { game.begin_second_round() }
    is_time = game.round.beats_played == 9 and game.round.mover() != winner
    game.play(if is_time { :hold(1) } else { :wedge(game.round.beats_played % 2) })
  }

  expect verdict(game, Style {}) == "{winner.title} wins the match, 26 to 10."
}
