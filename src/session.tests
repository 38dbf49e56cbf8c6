import ./board { Board, Color, ids_where }
import ./columns
import ./names
import ./samples
import ./seats { Player }

// ## Playing a session

fn against(opponent: Player, seed: u32) -> Session {
  Session(seed, Seats { red: :human, blue: opponent }, Style {})
}

// Types a line, lets the computer reply, and returns what was printed.
fn Session.enter(edit self, line: Str) -> List<Text> {
  _ = @take_output()
  @answer(line)
  while not @is_finished() and @computer_to_move() is some(level) { @play_computer(level) }
  @take_output()
}

fn Session.some_move(self, choice: u8) -> Text {
  names.typed(samples.pick_move(@game.round, choice), @game.round.mover())
}

// One thing that a person does, in a drawn game.
type Step = make(u8) | look_at(u8) | blunder | take_back

// ## Reading what it printed

const move_heads = "Move       Ends with  Tips  Best reply  Ends with"

fn without_prompt(printed: [Text]) -> [Text] {
  expect printed.last() is some(line) and line.ends_with("to move: carry, hold, wedge or help?")
  printed[..printed.size - 1]
}

// The lines above a table of moves, and those from its heads on.
fn split_at_move_table(printed: [Text]) -> (List<Text>, List<Text>) {
  at = printed.find_where(line => line == move_heads) else panic("there's no table of moves")
  (printed[..at], printed[at..])
}

fn row_of(listed: [Text], move: Str) -> Text {
  listed.first_where(line => line.starts_with(move)) else panic("the move isn't listed")
}

// The rows below a recap's first line.
fn recap_rows(lines: [Text]) -> List<columns.RecapRow> {
  lines[1..].map(line => columns.recap_row(line))
}

fn is_heading(line: Str) -> Bool { line.starts_with("Round ") }

// Whether the last board in these lines is the game as it stands.
fn ends_on_board(printed: [Text], game: Game) -> Bool {
  at = printed.find_last_where(line => is_heading(line)) else return false
  without_prompt(printed[at..])
    == [report.standing(game, Style {})] + charts.overview(game.round, Style {}) + [""]
}

// The digits in each line that speaks of tipping, however it's worded.
fn planks_said_to_tip(printed: [Text]) -> List<u8> {
  printed
    .filter(line => line.lower_ascii().contains("tip"))
    .flat_map(line => line.bytes.filter(byte => byte.is_digit()))
}

// ## The board on screen

test "a session opens on the deal that it names" (seed: u32) {
  var session = against(:human, seed)
  expect session.game == Game(deal.numbered(seed))
  expect session.take_output()[0] == "Metronomes on Rolling Planks, deal {seed}"
}

test "whoever is asked to move has the current board before them" (
  seed: u32,
  has_computer: Bool,
  steps: [Step; 30],
) {
  var session = against(if has_computer { :easy } else { :human }, seed), past = List<Game>()
  expect ends_on_board(session.take_output(), session.game)
  for step in steps {
    before = session.game
    printed = session.enter(match step {
      :make(choice) => session.some_move(choice)
      :look_at(choice) => "try {session.some_move(choice)}"
      :blunder => "wedge 4"
      :take_back => "undo"
    })

    if session.is_finished() { return }
    match step {
      :make(_) => past.push(before)
      :take_back => { expect session.game == (past.pop() else before) }
      :look_at(_) | :blunder => { expect session.game == before }
    }

    expect ends_on_board(printed, session.game) == (session.game != before)
    expect printed.last() == report.prompt(session.game.round, Style {})
  }
}

test "a board follows each move, but one does for a move and the computer's reply" {
  var playing = against(each(Player.human, :easy), 1)
  expect playing.enter("hold B").count(line => is_heading(line)) == 1

  var watching = Session(1, Seats { red: :easy, blue: :easy }, Style {})
  _ = watching.take_output()
  watching.play_computer(:easy)
  expect watching.take_output().count(line => is_heading(line)) == 1
}

test "chart and board draw the game as it's been played" (seed: u32, choices: [u8; 13]) {
  var session = against(:human, seed), boards = List<Board>()
  for choice in choices {
    if session.is_finished() { break }
    before = session.game
    now = before.round
    if now.beats_played == 0 { boards.clear() }
    prompt = "{now.mover().title} to move: carry, hold, wedge or help?"
    for plank in 0..3 {
      expect session.enter("chart {plank + 1}")
        == charts.timeline(boards, now, plank, Style {}) + [prompt]
    }

    for line in ["board", ""] {
      expect session.enter(line)
        == ["", report.standing(before, Style {})] + charts.overview(now, Style {}) + ["", prompt]
    }

    expect session.game == before
    boards.push(now.board)
    _ = session.enter(session.some_move(choice))
  }
}

// ## What a move is said to do

test "each capture is announced, and nothing else is" (seed: u32, choices: [u8; 9]) {
  var session = against(:human, seed)
  for choice in choices {
    before = session.game.round.board
    printed = session.enter(session.some_move(choice))
    if session.game.round.number() == 2 { break }
    after = session.game.round.board
    announced = printed.filter(line => line.contains(" captures ")).flat_map(line => {
      line.words().filter(word => word.size == 1).map(word => "{line.trim()[..1]}{word}")
    })

    changed = ids_where(id => before.metronomes[id].owner != after.metronomes[id].owner).map(id => {
      after.metronomes[id].owner.title[..1] + names.letter(id, before.metronomes[id].owner)
    })

    expect announced.sorted() == changed.sorted()
  }
}

test "a plank that a move is said to tip is under Tips, in its row and in the recap" (
  seed: u32,
  has_computer: Bool,
  choices: [u8; 12],
) {
  var session = against(if has_computer { :easy } else { :human }, seed), said = List<List<u8>>()
  for choice in choices {
    if session.is_finished() { break }
    if session.computer_to_move() is some(level) {
      session.play_computer(level)
    } else {
      move = session.some_move(choice)
      session.answer("try {move}")
      session.answer(move)
    }

    said.push(planks_said_to_tip(session.take_output()))
  }

  recapped = recap_rows(tables.moves_so_far(session.game, session.seats, Style {}))
  for at, turn in session.game.history {
    [_, row] = tables.one_move(turn.before, turn.move) else panic("a move has one row")
    for plank in said[at] {
      expect columns.move_row(row).tips.has(plank) and recapped[at].tips.has(plank)
    }
  }
}

// ## The end of a round

test "the first round's ending is shown, then the swap, and then the new opening" {
  var session = against(:human, 1)
  for beat in 0..9 { _ = session.enter("wedge {1 + beat % 2}") }
  printed = session.enter("wedge 2")
  expect printed.filter(line => is_heading(line) or line.starts_with("The sides")) == [
    "Round 1 is over: Red 6, Blue 12.",
    "The sides swap: Blue takes Red's opening position, and moves first.",
    "Round 2 at beat 0 of 10: Red 9, Blue 9. Both rounds: Red 15, Blue 21.",
  ]
  expect ends_on_board(printed, session.game)
}

test "taking everything ends a round early" {
  var session = against(:human, 1)
  var lopsided = Board { metronomes: [samples.red(0, 0); 18] }
  lopsided.metronomes[17] = samples.blue(0, 0)
  session.game = Game(lopsided)
  first = session.enter("hold A")
  expect first.has("  Red captures u and now owns all of plank 1!")
  expect first.has("Round 1 is over: Red 18, Blue 0.")
  expect session.enter("hold a").last() == "The match is drawn, 18 to 18."
}

// ## Refusals

test "a refused move, or a try of one, changes nothing" {
  var session = against(:easy, 1)
  before = session.game
  expect session.enter(each("hold a", "try hold a"))[0] == "That metronome isn't yours."
  expect session.game == before and session.undo_point() is none
}

test "a refusal gives its own reason" {
  var session = against(:human, 1)
  _ = session.enter("wedge 1")
  expect session.enter("wedge 1")[0] == "That plank is already wedged."
  expect session.enter("wedge 4")[0] == "The planks are 1, 2 and 3."
}

test "a metronome's letter alone is answered, and the same side is asked to move" {
  var session = against(:human, 1)
  if each(Color.all) is :blue { _ = session.enter("hold B") }
  before = session.game
  letter = names.letter(each(0..18), each(Color.all))
  expect session.enter(letter) == [
    match letter {
      "C" | "c" => "To carry, name a metronome and a plank, as in: carry A 2"
      "H" | "h" => "To hold, name a metronome, as in: hold A"
      else => "I don't know that command. Type help for the list."
    },
    report.prompt(before.round, Style {}),
  ]
  expect session.game == before and not session.is_finished()
}

// ## Tries and hints

test "a preview shows what the move then does" (seed: u32, choices: [u8; 20]) {
  set_time_limit(120s)  // A match between two people ends with a recap that weighs all their moves.
  var session = against(:human, seed)
  for choice in choices {
    if session.is_finished() { break }
    move = session.some_move(choice)
    before = session.game
    shown = session.enter("try {move}")
    expect session.game == before
    played = session.enter(move).filter(line => not line.starts_with("Round "))
    expect shown.all(line => line.size <= 80)
    (opening, _) = split_at_move_table(shown)
    expect opening[0] == "This is what would happen."
    promised = opening[1..].filter(line => line != "")
    expect played.filter(line => line != "")[..promised.size] == promised
  }
}

test "a try prints its move's row, as moves would" (seed: u32, choices: [u8; 7]) {
  var session = against(:human, seed)
  for choice in choices[1..] {
    _ = session.enter(session.some_move(choice))
    if session.is_finished() { return }
  }

  (_, listed) = split_at_move_table(session.enter("moves all"))
  move = session.some_move(choices[0])
  (opening, rest) = split_at_move_table(session.enter("try {move}"))
  expect opening.last() == ""
  expect rest == [
    move_heads,
    row_of(listed, move),
    "That was only a try. To make the move, type: {move}",
    report.prompt(session.game.round, Style {}),
  ]
}

test "a hint is the move that the hard computer would make, and no weaker one's" {
  var start = against(:human, 1)
  if each(Color.all) is :blue { _ = start.enter("wedge 1") }
  before = start.game
  hint = start.enter("hint")[0]
  expect start.game == before

  var follower = copy start
  _ = follower.enter(hint.trim_prefix("You could play: "))
  for player in Player.all {
    level = player.level else continue
    var played = Session { ..start, seats: Seats { red: player, blue: player } }
    played.play_computer(level)
    expect (played.game == follower.game) == (level is :hard)
  }
}

test "a hint prints its move's row, which needn't be the top one" {
  var session = against(:human, 1)
  (_, listed) = split_at_move_table(session.enter("moves all"))
  [heads, _, _, third_row, ..] = listed else panic("there are more than three moves")
  expect without_prompt(session.enter("hint")) == ["You could play: carry G 3", heads, third_row]
}

// ## Undo and the recap

test "undo goes back a turn at a time, into the first round too" (seed: u32, choices: [u8; 9]) {
  var session = against(:easy, seed), seen = List<Game>()
  for choice in choices {
    before = session.game
    _ = session.enter(session.some_move(choice))
    if session.is_finished() { return }
    seen.push(before)
  }

  for expected in reverse seen {
    _ = session.enter("undo")
    expect session.game == expected
  }

  expect session.enter("undo")[0] == "There's no move to take back."
}

test "after an undo, the same move gets the same reply" (seed: u32, choices: [u8; 6]) {
  var session = against(:easy, seed)
  for choice in choices {
    move = session.some_move(choice)
    printed = session.enter(move)
    if session.is_finished() { break }
    _ = session.enter("undo")
    expect session.enter(move) == printed
  }
}

test "undo never takes back a move that the computer opened with" {
  var session = Session(1, Seats { red: :easy, blue: :human }, Style {})
  session.play_computer(:easy)
  opened = session.game
  _ = session.enter(session.some_move(0))
  _ = session.enter("undo")
  expect session.enter("undo")[0] == "There's no move to take back."
  expect session.game == opened
}

test "the recap lists the moves that were typed and not taken back" (seed: u32, steps: [Step; 16]) {
  var session = against(:human, seed), expected = List<[Text; 4]>()
  for step in steps {
    match step {
      :make(choice) => {
        now = session.game.round
        move = session.some_move(choice)

        // This doesn't ask `now.number()`, since that's what the recap prints.
        number = if session.game.first_ending is none { 1 } else { 2 }
        expected.push(["{number}", "{now.beats_played + 1}", now.mover().title, move])
        _ = session.enter(move)
      }
      :look_at(choice) => _ = session.enter("try {session.some_move(choice)}")
      :blunder => _ = session.enter("wedge 4")
      :take_back => {
        _ = expected.pop()
        _ = session.enter("undo")
      }
    }

    if session.is_finished() { return }
  }

  before = session.game
  printed = without_prompt(session.enter("recap"))
  expect recap_rows(printed).map(row => [row.round, row.beat, row.side, row.move]) == expected
  expect (printed[0] == "No move has been made yet.") == expected.is_empty()
  _ = session.enter("moves")
  expect session.game == before
}
