// The sentences that tell the players what's happening.
import ./board { Board, Color, Plank, ids_where, plank_count }
import ./charts
import ./game { Game }
import ./names
import ./outlooks
import ./round { Move, Round, beats_per_round }
import ./seats { Seats }
import ./style { Style }
import ./tables

pub const help = """
  Each move is followed by one beat. In a beat, every metronome swings one step to
  the right, from 23 back to 0, and its plank tugs it toward the plank's combined
  rhythm (^). Over -> it goes two steps, and over <- it stays where it is. Then
  any that share a plank and a step all take the color of their majority. An even
  split stays as it is.

  A round lasts 10 beats, or until one side has everything. A match is two
  rounds, and the sides swap for the second. Whoever has more metronomes at the
  ends of the two rounds, added up, wins.

    carry A 2   take your metronome A to plank 2, keeping its step
    hold A      keep your metronome A at its step for this beat
    wedge 2     stop plank 2 from tugging or capturing, for two beats
    try hold A  see what a move would do, without making it
    moves       see what your five safest moves lead to
    moves all   the same for every move; or name a metronome or a plank
    recap       look back over the moves of the match
    undo        take back your last move
    chart 2     follow plank 2 through the round, beat by beat
    hint        ask the computer for a move
    board       show the planks again
    quit        leave the game

  Your outlook is what you'd own at this round's end if nobody moved again. A
  move tips a plank if it takes your opponent's outlook there to 0. Each row of
  moves gives your outlook after the move, the planks that it tips, the reply
  that's worst for you, and your outlook after that. The safest move is the one
  whose last number is largest. A hint looks further ahead, so it may not be the
  top row.

  Your metronomes on the same plank and step are twins, and you can play any of
  them. A list shows each hold or carry only for the twin with the earliest
  letter, unless you name a metronome or type moves all.

  The recap gives both outlooks after each move so far. If a person had a safer
  move, it names the safest, and says how much larger its last number was. A
  match ends with its recap.

  You can shorten a move to c, h or w.
  """

pub fn welcome(seed: u32, seats: Seats, style: Style) -> List<Text> {
  [
    "Metronomes on Rolling Planks, deal {seed}",
    "Each plank tugs its metronomes toward its rhythm (^). When they meet on one",
    "step, the majority captures the rest. Type help for the rules.",
    "{style.player(:red)} has the CAPITAL letters, and is played by {seats.red.title}.",
    "{style.player(:blue)} has the small letters, and is played by {seats.blue.title}.",
  ]
}

pub fn standing(game: Game, style: Style) -> Text {
  round = game.round
  stage = if round.is_over() {
    "is over"
  } else {
    "at beat {round.beats_played} of {beats_per_round}"
  }

  now = style.tally(round.board.owned_by(:red), round.board.owned_by(:blue))
  line = "Round {round.number()} {stage}: {now}."
  if round.number() == 1 { return line }
  "{line} Both rounds: {style.tally(game.score(:red), game.score(:blue))}."
}

pub fn prompt(round: Round, style: Style) -> Text {
  "{style.player(round.mover())} to move: carry, hold, wedge or help?"
}

fn action(move: Move, board: Board, style: Style) -> Text {
  match move {
    :carry(id, to) => "carries {style.letters(board, [id], "")} to plank {names.plank_number(to)}"
    :hold(id) => "holds {style.letters(board, [id], "")}"
    :wedge(plank) => "wedges plank {names.plank_number(plank)}"
  }
}

fn capture(before: Board, after: Board, plank: Plank, taker: Color, style: Style) -> Text? {
  riders = ids_where(id => after.metronomes[id].plank == plank)
  taken = riders.filter(
    id => after.metronomes[id].owner == taker and before.metronomes[id].owner != taker
  )
  if taken.is_empty() { return none }
  owns_all = riders.all(id => after.metronomes[id].owner == taker)
  place = "plank {names.plank_number(plank)}"
  ending = if owns_all { "and now owns all of {place}!" } else { "on {place}." }
  "  {style.player(taker)} captures {style.letters(before, taken, " ")} {ending}"
}

// A move, the captures of its beat, and the planks that it threatens to tip.
pub fn turn(before: Round, move: Move, after: Round, style: Style) -> List<Text> {
  mover = style.player(before.mover())
  var lines: List<Text> = [
    "Beat {after.beats_played}: {mover} {action(move, before.board, style)}.",
  ]
  for plank in 0..plank_count {
    for taker in Color.all {
      if capture(before.board, after.board, plank, taker, style) is some(line) { lines.push(line) }
    }
  }

  for plank in outlooks.threatened(before, after) {
    lines.push("  This threatens to tip plank {names.plank_number(plank)}.")
  }

  lines
}

pub fn preview(round: Round, move: Move, style: Style) -> List<Text> {
  after = round.after(move)
  var lines: List<Text> = ["This is what would happen."]
  lines.append(turn(round, move, after, style))
  lines.append(charts.overview(after, style))
  lines.push("")
  lines.append(tables.one_move(round, move))
  lines.push("That was only a try. To make the move, type: {names.typed(move, round.mover())}")
  lines
}

pub fn hint(round: Round, move: Move) -> List<Text> {
  var lines: List<Text> = ["You could play: {names.typed(move, round.mover())}"]
  lines.append(tables.one_move(round, move))
  lines
}

pub fn changeover(style: Style) -> Text {
  "The sides swap: {style.player(:blue)} takes {style.player(:red)}'s opening position, and moves first."
}

pub fn verdict(game: Game, style: Style) -> Text {
  winner =
    game.leader() else return "The match is drawn, {game.score(:red)} to {game.score(:blue)}."
  "{style.player(winner)} wins the match, {game.score(winner)} to {game.score(winner.other())}."
}
