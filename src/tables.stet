// The tables of what moves lead to. Each column has a fixed width, so that a row looks the same
// wherever it's printed.
import ./board { Plank, metronome_count }
import ./game { Game }
import ./lists { Selection }
import ./names
import ./outlooks { Prospect }
import ./recap { Entry }
import ./round { Move, Round }
import ./seats { Seats }
import ./style { Style }

// A move changes two planks at most, so the list fits under the heading "Tips".
fn plank_list(planks: [Plank]) -> Text {
  if planks.is_empty() { return "-" }
  planks.map(plank => "{names.plank_number(plank)}").join(" ")
}

fn prospect_row(round: Round, prospect: Prospect) -> Text {
  move = names.typed(prospect.move, round.mover())
  ending = if prospect.reply is some(reply) {
    names.typed(reply, round.mover().other()).pad_end(12) + "{prospect.last_outlook}"
  } else if round.number() == 1 {
    "ends the round"
  } else {
    "ends the match"
  }

  move.pad_end(11)
    + "{prospect.outlook}".pad_end(11)
    + plank_list(prospect.tips).pad_end(6)
    + ending
}

fn prospect_table(round: Round, prospects: [Prospect]) -> List<Text> {
  var lines: List<Text> = ["Move       Ends with  Tips  Best reply  Ends with"]
  for prospect in prospects { lines.push(prospect_row(round, prospect)) }
  lines
}

pub fn moves(round: Round, selection: Selection, style: Style) -> List<Text> {
  shown = lists.selected(round, selection)
  outlook = outlooks.outlook(round, round.mover())
  var lines: List<Text> = [
    "Left alone, {style.player(round.mover())} ends this round with {outlook} of {metronome_count}.",
  ]
  lines.append(prospect_table(round, shown))
  lines.push("Showing {shown.size} of {round.legal_moves().size} moves.")
  lines
}

// The column heads, and the row of one legal move.
pub fn one_move(round: Round, move: Move) -> List<Text> {
  prospect_table(round, [outlooks.weigh(round, move)])
}

fn recap_row(entry: Entry, style: Style) -> Text {
  round = entry.turn.before
  mover = round.mover()
  advice = if entry.safer is some(safer) {
    "{names.typed(safer.move, mover)}, by {safer.margin}"
  } else {
    "-"
  }

  // A color's codes take no room on the screen, so the side is padded by its plain name.
  cells: List<Text> = [
    "{round.number()}".pad_end(7),
    "{round.beats_played + 1}".pad_end(6),
    style.player(mover) + " ".repeat(6 - mover.title.size),
    names.typed(entry.turn.move, mover).pad_end(11),
    "{entry.red}".pad_end(5),
    "{entry.blue}".pad_end(6),
    plank_list(entry.tips).pad_end(6),
    advice,
  ]
  cells.join("")
}

pub fn moves_so_far(game: Game, seats: Seats, style: Style) -> List<Text> {
  if game.history.is_empty() { return ["No move has been made yet."] }
  var lines: List<Text> = [
    "Round  Beat  Side  Move       {style.player(:red)}  {style.player(:blue)}  Tips  Safer",
  ]
  for entry in recap.entries(game, seats) { lines.push(recap_row(entry, style)) }
  lines
}
