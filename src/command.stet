// Reads a line that a player has typed.
import ./board { Id, Plank }
import ./lists { Selection }
import ./names
import ./round { Move }

pub type Command =
  | play(Move)
  | preview(Move)
  | moves(Selection)
  | recap
  | undo
  | chart(Plank)
  | hint
  | board
  | help
  | quit

pub table Mistake | message: Str {
  unknown         | "I don't know that command. Type help for the list."
  bad_carry       | "To carry, name a metronome and a plank, as in: carry A 2"
  bad_hold        | "To hold, name a metronome, as in: hold A"
  bad_wedge       | "To wedge, name a plank, as in: wedge 2"
  bad_try         | "To try a move, type it after try, as in: try hold A"
  bad_chart       | "To see a chart, name a plank, as in: chart 2"
  bad_moves       | "Type moves alone, or with all, a metronome or a plank."
  bad_metronome   | "A metronome is named by its letter on the chart."
  bad_plank       | "The planks are 1, 2 and 3."
}

fn metronome(word: Str) -> Id { names.metronome_named(word) else fail Mistake.bad_metronome }
fn plank(word: Str) -> Plank { names.plank_named(word) else fail Mistake.bad_plank }

fn parse_move(words: [Str]) -> Move {
  match words {
    ["carry" | "c", id, to] | ["carry" | "c", id, "to", to] => :carry(metronome(id), plank(to))
    ["hold" | "h", id] => :hold(metronome(id))
    ["wedge" | "w", number] => :wedge(plank(number))
    ["carry" | "c", ..] => fail Mistake.bad_carry
    ["hold" | "h", ..] => fail Mistake.bad_hold
    ["wedge" | "w", ..] => fail Mistake.bad_wedge
    else => fail Mistake.unknown
  }
}

fn parse_selection(words: [Str]) -> Selection {
  match words {
    [] => :top
    ["all"] => :all
    [word] if names.metronome_named(word) is some(id) => :metronome(id)
    [word] if names.plank_named(word) is some(number) => :plank(number)
    else => fail Mistake.bad_moves
  }
}

// For claims: the line is the whole word quit, in either case, and nothing else.
pub spec fn says_quit(line: Str) -> Bool { line.lower_ascii().words().list() == ["quit"] }

pub fn parse(line: Str) -> Command {
  claim (succeeds and result is :quit) == says_quit(line)

  lowered = line.lower_ascii()
  words = lowered.words().list()
  match words {
    [] | ["board"] => :board
    ["try", ..] => :preview(parse_move(words[1..]) catch :unknown { fail Mistake.bad_try })
    ["moves", ..] => :moves(parse_selection(words[1..]))
    ["recap"] => :recap
    ["undo"] => :undo
    ["chart", number] => :chart(plank(number))
    ["chart", ..] => fail Mistake.bad_chart
    ["hint"] => :hint
    ["help" | "?"] => :help
    ["quit"] => :quit
    else => :play(parse_move(words))
  }
}
