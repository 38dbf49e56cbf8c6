// How the sides and their metronomes are written, in color or without.
import ./board { Board, Color, Id }
import ./names

pub data Style { has_color: Bool = false }

pub fn Style.paint(self, text: Str, color: Color) -> Text {
  if not @has_color { return text }
  code = if color is :red { 91 } else { 94 }
  "\u{1b}[1;{code}m{text}\u{1b}[0m"
}

pub fn Style.player(self, color: Color) -> Text { @paint(color.title, color) }

pub fn Style.tally(self, red: Int, blue: Int) -> Text {
  "{@player(:red)} {red}, {@player(:blue)} {blue}"
}

pub fn Style.letters(self, board: Board, ids: [Id], separator: Str) -> Text {
  ids
    .map(id => {
      owner = board.metronomes[id].owner
      @paint(names.letter(id, owner), owner)
    })
    .join(separator)
}
