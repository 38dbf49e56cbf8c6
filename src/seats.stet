// Who plays each color.
import ./board { Color }
import ./computer { Level }

pub table Player | level: Level? | title: Str {
  human          | none          | "a person"
  easy           | :easy         | "the computer (easy)"
  normal         | :normal       | "the computer (normal)"
  hard           | :hard         | "the computer (hard)"
}

pub data Seats { red: Player, blue: Player }

pub fn Seats.of(self, color: Color) -> Player {
  if color is :red { @red } else { @blue }
}

pub fn Seats.has_human(self) -> Bool { @red is :human or @blue is :human }
