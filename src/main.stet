import cli
import io
import terminal
import ./seats { Player, Seats }
import ./session { Session }
import ./style { Style }

// A deal that's picked at random has a number that's easy to copy.
const shuffled_deals = 1_000_000

// Plays Metronomes on Rolling Planks. Type help in the game for the rules.
data Options {
  red: Player = :human,    // who plays Red, which moves first
  blue: Player = :normal,  // who plays Blue
  deal: u32?,              // play this numbered deal, and not a random one
}

Options is cli.Cli { red as "--red", blue as "--blue", deal as "--deal NUMBER" }

// The game stops early, with no error, if the input ends.
fn converse(take start: Session) {
  var session = start, input = io.stdin()
  loop {
    for line in session.take_output() { Console.print(line) }
    if session.is_finished() { return }
    if session.computer_to_move() is some(level) {
      session.play_computer(level)
    } else {
      typed = input.read_line() else return
      session.answer(typed.utf8_lossy())
    }
  }
}

fn main() -> u8 {
  options = cli.read<Options>("metronomes") catch e { return cli.report(e) }
  seed = options.deal else u32(Random.below(shuffled_deals))
  style = Style { has_color: terminal.palette(:output) is not :plain | :no_color }
  converse(Session(seed, Seats { red: options.red, blue: options.blue }, style)) catch e {
    return io.report(1, "metronomes: {e}")
  }

  0
}
