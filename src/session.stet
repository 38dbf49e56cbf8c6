// The conversation: a typed line comes in, and lines to print go out. It uses no ports.
import ./board { Board, Color }
import ./charts { Style }
import ./command { Command }
import ./game { Game }
import ./report
import ./round { Move }

pub type Session { game: Game, style: Style, output: List<Text> = [], has_quit: Bool = false }

pub fn Session.new(seed: u32, deal: Board, style: Style) -> Session {
  var session = Session { game: Game(deal), style }
  session.output.append(report.welcome(seed, style))
  session.show_board()
  session.prompt()
  session
}

pub fn Session.is_finished(self) -> Bool { @has_quit or @game.is_over() }

// The lines that haven't been printed yet.
pub fn Session.take_output(edit self) -> List<Text> { replace(edit @output, []) }

pub fn Session.answer(edit self, line: Str) {
  @obey(command.parse(line)) catch e {
    @output.push(match e {
      command.Mistake(mistake) => mistake.message
      round.Refusal(refusal) => refusal.message
    })
  }

  @prompt()
}

fn Session.obey(edit self, order: Command) {
  match order {
    :play(move) => {
      @play(move)
      if not @game.is_over() { @show_board() }
    }
    :board => @show_board()
    :help => @output.extend(report.help.lines().map(line => Text(line)))
    :quit => @has_quit = true
  }
}

fn Session.play(edit self, move: Move) {
  before = @game.round
  @game.play(move)
  @output.append(report.turn(before, move, @game.round, @style))
  if not @game.round.is_over() { return }

  @show_board()
  @output.push("")
  if @game.is_over() {
    @output.push(report.verdict(@game, @style))
  } else {
    @game.begin_second_round()
    @output.push(report.changeover(@style))
  }
}

fn Session.show_board(edit self) {
  @output.append(["", report.standing(@game, @style)])
  @output.append(charts.overview(@game.round, @style))
}

fn Session.prompt(edit self) {
  if not @is_finished() { @output.append(["", report.prompt(@game.round, @style)]) }
}
