// The conversation: a typed line comes in, and lines to print go out. It uses no ports.
import ./board { is_swapped }
import ./charts
import ./command { Command, says_quit }
import ./computer { Level }
import ./deal
import ./game { Game, Turn }
import ./report
import ./round { Move }
import ./seats { Seats }
import ./style { Style }
import ./tables

pub type Session {
  game: Game,
  seed: u32,
  seats: Seats,
  style: Style,
  output: List<Text> = [],
  has_quit: Bool = false,
}

pub fn Session.new(seed: u32, seats: Seats, style: Style) -> Session {
  claim not result.has_quit and result.seed == seed and result.seats == seats
  claim result.undo_point() is none

  var session = Session { game: Game(deal.numbered(seed)), seed, seats, style }
  session.output.append(report.welcome(seed, seats, style))
  session.show_board()
  session.prompt()
  session
}

pub fn Session.is_finished(self) -> Bool {
  // Nobody's match is cut short unless they quit.
  claim result == (@has_quit or (@game.round.number() == 2 and @game.round.is_over()))

  @has_quit or @game.is_over()
}

// The lines that haven't been printed yet.
pub fn Session.take_output(edit self) -> List<Text> {
  claim identical(self, Session { ..old self, output: [] })

  replace(edit @output, [])
}

// This is none if it's a person's turn.
pub fn Session.computer_to_move(self) -> Level? {
  claim match if @game.round.mover() == :red { @seats.red } else { @seats.blue } {
    :human => result is none
    :easy => result == :easy
    :normal => result == :normal
    :hard => result == :hard
  }

  @seats.of(@game.round.mover()).level
}

// The game as it stood before a person's last move, or none if no person has moved.
fn Session.undo_point(self) -> Game? {
  claim never panics
  claim if result is some(earlier) { not earlier.is_over() }

  at = try @game.history.find_last_where(turn => @seats.of(turn.before.mover()) is :human)
  @game.before_move(at)
}

// For claims: this move was legal, was made and was recorded, and the second round began if it
// ended the first.
spec fn has_made(before: Game, move: Move, now: Game) -> Bool {
  next = before.round.after(move) catch _ { return false }
  if now.history != before.history + [Turn { before: before.round, move }] { return false }
  if next.is_over() and before.round.number() == 1 {
    now.first_ending == next.board
      and now.round.beats_played == 0
      and is_swapped(before.opening(), now.round.board)
  } else {
    now.round == next and now.first_ending == before.first_ending
  }
}

pub fn Session.play_computer(edit self, level: Level) {
  // It only moves for a side that it was given, and at the level that was asked for.
  proved require @computer_to_move() == level
  claim @seats == old @seats and @seed == old @seed

  // The computer makes one move, by the same rules as a person.
  claim any move: Move { has_made(old @game, move, @game) }
  claim @undo_point() == (old self).undo_point() and @has_quit == old @has_quit
  claim before computer.choose(_, used, _) { used == level }

  @play(@best_move(level)) catch _ { panic("the computer's move was refused") }
  @prompt()
}

// The same position in the same deal always gets the same move.
fn Session.best_move(self, level: Level) -> Move {
  computer.choose(@game.round, level, Int(@seed) * round.beats_per_round + @game.round.beats_played)
}

pub fn Session.answer(edit self, line: Str) {
  // A person never moves for the computer, and never changes who plays.
  proved require @computer_to_move() is none
  claim @seats == old @seats and @seed == old @seed

  spec order = command.parse(line) catch _ { Command.help }

  // Nothing that's typed changes the game, except a legal move or an undo.
  claim match order {
    :play(move) if (old @game).round.refusal(move) is none =>
      has_made(old @game, move, @game) and @undo_point() == old @game
    :undo if (old self).undo_point() is some(earlier) => @game == earlier
    else => @game == old @game
  }

  // Nothing that's typed leaves the game, except quit.
  claim @has_quit == (old @has_quit or says_quit(line))

  // No other line ends an unfinished match, unless it's the match's last move.
  claim if @is_finished() and not (old self).is_finished() and not says_quit(line) {
    order is :play(move) and has_made(old @game, move, @game) and @game.is_over()
  }

  // A hint is the hard computer's move.
  claim before computer.choose(_, used, _) { used == :hard }

  @obey(command.parse(line)) catch e {
    @output.push(match e {
      command.Mistake(mistake) => mistake.message
      round.Refusal(refusal) => refusal.message
    })
  }

  @prompt()
}

fn Session.obey(edit self, order: Command) {
  match order {
    :play(move) => @play(move)
    :preview(move) => @output.append(report.preview(@game.round, move, @style))
    :moves(selection) => @output.append(tables.moves(@game.round, selection, @style))
    :recap => @show_recap()
    :undo => @undo()
    :chart(plank) => @output.append(charts.timeline(@game.earlier(), @game.round, plank, @style))
    :hint => @output.append(report.hint(@game.round, @best_move(:hard)))
    :board => @show_board()
    :help => @output.extend(report.help.lines().map(line => Text(line)))
    :quit => @has_quit = true
  }
}

fn Session.play(edit self, move: Move) {
  before = @game.round
  @game.play(move)
  @output.append(report.turn(before, move, @game.round, @style))
  if @game.round.is_over() {
    @end_round()
  } else if @computer_to_move() is none or not @seats.has_human() {
    // Otherwise the computer replies at once, and one chart does for both moves.
    @show_board()
  }
}

fn Session.end_round(edit self) {
  proved require @game.round.is_over()

  @show_board()
  if @game.is_over() {
    @show_recap()
    @output.push(report.verdict(@game, @style))
  } else {
    @game.begin_second_round()
    @output.push(report.changeover(@style))
    @show_board()
  }
}

// This takes back the computer's reply too.
fn Session.undo(edit self) {
  @game = @undo_point() else {
    @output.push("There's no move to take back.")
    return
  }

  @output.push("The move is taken back.")
  @show_board()
}

fn Session.show_board(edit self) {
  @output.append(["", report.standing(@game, @style)])
  @output.append(charts.overview(@game.round, @style))
  @output.push("")
}

fn Session.show_recap(edit self) { @output.append(tables.moves_so_far(@game, @seats, @style)) }

fn Session.prompt(edit self) {
  if @is_finished() or @computer_to_move() is not none { return }
  @output.push(report.prompt(@game.round, @style))
}
