// These tests run the real main on a simulated machine.
import server/scenarios { becomes_true, run_command, start_command }

fn with_tool(scene: fn()) { scenarios.run(main, autostart: false, scene) }

// What a game between two people prints, on deal 1.
fn transcript(input: [u8]) -> Text {
  result = run_command("--deal 1 --blue human", input)
  expect result.exit_code == 0 and result.stderr == ""
  result.stdout
}

// Each file in golden/ is the whole output that the owner asked for.
const golden = embed "golden/"

fn expect_golden(name: Str, args: Str, input: Str) {
  (_, expected) = golden.first_where(file => file.0 == name) else panic("no such file")
  result = run_command(args, input)
  expect result.exit_code == 0 and result.stderr == ""
  expect result.stdout == expected.utf8_lossy()
}

// ## Options

test "by default, a person plays the normal computer on a deal that can be played again"
    with scenarios {
  with_tool(() => {
    printed = run_command("", "wedge 1\n").stdout
    number = printed.lines()[0].trim_prefix("Metronomes on Rolling Planks, deal ")
    expect run_command("--deal {number} --red human --blue normal", "wedge 1\n").stdout == printed
    expect run_command("", "wedge 1\n").stdout != printed
  })
}

// On deal 1, no two levels make the same first move, or the same reply to `wedge 1`.
test "each option seats the computer that it names" with scenarios {
  (level, opening, reply) = each(
    ("easy", "M to plank 3", "h to plank 1"),
    ("normal", "B to plank 3", "f to plank 3"),
    ("hard", "G to plank 3", "c to plank 2"),
  )
  with_tool(() => {
    as_red = run_command("--deal 1 --red {level} --blue human").stdout
    expect as_red.contains("CAPITAL letters, and is played by the computer ({level}).\n")
    expect as_red.contains("small letters, and is played by a person.\n")
    expect as_red.contains("Beat 1: Red carries {opening}.\n")
    as_blue = run_command("--deal 1 --blue {level}", "wedge 1\n").stdout
    expect as_blue.contains("CAPITAL letters, and is played by a person.\n")
    expect as_blue.contains("small letters, and is played by the computer ({level}).\n")
    expect as_blue.contains("Beat 2: Blue carries {reply}.\n")
  })
}

test "a bad option is refused" with scenarios {
  with_tool(() => {
    expect run_command(each("--deal -1", "--deal x", "--blue genius", "extra")).exit_code == 2
  })
}

test "the refusal names the option" with scenarios {
  with_tool(() => {
    result = run_command("--blue genius")
    expect result.exit_code == 2 and result.stderr.contains("--blue")
  })
}

test "only a terminal gets color" with scenarios {
  with_tool(() => {
    expect not transcript("").has('\u{1b}')
    expect run_command("", "quit\n", has_terminal: true).stdout.has('\u{1b}')
    expect not run_command("NO_COLOR=1", "quit\n", has_terminal: true).stdout.has('\u{1b}')
  })
}

// ## Playing a match

test "two people can play a whole match" with scenarios {
  with_tool(() => {
    printed = transcript("wedge 1\nwedge 2\n".repeat(10))
    expect printed.contains("Beat 3: Red wedges plank 1.\n  Blue captures")
    expect printed.contains("Round 1 is over: Red 6, Blue 12.\n")
    expect printed.contains(
      "Round 2 at beat 0 of 10: Red 9, Blue 9. Both rounds: Red 15, Blue 21.\n"
    )
    expect printed.contains("Beat 1: Blue wedges plank 1.\n")
    expect printed.ends_with("The match is drawn, 18 to 18.\n")
    expect printed.lines().all(line => line.size <= 80)
  })
}

test "the computer replies to each move, and opens the second round" with scenarios {
  with_tool(() => {
    printed = run_command("--deal 1", "wedge 1\nwedge 2\n".repeat(20)).stdout
    expect printed.count("Blue to move") == 0
    expect printed.contains("Beat 2: Blue ") and printed.contains("Beat 1: Blue ")
    expect printed.lines().last() is some(line) and line.starts_with("Blue wins the match")
  })
}

test "a person can play Blue, and can't undo the computer's opening move" with scenarios {
  with_tool(() => {
    input = "undo\nhint\nhold b\nrecap\nundo\nundo\nwedge 3\nrecap\n"
    expect_golden("person_as_blue.txt", "--deal 3 --red easy --blue human", input)
  })
}

test "the hard computer makes the replies that it always has" with scenarios {
  with_tool(() => {
    input = "wedge 1\nhint\nwedge 2\nwedge 1\nwedge 2\nrecap\n"
    expect_golden("hard_computer.txt", "--deal 1 --blue hard", input)
  })
}

test "two computers play with no input, and the same way each time" with scenarios {
  with_tool(() => {
    result = run_command("--deal 2 --red easy --blue normal")
    expect result.exit_code == 0 and result.stdout.contains("Round 2 is over")
    expect result.stdout.lines().all(line => line.size <= 80)
    expect run_command("--deal 2 --red easy --blue normal") == result
  })
}

test "two computers of one level play both rounds alike, and draw" with scenarios {
  with_tool(() => {
    expect_golden("two_computers.txt", "--deal 2 --red normal --blue normal", "")
  })
}

test "a capture that only leaves a plank one color isn't said to tip it" with scenarios {
  with_tool(() => {
    input = "wedge 1\nwedge 2\nwedge 1\nwedge 2\ntry wedge 1\nwedge 1\nrecap\n"
    expect_golden("capture_owns_all.txt", "--deal 2 --blue human", input)
  })
}

// ## Reading what's typed

test "each line is answered as it arrives" with scenarios {
  with_tool(() => {
    process = start_command("--deal 1")
    expect becomes_true(1s, () => process.stdout().contains("Red to move"))
    process.type_text("help\n")
    expect becomes_true(1s, () => process.stdout().contains("Each move is followed by one beat."))
    process.close_input()
    expect process.wait_for_exit(1s) == 0
  })
}

test "a mistake is explained, and doesn't cost the turn" with scenarios {
  with_tool(() => {
    printed = transcript(concat(["hold a\n", [u8(255), 10], "carry B 1\r\nhold B"]))
    expect printed.contains("That metronome isn't yours.\nRed to move")
    expect printed.contains("I don't know that command. Type help for the list.\nRed to move")
    expect printed.contains("That metronome is already on that plank.\nRed to move")
    expect printed.contains("Beat 1: Red holds B.\n")
  })
}

test "each kind of mistake has its message, and a move can be shortened" with scenarios {
  with_tool(() => {
    commands = "undo\nchart\nchart 4\ntry\ntry quit\n"
    moves = "carry B\ncarry I 2\ncarry B 0\ncarry B 1\nwedge\nhold 2\nquit now\n"
    short_forms = "c b to 3\nw 3\nW 3\nh b\n\nBOARD\n"
    input = commands + moves + short_forms
    expect_golden("mistakes_and_short_forms.txt", "--deal 1 --blue human", input)
  })
}

test "play goes on after any other command" with scenarios {
  line =
    each("help", "hint", "board", "chart 1", "moves", "recap", "try hold B", "undo", "hold B\nundo")
  with_tool(() => {
    expect transcript("{line}\nwedge 3\n").contains("Beat 1: Red wedges plank 3.")
  })
}

// ## Quitting

test "nothing is read after quit" with scenarios {
  with_tool(() => { expect transcript("quit\nhold B\n") == transcript("") })
}

test "naming the metronome q doesn't leave the game" with scenarios {
  with_tool(() => {
    expect_golden("quit_not_on_q.txt", "--deal 1 --blue human", "hold B\nhold\nq\nhold q\nrecap\n")
  })
}

test "a lone q is answered as a lone B is, and the whole word quit leaves" with scenarios {
  with_tool(() => {
    input = "carry B 2\nQ\n  q \nB\nH\nrecap\nQUIT\nrecap\n"
    expect_golden("quit_whole_word.txt", "--deal 1 --blue normal", input)
  })
}

// ## The help

test "help and a question mark both print the help" with scenarios {
  with_tool(() => {
    expect_golden("help.txt", "--deal 1 --blue normal", "help\n?\n")
  })
}

test "the help says that a round can end early" with scenarios {
  with_tool(() => {
    expect transcript("help\n").contains("one side has everything")
  })
}

test "the help explains moves and recap, and why a hint may not be the top row" with scenarios {
  with_tool(() => {
    printed = transcript("help\n")
    expect printed.contains(each("\n  moves  ", "\n  recap  ", "A hint looks further ahead"))
    expect printed.lines().all(line => line.size <= 80)
  })
}

test "the help says how twins are listed" with scenarios {
  with_tool(() => {
    expect transcript("help\n").contains(each("are twins", "the twin with the earliest"))
  })
}

// ## Charts and hints

test "a chart follows its plank through a carry, a wedge and an undo" with scenarios {
  with_tool(() => {
    input = "chart 1\ncarry B 3\nwedge 3\nchart 3\nhold B\nundo\ncarry D 3\nchart 3\n"
    expect_golden("charts_after_undo.txt", "--deal 1 --blue human", input)
  })
}

test "a plank can be left with no rhythm, or empty" with scenarios {
  with_tool(() => {
    carries = "carry D 2\ncarry a 3\ncarry B 2\ncarry f 2\ncarry E 3\ncarry c 3\n"
    input = carries + "chart 1\nmoves 1\nwedge 1\n"
    expect_golden("charts_empty_plank.txt", "--deal 1 --blue human", input)
  })
}

// After this move, Red would have all 18 at beat 6.
test "a chart stops at the beat where the round would end" with scenarios {
  with_tool(() => {
    printed = run_command("--deal 173 --blue human", "carry E 2\nchart {each(1..=3)}\n").stdout
    labels = printed.lines().last_items(9).map(line => Text(line.first_bytes(4).trim()))
    expect labels[..7] == ["0", "now", "2", "3", "4", "5", "6"]
  })
}

test "a hint can be played as it's written" with scenarios {
  with_tool(() => {
    (_, some(rest)) = transcript("hint\n").cut_text("You could play: ") else panic("no hint")
    expect transcript(rest.lines()[0]).contains("Beat 1: Red ")
  })
}

// ## Lists of moves

test "moves lists the top five, a metronome's, a plank's or all" with scenarios {
  with_tool(() => {
    expect_golden(
      "moves_each_list.txt",
      "--deal 1 --blue normal",
      "moves\nmoves B\nmoves 3\nMOVES ALL\n",
    )
  })
}

test "a bad selection is explained, and a hint or a try isn't in the recap" with scenarios {
  with_tool(() => {
    input = "recap\nmoves a\nmoves 4\nmoves I\nmoves B 2\nhint\ntry carry G 3\nrecap\n"
    expect_golden("moves_bad_selections.txt", "--deal 1 --blue normal", input)
  })
}

test "moves all is the one list that has every move" with scenarios {
  with_tool(() => {
    expect_golden("moves_all.txt", "--deal 1 --blue normal", "carry B 3\nmoves all\n")
  })
}

test "moves all still lists every twin" with scenarios {
  with_tool(() => {
    printed = run_command("--deal 13", "carry P 2\ncarry U 1\nmoves all\n").stdout
    expect ["A", "B", "C", "D", "E"].all(twin => printed.contains("\nhold {twin}     13 "))
    expect printed.contains("\nShowing 39 of 39 moves.\n")
  })
}

// ## Twins in the other lists

test "the top five are picked after the repeats have gone, but a twin has its own list"
    with scenarios {
  with_tool(() => {
    input = "carry P 2\ncarry U 1\nmoves\nmoves B\n"
    expect_golden("twins_top_five.txt", "--deal 13 --blue normal", input)
  })
}

test "a move and its twins can all miss the top five, but not their plank's list" with scenarios {
  with_tool(() => {
    input = "carry P 2\ncarry U 1\nmoves 3\nmoves\n"
    expect_golden("twins_miss_top_five.txt", "--deal 13 --blue normal", input)
  })
}

test "a plank's list leaves out repeats too" with scenarios {
  with_tool(() => {
    input = "carry B 3\nmoves\nmoves 2\nmoves 3\n"
    expect_golden("twins_plank_lists.txt", "--deal 1 --blue normal", input)
  })
}

test "Blue's repeats are left out as Red's are" with scenarios {
  with_tool(() => {
    expect_golden("twins_blue.txt", "--deal 25 --blue human", "carry R 1\nmoves\n")
  })
}

test "twins on a wedged plank are still twins" with scenarios {
  with_tool(() => {
    input = "carry B 3\nwedge 3\nmoves 3\nhold T\nhold a\nmoves 3\n"
    expect_golden("twins_wedged.txt", "--deal 1 --blue human", input)
  })
}

test "a later twin can still be tried and played" with scenarios {
  with_tool(() => {
    input = "carry B 3\nmoves T\ntry carry T 1\ncarry U 1\nrecap\n"
    expect_golden("twins_later_one_played.txt", "--deal 1 --blue normal", input)
  })
}

// ## The recap

test "the recap leaves out moves that were undone or refused" with scenarios {
  with_tool(() => {
    input = "carry B 2\nrecap\nundo\nrecap\ncarry B 3\nhold a\nrecap\n"
    expect_golden("recap_after_undo.txt", "--deal 1 --blue normal", input)
  })
}

test "two people each get their own moves, and their own safer ones" with scenarios {
  with_tool(() => {
    input = "wedge 1\nmoves 1\nmoves A\ntry wedge 1\ncarry h 1\nrecap\n"
    expect_golden("recap_two_people.txt", "--deal 1 --blue human", input)
  })
}

test "the recap runs across an early end of the first round, and undo goes back over it"
    with scenarios {
  with_tool(() => {
    opening = "carry G 3\ncarry d 2\nhold A\nhold c\ncarry A 3\nhold f\n"
    rest = "moves\ntry hold A\nhold A\nmoves\ncarry e 2\nrecap\nundo\nundo\nrecap\n"
    expect_golden("recap_early_end.txt", "--deal 0 --blue human", opening + rest)
  })
}

test "a finished match prints its recap before the verdict" with scenarios {
  with_tool(() => {
    first = "carry F 2\ncarry B 2\ncarry E 3\nhold B\nmoves\ncarry E 2\n"
    second = "carry T 2\ncarry G 3\ncarry N 3\nhold A\nmoves\ntry hold G\nhold G\n"
    expect_golden("recap_before_verdict.txt", "--deal 2 --blue easy", first + second)
  })
}

test "so does a match between two computers, with no safer moves" with scenarios {
  with_tool(() => {
    lines = run_command("--deal 2 --red easy --blue easy").stdout.lines().map(line => Text(line))
    heads = lines.find_where(line => line.ends_with("Safer")) else panic("no recap")
    rows = lines[heads + 1..lines.size - 1]
    expect rows.size == lines.count(line => line.starts_with("Beat "))
    expect rows.all(row => row.ends_with("  -"))
  })
}

// ## README.md

const readme: [u8] = embed "../README.md"

// Its fenced blocks make up one session, with `$` before the command and `>` before what's typed.
test "the README's example runs as shown" with scenarios {
  var args = "", typed = "", printed = "", is_fenced = false
  for line in readme.utf8_lossy().lines() {
    if line.starts_with("```") {
      is_fenced = not is_fenced
    } else if not is_fenced {
      continue
    } else if line.strip_prefix("$ tmp/main ") is some(rest) {
      args = rest
    } else if line.strip_prefix("> ") is some(rest) {
      typed.add("{rest}\n")
    } else {
      printed.add("{line}\n")
    }
  }

  with_tool(() => { expect run_command(args, typed).stdout == printed })
}
