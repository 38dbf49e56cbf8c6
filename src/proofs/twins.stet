// Why one twin can stand for another. Moving either gives the same position, except that the two
// have traded letters. That stays so through any reply, and through the beats that follow.
part of twins

// ## Trading letters

// The two are the same position, except that metronomes i and j have traded letters.
spec fn is_relettered(a: Board, b: Board, i: Id, j: Id) -> Bool {
  a.wedges == b.wedges and every id in 0..18 { b.metronomes[id] == a.metronomes[traded(id, i, j)] }
}

spec fn is_relettered_round(a: Round, b: Round, i: Id, j: Id) -> Bool {
  is_relettered(a.board, b.board, i, j)
    and a.starter == b.starter
    and a.beats_played == b.beats_played
}

spec fn traded(id: Id, i: Id, j: Id) -> Id {
  if id == i { j } else if id == j { i } else { id }
}

spec fn traded_hold(held: Id?, i: Id, j: Id) -> Id? {
  if held is some(id) { traded(id, i, j) } else { none }
}

spec fn traded_move(move: Move, i: Id, j: Id) -> Move {
  match move {
    :hold(id) => :hold(traded(id, i, j))
    :carry(id, to) => :carry(traded(id, i, j), to)
    :wedge(_) => move
  }
}

proof fn same_metronomes(a: Board, b: Board, i: Id, j: Id) {
  require is_relettered(a, b, i, j)
  claim is_permutation(b.metronomes, a.metronomes)

  prove b.metronomes[..] == a.metronomes[..].swapped(i, j)
}

// ## A beat takes no notice of letters

// The rhythm depends on which phases there are, and not on their order.
proof fn order_is_ignored(a: [Phase], b: [Phase]) {
  require is_permutation(a, b)
  claim phases.rhythm(a) == phases.rhythm(b)

  prove every step in -1..=24 { phases.reach(a, step) == phases.reach(b, step) } by {
    permutation_sum(a, b, phase => phases.cosine(phase - step))
  }
}

proof fn same_rhythm(a: Board, b: Board, i: Id, j: Id, plank: Plank) {
  require is_relettered(a, b, i, j)
  claim a.rhythm(plank) == b.rhythm(plank)

  same_metronomes(a, b, i, j)
  permutation_filter(b.metronomes, a.metronomes, each => each.plank == plank)
  spec on_a = a.metronomes.filter(each => each.plank == plank)
  spec on_b = b.metronomes.filter(each => each.plank == plank)
  permutation_map(on_b, on_a, each => each.phase)
  order_is_ignored(on_b.map(each => each.phase), on_a.map(each => each.phase))
}

proof fn same_capture(a: Board, b: Board, i: Id, j: Id, one: Metronome) {
  require is_relettered(a, b, i, j)
  claim is_captured(a, one) == is_captured(b, one)

  same_metronomes(a, b, i, j)
}

proof fn beat_keeps_relettered(a: Board, b: Board, i: Id, j: Id, held: Id?) {
  require is_relettered(a, b, i, j)
  claim is_relettered(a.after_beat(held), b.after_beat(traded_hold(held, i, j)), i, j)

  prove every plank in 0..3 { a.rhythm(plank) == b.rhythm(plank) } by {
    same_rhythm(a, b, i, j, plank)
  }

  spec swung_a = a.after_swings(held)
  spec swung_b = b.after_swings(traded_hold(held, i, j))
  prove every id in 0..18 {
    is_captured(swung_a, swung_b.metronomes[id]) == is_captured(swung_b, swung_b.metronomes[id])
  } by {
    same_capture(swung_a, swung_b, i, j, swung_b.metronomes[id])
  }
}

// ## Nor does the rest of a round

proof fn quiet_beats_keep_relettered(a: Board, b: Board, i: Id, j: Id, beats: Int) {
  require is_relettered(a, b, i, j)
  claim is_relettered(after_quiet_beats(a, beats), after_quiet_beats(b, beats), i, j)
  decreases beats

  if beats > 0 {
    quiet_beats_keep_relettered(a, b, i, j, beats - 1)
    beat_keeps_relettered(
      after_quiet_beats(a, beats - 1),
      after_quiet_beats(b, beats - 1),
      i,
      j,
      none,
    )
  }
}

proof fn same_outlooks(a: Round, b: Round, i: Id, j: Id, color: Color) {
  require is_relettered_round(a, b, i, j)
  claim would_own(a, color) == would_own(b, color)
  claim every plank in 0..3 {
    would_own_on(a, plank, color) == would_own_on(b, plank, color)
  }

  quiet_beats_keep_relettered(a.board, b.board, i, j, 10 - a.beats_played)
  same_metronomes(at_end(a), at_end(b), i, j)
}

proof fn same_refusal(a: Round, b: Round, i: Id, j: Id, move: Move) {
  require is_relettered_round(a, b, i, j)
  claim a.is_over() == b.is_over()
  claim a.refusal(move) == b.refusal(traded_move(move, i, j))

  same_metronomes(a.board, b.board, i, j)
}

proof fn move_keeps_relettered(a: Round, b: Round, i: Id, j: Id, move: Move) {
  require is_relettered_round(a, b, i, j), a.refusal(move) is none
  claim b.refusal(traded_move(move, i, j)) is none
  claim is_relettered_round(a.after_legal(move), b.after_legal(traded_move(move, i, j)), i, j)

  same_refusal(a, b, i, j, move)
  match move {
    :hold(id) => beat_keeps_relettered(a.board, b.board, i, j, id)
    :carry(id, to) => beat_keeps_relettered(
      round.with_carried(a.board, id, to),
      round.with_carried(b.board, traded(id, i, j), to),
      i,
      j,
      none,
    )
    :wedge(plank) => beat_keeps_relettered(
      round.with_wedge(a.board, plank),
      round.with_wedge(b.board, plank),
      i,
      j,
      none,
    )
  }
}

// ## So a repeat's row has the same numbers

// Whatever the best reply to one twin's move leaves, some reply to the other's leaves too.
proof fn promises_no_more(start: Round, row: Prospect, other: Prospect, i: Id, j: Id) {
  require is_true(start, row), is_true(start, other)
  require is_relettered_round(start, start, i, j), other.move == traded_move(row.move, i, j)
  claim other.outlook == row.outlook and other.last_outlook <= row.last_outlook
  claim every plank in 0..3 { other.tips.has(plank) == row.tips.has(plank) }

  move_keeps_relettered(start, start, i, j, row.move)
  spec a = start.after_legal(row.move)
  spec b = start.after_legal(other.move)
  same_outlooks(a, b, i, j, start.mover())
  same_outlooks(a, b, i, j, start.mover().other())
  same_refusal(a, b, i, j, row.move)
  if row.reply is some(reply) {
    spec answer = traded_move(reply, i, j)
    move_keeps_relettered(a, b, i, j, reply)
    same_outlooks(a.after_legal(reply), b.after_legal(answer), i, j, start.mover())
    prove leaves_at_least(b, answer, start.mover(), other.last_outlook)
  }
}

pub proof fn repeats_are_alike(start: Round, row: Prospect, other: Prospect) {
  require is_true(start, row), is_true(start, other)
  claim if is_repeat(start.board, row.move, other.move) { is_alike(row, other) }

  if is_repeat(start.board, row.move, other.move)
      and row.move is :hold(i) | :carry(i, _)
      and other.move is :hold(j) | :carry(j, _) {
    promises_no_more(start, row, other, i, j)
    promises_no_more(start, other, row, i, j)
  }
}

proof fn none_is_lost(start: Round, rows: [Prospect]) {
  require every row in rows { is_true(start, row) }
  claim every row in rows {
    first_of_each(start.board, rows).any(shown => is_alike(row, shown))
  }

  if rows.last() is some(last) {
    spec higher = rows[..rows.size - 1]
    none_is_lost(start, higher)
    prove every row in higher {
      if is_repeat(start.board, last.move, row.move) { is_alike(last, row) }
    } by {
      repeats_are_alike(start, last, row)
    }
  }
}
