// Why a beat favors neither color, which is what makes the swap of sides fair.
part of board

pub proof fn colors_are_treated_alike(a: Board, b: Board, held: Id?) {
  require is_swapped(a, b)
  claim is_swapped(a.after_beat(held), b.after_beat(held))

  prove every plank in 0..3 { a.rhythm(plank) == b.rhythm(plank) } by {
    same_riders(a.metronomes, b.metronomes, plank)
  }

  spec swung_a = a.after_swings(held)
  spec swung_b = b.after_swings(held)
  prove is_swapped(swung_a, swung_b)
  prove every id in 0..18 {
    is_captured(swung_a, swung_a.metronomes[id]) == is_captured(swung_b, swung_b.metronomes[id])
  } by {
    same_captures(swung_a, swung_b, id)
  }
}

proof fn same_riders(a: [Metronome], b: [Metronome], plank: Plank) {
  require a.size == b.size
  require every id, one in a { b[id].plank == one.plank and b[id].phase == one.phase }
  claim a.filter(each => each.plank == plank).map(each => each.phase)
    == b.filter(each => each.plank == plank).map(each => each.phase)
}

proof fn same_captures(a: Board, b: Board, id: Id) {
  require is_swapped(a, b)
  claim is_captured(a, a.metronomes[id]) == is_captured(b, b.metronomes[id])
}
