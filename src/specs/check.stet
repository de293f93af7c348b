// Defines the terms of the check's claims, and claims that hints keep a grid free of mistakes.

part of check

spec fn totals_agree(puzzle: Puzzle) -> Bool {
  puzzle.row_clues.sum(clue => clue.sum()) == puzzle.column_clues.sum(clue => clue.sum())
}

// The totals agree, and working on the player's grid reaches no line that can't be finished.
spec fn can_go_on(puzzle: Puzzle) -> Bool {
  totals_agree(puzzle) and any end: Puzzle { is_end_for(end, puzzle) }
}

spec fn clues_clash(puzzle: Puzzle) -> Bool { not can_go_on(puzzle.unmarked()) }

// The cell has the mistake's value in `right`, and the player has marked it the other way.
spec fn corrects(right: Puzzle, mistake: Mistake, puzzle: Puzzle) -> Bool {
  (correct, marked) = (mark_under(mistake, right), mark_under(mistake, puzzle))
  match mistake.value {
    :shaded => correct == Mark.shaded and marked == Mark.crossed
    :blank => correct == Mark.crossed and marked == Mark.shaded
  }
}

spec fn mark_under(mistake: Mistake, grid: Puzzle) -> Mark? {
  (try grid.marks.get(mistake.row)).get(mistake.column)
}

// A mark is wrong if the settled cells correct it.
spec fn is_wrong(mistake: Mistake, puzzle: Puzzle) -> Bool {
  totals_agree(puzzle)
    and work.on(puzzle.unmarked()) is some(settled)
    and corrects(settled, mistake, puzzle)
}

spec fn is_fair(verdict: Verdict, puzzle: Puzzle, picture: Puzzle) -> Bool {
  match verdict {
    :clash => false
    :contradiction(_, _, mistakes) | :wrong_marks(_, mistakes) => every mistake in mistakes {
      corrects(picture, mistake, puzzle)
    }
    :dead_end | :passed(_, _) => true
  }
}

// From the top row down, and from left to right, so that no cell comes twice.
pub spec fn is_in_order(listed: [Mistake]) -> Bool {
  every index, later in listed {
    every earlier in listed[..index] {
      earlier.row < later.row or (earlier.row == later.row and earlier.column < later.column)
    }
  }
}

// Each of a row's marks is on a cell that's settled.
spec fn are_settled(marks: [Mark], settled: [Mark]) -> Bool {
  every at, mark in marks { mark is :unknown or settled.get(at) != Mark.unknown }
}

// Whether `next` is the puzzle with some or all of the hint's cells marked, and nothing else.
spec fn takes_hint(next: Puzzle, puzzle: Puzzle, id: LineId, step: Step) -> Bool {
  next.extends(puzzle) and every row, marks in next.marks {
    every column, mark in marks {
      (index, at) = if id.axis is :row { (row, column) } else { (column, row) }
      mark == puzzle.marks[row][column]
        or (index == id.index and any cell in step.reveals {
          cell.at == at and mark == if cell.value is :shaded { Mark.shaded } else { Mark.crossed }
        })
    }
  }
}

// A grid that passes still does after a hint, and so after any number of them, checked or not.
pub proof fn hints_lead_to_no_mistake(puzzle: Puzzle, next: Puzzle, id: LineId, step: Step) {
  require puzzle.clues_fit(), check(puzzle) is :passed(_, _)
  require advise(puzzle) == :hint(id, step), takes_hint(next, puzzle, id, step)
  claim check(next) is :passed(_, _) and advise(next) is not :contradiction(_, _)

  prove every end: Puzzle {
    if is_end_for(end, puzzle) { is_end_for(end, next) }
  } by {
    work.ends_have_what_follows(puzzle, id)
  }
}
