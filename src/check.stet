// Looks for mistakes before a hint is given, so that hints don't build on them.

part specs/check, proofs/check

import ./advice { Advice, advise, is_solved }
import ./fault { Fault }
import ./line { Length, Line, Mark, Position, Value, allows, as_drawn, fits, max_size, runs_add_up }
import ./puzzle { LineId, Puzzle }
import ./step { Step }
import ./work { is_end_for }

// A wrong mark, with the value that its cell should have.
pub data Mistake { row: Position, column: Position, value: Value }

// A grid's wrong marks, from the top row down, and from left to right.
pub type Mistakes = List<Mistake> where it.size <= max_size * max_size

pub type Verdict =
  | clash
  | contradiction(LineId, Fault, Mistakes)
  | wrong_marks(topmost_row: Position, Mistakes)
  | dead_end
  | passed(Advice, unconfirmed: Size)

pub fn check(puzzle: Puzzle) -> Verdict {
  proved require puzzle.clues_fit()
  claim never panics
  claim terminates

  // Clues that clash are always reported, whatever is marked.
  claim (result is :clash) == clues_clash(puzzle)

  // A contradiction comes next, and a check that passes doesn't change the advice.
  claim match (advise(puzzle), result) {
    (_, :clash) => true
    (:contradiction(id, fault), :contradiction(named, given, _)) => named == id and given == fault
    (:contradiction(_, _), _) | (_, :contradiction(_, _, _)) => false
    (advice, :passed(given, _)) => given == advice
    else => true
  }

  claim (result is :passed(_, _)) == can_go_on(puzzle)
  claim if advise(puzzle) is :solved { result is :passed(_, _) } by { solved_can_go_on(puzzle) }

  // It never blames the clues or a mark that some picture bears out.
  claim every picture: Puzzle {
    if puzzle.unmarked().has_picture(picture) { is_fair(result, puzzle, picture) }
  }

  claim every picture: Puzzle {
    if puzzle.has_picture(picture) { result is :passed(_, _) }
  }

  // The list has each wrong mark once, and nothing else.
  claim if result is :contradiction(_, _, mistakes) | :wrong_marks(_, mistakes) {
    is_in_order(mistakes)
      and every mistake: Mistake { mistakes.has(mistake) == is_wrong(mistake, puzzle) }
  }

  // The row that's named has the first of them.
  claim if result is :wrong_marks(row, mistakes) { mistakes.first()?.row == row }

  // If the clues give the whole picture a line at a time, only marks that it has can pass.
  claim if result is :passed(_, _) and work.on(puzzle.unmarked()) is some(answer) {
    if answer.marks.all(row => not row.has(:unknown)) { answer.extends(puzzle) }
  }

  // No mark is unconfirmed exactly when the settled cells bear them all out.
  claim if result is :passed(_, unconfirmed) {
    work.on(puzzle.unmarked()) is some(settled) and (unconfirmed == 0) == settled.extends(puzzle)
  }

  claim every picture: Puzzle {
    if result is :passed(_, 0) and puzzle.unmarked().has_picture(picture) {
      picture.extends(puzzle)
    }
  }

  // A picture is one way for the work to end, which is why marks that it keeps always pass.
  proof pictures_are_ends(puzzle)
  advice = advise(puzzle)
  settled = settle(puzzle) else return :clash
  mistakes = find_mistakes(puzzle, settled)
  if advice is :contradiction(id, fault) {
    proof work.ends_have_what_follows(puzzle, id)
    return :contradiction(id, fault, mistakes)
  }

  if mistakes.first()?.row is some(row) { return :wrong_marks(row, mistakes) }

  // Working on the player's grid would mark the settled cells again, so it starts with them.
  worked = work.on(puzzle.filled_in_from(settled))
  prove if worked is some(end) { is_end_for(end, puzzle) and end.extends(settled) }
  if worked is none { :dead_end } else { :passed(advice, count_unconfirmed(puzzle, settled)) }
}

// Returns the grid with just its settled cells marked, or none if the clues clash.
fn settle(puzzle: Puzzle) -> Puzzle? {
  proved require puzzle.clues_fit()
  claim never panics
  claim terminates
  claim result == if totals_agree(puzzle) { work.on(puzzle.unmarked()) } else { none }

  claim every end: Puzzle {
    if totals_agree(puzzle) and is_end_for(end, puzzle) {
      result is some(settled) and end.extends(settled)
    }
  }

  claim every picture: Puzzle {
    if puzzle.unmarked().has_picture(picture) {
      result is some(settled) and picture.extends(settled)
    }
  }

  proof pictures_are_ends(puzzle.unmarked())
  if total(puzzle.row_clues) != total(puzzle.column_clues) { return none }
  work.on(puzzle.unmarked())
}

fn total(clues: [List<Length>]) -> Int {
  proved require clues.size <= max_size, every clue in clues { fits(clue, max_size) }
  claim never panics
  claim result == clues.sum(clue => clue.sum())

  clues.sum(clue => clue.sum())
}

fn find_mistakes(puzzle: Puzzle, settled: Puzzle) -> Mistakes {
  proved require settled.row_clues == puzzle.row_clues, settled.column_clues == puzzle.column_clues
  claim never panics
  claim is_in_order(result)
  claim every mistake: Mistake { result.has(mistake) == corrects(settled, mistake, puzzle) }

  var found = List<Mistake>()
  for row in 0..puzzle.marks.size {
    invariant found.size <= max_size * row

    for column, mark in puzzle.marks[row] {
      invariant every mistake: Mistake {
        is_done = mistake.row < row or (mistake.row == row and mistake.column < column)
        found.has(mistake) == (is_done and corrects(settled, mistake, puzzle))
      }

      if settled.marks[row][column].value() is some(value) and not allows(mark, value) {
        found.push(Mistake { row, column, value })
      }
    }
  }

  found
}

// A mark is unconfirmed if its cell isn't settled, so that the check can't tell whether it's right.
fn count_unconfirmed(puzzle: Puzzle, settled: Puzzle) -> Size {
  proved require settled.row_clues == puzzle.row_clues, settled.column_clues == puzzle.column_clues
  claim never panics
  claim (result == 0) == every row, marks in puzzle.marks { are_settled(marks, settled.marks[row]) }

  var count = 0
  for row, marks in puzzle.marks {
    invariant (count == 0)
      == every done in 0..row { are_settled(puzzle.marks[done], settled.marks[done]) }

    for column, mark in marks {
      if mark is not :unknown and settled.marks[row][column] is :unknown { count += 1 }
    }
  }

  count
}
