// Decides what to tell the player about a whole puzzle. How much of it they see is up to reply.

import ./fault { Fault }
import ./puzzle { LineId, Puzzle }
import ./solver
import ./step { Step, gives_nothing }

pub type Advice = hint(LineId, Step) | contradiction(LineId, Fault) | solved | stuck

pub spec fn is_right(advice: Advice, puzzle: Puzzle) -> Bool {
  match advice {
    :hint(id, step) =>
      has_no_contradiction(puzzle) and puzzle.has(id) and step.follows_from(puzzle.line(id))
    :contradiction(id, _) => puzzle.has(id) and not puzzle.line(id).can_be_finished()
    :solved => has_no_contradiction(puzzle) and every id: LineId {
      if puzzle.has(id) { puzzle.line(id).shows_clue() }
    }
    :stuck => has_no_contradiction(puzzle) and every id: LineId {
      if puzzle.has(id) { gives_nothing(puzzle.line(id)) }
    }
  }
}

spec fn has_no_contradiction(puzzle: Puzzle) -> Bool {
  every id: LineId {
    if puzzle.has(id) { puzzle.line(id).can_be_finished() }
  }
}

pub fn advise(puzzle: Puzzle) -> Advice {
  claim is_right(result, puzzle)

  var steps = List<(LineId, Step)>(), is_solved = true
  ids = puzzle.line_ids()
  for done, id in ids {
    invariant every seen in ids[..done] { puzzle.line(seen).can_be_finished() }
    invariant every each in steps {
      puzzle.has(each.0) and each.1.follows_from(puzzle.line(each.0))
    }

    invariant if steps.is_empty() {
      every seen in ids[..done] { gives_nothing(puzzle.line(seen)) }
    }

    invariant if is_solved {
      every seen in ids[..done] { puzzle.line(seen).shows_clue() }
    }

    line = puzzle.line(id)
    cells = solver.solve(line) else return :contradiction(id, fault.diagnose(line))
    if step.easiest(line, cells) is some(found) { steps.push((id, found)) }
    if not line.shows_clue() { is_solved = false }
  }

  if is_solved { return :solved }
  (id, easiest) = steps.min_by(((_, each)) => Int(each.technique)) else return :stuck
  :hint(id, easiest)
}
