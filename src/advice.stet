// Decides what to tell the player about a whole puzzle. How much of it they see is up to reply.

import ./fault { Fault }
import ./puzzle { LineId, Puzzle }
import ./solver

pub type Advice = contradiction(LineId, Fault) | solved | stuck

pub spec fn is_right(advice: Advice, puzzle: Puzzle) -> Bool {
  match advice {
    :contradiction(id, _) => puzzle.has(id) and not puzzle.line(id).can_be_finished()
    :solved | :stuck => has_no_contradiction(puzzle)
  }
}

spec fn has_no_contradiction(puzzle: Puzzle) -> Bool {
  every id: LineId {
    if puzzle.has(id) { puzzle.line(id).can_be_finished() }
  }
}

pub fn advise(puzzle: Puzzle) -> Advice {
  claim is_right(result, puzzle)

  var is_solved = true
  ids = puzzle.line_ids()
  for done, id in ids {
    invariant every seen in ids[..done] { puzzle.line(seen).can_be_finished() }

    line = puzzle.line(id)
    if solver.solve(line) is none { return :contradiction(id, fault.diagnose(line)) }
    if not line.shows_clue() { is_solved = false }
  }

  if is_solved { :solved } else { :stuck }
}
