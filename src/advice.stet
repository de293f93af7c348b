// Decides what to tell the player about a whole puzzle. How much of it they see is up to reply.

import ./fault { Fault }
import ./puzzle { LineId, Puzzle }
import ./solver
import ./step { Step, gives_nothing, works_on }
import ./technique { Technique }

pub type Advice = hint(LineId, Step) | contradiction(LineId, Fault) | solved | stuck

pub spec fn is_right(advice: Advice, puzzle: Puzzle) -> Bool {
  match advice {
    :hint(id, step) =>
      has_no_contradiction(puzzle) and puzzle.has(id) and step.follows_from(puzzle.line(id))
    :contradiction(id, _) => puzzle.has(id) and not puzzle.line(id).can_be_finished()
    :solved => has_no_contradiction(puzzle) and is_solved(puzzle)
    :stuck => has_no_contradiction(puzzle) and every id: LineId {
      if puzzle.has(id) { gives_nothing(puzzle.line(id)) }
    }
  }
}

spec fn has_no_contradiction(puzzle: Puzzle) -> Bool {
  every id: LineId {
    if puzzle.has(id) { puzzle.line(id).can_be_finished() }
  }
}

pub spec fn is_solved(puzzle: Puzzle) -> Bool {
  every id: LineId {
    if puzzle.has(id) { puzzle.line(id).is_solved() }
  }
}

pub fn advise(puzzle: Puzzle) -> Advice {
  proved require puzzle.clues_fit()
  claim never panics
  claim terminates
  claim is_right(result, puzzle)
  claim if is_solved(puzzle) { result is :solved }

  // A hint gives away no cell that its reason doesn't explain.
  claim if result is :hint(id, step) { puzzle.has(id) and step.is_one_step_in(puzzle.line(id)) }

  // No easier technique works on any line.
  claim every id: LineId, other: Technique {
    if result is :hint(_, step) and puzzle.has(id) and works_on(other, puzzle.line(id)) {
      Int(step.technique) <= Int(other)
    }
  }

  var steps = List<(LineId, Step)>(), shows_every_clue = true
  ids = puzzle.line_ids()
  for done, id in ids {
    invariant every seen in ids[..done] { puzzle.line(seen).can_be_finished() }
    invariant every each in steps {
      puzzle.has(each.0)
        and each.1.follows_from(puzzle.line(each.0))
        and each.1.is_one_step_in(puzzle.line(each.0))
    }

    invariant if steps.is_empty() {
      every seen in ids[..done] { gives_nothing(puzzle.line(seen)) }
    }

    invariant every seen in ids[..done] {
      every other: Technique {
        if works_on(other, puzzle.line(seen)) {
          steps.any(each => Int(each.1.technique) <= Int(other))
        }
      }
    }

    invariant shows_every_clue == every seen in ids[..done] { puzzle.line(seen).is_solved() }

    line = puzzle.line(id)
    cells = solver.solve(line) else return :contradiction(id, fault.diagnose(line))
    if step.easiest(line, cells) is some(found) { steps.push((id, found)) }
    if not line.shows_clue() { shows_every_clue = false }
  }

  if shows_every_clue { return :solved }
  (id, easiest) = steps.min_by(((_, each)) => Int(each.technique)) else return :stuck
  :hint(id, easiest)
}
