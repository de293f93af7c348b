// Picks the easiest step in one line.

import ./line { Line, Mark, Position, Value, max_size }
import ./solver { Cell, describes }
import ./technique { Deduction, Reason, Study, Technique }

pub data Reveal { at: Position, value: Value }

pub data Step { technique: Technique, reason: Reason, reveals: List<Reveal> }
  where 1 <= reveals.size <= max_size

// The cell has no mark yet, and it has this value however the line is finished.
pub spec fn follows(line: Line, at: Int, value: Value) -> Bool {
  line.marks.get(at) is some(:unknown) and every values: List<Value> {
    if line.has_solution(values) { values.get(at) == value }
  }
}

pub spec fn gives_nothing(line: Line) -> Bool {
  every at in 0..line.marks.size {
    not follows(line, at, :shaded) and not follows(line, at, :blank)
  }
}

pub spec fn Step.follows_from(self, line: Line) -> Bool {
  every cell in @reveals { follows(line, cell.at, cell.value) }
}

// Whether the technique finds some unmarked cell. That a technique finds all the cells that it
// should is only tested.
pub spec fn works_on(technique: Technique, line: Line) -> Bool {
  line.clue.size <= max_size
    and line.marks.has(:unknown)
    and solver.solve(line) is some(cells)
    and finds_a_cell(technique, Study(line, cells))
}

spec fn finds_a_cell(technique: Technique, study: Study) -> Bool {
  any at, mark in study.line.marks { mark is :unknown and study.deduce(technique, at) is not none }
}

// The step's technique finds each of its cells, and all for the one reason that the step gives.
pub spec fn Step.is_one_step_in(self, line: Line) -> Bool {
  line.clue.size <= max_size
    and line.marks.has(:unknown)
    and solver.solve(line) is some(cells)
    and @is_found_by(Study(line, cells))
}

spec fn Step.is_found_by(self, study: Study) -> Bool {
  every cell in @reveals {
    study.line.marks.get(cell.at) == Mark.unknown
      and study.deduce(@technique, cell.at) == Deduction { value: cell.value, reason: @reason }
  }
}

pub fn easiest(line: Line, cells: [Cell]) -> Step? {
  proved require line.can_be_finished(), describes(cells, line)
  claim never panics
  claim if result is some(step) { step.follows_from(line) } else { gives_nothing(line) }
  claim if result is some(step) {
    line.marks.has(:unknown) and step.is_found_by(Study(line, cells))
  }

  claim every other: Technique {
    if line.marks.has(:unknown) and finds_a_cell(other, Study(line, cells)) {
      result is some(step) and Int(step.technique) <= Int(other)
    }
  }

  forced = forced_cells(line, cells)
  if forced.is_empty() { return none }

  study = Study(line, cells)
  for technique in Technique.all {
    if step_by(technique, study, forced) is some(step) { return step }
  }

  panic("trial explains any forced cell")
}

spec fn misses_no_cell(forced: [Reveal], line: Line) -> Bool {
  every at in 0..line.marks.size {
    if follows(line, at, :shaded) or follows(line, at, :blank) { forced.any(cell => cell.at == at) }
  }
}

fn forced_cells(line: Line, cells: [Cell]) -> List<Reveal> {
  proved require line.can_be_finished(), describes(cells, line)
  claim result.size <= max_size
  claim every cell in result { follows(line, cell.at, cell.value) }
  claim if result.is_empty() { gives_nothing(line) }
  claim misses_no_cell(result, line)

  var forced = List<Reveal>()
  for at, cell in cells {
    if line.marks[at] is :unknown and cell.forced_value() is some(value) {
      forced.push(Reveal { at, value })
    }
  }

  forced
}

// Gathers the first cell that the technique finds, and the others that it finds for the same
// reason. `deduce` is proved to give sound values, so `forced` isn't a safeguard. It saves trying
// the cells where no technique could find anything.
fn step_by(technique: Technique, study: Study, forced: [Reveal]) -> Step? {
  proved require forced.size <= max_size, misses_no_cell(forced, study.line)
  proved require every cell in forced { follows(study.line, cell.at, cell.value) }
  claim never panics
  claim (result is not none) == finds_a_cell(technique, study)
  claim if technique is :trial and not forced.is_empty() { result is not none }
  claim if result is some(step) {
    step.technique == technique
      and step.is_found_by(study)
      and every cell in step.reveals { forced.has(cell) }
  }

  // Techniques are sound, so only the forced cells need to be tried.
  prove every at, mark in study.line.marks {
    if mark is :unknown and study.deduce(technique, at) is some(found) {
      follows(study.line, at, found.value)
    }
  }

  var reason: Reason? = none, reveals = List<Reveal>()
  for done, cell in forced {
    invariant (reason is none)
      == every tried in forced[..done] { study.deduce(technique, tried.at) is none }

    deduction = study.deduce(technique, cell.at) else continue
    if deduction.value != cell.value { panic("a technique disagrees with the solver") }
    if reason is none { reason = deduction.reason }
    if reason == deduction.reason { reveals.push(cell) }
  }

  Step { technique, reason: try reason, reveals }
}
