// The ways in which a person works out a cell. The solver says what is true of a line, and these
// say how someone could see it.

import ./line { Count, Line, Position, Span, Value }
import ./open_part { OpenPart, Run, Side }
import ./solver { Cell }

// From the easiest to the hardest. Devices know the codes, so keep them if the order changes.
pub table Technique | code: u8 {
  empty_clue        | 1
  all_shaded        | 2
  exact_fit         | 3
  no_spare_cells    | 4
  edge_run          | 5
  overlap           | 6
  trial             | 13
}

// One use of a technique, with the facts that explain it. Cells that have the same reason make up
// one step.
pub type Reason =
  | empty_clue
  | all_shaded(total: Count)
  | exact_fit(open: Span)
  | no_spare_cells(total: Count)
  | edge_run(run: Run, side: Side, shaded: Position)
  | overlap(run: Run, open: Span, slack: Count)
  | trial(cell: Position)

pub data Deduction { value: Value, reason: Reason }

fn shade(reason: Reason) -> Deduction { Deduction { value: :shaded, reason } }

fn cross(reason: Reason) -> Deduction { Deduction { value: :blank, reason } }

// An unfinished line that doesn't contradict its clue, with what the techniques need to know.
pub type Study { line: Line, cells: List<Cell>, open: OpenPart }

pub fn Study.new(take line: Line, take cells: List<Cell>) -> Study {
  open = open_part.of(line)
  Study { line, cells, open }
}

// Tries one technique on an unmarked cell.
pub fn Study.deduce(self, technique: Technique, at: Position) -> Deduction? {
  match technique {
    :empty_clue => if @line.clue.is_empty() { cross(:empty_clue) } else { none }
    :all_shaded => @all_shaded()
    :exact_fit => @exact_fit(at)
    :no_spare_cells => @no_spare_cells()
    :edge_run => @edge_run(:start, at) else @edge_run(:end, at)
    :overlap => shade(:overlap(try @run_overlapping(at), @open.span, @open.slack()))
    :trial => Deduction { value: try @cells[at].forced_value(), reason: :trial(at) }
  }
}

fn Study.all_shaded(self) -> Deduction? {
  shaded = @line.marks.count(mark => mark is :shaded)
  if shaded == @line.clue.sum() { cross(:all_shaded(shaded)) } else { none }
}

fn Study.exact_fit(self, at: Position) -> Deduction? {
  if @open.slack() > 0 { return none }
  reason = Reason.exact_fit(@open.span)
  if @run_overlapping(at) is none { cross(reason) } else { shade(reason) }
}

fn Study.no_spare_cells(self) -> Deduction? {
  uncrossed = @line.marks.count(mark => mark is not :crossed)
  if uncrossed == @line.clue.sum() { shade(:no_spare_cells(uncrossed)) } else { none }
}

// A shaded cell at the very edge fixes the whole run, and the blank after it.
fn Study.edge_run(self, side: Side, at: Position) -> Deduction? {
  edge = @open.outermost_cell(side)
  if @line.marks[edge] is not :shaded { return none }

  run = try @open.outermost_run(side)
  reason = Reason.edge_run(run, side, edge)
  depth = @open.cells_outside(side, at).size()
  if depth < run.length {
    shade(reason)
  } else if depth == run.length {
    cross(reason)
  } else {
    none
  }
}

// Finds the run that covers the cell both when all the runs are pushed to the start of the open
// part, and when they're pushed to its end.
fn Study.run_overlapping(self, at: Position) -> Run? {
  slack = @open.slack()
  var earliest: Int = @open.span.start
  for run in @open.runs {
    if earliest + slack <= at < earliest + run.length { return run }
    earliest += run.length + 1
  }

  none
}
