// The ways in which a person works out a cell. The solver says what is true of a line, and these
// say how someone could see it.

part proofs/technique

import ./line { Count, Length, Line, Mark, Position, Span, Value, max_size }
import ./open_part { OpenPart, Run, Side }
import ./solver { Cell, describes }

// From the easiest to the hardest. Devices know the codes, so keep them if the order changes.
pub table Technique | code: u8 {
  empty_clue        | 1
  all_shaded        | 2
  exact_fit         | 3
  no_spare_cells    | 4
  edge_run          | 5
  overlap           | 6
  longest_run       | 7
  small_gap         | 8
  near_edge         | 9
  keep_apart        | 10
  squeezed_run      | 11
  out_of_reach      | 12
  trial             | 13
}

// One use of a technique, with the facts that explain it. Cells that have the same reason make up
// one step.
pub type Reason =
  | empty_clue
  | all_shaded(total: Count)
  | exact_fit(open: Span, only_run: Run?)
  | no_spare_cells(total: Count)
  | edge_run(run: Run, side: Side, shaded: Position)
  | overlap(run: Run, open: Span, slack: Count)
  | longest_run(block: Span)
  | small_gap(gap: Span, open: Span, shortest_run: Length)
  | near_edge(run: Run, side: Side, shaded: Position)
  | keep_apart(joined: Span, open: Span, longest_run: Length)
  | squeezed_run(run: Run)
  | out_of_reach(after: Run?, before: Run?)
  | trial(cell: Position)

pub data Deduction { value: Value, reason: Reason }

fn shade(reason: Reason) -> Deduction { Deduction { value: :shaded, reason } }

fn cross(reason: Reason) -> Deduction { Deduction { value: :blank, reason } }

// An unfinished line that doesn't contradict its clue, with what the techniques need to know.
pub type Study { pub readonly line: Line, pub readonly cells: List<Cell>, open: OpenPart }
  claim @line.can_be_finished() and describes(@cells, @line) and @open.belongs_to(@line)
  claim @line.clue.size <= max_size

pub fn Study.new(take line: Line, take cells: List<Cell>) -> Study {
  proved require line.can_be_finished(), line.marks.has(:unknown), describes(cells, line)
  claim never panics
  claim terminates

  proof few_runs_fit(line)
  open = open_part.of(line)
  Study { line, cells, open }
}

// If the cell is unmarked, it has the deduced value however the line is finished.
pub spec fn is_sound(deduction: Deduction?, line: Line, at: Int) -> Bool {
  if deduction is some(found) and line.marks.get(at) == Mark.unknown {
    every values: List<Value> {
      if line.has_solution(values) { values[at] == found.value }
    }
  }
}

// Tries one technique on an unmarked cell.
pub fn Study.deduce(self, technique: Technique, at: Position) -> Deduction? {
  proved require @line.marks.get(at) == Mark.unknown
  claim never panics
  claim terminates
  claim is_sound(result, @line, at)
  claim if technique is :trial and @cells[at].forced_value() is not none { result is not none }

  match technique {
    :empty_clue => @empty_clue()
    :all_shaded => @all_shaded()
    :exact_fit => @exact_fit(at)
    :no_spare_cells => @no_spare_cells()
    :edge_run => @edge_run(:start, at) else @edge_run(:end, at)
    :overlap => @overlap(at)
    :longest_run => @longest_run(at)
    :small_gap => @small_gap(at)
    :near_edge => @near_edge(:start, at) else @near_edge(:end, at)
    :keep_apart => @keep_apart(at)
    :squeezed_run => @squeezed_run(at)
    :out_of_reach => @out_of_reach(at)
    :trial => Deduction { value: try @cells[at].forced_value(), reason: :trial(at) }
  }
}

fn Study.empty_clue(self) -> Deduction? {
  claim every at in 0..@line.marks.size { is_sound(result, @line, at) } by {
    counting_settles(@line, at)
  }

  if @line.clue.is_empty() { cross(:empty_clue) } else { none }
}

fn Study.all_shaded(self) -> Deduction? {
  claim every at in 0..@line.marks.size { is_sound(result, @line, at) } by {
    counting_settles(@line, at)
  }

  shaded = @line.marks.count(mark => mark is :shaded)
  if shaded == @line.clue.sum() { cross(:all_shaded(shaded)) } else { none }
}

fn Study.exact_fit(self, at: Position) -> Deduction? {
  claim is_sound(result, @line, at) by { overlap_settles(self, at) }

  if @open.slack() > 0 { return none }
  reason = Reason.exact_fit(@open.span, if @open.runs is [only] { only } else { none })
  if @run_overlapping(at) is none { cross(reason) } else { shade(reason) }
}

fn Study.no_spare_cells(self) -> Deduction? {
  claim every at in 0..@line.marks.size { is_sound(result, @line, at) } by {
    counting_settles(@line, at)
  }

  uncrossed = @line.marks.count(mark => mark is not :crossed)
  if uncrossed == @line.clue.sum() { shade(:no_spare_cells(uncrossed)) } else { none }
}

// A shaded cell at the very edge fixes the whole run, and the blank after it.
fn Study.edge_run(self, side: Side, at: Position) -> Deduction? {
  claim is_sound(result, @line, at) by { solutions_are_laid_out(self) }

  edge = @open.outermost_cell(side)
  if @line.marks[edge] is not :shaded { return none }

  run = try @open.outermost_run(side)
  reason = Reason.edge_run(run, side, edge)
  depth = @open.cells_outside(side, at).size()
  if depth < run.length {
    shade(reason)
  } else if depth == run.length {
    cross(reason)
  } else {
    none
  }
}

fn Study.overlap(self, at: Position) -> Deduction? {
  claim is_sound(result, @line, at) by { overlap_settles(self, at) }

  shade(:overlap(try @run_overlapping(at), @open.span, @open.slack()))
}

// Finds the run that covers the cell both when all the runs are pushed to the start of the open
// part, and when they're pushed to its end.
fn Study.run_overlapping(self, at: Position) -> Run? {
  claim (result is not none) == is_overlapped(@open, at)

  slack = @open.slack()
  var earliest: Int = @open.span.start
  for done, run in @open.runs {
    invariant earliest == earliest_start(@open, done)

    if earliest + slack <= at < earliest + run.length { return run }
    earliest += run.length + 1
  }

  none
}

// A block that's as long as the longest run can't grow.
fn Study.longest_run(self, at: Position) -> Deduction? {
  proved require at < @line.marks.size
  claim is_sound(result, @line, at)

  longest = try @open.lengths().max()
  joined = @spread(at, mark => mark is :shaded)
  proof joining_needs_a_run(self, at, joined)
  for block in [Span { start: joined.start, end: at }, Span { start: at + 1, end: joined.end }] {
    if block.size() == longest { return cross(:longest_run(block)) }
  }

  none
}

fn Study.small_gap(self, at: Position) -> Deduction? {
  proved require at < @line.marks.size
  claim is_sound(result, @line, at) by { solutions_are_laid_out(self) }

  shortest = try @open.lengths().min()
  gap = @spread(at, mark => mark is not :crossed)
  if gap.size() < shortest { cross(:small_gap(gap, @open.span, shortest)) } else { none }
}

// If the outermost run can't fit outside a shaded cell, it covers that cell, and goes on at least
// as far as it would from the edge.
fn Study.near_edge(self, side: Side, at: Position) -> Deduction? {
  claim is_sound(result, @line, at) by { solutions_are_laid_out(self) }

  run = try @open.outermost_run(side)
  outside = @open.cells_outside(side, at)
  if outside.size() >= run.length { return none }

  marks = @line.marks[outside.start..outside.end]
  outermost = if side is :start {
    marks.find(:shaded)
  } else {
    marks.find_last_where(mark => mark is :shaded)
  }

  shade(:near_edge(run, side, outside.start + (try outermost)))
}

fn Study.keep_apart(self, at: Position) -> Deduction? {
  proved require at < @line.marks.size
  claim is_sound(result, @line, at)

  longest = try @open.lengths().max()
  joined = @spread(at, mark => mark is :shaded)
  proof joining_needs_a_run(self, at, joined)
  is_between_blocks = joined.start < at < joined.end - 1
  if is_between_blocks and joined.size() > longest {
    cross(:keep_apart(joined, @open.span, longest))
  } else {
    none
  }
}

// This is overlap again, but the marks limit how far the run can slide.
fn Study.squeezed_run(self, at: Position) -> Deduction? {
  claim is_sound(result, @line, at)

  some(:run(index)) = @cells[at].always_in else return none
  shade(:squeezed_run(Run { index, length: @line.clue[index] }))
}

fn Study.out_of_reach(self, at: Position) -> Deduction? {
  claim is_sound(result, @line, at)

  some(:gap(runs_before)) = @cells[at].always_in else return none
  cross(:out_of_reach(@run_at(runs_before - 1), @run_at(runs_before)))
}

fn Study.run_at(self, index: Int) -> Run? {
  length = try @line.clue.get(index)
  Run { index, length }
}

// Grows a span from the cell at `at`, in both directions, for as long as the marks are included.
fn Study.spread(self, at: Position, includes: fn(Mark) -> Bool) -> Span {
  var start: Int = at, end = at + 1
  while @line.marks.get(start - 1) is some(mark) and includes(mark) { start -= 1 }
  while @line.marks.get(end) is some(mark) and includes(mark) { end += 1 }
  Span { start, end }
}
