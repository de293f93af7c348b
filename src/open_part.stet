// A player ticks off the finished runs at each end of a line, and treats what's left as a shorter
// line with a shorter clue.

part proofs/open_part

import ./line { Count, Length, Line, Mark, Position, Span, room_needed, shaded_blocks }

pub type Side = start | end

// `index` is the run's place in the whole clue.
pub data Run { index: Position, length: Length }

pub data OpenPart { span: Span, runs: List<Run> }

// The cells from `start` up to `end` include every unmarked one, and no run goes past them.
pub spec fn is_fenced(marks: [Mark], start: Int, end: Int) -> Bool {
  0 <= start < end <= marks.size
    and (start == 0 or marks[start - 1] is :crossed)
    and (end == marks.size or marks[end] is :crossed)
    and every at, mark in marks {
      if mark is :unknown { start <= at < end }
    }
}

// However the line is finished, this part of it has just these runs.
pub spec fn OpenPart.belongs_to(self, line: Line) -> Bool {
  lengths = @runs.map(run => run.length)
  is_fenced(line.marks, @span.start, @span.end)
    and fits(lengths, @span.size())
    and every values: List<Value> {
      if line.has_solution(values) { runs_of(values[@span.start..@span.end], 0) == lengths }
    }
}

pub fn of(line: Line) -> OpenPart {
  proved require line.can_be_finished(), line.marks.has(:unknown)
  claim never panics
  claim result.belongs_to(line)

  marks = line.marks
  var start = marks.find(:unknown) else panic("the line is full")
  var end = 1 + (marks.find_last_where(mark => mark is :unknown) else panic("the line is full"))

  // A run isn't ticked off until a cross has closed it.
  while marks.get(start - 1) == Mark.shaded { start -= 1 }
  while marks.get(end) == Mark.shaded { end += 1 }

  (before, after) = (shaded_blocks(marks[..start]).size, shaded_blocks(marks[end..]).size)
  prove can_tick_off(line, start, end, before, after) by {
    finished_runs_tick_off(line, start, end)
  }

  var runs = List<Run>()
  for index in before..line.clue.size - after { runs.push(Run { index, length: line.clue[index] }) }
  prove runs.map(run => run.length) == line.clue[before..line.clue.size - after]

  OpenPart { span: Span { start, end }, runs }
}

pub fn OpenPart.lengths(self) -> List<Length> { @runs.map(run => run.length) }

// Returns how far the runs could slide, if there were no marks among them.
pub fn OpenPart.slack(self) -> Count { @span.size() - room_needed(@lengths()) }

pub fn OpenPart.outermost_run(self, side: Side) -> Run? {
  if side is :start { @runs.first() } else { @runs.last() }
}

pub fn OpenPart.outermost_cell(self, side: Side) -> Position {
  if side is :start { @span.start } else { @span.end - 1 }
}

// Returns the cells that lie between one side and the cell at `at`.
pub fn OpenPart.cells_outside(self, side: Side, at: Position) -> Span {
  if side is :start {
    Span { start: @span.start, end: at }
  } else {
    Span { start: at + 1, end: @span.end }
  }
}
