// A player ticks off the finished runs at each end of a line, and treats what's left as a shorter
// line with a shorter clue.

import ./line { Count, Length, Line, Mark, Position, Span, room_needed, shaded_blocks }

pub type Side = start | end

// `index` is the run's place in the whole clue.
pub data Run { index: Position, length: Length }

pub data OpenPart { span: Span, runs: List<Run> }

// The line must have an unmarked cell, and mustn't contradict its clue.
pub fn of(line: Line) -> OpenPart {
  marks = line.marks
  var start = marks.find(:unknown) else panic("the line is full")
  var end = 1 + (marks.find_last_where(mark => mark is :unknown) else panic("the line is full"))

  // A run isn't ticked off until a cross has closed it.
  while marks.get(start - 1) == Mark.shaded { start -= 1 }
  while marks.get(end) == Mark.shaded { end += 1 }

  var runs = List<Run>()
  for index in shaded_blocks(marks[..start]).size
      ..line.clue.size - shaded_blocks(marks[end..]).size {
    runs.push(Run { index, length: line.clue[index] })
  }

  OpenPart { span: Span { start, end }, runs }
}

pub fn OpenPart.lengths(self) -> List<Length> { @runs.map(run => run.length) }

// Returns how far the runs could slide, if there were no marks among them.
pub fn OpenPart.slack(self) -> Count { @span.size() - room_needed(@lengths()) }

pub fn OpenPart.outermost_run(self, side: Side) -> Run? {
  if side is :start { @runs.first() } else { @runs.last() }
}

pub fn OpenPart.outermost_cell(self, side: Side) -> Position {
  if side is :start { @span.start } else { @span.end - 1 }
}

// Returns the cells that lie between one side and the cell at `at`.
pub fn OpenPart.cells_outside(self, side: Side, at: Position) -> Span {
  if side is :start {
    Span { start: @span.start, end: at }
  } else {
    Span { start: at + 1, end: @span.end }
  }
}
