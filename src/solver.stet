// Finds all that can be known about one line, without listing its arrangements.
//
// A clue's *pattern* is its tightest arrangement with a blank at each end, so that of 2 1 is
// `x##x#x`. Any arrangement is a walk along the pattern, one step for each cell. It starts at the
// first *place*, may linger at any blank, and has to get to the end of the last run. A cell can
// have a value if some place with that value can be both reached and finished from.

import ./line { Length, Line, Mark, Value, allows }

pub data Cell { can_be_shaded: Bool, can_be_blank: Bool }

pub fn Cell.forced_value(self) -> Value? {
  if not @can_be_blank { :shaded } else if not @can_be_shaded { :blank } else { none }
}

// Returns none if the marks contradict the clue.
pub fn solve(line: Line) -> List<Cell>? {
  pattern = pattern_of(line.clue)
  finishes = finish_table(pattern, line.marks)
  if not finishes[0][0] { return none }

  reaches = reach_table(pattern, line.marks)
  List.filled_by(line.marks.size, at => cell_of(pattern, reaches[at + 1], finishes[at + 1]))
}

fn pattern_of(clue: [Length]) -> List<Value> {
  var pattern: List<Value> = [:blank]
  for run in clue {
    pattern.grow_by(run, :shaded)
    pattern.push(:blank)
  }

  pattern
}

// `result[done][place]` says whether a walk can be at that place after that many cells.
fn reach_table(pattern: [Value], marks: [Mark]) -> List<List<Bool>> {
  var rows: List<List<Bool>> = [List.filled_by(pattern.size, place => place == 0)]
  for done, mark in marks {
    before = rows[done]
    row = List.filled_by(pattern.size, place => {
      lingers = pattern[place] is :blank and before[place]
      advances = place > 0 and before[place - 1]
      allows(mark, pattern[place]) and (lingers or advances)
    })

    rows.push(row)
  }

  rows
}

// `result[done][place]` says whether a walk that's at that place after that many cells can finish.
fn finish_table(pattern: [Value], marks: [Mark]) -> List<List<Bool>> {
  var rows = List.filled(marks.size + 1, List<Bool>())
  rows[marks.size] = List.filled_by(pattern.size, place => place >= pattern.size - 2)
  for done in reverse 0..marks.size {
    mark = marks[done]
    after = rows[done + 1]
    row = List.filled_by(pattern.size, place => {
      lingers = pattern[place] is :blank and allows(mark, :blank) and after[place]
      advances = place + 1 < pattern.size and allows(mark, pattern[place + 1]) and after[place + 1]
      lingers or advances
    })

    rows[done] = row
  }

  rows
}

fn cell_of(pattern: [Value], reaches: [Bool], finishes: [Bool]) -> Cell {
  var places = List<Size>()
  for place in 0..pattern.size {
    if reaches[place] and finishes[place] { places.push(place) }
  }

  Cell {
    can_be_shaded: places.any(place => pattern[place] is :shaded),
    can_be_blank: places.any(place => pattern[place] is :blank),
  }
}
