// Finds all that can be known about one line, without listing its arrangements.
//
// A clue's *pattern* is its tightest arrangement with a blank at each end, so that of 2 1 is
// `x##x#x`. Any arrangement is a walk along the pattern, one step for each cell. It starts at the
// first *place*, may linger at any blank, and has to get to the end of the last run. A cell can
// have a value if some place with that value can be both reached and finished from.

part proofs/solver

import ./line { Length, Line, Mark, Value, allows, keeps_marks, max_size, runs_of }

// One of the clue's runs, or the blanks before, between or after them.
pub type Section = run(index: Size) | gap(runs_before: Size)

// `always_in` is the cell's section, if that's the same in every arrangement.
pub data Cell { can_be_shaded: Bool, can_be_blank: Bool, always_in: Section? }

pub fn Cell.forced_value(self) -> Value? {
  if not @can_be_blank { :shaded } else if not @can_be_shaded { :blank } else { none }
}

pub spec fn describes(cells: [Cell], line: Line) -> Bool {
  cells.size == line.marks.size and every at, cell in cells {
    cell.can_be_shaded == line.can_have(at, :shaded)
      and cell.can_be_blank == line.can_have(at, :blank)
      and cell.agrees_with_section(line.clue.size)
  }
}

pub spec fn Cell.agrees_with_section(self, run_count: Int) -> Bool {
  match @always_in {
    some(:run(index)) => not @can_be_blank and index < run_count
    some(:gap(runs_before)) => not @can_be_shaded and runs_before <= run_count
    none => true
  }
}

// Returns none if the marks contradict the clue.
pub fn solve(line: Line) -> List<Cell>? {
  proved require line.clue.size <= max_size
  claim never panics
  claim terminates
  claim (result is not none) == line.can_be_finished()
  claim if result is some(cells) { describes(cells, line) }

  pattern = pattern_of(line.clue)
  finishes = finish_table(pattern, line.marks)
  proof walks_decide_line(line, pattern)
  if not finishes[0][0] { return none }

  reaches = reach_table(pattern, line.marks)
  var cells = List<Cell>()
  for at in 0..line.marks.size {
    invariant cells.size == at

    proof walks_decide_cell(line, pattern, at, :shaded)
    proof walks_decide_cell(line, pattern, at, :blank)
    cell = cell_of(pattern, reaches[at + 1], finishes[at + 1])
    cells.push(cell)
  }

  cells
}

fn pattern_of(clue: [Length]) -> List<Value> {
  claim is_pattern(result) and runs_of(result[1..], 0) == clue
  claim blanks_in(result) == clue.size + 1

  var pattern: List<Value> = [:blank]
  for done, run in clue {
    // The pattern so far is that of the runs so far.
    invariant is_pattern(pattern) and runs_of(pattern, 0) == clue[..done]

    proof adds_run(pattern, 0, List.filled(run, Value.shaded))
    pattern.grow_by(run, :shaded)
    pattern.push(:blank)
  }

  pattern
}

// `result[done][place]` says whether a walk can be at that place after that many cells.
fn reach_table(pattern: [Value], marks: [Mark]) -> List<List<Bool>> {
  claim result.size == marks.size + 1
  claim every done, row in result { is_reach_row(row, pattern, marks, done) }

  var rows: List<List<Bool>> = [List.filled_by(pattern.size, place => place == 0)]
  for done, mark in marks {
    before = rows[done]
    row = List.filled_by(pattern.size, place => {
      lingers = pattern[place] is :blank and before[place]
      advances = place > 0 and before[place - 1]
      allows(mark, pattern[place]) and (lingers or advances)
    })

    rows.push(row)
  }

  rows
}

// `result[done][place]` says whether a walk that's at that place after that many cells can finish.
fn finish_table(pattern: [Value], marks: [Mark]) -> List<List<Bool>> {
  claim result.size == marks.size + 1
  claim every done, row in result { is_finish_row(row, pattern, marks, done) }

  var rows = List.filled(marks.size + 1, List<Bool>())
  rows[marks.size] = List.filled_by(pattern.size, place => place >= pattern.size - 2)
  for done in reverse 0..marks.size {
    mark = marks[done]
    after = rows[done + 1]
    row = List.filled_by(pattern.size, place => {
      lingers = pattern[place] is :blank and allows(mark, :blank) and after[place]
      advances = place + 1 < pattern.size and allows(mark, pattern[place + 1]) and after[place + 1]
      lingers or advances
    })

    rows[done] = row
  }

  rows
}

fn cell_of(pattern: [Value], reaches: [Bool], finishes: [Bool]) -> Cell {
  require reaches.size == pattern.size, finishes.size == pattern.size
  proved require is_pattern(pattern)
  claim result.agrees_with_section(blanks_in(pattern) - 1)
  claim result.can_be_shaded == any place in 0..pattern.size {
    reaches[place] and finishes[place] and pattern[place] is :shaded
  }

  claim result.can_be_blank == any place in 0..pattern.size {
    reaches[place] and finishes[place] and pattern[place] is :blank
  }

  var can_be_shaded = false, can_be_blank = false, runs_before = 0, sections = List<Section>()
  for place, value in pattern {
    invariant runs_before == max(blanks_in(pattern[..place]) - 1, 0)
    invariant can_be_shaded == sections.any(each => each is :run(_))
    invariant can_be_blank == sections.any(each => each is :gap(_))
    invariant every each in sections { is_section_of(each, pattern) }

    if place > 0 and value is :blank { runs_before += 1 }
    if not (reaches[place] and finishes[place]) { continue }
    if value is :shaded { can_be_shaded = true } else { can_be_blank = true }
    section: Section = if value is :shaded { :run(runs_before) } else { :gap(runs_before) }
    if sections.last() != section { sections.push(section) }
  }

  Cell { can_be_shaded, can_be_blank, always_in: if sections is [only] { only } else { none } }
}
