// A slow, plain account of which hint to give and of what a check finds, written from PROTOCOL.md
// and NOTES.md. It answers in the server's types, but calls nothing of the server's, so it notices
// a technique that misses cells, or a check that misses a mistake.
import ./advice { Advice }
import ./check { Mistake, Verdict }
import ./device { clue_of }
import ./fault { Fault }
import ./line { Length, Line, Mark, Span, Value }
import ./open_part { Run, Side }
import ./puzzle { LineId, Puzzle }
import ./step { Reveal, Step }
import ./technique { Deduction, Reason, Technique }

const easiest_first: List<Technique> = [
  :empty_clue,
  :all_shaded,
  :exact_fit,
  :no_spare_cells,
  :edge_run,
  :overlap,
  :longest_run,
  :small_gap,
  :near_edge,
  :keep_apart,
  :squeezed_run,
  :out_of_reach,
  :trial,
]

// Lists where each run could lie, if none starts before `from`. The first arrangement has them all
// pushed to the start, and the last to the end.
fn arrangements(clue: [Length], marks: [Mark], from: Int) -> List<List<Span>> {
  length = clue.first() else return if marks[from..].has(:shaded) { [] } else { [[]] }
  var found = List<List<Span>>()
  for start in from..=marks.size - length {
    end = start + length
    if marks[from..start].has(:shaded) { break }
    if marks[start..end].has(:crossed) or marks.get(end) == Mark.shaded { continue }
    for rest in arrangements(clue[1..], marks, min(end + 1, marks.size)) {
      found.push([Span { start, end }] + rest)
    }
  }

  found
}

fn Span.covers(self, at: Int) -> Bool { @start <= at < @end }

// Lists each longest stretch in which every mark is one of `kinds`.
fn stretches(marks: [Mark], kinds: [Mark]) -> List<Span> {
  var found = List<Span>(), start = 0
  for chunk in marks.chunks_by(mark => kinds.has(mark)) {
    if kinds.has(chunk[0]) { found.push(Span { start, end: start + chunk.size }) }
    start += chunk.size
  }

  found
}

// Ticks off crosses, and blocks that a cross has closed, at each end.
fn whats_left(line: Line) -> (Span, List<Run>) {
  var runs = List.filled_by(line.clue.size, index => Run { index, length: line.clue[index] })
  var start = 0, end = line.marks.size
  for cross in stretches(line.marks, [:crossed]) {
    if line.marks[start..cross.start].has(:unknown) { break }
    if start < cross.start { runs.remove(0) }
    start = cross.end
  }

  for cross in stretches(line.marks, [:crossed]).reversed() {
    if line.marks[cross.end..end].has(:unknown) { break }
    if cross.end < end { _ = runs.pop() }
    end = cross.start
  }

  (Span { start, end }, runs)
}

// What one technique says of each cell of a line.
type Findings { marks: List<Mark>, cells: List<Deduction?> }

// Only unmarked cells are noted, and each keeps the first reason that's found for it.
fn Findings.note(edit self, start: Int, end: Int, value: Value, reason: Reason) {
  for at in start..end {
    if @marks.get(at) == Mark.unknown and @cells[at] is none {
      @cells[at] = Deduction { value, reason }
    }
  }
}

// The line must have an unmarked cell, and mustn't contradict its clue.
pub fn deductions(technique: Technique, line: Line) -> List<Deduction?> {
  marks = line.marks
  (size, total) = (marks.size, line.clue.sum())
  (open, runs) = whats_left(line)
  lengths = runs.map(run => run.length)
  spare = open.end - open.start - lengths.sum() - max(runs.size - 1, 0)
  blocks = stretches(marks, [:shaded]).filter(block => open.covers(block.start))

  var found = Findings { marks, cells: List.filled<Deduction?>(size, none) }
  match technique {
    :empty_clue => if line.clue.is_empty() { found.note(0, size, :blank, :empty_clue) }
    :all_shaded => if marks.count(mark => mark is :shaded) == total {
      found.note(0, size, :blank, :all_shaded(total))
    }
    :exact_fit => if spare == 0 {
      reason = Reason.exact_fit(open, if runs.size == 1 { runs[0] } else { none })
      for place in arrangements(line.clue, marks, 0)[0] {
        found.note(place.start, place.end, :shaded, reason)
      }

      found.note(0, size, :blank, reason)
    }
    :no_spare_cells => if size - marks.count(mark => mark is :crossed) == total {
      found.note(0, size, :shaded, :no_spare_cells(total))
    }
    :edge_run => {
      if marks[open.start] is :shaded {
        (run, end) = (runs[0], open.start + lengths[0])
        found.note(open.start, end, :shaded, :edge_run(run, :start, open.start))
        found.note(end, end + 1, :blank, :edge_run(run, :start, open.start))
      }

      if marks[open.end - 1] is :shaded {
        (run, start) = (runs[runs.size - 1], open.end - lengths[runs.size - 1])
        found.note(start, open.end, :shaded, :edge_run(run, :end, open.end - 1))
        found.note(start - 1, start, :blank, :edge_run(run, :end, open.end - 1))
      }
    }
    :overlap => for nth, run in runs {
      first_end = open.start + lengths[..nth + 1].sum() + nth
      last_start = open.end - lengths[nth..].sum() - (runs.size - 1 - nth)
      found.note(last_start, first_end, :shaded, :overlap(run, open, spare))
    }
    :longest_run => for block in blocks {
      if lengths.max() == block.end - block.start {
        found.note(block.start - 1, block.end + 1, :blank, :longest_run(block))
      }
    }
    :small_gap => for gap in stretches(marks, [:unknown, :shaded]) {
      if lengths.min() is some(shortest) and gap.end - gap.start < shortest {
        found.note(gap.start, gap.end, :blank, :small_gap(gap, open, shortest))
      }
    }
    :near_edge => if not blocks.is_empty() {
      (first, shaded) = (runs[0], blocks[0].start)
      found.note(shaded, open.start + first.length, :shaded, :near_edge(first, :start, shaded))
      (last, end) = (runs[runs.size - 1], blocks[blocks.size - 1].end)
      found.note(open.end - last.length, end, :shaded, :near_edge(last, :end, end - 1))
    }
    :keep_apart => for nth in 1..blocks.size {
      (left, right) = (blocks[nth - 1], blocks[nth])
      joined = Span { start: left.start, end: right.end }
      if right.start == left.end + 1
          and lengths.max() is some(longest)
          and joined.end - joined.start > longest {
        found.note(left.end, right.start, :blank, :keep_apart(joined, open, longest))
      }
    }
    :squeezed_run => {
      ways = arrangements(line.clue, marks, 0)
      for index, length in line.clue {
        (first, last) = (ways[0][index], ways[ways.size - 1][index])
        found.note(last.start, first.end, :shaded, :squeezed_run(Run { index, length }))
      }
    }
    :out_of_reach => {
      ways = arrangements(line.clue, marks, 0)
      var reached = 0, previous: Run? = none
      for index, length in line.clue {
        run = Run { index, length }
        found.note(reached, ways[0][index].start, :blank, :out_of_reach(previous, run))
        reached = ways[ways.size - 1][index].end
        previous = run
      }

      found.note(reached, size, :blank, :out_of_reach(previous, none))
    }
    :trial => {
      ways = arrangements(line.clue, marks, 0)
      for at in 0..size {
        shading = ways.count(way => way.any(place => place.covers(at)))
        if shading == 0 { found.note(at, at + 1, :blank, :trial(at)) }
        if shading == ways.size { found.note(at, at + 1, :shaded, :trial(at)) }
      }
    }
  }

  found.cells
}

// A step has the earliest cell that the technique finds, and the others with the same reason.
fn step_by(technique: Technique, line: Line) -> Step? {
  if not line.marks.has(:unknown) { return none }

  cells = deductions(technique, line)
  reason = (try cells.filter_map(cell => cell).first()).reason
  var reveals = List<Reveal>()
  for at, cell in cells {
    if cell is some(found) and found.reason == reason {
      reveals.push(Reveal { at, value: found.value })
    }
  }

  Step { technique, reason, reveals }
}

pub fn easiest_step(line: Line) -> Step? {
  for technique in easiest_first {
    if step_by(technique, line) is some(found) { return found }
  }

  none
}

fn fault_in(line: Line) -> Fault? {
  if not arrangements(line.clue, line.marks, 0).is_empty() { return none }

  wanted = line.clue.sum()
  shaded = line.marks.count(mark => mark is :shaded)
  uncrossed = shaded + line.marks.count(mark => mark is :unknown)
  if shaded > wanted { return :too_many_shaded(shaded, wanted) }
  if uncrossed < wanted { return :too_many_crosses(uncrossed, wanted) }
  for block in stretches(line.marks, [:shaded]) {
    if line.clue.all(run => run < block.end - block.start) {
      return :block_too_long(block, line.clue.sorted()[line.clue.size - 1])
    }
  }

  :no_arrangement
}

fn lines_of(puzzle: Puzzle) -> List<(LineId, Line)> {
  var lines = List<(LineId, Line)>()
  for index, clue in puzzle.row_clues {
    lines.push((LineId { axis: :row, index }, Line { clue, marks: puzzle.marks[index] }))
  }

  for index, clue in puzzle.column_clues {
    marks = puzzle.marks.map(row => row[index])
    lines.push((LineId { axis: :column, index }, Line { clue, marks }))
  }

  lines
}

pub fn advice_for(puzzle: Puzzle) -> Advice {
  lines = lines_of(puzzle)
  for (id, line) in lines {
    if fault_in(line) is some(found) { return :contradiction(id, found) }
  }

  if lines.all(((_, line)) => clue_of(line.marks) == line.clue) { return :solved }
  for technique in easiest_first {
    for (id, line) in lines {
      if step_by(technique, line) is some(found) { return :hint(id, found) }
    }
  }

  :stuck
}

// Goes over every line in turn, until a whole round changes nothing.
pub fn worked_on(puzzle: Puzzle) -> Puzzle? {
  var grid = copy puzzle
  loop {
    before = copy grid
    for (id, line) in lines_of(before) {
      ways = arrangements(line.clue, line.marks, 0)
      if ways.is_empty() { return none }
      for at, mark in line.marks {
        (row, column) = if id.axis is :row { (id.index, at) } else { (at, id.index) }
        shading = ways.count(way => way.any(place => place.covers(at)))
        if mark is :unknown and shading == 0 { grid.marks[row][column] = :crossed }
        if mark is :unknown and shading == ways.size { grid.marks[row][column] = :shaded }
      }
    }

    if grid == before { return grid }
  }
}

// Returns none if the clues clash.
fn settled_cells(puzzle: Puzzle) -> Puzzle? {
  if puzzle.row_clues.join([]).sum() != puzzle.column_clues.join([]).sum() { return none }

  unmarked = puzzle.marks.map(row => row.map(_ => Mark.unknown))
  worked_on(Puzzle { ..puzzle, marks: unmarked })
}

fn slips_in(puzzle: Puzzle, settled: Puzzle) -> List<Mistake> {
  var slips = List<Mistake>()
  for row, marks in puzzle.marks {
    for column, mark in marks {
      match (mark, settled.marks[row][column]) {
        (:shaded, :crossed) => slips.push(Mistake { row, column, value: :blank })
        (:crossed, :shaded) => slips.push(Mistake { row, column, value: :shaded })
        else => {}
      }
    }
  }

  slips
}

// Lists the slips that lie in one line.
pub fn along(id: LineId, slips: [Mistake]) -> List<Reveal> {
  slips.filter_map((Mistake { row, column, value }) => {
    (index, at) = if id.axis is :row { (row, column) } else { (column, row) }
    if index == id.index { Reveal { at, value } } else { none }
  })
}

pub fn verdict_for(puzzle: Puzzle) -> Verdict {
  settled = settled_cells(puzzle) else return :clash
  (advice, slips) = (advice_for(puzzle), slips_in(puzzle, settled))
  if advice is :contradiction(id, found) { return :contradiction(id, found, slips) }
  if slips.first() is some(Mistake { row, .. }) { return :wrong_marks(row, slips) }
  if worked_on(puzzle) is none { return :dead_end }

  // The unconfirmed marks are the ones that add something to the settled cells.
  (marks, known) = (puzzle.marks.join([]), settled.marks.join([]))
  merged =
    List.filled_by(marks.size, at => if known[at] is :unknown { marks[at] } else { known[at] })
  :passed(advice, known.count(mark => mark is :unknown) - merged.count(mark => mark is :unknown))
}
