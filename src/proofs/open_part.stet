// Proves that the runs which are left lie in the open part, however the line is finished.

part of open_part

import /src/line { Value, as_drawn, fits, max_size, runs_fit, runs_of, runs_split }

// Whether `values` has the clue's runs, but for the first `before` and the last `after`.
spec fn has_middle_runs(values: [Value], clue: [Length], before: Int, after: Int) -> Bool {
  0 <= before <= clue.size - after <= clue.size <= max_size
    and fits(clue[before..clue.size - after], values.size)
    and runs_of(values, 0) == clue[before..clue.size - after]
}

spec fn can_tick_off(line: Line, start: Int, end: Int, before: Int, after: Int) -> Bool {
  is_fenced(line.marks, start, end) and every values: List<Value> {
    if line.has_solution(values) {
      has_middle_runs(values[start..end], line.clue, before, after)
    }
  }
}

spec fn blocks_in(marks: [Mark]) -> [Int] { runs_of(as_drawn(marks), 0) }

proof fn solution_splits(line: Line, start: Int, end: Int, values: [Value]) {
  require line.has_solution(values), is_fenced(line.marks, start, end)
  claim line.clue
    == blocks_in(line.marks[..start])
      + runs_of(values[start..end], 0)
      + blocks_in(line.marks[end..])

  // The solution is cut at each end of the open part. Outside it, the marks show every cell.
  runs_split(values, 0, end)
  runs_split(values[..end], 0, start)
}

proof fn finds_middle_runs(values: [Value], clue: [Length], before: [Int], after: [Int]) {
  require clue.size <= max_size, clue == before + runs_of(values, 0) + after
  claim has_middle_runs(values, clue, before.size, after.size)

  runs_fit(values, 0)
}

proof fn finished_runs_tick_off(line: Line, start: Int, end: Int) {
  require is_fenced(line.marks, start, end)
  claim can_tick_off(
    line,
    start,
    end,
    blocks_in(line.marks[..start]).size,
    blocks_in(line.marks[end..]).size,
  )

  (before, after) = (blocks_in(line.marks[..start]), blocks_in(line.marks[end..]))
  prove every values: List<Value> {
    if line.has_solution(values) {
      has_middle_runs(values[start..end], line.clue, before.size, after.size)
    }
  } by {
    solution_splits(line, start, end, values)
    runs_fit(values, 0)
    finds_middle_runs(values[start..end], line.clue, before, after)
  }
}
