// Proves that what each technique concludes is true of every solution.

part of technique

import /src/line { few_runs_fit, keeps_marks, runs_add_up, runs_of }

// Counting.

proof fn marks_bound_shading(marks: [Mark], values: [Value], at: Int) {
  require keeps_marks(marks, values)
  claim values.count(value => value is :shaded)
    >= marks.count(mark => mark is :shaded)
      + if marks.get(at) == Mark.unknown and values[at] is :shaded { 1 } else { 0 }
  claim marks.count(mark => mark is not :crossed)
    >= values.count(value => value is :shaded)
      + if marks.get(at) == Mark.unknown and values[at] is :blank { 1 } else { 0 }

  if marks.size > 0 { marks_bound_shading(marks[1..], values[1..], at - 1) }
}

proof fn counting_settles(line: Line, at: Int) {
  claim every values: List<Value> {
    if line.has_solution(values) and line.marks.get(at) == Mark.unknown {
      match values[at] {
        :shaded => line.marks.count(mark => mark is :shaded) < line.clue.sum()
        :blank => line.marks.count(mark => mark is not :crossed) > line.clue.sum()
      }
    }
  } by {
    runs_add_up(values, 0)
    marks_bound_shading(line.marks, values, at)
  }
}

// Where a solution's runs lie.

// The start of each run from `at` up to `end`, if `open` shaded cells come just before `at`.
spec fn starts_of(values: [Value], at: Int, end: Int, open: Int) -> [Int] {
  decreases end - at

  closed: [Int] = if open > 0 { [at - open] } else { [] }
  if at >= end { return closed }
  if values.get(at) == Value.shaded {
    starts_of(values, at + 1, end, open + 1)
  } else {
    closed + starts_of(values, at + 1, end, 0)
  }
}

// Whether runs with these starts lie in order from `start` up to `end`, and don't touch.
spec fn are_spaced(starts: [Int], lengths: [Int], start: Int, end: Int) -> Bool {
  starts.size == lengths.size and every nth in 0..starts.size {
    start <= starts[nth] < starts[nth] + lengths[nth] <= end
      and every earlier in 0..nth { starts[earlier] + lengths[earlier] < starts[nth] }
  }
}

spec fn one_run_covers(starts: [Int], lengths: [Int], start: Int, end: Int) -> Bool {
  starts.size == lengths.size
    and any nth in 0..starts.size { starts[nth] <= start and end <= starts[nth] + lengths[nth] }
}

spec fn is_layout(starts: [Int], lengths: [Int], values: [Value], start: Int, end: Int) -> Bool {
  0 <= start <= end <= values.size
    and are_spaced(starts, lengths, start, end)
    and every at in start..end {
      (values[at] is :shaded) == one_run_covers(starts, lengths, at, at + 1)
    }
}

proof fn runs_have_layout(values: [Value], at: Int, end: Int, open: Int) {
  require 0 <= open <= at <= end <= values.size,
    every cell in at - open..at { values[cell] is :shaded }
  claim is_layout(
    starts_of(values, at, end, open),
    runs_of(values[at..end], open),
    values,
    at - open,
    end,
  )
  decreases end - at

  if at < end {
    runs_have_layout(values, at + 1, end, if values[at] is :shaded { open + 1 } else { 0 })
  }
}

spec fn lengths_of(open: OpenPart) -> [Int] { open.runs.map(run => Int(run.length)) }

spec fn starts_in(open: OpenPart, values: [Value]) -> [Int] {
  starts_of(values, open.span.start, open.span.end, 0)
}

spec fn is_laid_out(open: OpenPart, values: [Value]) -> Bool {
  is_layout(starts_in(open, values), lengths_of(open), values, open.span.start, open.span.end)
}

proof fn solutions_are_laid_out(study: Study) {
  claim every values: List<Value> {
    if study.line.has_solution(values) { is_laid_out(study.open, values) }
  } by {
    runs_have_layout(values, study.open.span.start, study.open.span.end, 0)
  }
}

// Overlap.

// How many cells the first `count` runs take, with a blank after each.
spec fn room_before(lengths: [Int], count: Int) -> Int {
  require 0 <= count <= lengths.size

  lengths[..count].sum() + count
}

proof fn earlier_runs_push(starts: [Int], lengths: [Int], start: Int, end: Int, nth: Int) {
  require are_spaced(starts, lengths, start, end), 0 <= nth < starts.size
  claim starts[nth] >= start + room_before(lengths, nth)
  decreases nth

  if nth > 0 { earlier_runs_push(starts, lengths, start, end, nth - 1) }
}

proof fn later_runs_push(starts: [Int], lengths: [Int], start: Int, end: Int, nth: Int) {
  require are_spaced(starts, lengths, start, end), 0 <= nth < starts.size
  claim starts[nth] <= end + 1 - room_before(lengths, lengths.size) + room_before(lengths, nth)
  decreases starts.size - nth

  if nth + 1 < starts.size { later_runs_push(starts, lengths, start, end, nth + 1) }
}

spec fn earliest_start(open: OpenPart, nth: Int) -> Int {
  require 0 <= nth <= open.runs.size

  open.span.start + room_before(lengths_of(open), nth)
}

spec fn always_covers(open: OpenPart, nth: Int, at: Int) -> Bool {
  require 0 <= nth < open.runs.size

  slack = open.span.end + 1 - earliest_start(open, open.runs.size)
  earliest_start(open, nth) + slack <= at < earliest_start(open, nth) + open.runs[nth].length
}

spec fn is_overlapped(open: OpenPart, at: Int) -> Bool {
  any nth in 0..open.runs.size { always_covers(open, nth, at) }
}

spec fn keeps_overlap(open: OpenPart, values: [Value], at: Int) -> Bool {
  if is_overlapped(open, at) {
    values.get(at) == Value.shaded
  } else if open.span.start <= at < open.span.end
      and earliest_start(open, open.runs.size) == open.span.end + 1 {
    values.get(at) == Value.blank
  }
}

proof fn layout_keeps_overlap(open: OpenPart, values: [Value], at: Int) {
  require is_laid_out(open, values)
  claim keeps_overlap(open, values, at)

  starts = starts_in(open, values)
  slack = open.span.end + 1 - earliest_start(open, open.runs.size)
  prove every nth in 0..starts.size { 0 <= starts[nth] - earliest_start(open, nth) <= slack } by {
    earlier_runs_push(starts, lengths_of(open), open.span.start, open.span.end, nth)
    later_runs_push(starts, lengths_of(open), open.span.start, open.span.end, nth)
  }
}

proof fn overlap_settles(study: Study, at: Int) {
  claim every values: List<Value> {
    if study.line.has_solution(values) { keeps_overlap(study.open, values, at) }
  } by {
    solutions_are_laid_out(study)
    layout_keeps_overlap(study.open, values, at)
  }
}

// Blocks.

proof fn block_is_in_one_run(open: OpenPart, values: [Value], start: Int, end: Int) {
  require is_laid_out(open, values), open.span.start <= start < end <= open.span.end
  require every at in start..end { values[at] is :shaded }
  claim one_run_covers(starts_in(open, values), lengths_of(open), start, end)
  decreases end

  if start + 1 < end { block_is_in_one_run(open, values, start, end - 1) }
}

// If the cell at `at` is shaded, some run is as long as the block that it makes.
proof fn joining_needs_a_run(study: Study, at: Int, joined: Span) {
  require joined.start <= at < joined.end <= study.line.marks.size
  require every cell in joined.start..joined.end { cell == at or study.line.marks[cell] is :shaded }
  claim every values: List<Value> {
    if study.line.has_solution(values)
        and study.line.marks[at] is :unknown
        and values[at] is :shaded {
      any run in study.open.runs { run.length >= joined.size() }
    }
  } by {
    solutions_are_laid_out(study)
    block_is_in_one_run(study.open, values, joined.start, joined.end)
  }
}
