// Proves that what each technique concludes is true of every solution.

part of technique

import /src/line { keeps_marks, runs_add_up, runs_of }

// Counting.

proof fn marks_bound_shading(marks: [Mark], values: [Value], at: Int) {
  require keeps_marks(marks, values)
  claim values.count(value => value is :shaded)
    >= marks.count(mark => mark is :shaded)
      + if marks.get(at) == Mark.unknown and values[at] is :shaded { 1 } else { 0 }
  claim marks.count(mark => mark is not :crossed)
    >= values.count(value => value is :shaded)
      + if marks.get(at) == Mark.unknown and values[at] is :blank { 1 } else { 0 }

  if marks.size > 0 { marks_bound_shading(marks[1..], values[1..], at - 1) }
}

proof fn counting_settles(line: Line, at: Int) {
  claim every values: List<Value> {
    if line.has_solution(values) and line.marks.get(at) == Mark.unknown {
      match values[at] {
        :shaded => line.marks.count(mark => mark is :shaded) < line.clue.sum()
        :blank => line.marks.count(mark => mark is not :crossed) > line.clue.sum()
      }
    }
  } by {
    runs_add_up(values, 0)
    marks_bound_shading(line.marks, values, at)
  }
}

// Where a solution's runs lie.

// The start of each run from `at` up to `end`, if `open` shaded cells come just before `at`.
spec fn starts_of(values: [Value], at: Int, end: Int, open: Int) -> [Int] {
  decreases end - at

  closed: [Int] = if open > 0 { [at - open] } else { [] }
  if at >= end { return closed }
  if values.get(at) == Value.shaded {
    starts_of(values, at + 1, end, open + 1)
  } else {
    closed + starts_of(values, at + 1, end, 0)
  }
}

// Whether runs with these starts lie in order from `start` up to `end`, and don't touch.
spec fn are_spaced(starts: [Int], lengths: [Int], start: Int, end: Int) -> Bool {
  starts.size == lengths.size and every nth in 0..starts.size {
    start <= starts[nth] < starts[nth] + lengths[nth] <= end
      and every earlier in 0..nth { starts[earlier] + lengths[earlier] < starts[nth] }
  }
}

spec fn one_run_covers(starts: [Int], lengths: [Int], start: Int, end: Int) -> Bool {
  starts.size == lengths.size
    and any nth in 0..starts.size { starts[nth] <= start and end <= starts[nth] + lengths[nth] }
}

spec fn is_layout(starts: [Int], lengths: [Int], values: [Value], start: Int, end: Int) -> Bool {
  0 <= start <= end <= values.size
    and are_spaced(starts, lengths, start, end)
    and every at in start..end {
      (values[at] is :shaded) == one_run_covers(starts, lengths, at, at + 1)
    }
}

proof fn adds_first_run(
  starts: [Int],
  lengths: [Int],
  values: [Value],
  start: Int,
  blank: Int,
  end: Int,
) {
  require is_layout(starts, lengths, values, blank + 1, end), 0 <= start < blank
  require values[blank] is :blank, every at in start..blank { values[at] is :shaded }
  claim is_layout([start] + starts, [blank - start] + lengths, values, start, end)
}

proof fn runs_have_layout(values: [Value], at: Int, end: Int, open: Int) {
  require 0 <= open <= at <= end <= values.size,
    every cell in at - open..at { values[cell] is :shaded }
  claim is_layout(
    starts_of(values, at, end, open),
    runs_of(values[at..end], open),
    values,
    at - open,
    end,
  )
  decreases end - at

  if at < end {
    if values[at] is :shaded {
      runs_have_layout(values, at + 1, end, open + 1)
    } else {
      runs_have_layout(values, at + 1, end, 0)
      if open > 0 {
        adds_first_run(
          starts_of(values, at + 1, end, 0),
          runs_of(values[at + 1..end], 0),
          values,
          at - open,
          at,
          end,
        )
      }
    }
  }
}

spec fn lengths_of(open: OpenPart) -> [Int] { open.runs.map(run => Int(run.length)) }

spec fn starts_in(open: OpenPart, values: [Value]) -> [Int] {
  starts_of(values, open.span.start, open.span.end, 0)
}

spec fn is_laid_out(open: OpenPart, values: [Value]) -> Bool {
  is_layout(starts_in(open, values), lengths_of(open), values, open.span.start, open.span.end)
}

proof fn solutions_are_laid_out(study: Study) {
  claim every values: List<Value> {
    if study.line.has_solution(values) { is_laid_out(study.open, values) }
  } by {
    runs_have_layout(values, study.open.span.start, study.open.span.end, 0)
  }
}
