// Proves that the walks along a clue's pattern are exactly the line's solutions.

part of solver

spec fn is_pattern(pattern: [Value]) -> Bool {
  pattern.size > 0
    and pattern[0] is :blank
    and pattern[pattern.size - 1] is :blank
    and every place in 1..pattern.size {
      pattern[place - 1] is :shaded or pattern[place] is :shaded
    }
}

spec fn blanks_in(pattern: [Value]) -> Int { pattern.count(value => value is :blank) }

spec fn is_section_of(section: Section, pattern: [Value]) -> Bool {
  match section {
    :run(index) => index < blanks_in(pattern) - 1
    :gap(runs_before) => runs_before < blanks_in(pattern)
  }
}

// Whether a walk may go between these places, for the cell at `at`.
spec fn can_step(pattern: [Value], marks: [Mark], at: Int, place: Int, next: Int) -> Bool {
  0 <= at < marks.size
    and 0 <= place <= next < pattern.size
    and allows(marks[at], pattern[next])
    and (next == place + 1 or (next == place and pattern[place] is :blank))
}

spec fn can_reach(pattern: [Value], marks: [Mark], done: Int, place: Int) -> Bool {
  decreases done

  if done <= 0 { return place == 0 }
  at = done - 1
  (can_step(pattern, marks, at, place, place) and can_reach(pattern, marks, at, place))
    or (can_step(pattern, marks, at, place - 1, place) and can_reach(pattern, marks, at, place - 1))
}

spec fn can_finish(pattern: [Value], marks: [Mark], done: Int, place: Int) -> Bool {
  decreases marks.size - done

  if done >= marks.size { return place >= pattern.size - 2 }
  next = place + 1
  (can_step(pattern, marks, done, place, place) and can_finish(pattern, marks, done + 1, place))
    or (can_step(pattern, marks, done, place, next) and can_finish(pattern, marks, done + 1, next))
}

spec fn can_walk_through(pattern: [Value], marks: [Mark], at: Int, value: Value) -> Bool {
  any place in 0..pattern.size {
    pattern[place] == value
      and can_reach(pattern, marks, at + 1, place)
      and can_finish(pattern, marks, at + 1, place)
  }
}

spec fn is_reach_row(row: [Bool], pattern: [Value], marks: [Mark], done: Int) -> Bool {
  row.size == pattern.size
    and every place in 0..row.size { row[place] == can_reach(pattern, marks, done, place) }
}

spec fn is_finish_row(row: [Bool], pattern: [Value], marks: [Mark], done: Int) -> Bool {
  row.size == pattern.size
    and every place in 0..row.size { row[place] == can_finish(pattern, marks, done, place) }
}

// A pattern has its clue's runs.

proof fn is_one_run(run: [Value], open: Int) {
  require open >= 0, open + run.size > 0, every value in run { value is :shaded }
  claim runs_of(run + [Value.blank], open) == [open + run.size]

  if run.size > 0 { is_one_run(run[1..], open + 1) }
}

proof fn adds_run(values: [Value], open: Int, run: [Value]) {
  require open >= 0, run.size > 0, every value in run { value is :shaded }
  require if values.size == 0 { open == 0 } else { values[values.size - 1] is :blank }
  claim runs_of(values + run + [Value.blank], open) == runs_of(values, open) + [run.size]

  if values.size == 0 {
    is_one_run(run, 0)
  } else {
    adds_run(values[1..], if values[0] is :shaded { open + 1 } else { 0 }, run)
  }
}

// Every solution is a walk.

// Whether a walk that's at `place`, and `open` cells into a run, spells the clue if `rest` follows.
spec fn completes(pattern: [Value], place: Int, open: Int, rest: [Value]) -> Bool {
  0 <= place < pattern.size
    and open >= 0
    and (open > 0) == (pattern[place] is :shaded)
    and runs_of(rest, open) == runs_of(pattern[place + 1..], open)
}

spec fn next_place(pattern: [Value], place: Int, value: Value) -> Int {
  if value is :blank and pattern.get(place) == Value.blank { place } else { place + 1 }
}

spec fn next_open(open: Int, value: Value) -> Int {
  if value is :shaded { open + 1 } else { 0 }
}

proof fn open_run_comes_first(values: [Value], open: Int) {
  require open > 0
  claim runs_of(values, open).size > 0 and runs_of(values, open)[0] >= open

  if values.size > 0 and values[0] is :shaded { open_run_comes_first(values[1..], open + 1) }
}

proof fn solution_takes_step(pattern: [Value], place: Int, open: Int, rest: [Value]) {
  require is_pattern(pattern), completes(pattern, place, open, rest), rest.size > 0
  claim pattern.get(next_place(pattern, place, rest[0])) == rest[0]
  claim completes(pattern, next_place(pattern, place, rest[0]), next_open(open, rest[0]), rest[1..])

  open_run_comes_first(rest[1..], open + 1)
  if place + 1 < pattern.size { open_run_comes_first(pattern[place + 2..], open + 1) }
}

proof fn solution_gets_to_end(pattern: [Value], place: Int, open: Int, rest: [Value]) {
  require is_pattern(pattern), completes(pattern, place, open, rest), rest.size == 0
  claim place >= pattern.size - 2

  if place + 2 < pattern.size { open_run_comes_first(pattern[place + 2..], open + 1) }
}

proof fn solution_is_walk(
  pattern: [Value],
  marks: [Mark],
  values: [Value],
  done: Int,
  place: Int,
  open: Int,
) {
  require is_pattern(pattern), keeps_marks(marks, values), 0 <= done <= marks.size
  require completes(pattern, place, open, values[done..]), can_reach(pattern, marks, done, place)
  claim can_finish(pattern, marks, done, place)
  claim every at in done..marks.size { can_walk_through(pattern, marks, at, values[at]) }
  decreases marks.size - done

  if done == marks.size {
    solution_gets_to_end(pattern, place, open, values[done..])
  } else {
    next = next_place(pattern, place, values[done])
    solution_takes_step(pattern, place, open, values[done..])
    solution_is_walk(pattern, marks, values, done + 1, next, next_open(open, values[done]))
  }
}

// Every walk is a solution.

// The values along some walk that gets to `place` after `done` cells.
spec fn walk_to(pattern: [Value], marks: [Mark], done: Int, place: Int) -> [Value] {
  decreases done

  if done <= 0 { return [] }
  at = done - 1
  lingers = can_step(pattern, marks, at, place, place) and can_reach(pattern, marks, at, place)
  walk_to(pattern, marks, at, if lingers { place } else { place - 1 })
    + [pattern.get(place) else Value.blank]
}

// The values along some walk that goes on from there to the end.
spec fn walk_from(pattern: [Value], marks: [Mark], done: Int, place: Int) -> [Value] {
  decreases marks.size - done

  if done >= marks.size { return [] }
  lingers =
    can_step(pattern, marks, done, place, place) and can_finish(pattern, marks, done + 1, place)
  next = if lingers { place } else { place + 1 }
  [pattern.get(next) else Value.blank] + walk_from(pattern, marks, done + 1, next)
}

// Whether `rest` keeps the marks from `done` on, and spells what's left of the clue after `place`.
spec fn is_ending(pattern: [Value], marks: [Mark], done: Int, place: Int, rest: [Value]) -> Bool {
  0 <= done <= marks.size
    and keeps_marks(marks[done..], rest)
    and completes(pattern, place, open_at(pattern, place), rest)
}

spec fn open_at(pattern: [Value], place: Int) -> Int {
  claim result >= 0
  decreases place + 1

  if 0 <= place < pattern.size and pattern[place] is :shaded {
    open_at(pattern, place - 1) + 1
  } else {
    0
  }
}

proof fn walk_from_is_ending(pattern: [Value], marks: [Mark], done: Int, place: Int) {
  require is_pattern(pattern), 0 <= done <= marks.size, 0 <= place < pattern.size
  require can_finish(pattern, marks, done, place)
  claim is_ending(pattern, marks, done, place, walk_from(pattern, marks, done, place))
  decreases marks.size - done

  if done < marks.size {
    lingers =
      can_step(pattern, marks, done, place, place) and can_finish(pattern, marks, done + 1, place)
    next = if lingers { place } else { place + 1 }
    walk_from_is_ending(pattern, marks, done + 1, next)
  }
}

proof fn walk_to_extends_ending(
  pattern: [Value],
  marks: [Mark],
  done: Int,
  place: Int,
  rest: [Value],
) {
  require can_reach(pattern, marks, done, place), is_ending(pattern, marks, done, place, rest)
  claim is_ending(pattern, marks, 0, 0, walk_to(pattern, marks, done, place) + rest)
  decreases done

  if done > 0 {
    at = done - 1
    lingers = can_step(pattern, marks, at, place, place) and can_reach(pattern, marks, at, place)
    before = if lingers { place } else { place - 1 }
    walk_to_extends_ending(pattern, marks, at, before, [pattern[place]] + rest)
  }
}

// What `solve` relies on.

proof fn walks_decide_line(line: Line, pattern: [Value]) {
  require is_pattern(pattern), runs_of(pattern[1..], 0) == line.clue
  claim line.can_be_finished() == can_finish(pattern, line.marks, 0, 0)
  prove every values: List<Value> {
    if line.has_solution(values) { can_finish(pattern, line.marks, 0, 0) }
  } by {
    solution_is_walk(pattern, line.marks, values, 0, 0, 0)
  }

  if can_finish(pattern, line.marks, 0, 0) { walk_from_is_ending(pattern, line.marks, 0, 0) }
}

proof fn walk_is_solution(line: Line, pattern: [Value], at: Int, place: Int) {
  require is_pattern(pattern), runs_of(pattern[1..], 0) == line.clue
  require 0 <= at < line.marks.size, 0 <= place < pattern.size
  require can_reach(pattern, line.marks, at + 1, place),
    can_finish(pattern, line.marks, at + 1, place)
  claim line.can_have(at, pattern[place])

  rest = walk_from(pattern, line.marks, at + 1, place)
  walk_from_is_ending(pattern, line.marks, at + 1, place)
  walk_to_extends_ending(pattern, line.marks, at + 1, place, rest)

  // This is the solution that the claim says exists.
  values = walk_to(pattern, line.marks, at + 1, place) + rest
  prove line.has_solution(values) and values.get(at) == pattern[place]
}

proof fn walks_decide_cell(line: Line, pattern: [Value], at: Int, value: Value) {
  require is_pattern(pattern), runs_of(pattern[1..], 0) == line.clue, 0 <= at < line.marks.size
  claim line.can_have(at, value) == can_walk_through(pattern, line.marks, at, value)
  prove every values: List<Value> {
    if line.has_solution(values) { can_walk_through(pattern, line.marks, at, values[at]) }
  } by {
    solution_is_walk(pattern, line.marks, values, 0, 0, 0)
  }

  prove every place in 0..pattern.size {
    if can_reach(pattern, line.marks, at + 1, place)
        and can_finish(pattern, line.marks, at + 1, place) {
      line.can_have(at, pattern[place])
    }
  } by {
    walk_is_solution(line, pattern, at, place)
  }
}
