// One row or column, with its clue and the player's marks.

part proofs/line

pub const max_size = 100

// The number of cells in a line, or in a run of shaded cells.
pub type Length = Int where 1 <= it <= max_size

// Where a line is in the grid, or a cell is in its line, counted from the top or the left.
pub type Position = Int where 0 <= it < max_size

pub type Count = Int where 0 <= it <= max_size

// The cells from `start` up to `end`, which is left out.
pub data Span { start: Count, end: Count } where start <= end

pub fn Span.size(self) -> Count { @end - @start }

pub table Mark | code: u8 {
  unknown      | 0
  shaded       | 1
  crossed      | 2
}

// What a cell is in the finished picture.
pub table Value | code: u8 | mark: Mark {
  shaded        | 1        | :shaded
  blank         | 2        | :crossed
}

pub fn Mark.value(self) -> Value? { Value.all.first_where(value => value.mark == self) }

pub table allows(mark: Mark, value: Value) -> Bool {
  :unknown | _       => true
  :shaded  | :shaded => true
  :crossed | :blank  => true
  _        | _       => false
}

pub data Line { clue: List<Length>, marks: List<Mark> } where marks.size <= max_size

// The lengths of the shaded runs in `values`, if `open` shaded cells come just before them.
pub spec fn runs_of(values: [Value], open: Int) -> [Int] {
  closed: [Int] = if open > 0 { [open] } else { [] }
  if values.size == 0 { return closed }
  if values[0] is :shaded {
    runs_of(values[1..], open + 1)
  } else {
    closed + runs_of(values[1..], 0)
  }
}

pub spec fn keeps_marks(marks: [Mark], values: [Value]) -> Bool {
  values.size == marks.size and every at in 0..marks.size {
    marks[at] != if values[at] is :shaded { Mark.crossed } else { Mark.shaded }
  }
}

// The rule of the puzzle. Every claim about hints comes down to this.
pub spec fn Line.has_solution(self, values: [Value]) -> Bool {
  keeps_marks(@marks, values) and runs_of(values, 0) == @clue
}

pub spec fn Line.can_be_finished(self) -> Bool {
  any values: List<Value> { @has_solution(values) }
}

pub spec fn Line.can_have(self, at: Int, value: Value) -> Bool {
  any values: List<Value> { @has_solution(values) and values.get(at) == value }
}

// The picture that the marks show, if whatever isn't shaded is left blank.
pub spec fn as_drawn(marks: [Mark]) -> [Value] {
  marks.map(mark => if mark is :shaded { Value.shaded } else { Value.blank })
}

pub spec fn Line.is_solved(self) -> Bool { @has_solution(as_drawn(@marks)) }

spec fn sizes_of(spans: [Span]) -> [Int] { spans.map(span => span.end - span.start) }

// Lists each unbroken group of shaded marks. A block may be only a part of its run.
pub fn shaded_blocks(marks: [Mark]) -> List<Span> {
  claim sizes_of(result) == runs_of(as_drawn(marks), 0)

  var blocks = List<Span>(), start = 0
  for at, mark in marks {
    invariant 0 <= start <= at
    invariant runs_of(as_drawn(marks), 0)
      == sizes_of(blocks)
        + runs_of(as_drawn(marks)[at..], if marks.get(at) == Mark.shaded { at - start } else { 0 })

    if mark is not :shaded {
      start = at + 1
    } else if marks.get(at + 1) != Mark.shaded {
      blocks.push(Span { start, end: at + 1 })
    }
  }

  blocks
}

// Many players never cross out their blanks, so only the shaded marks count.
pub fn Line.shows_clue(self) -> Bool {
  claim result == @is_solved()

  shaded_blocks(@marks).map(block => block.size()) == @clue
}

pub spec fn fits(clue: [Length], size: Int) -> Bool { clue.sum() + clue.size - 1 <= size }

// Returns how many cells the runs take, with a single blank between each two.
pub fn room_needed(runs: [Length]) -> Int {
  claim result == max(runs.sum() + runs.size - 1, 0)

  if runs.is_empty() { 0 } else { runs.sum(run => run + 1) - 1 }
}

expect room_needed([]) == 0 and room_needed([4]) == 4 and room_needed([2, 1, 3]) == 8
