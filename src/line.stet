// One row or column, with its clue and the player's marks.

pub const max_size = 100

// The number of cells in a line, or in a run of shaded cells.
pub type Length = Int where 1 <= it <= max_size

// Where a line is in the grid, or a cell is in its line, counted from the top or the left.
pub type Position = Int where 0 <= it < max_size

pub table Mark | code: u8 {
  unknown      | 0
  shaded       | 1
  crossed      | 2
}

// What a cell is in the finished picture.
pub table Value | code: u8 {
  shaded        | 1
  blank         | 2
}

pub table allows(mark: Mark, value: Value) -> Bool {
  :unknown | _       => true
  :shaded  | :shaded => true
  :crossed | :blank  => true
  _        | _       => false
}

pub data Line { clue: List<Length>, marks: List<Mark> } where marks.size <= max_size

// Returns how many cells the runs take, with a single blank between each two.
pub fn room_needed(runs: [Length]) -> Int {
  if runs.is_empty() { 0 } else { runs.sum(run => run + 1) - 1 }
}

expect room_needed([]) == 0 and room_needed([4]) == 4 and room_needed([2, 1, 3]) == 8
