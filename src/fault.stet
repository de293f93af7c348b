// Finds the plainest reason why a line contradicts its clue.

import ./line { Count, Length, Line, Span, fits, shaded_blocks }

pub type Fault =
  | too_many_shaded(shaded: Count, wanted: Count)
  | too_many_crosses(uncrossed: Count, wanted: Count)
  | block_too_long(block: Span, longest_run: Length)
  | no_arrangement

pub fn Fault.code(self) -> u8 {
  match self {
    :too_many_shaded(_, _) => 1
    :too_many_crosses(_, _) => 2
    :block_too_long(_, _) => 3
    :no_arrangement => 4
  }
}

// The line has to be one that the solver rejected.
pub fn diagnose(line: Line) -> Fault {
  proved require fits(line.clue, line.marks.size)
  claim never panics

  wanted = line.clue.sum()
  shaded = line.marks.count(mark => mark is :shaded)
  if shaded > wanted { return :too_many_shaded(shaded, wanted) }

  uncrossed = line.marks.count(mark => mark is not :crossed)
  if uncrossed < wanted { return :too_many_crosses(uncrossed, wanted) }

  if line.clue.max() is some(longest) {
    for block in shaded_blocks(line.marks) {
      if block.size() > longest { return :block_too_long(block, longest) }
    }
  }

  :no_arrangement
}
