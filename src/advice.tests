import ./device { puzzle_of }
import ./samples { tee }

test "a contradiction in the last line comes before an easy hint in the first" {
  expect advise(puzzle_of(tee, "... ..# ..#"))
    == :contradiction(LineId { axis: :column, index: 2 }, :too_many_shaded(2, 1))
}

test "of several contradictions, the top row's is reported" {
  expect advise(puzzle_of(tee, "... ##. ##.")) is :contradiction(LineId { axis: :row, index: 1 }, _)
}

test "a puzzle is solved once its runs are shaded, with or without crosses" {
  expect advise(puzzle_of(tee, each(tee, "### .#. .#."))) == :solved
  expect advise(puzzle_of("x", ".")) == :solved
}

test "if no single line gives anything, the player is told so" {
  expect advise(puzzle_of("#x x#", ".. ..")) == :stuck
}

fn hint(picture: Str, marks: Str) -> Text {
  :hint(id, found) = advise(puzzle_of(picture, marks)) else panic("there was no hint")
  "{id.axis.name} {id.index} {found.technique.name}"
}

test "the easiest technique wins, wherever its line is" {
  expect hint("##x x#x", "... ...") == "column 2 empty_clue"
  expect hint("##x x##", "... ...") == "column 1 exact_fit"
}

test "of equally easy lines, rows come before columns, and then the first wins" {
  expect hint("## ##", ".. ..") == "row 0 exact_fit"
  expect hint("## ##", "## ..") == "row 1 exact_fit"
}
