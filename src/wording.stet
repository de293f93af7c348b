// Puts reasons into plain English, in ASCII. Players count rows, columns and runs from 1.

import ./fault { Fault }
import ./line { Count, Position, Span, max_size }
import ./open_part { Run, Side }
import ./puzzle { Axis }
import ./request
import ./technique { Reason }

// The shortest request has to have room for a reply with this much English, after the 14 bytes that
// come before the cells and 2 bytes for each cell of a whole line. That's 512 - 14 - 200 = 298.
const max_text_size = request.min_size - 14 - 2 * max_size

// `axis` is the direction of the line that's being explained. `unconfirmed` is the number of marks
// that a check couldn't confirm, and none if there was no check.
pub fn of_hint(reason: Reason, axis: Axis, unconfirmed: Size?) -> Text {
  claim result.size <= max_text_size
  claim result.is_ascii()
  claim result.ends_with(" of your marks.") == (unconfirmed is some(count) and count > 0)

  text = of_reason(reason, axis)
  match unconfirmed {
    some(count) if count > 0 => "{text} The check couldn't confirm {count} of your marks."
    else => text
  }
}

fn of_reason(reason: Reason, axis: Axis) -> Text {
  match reason {
    :empty_clue => "The clue has no runs, so there's nothing to shade in this {axis.name}."
    :all_shaded(total) =>
      "The clue asks for {cells(total)}, and you've shaded that many. Nothing else can be shaded."
    :exact_fit(open, some(run)) =>
      "Only {name(run)} is left, and there's just room for it in {span(open, axis)}."
    :exact_fit(open, none) =>
      "The runs that belong in {span(open, axis)} fill that space exactly, counting one blank "
        + "between neighbors. There's only one way to fit them."
    :no_spare_cells(total) =>
      "The clue asks for {cells(total)}, and your crosses leave just that many. None is spare."
    :edge_run(run, side, shaded) =>
      "Nothing is still open {toward(side, axis)} the shaded cell in {cell(shaded, axis)}, so "
        + "it's one end of {name(run)}. Count the run off from there, and close it."
    :overlap(run, open, slack) =>
      "The clue leaves only {cells(slack)} to spare in {span(open, axis)}. That's less than the "
        + "length of {name(run)}, so its first and last positions overlap."
    :longest_run(block) =>
      "The shading in {span(block, axis)} is already as long as any run that's left, so it "
        + "can't grow at either end."
    :small_gap(gap, open, shortest) =>
      "The shortest run that belongs in {span(open, axis)} needs {cells(shortest)}, so none fits "
        + "in {span(gap, axis)}."
    :near_edge(run, side, shaded) =>
      "There's no room for {name(run)} {toward(side, axis)} the shaded cell in "
        + "{cell(shaded, axis)}, so it covers that cell. Even from the edge, it reaches past it."
    :keep_apart(joined, open, longest) =>
      "Joining up the shading in {span(joined, axis)} would make a run of {joined.size()}, but "
        + "the longest that belongs in {span(open, axis)} is {longest}."
    :squeezed_run(run) =>
      "Slide {name(run)} as far each way as your marks and the other runs allow, with every "
        + "shaded cell still in a run. Its first and last positions overlap."
    :out_of_reach(after, before) =>
      "Slide the runs as far each way as your marks allow, with every shaded cell still in a "
        + "run. There's a stretch {among(after, before)} that none can reach."
    :trial(at) =>
      "Try {cell(at, axis)} shaded, and then blank. One of the two leaves no way to fit the "
        + "runs around your marks."
  }
}

pub fn of_fault(fault: Fault, axis: Axis) -> Text {
  claim result.size <= max_text_size
  claim result.is_ascii()

  match fault {
    :too_many_shaded(shaded, wanted) =>
      "You've shaded {cells(shaded)}, but the clue asks for {wanted}."
    :too_many_crosses(uncrossed, wanted) =>
      "The clue asks for {cells(wanted)}, but your crosses leave {uncrossed}."
    :block_too_long(block, longest) =>
      "The shading in {span(block, axis)} is {cells(block.size())} long, but the clue's longest "
        + "run is {longest}."
    :no_arrangement =>
      "There's no way to fit the runs, in order, so that they cover every shaded cell and miss "
        + "every cross."
  }
}

pub fn of_wrong_marks(in_row: Count, in_grid: Size) -> Text {
  claim result.size <= max_text_size
  claim result.is_ascii()

  noun = if in_row == 1 { "mark" } else { "marks" }
  "This row has {in_row} wrong {noun}, of {in_grid} in the grid."
}

// A cell in a row is known by its column, and the other way around.
table cell_noun(axis: Axis) -> Str {
  :row    => "column"
  :column => "row"
}

table toward(side: Side, axis: Axis) -> Str {
  :start | :row    => "to the left of"
  :end   | :row    => "to the right of"
  :start | :column => "above"
  :end   | :column => "below"
}

fn cells(count: Count) -> Text {
  if count == 1 { "1 cell" } else { "{count} cells" }
}

fn cell(at: Position, axis: Axis) -> Text { "{cell_noun(axis)} {at + 1}" }

fn span(part: Span, axis: Axis) -> Text {
  if part.size() == 1 { return cell(part.start, axis) }
  "{cell_noun(axis)}s {part.start + 1} to {part.end}"
}

fn name(run: Run) -> Text {
  number = run.index + 1
  "the {number}{ordinal_suffix(number / 10 % 10, number % 10)} run ({run.length})"
}

table ordinal_suffix(tens: Int, ones: Int) -> Str {
  1 | _ => "th"
  _ | 1 => "st"
  _ | 2 => "nd"
  _ | 3 => "rd"
  _ | _ => "th"
}

fn among(after: Run?, before: Run?) -> Text {
  match (after, before) {
    (some(first), some(second)) => "between {name(first)} and {name(second)}"
    (some(last), none) => "after {name(last)}"
    (none, some(first)) => "before {name(first)}"
    (none, none) => "of the line"
  }
}
