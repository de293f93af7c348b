// The claims' copy of PROTOCOL.md: what a device finds in a reply. It's kept apart from the
// encoder, so that one slip can't change both.

part of reply

spec fn has_header(bytes: [u8], id: u32) -> Bool {
  bytes.starts_with("OGH!".bytes + big_endian_bytes(id, 4) + [1])
}

spec fn answers(bytes: [u8], asked: Request, room: Int) -> Bool {
  asked.puzzle.clues_fit() and tells(bytes, due_outcome(asked), asked.detail, room)
}

// A request is owed the advice, unless it asks for a check and that finds something first.
spec fn due_outcome(asked: Request) -> Outcome {
  require asked.puzzle.clues_fit()

  verdict = if asked.detail is :unchecked(_) { none } else { check(asked.puzzle) }
  (mistakes, unconfirmed): (Mistakes?, Size?) = match verdict {
    none => (none, none)
    some(:passed(_, count)) => (none, count)
    some(:contradiction(_, _, found)) => (found, none)
    some(:wrong_marks(row, found)) => return :wrong_marks(row, found)
    some(:dead_end) => return :dead_end
    some(:clash) => return :clash
  }

  match advise(asked.puzzle) {
    :hint(line, step) => :hint(line, step, unconfirmed)
    :contradiction(line, fault) => :contradiction(line, fault, mistakes)
    :solved => :solved
    :stuck => :stuck
  }
}

spec fn has_mistakes_in_order(outcome: Outcome) -> Bool {
  if outcome is :contradiction(_, _, some(mistakes)) | :wrong_marks(_, mistakes) {
    is_in_order(mistakes)
  }
}

// What a device finds in a reply, at the offsets that the protocol gives.
spec fn tells(bytes: [u8], outcome: Outcome, detail: Detail, room: Int) -> Bool {
  bytes.size >= 10 and match outcome {
    :hint(line, step, unconfirmed) => {
      text = wording.of_hint(step.reason, line.axis, unconfirmed)
      bytes[9] == 0
        and names_line(bytes, line)
        and gives_detail(bytes, detail, technique_code(step.technique), step.reveals, text)
    }
    :contradiction(line, fault, mistakes) => {
      text = wording.of_fault(fault, line.axis)
      bytes[9] == 1 and names_line(bytes, line) and match mistakes {
        some(found) => gives_mistakes(bytes, detail, fault_code(fault), found, line, text, room)
        none => gives_detail(bytes, detail, fault_code(fault), [], text)
      }
    }
    :solved => bytes[9] == 2 and bytes.size == 10
    :stuck => bytes[9] == 3 and bytes.size == 10
    :wrong_marks(index, mistakes) => {
      row = LineId { axis: :row, index }
      count = cells_along(row, mistakes).size
      bytes[9] == 5
        and if detail is :checked(:nudge) | :unchecked(:nudge) {
          bytes.size == 10
        } else {
          names_line(bytes, row) and count <= 100 and {
            text = wording.of_wrong_marks(count, mistakes.size)
            gives_mistakes(bytes, detail, u8(count), mistakes, row, text, room)
          }
        }
    }
    :dead_end => bytes[9] == 6 and bytes.size == 10
    :clash => bytes[9] == 7 and bytes.size == 10
  }
}

spec fn gives_mistakes(
  bytes: [u8],
  detail: Detail,
  code: u8,
  mistakes: [Mistake],
  line: LineId,
  text: Str,
  room: Int,
) -> Bool {
  if detail is :all_mistakes {
    shows_mistakes(bytes, code, mistakes, text, room)
  } else {
    gives_detail(bytes, detail, code, cells_along(line, mistakes), text)
  }
}

// The mistakes that lie in the line, each with its position along it.
spec fn cells_along(line: LineId, mistakes: [Mistake]) -> [Reveal] {
  mistakes.filter_map(each => position_in(line, each).map(at => Reveal { at, value: each.value }))
}

spec fn position_in(line: LineId, mistake: Mistake) -> Position? {
  match line.axis {
    :row => if mistake.row == line.index { mistake.column } else { none }
    :column => if mistake.column == line.index { mistake.row } else { none }
  }
}

spec fn names_line(bytes: [u8], line: LineId) -> Bool {
  bytes.size >= 12
    and bytes[10] == (if line.axis is :row { 0 } else { 1 })
    and bytes[11] == line.index
}

spec fn gives_detail(bytes: [u8], detail: Detail, code: u8, reveals: [Reveal], text: Str) -> Bool {
  match detail {
    :unchecked(:nudge) | :checked(:nudge) => bytes.size == 12
    :unchecked(:explanation) | :checked(:explanation) => explains(bytes, code, [], text)
    :unchecked(:cells) | :checked(:cells) | :all_mistakes => explains(bytes, code, reveals, text)
  }
}

spec fn explains(bytes: [u8], code: u8, reveals: [Reveal], text: Str) -> Bool {
  lists_cells(bytes, 13, reveals)
    and bytes[12] == code
    and bytes[14 + 2 * reveals.size..] == text.bytes
}

spec fn lists_cells(bytes: [u8], offset: Size, reveals: [Reveal]) -> Bool {
  bytes.size > offset + 2 * reveals.size
    and bytes[offset] == reveals.size
    and every index, cell in reveals {
      bytes[offset + 1 + 2 * index] == cell.at
        and bytes[offset + 2 + 2 * index] == if cell.value is :shaded { 1 } else { 2 }
    }
}

// The reply lists the first of the mistakes, and leaves one out only if it has no room for another.
spec fn shows_mistakes(bytes: [u8], code: u8, mistakes: [Mistake], text: Str, room: Int) -> Bool {
  if bytes.size < 15 { return false }

  count = 256 * bytes[13] + bytes[14]
  count <= mistakes.size
    and (count == mistakes.size or bytes.size + 3 > room)
    and lists_mistakes(bytes, 13, mistakes[..count])
    and bytes[12] == code
    and bytes[15 + 3 * count..] == text.bytes
}

spec fn lists_mistakes(bytes: [u8], offset: Size, mistakes: [Mistake]) -> Bool {
  bytes.size >= offset + 2 + 3 * mistakes.size
    and 256 * bytes[offset] + bytes[offset + 1] == mistakes.size
    and every index, mistake in mistakes {
      bytes[offset + 2 + 3 * index] == mistake.row
        and bytes[offset + 3 + 3 * index] == mistake.column
        and bytes[offset + 4 + 3 * index] == if mistake.value is :shaded { 1 } else { 2 }
    }
}

// These repeat PROTOCOL.md's tables on purpose. Devices have the codes built in, so a change to the
// server's own tables has to break a claim.

spec fn technique_code(technique: Technique) -> u8 {
  match technique {
    :empty_clue => 1
    :all_shaded => 2
    :exact_fit => 3
    :no_spare_cells => 4
    :edge_run => 5
    :overlap => 6
    :longest_run => 7
    :small_gap => 8
    :near_edge => 9
    :keep_apart => 10
    :squeezed_run => 11
    :out_of_reach => 12
    :trial => 13
  }
}

spec fn fault_code(fault: Fault) -> u8 {
  match fault {
    :too_many_shaded(_, _) => 1
    :too_many_crosses(_, _) => 2
    :block_too_long(_, _) => 3
    :no_arrangement => 4
  }
}

spec fn refusal_code(refusal: Refusal) -> u8 {
  match refusal {
    :unknown_version => 1
    :not_padded => 2
    :unknown_detail => 3
    :bad_size => 4
    :bad_clue => 5
    :bad_mark => 6
    :cut_short => 7
    :bad_padding => 8
  }
}

// Each cell that the hint reveals has that value in the picture.
spec fn agrees_with_picture(bytes: [u8], picture: Puzzle) -> Bool {
  bytes.size >= 14 and bytes.size >= 14 + 2 * bytes[13] and every index in 0..bytes[13] {
    (at, value) = (bytes[14 + 2 * index], bytes[15 + 2 * index])
    (row, column) = if bytes[10] == 0 { (bytes[11], at) } else { (at, bytes[11]) }
    row < picture.row_clues.size
      and column < picture.column_clues.size
      and value == if picture.marks[row][column] is :shaded { 1 } else { 2 }
  }
}

// A player can trust a checked hint that has no warning, whatever they've marked.
pub proof fn checked_hints_are_right_or_warn(datagram: [u8], sent: Request, picture: Puzzle) {
  require request.spells(datagram, sent),
    sent.detail is :checked(:explanation | :cells) | :all_mistakes
  require sent.puzzle.unmarked().has_picture(picture)
  claim if to(datagram) is some(bytes) and bytes[9] == 0 {
    bytes.ends_with(" of your marks.") or agrees_with_picture(bytes, picture)
  }

  if to(datagram) returns some(bytes)
      and check(sent.puzzle) returns :passed(:hint(line, step), unconfirmed)
      and advise(sent.puzzle) returns _ {
    prove tells(bytes, :hint(line, step, unconfirmed), sent.detail, datagram.size)
    if unconfirmed > 0 {
      prove bytes.ends_with(" of your marks.")
    } else if sent.detail is :checked(:explanation) {
      listed_cells_agree(bytes, line, [], picture)
    } else {
      pictures_bear_out(step, line, sent.puzzle, picture)
      listed_cells_agree(bytes, line, step.reveals, picture)
    }
  }
}
