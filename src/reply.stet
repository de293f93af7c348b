// Works out the datagram that answers a request.

part specs/reply, proofs/reply

import ./advice { Advice, advise }
import ./check { Mistake, Mistakes, Verdict, check, is_in_order }
import ./fault { Fault }
import ./line { Position, max_size }
import ./puzzle { LineId, Puzzle }
import ./request { Detail, Refusal, Request }
import ./step { Reveal, Step }
import ./technique { Technique }
import ./wording

const magic = "OGH!"

// Where a list of the whole grid's wrong marks begins, and the bytes that each takes.
const mistakes_offset = 15
const mistake_size = 3

table Status    | code: u8 {
  hint          | 0
  contradiction | 1
  solved        | 2
  stuck         | 3
  refused       | 4
  wrong_marks   | 5
  dead_end      | 6
  clash         | 7
}

fn header(id: u32, status: Status) -> List<u8> {
  var bytes = copy magic.bytes
  bytes.put_be32(id)
  bytes + [request.version, status.code]
}

// Returns none for anything but a request. Two servers that refused each other's replies would
// never stop.
pub fn to(datagram: [u8]) -> List<u8>? uses nothing {
  // The server keeps nothing, so a request that went unanswered once would go unanswered each time.
  claim never panics
  claim terminates

  claim (result is not none) == (datagram.size >= 12 and datagram.starts_with("OGH?"))
  claim if result is some(bytes) { bytes.size <= datagram.size }
  claim if result is some(bytes) { bytes.starts_with("OGH!".bytes + datagram[4..8] + [1]) }
  claim if result is some(bytes) and request.decode(datagram) returns asked {
    answers(bytes, asked, datagram.size)
  }

  // Whatever puzzle a device packs, the reply is about that one.
  claim every sent: Request {
    if result is some(bytes) and request.spells(datagram, sent) {
      answers(bytes, sent, datagram.size)
    }
  }

  claim if result is some(bytes) and request.decode(datagram) fails refusal {
    bytes[9..] == [4, refusal_code(refusal)]
  }

  // Whatever else a request for a nudge holds, its reply has no room for more than a line's name.
  claim if result is some(bytes) and datagram.get(9) is some(0 | 128) { bytes.size <= 12 }

  // Only a list of the whole grid's wrong marks needs more than the least padding.
  claim if result is some(bytes) and datagram.get(9) is not some(131) { bytes.size <= 512 }

  id = try request.id_of(datagram)
  prove big_endian_bytes(id, 4) == datagram[4..8]
  asked = request.decode(datagram) catch refusal { return header(id, :refused) + [refusal.code] }
  if asked.detail is :unchecked(_) {
    encode(id, advise(asked.puzzle), asked.detail, unconfirmed: 0)
  } else {
    encode_verdict(id, check(asked.puzzle), asked.detail, datagram.size)
  }
}

fn encode(id: u32, advice: Advice, detail: Detail, unconfirmed: Size) -> List<u8> {
  claim result.size <= request.min_size and has_header(result, id)
  claim tells(result, advice, detail, unconfirmed)

  match advice {
    :hint(line, step) => {
      text = wording.of_hint(step.reason, line.axis, unconfirmed)
      header(id, :hint) + about_line(line, detail, step.technique.code, step.reveals, text)
    }
    :contradiction(line, fault) => contradiction(id, line, fault, [], detail)
    :solved => header(id, :solved)
    :stuck => header(id, :stuck)
  }
}

// `room` is the request's size, which the reply mustn't exceed.
fn encode_verdict(id: u32, verdict: Verdict, detail: Detail, room: Size) -> List<u8> {
  proved require room >= request.min_size, detail is not :unchecked(_)
  proved require if verdict is :contradiction(_, _, mistakes) | :wrong_marks(_, mistakes) {
    is_in_order(mistakes)
  }

  claim result.size <= if detail is :all_mistakes { room } else { request.min_size }
  claim has_header(result, id) and tells_verdict(result, verdict, detail, room)

  match verdict {
    :contradiction(line, fault, in_grid) if detail is :all_mistakes => {
      text = wording.of_fault(fault, line.axis)
      header(id, :contradiction) + about_grid(line, fault.code(), in_grid, text, room)
    }
    :contradiction(line, fault, in_grid) =>
      contradiction(id, line, fault, corrections(line, in_grid), detail)
    :clash => header(id, :clash)
    :wrong_marks(_, _) if detail.level() is :nudge => header(id, :wrong_marks)
    :wrong_marks(index, in_grid) => {
      row = LineId { axis: :row, index }
      wrong = corrections(row, in_grid)
      text = wording.of_wrong_marks(wrong.size, in_grid.size)
      header(id, :wrong_marks)
        + if detail is :all_mistakes {
          about_grid(row, u8(wrong.size), in_grid, text, room)
        } else {
          about_line(row, detail, u8(wrong.size), wrong, text)
        }
    }
    :dead_end => header(id, :dead_end)
    :passed(advice, unconfirmed) => encode(id, advice, detail, unconfirmed)
  }
}

fn contradiction(id: u32, line: LineId, fault: Fault, wrong: [Reveal], detail: Detail) -> List<u8> {
  proved require wrong.size <= max_size

  text = wording.of_fault(fault, line.axis)
  header(id, :contradiction) + about_line(line, detail, fault.code(), wrong, text)
}

// Picks out one line's wrong marks, which are sent as a hint's cells are.
fn corrections(line: LineId, mistakes: Mistakes) -> List<Reveal> {
  proved require is_in_order(mistakes)
  claim never panics
  claim result == cells_along(line, mistakes) and result.size <= max_size

  var cells = List<Reveal>()
  for done, Mistake { row, column, value } in mistakes {
    invariant cells == cells_along(line, mistakes[..done])

    // Each mark in the line is further along than the last, so there are no more marks than cells.
    invariant cells.size <= max_size and every later in mistakes[done..] {
      if position_in(line, later) is some(at) { cells.size <= at }
    }

    (index, at) = if line.axis is :row { (row, column) } else { (column, row) }
    if index == line.index { cells.push(Reveal { at, value }) }
  }

  cells
}

fn about_line(line: LineId, detail: Detail, code: u8, reveals: [Reveal], text: Str) -> List<u8> {
  proved require reveals.size <= 255

  var bytes: List<u8> = [line.axis.code, u8(line.index)]

  // A nudge leaves out even the technique, since most of them only ever shade or only ever cross.
  if detail.level() is :nudge { return bytes }

  bytes.push(code)
  bytes.extend(if detail.level() is :explanation { cell_list([]) } else { cell_list(reveals) })
  bytes.extend(text)
  bytes
}

fn cell_list(reveals: [Reveal]) -> List<u8> {
  proved require reveals.size <= 255
  claim never panics
  claim result.size == 1 + 2 * reveals.size and lists_cells(result, 0, reveals)

  var bytes: List<u8> = [u8(reveals.size)]
  for cell in reveals {
    bytes.push(u8(cell.at))
    bytes.push(cell.value.code)
  }

  bytes
}

// A reply that's longer than its request could amplify a flood, so the list stops at the last mark
// that fits. A device that wants more of it pads its request.
fn about_grid(line: LineId, code: u8, mistakes: Mistakes, text: Str, room: Size) -> List<u8> {
  proved require mistakes_offset + text.size <= room

  listed = mistakes.first_items((room - mistakes_offset - text.size) / mistake_size)
  var bytes: List<u8> = [line.axis.code, u8(line.index), code]
  bytes.extend(mistake_list(listed))
  bytes.extend(text)
  bytes
}

fn mistake_list(mistakes: [Mistake]) -> List<u8> {
  proved require mistakes.size <= 65_535
  claim never panics
  claim result.size == 2 + 3 * mistakes.size and lists_mistakes(result, 0, mistakes)

  var bytes = List<u8>()
  bytes.put_be16(u16(mistakes.size))
  for mistake in mistakes {
    bytes.push(u8(mistake.row))
    bytes.push(u8(mistake.column))
    bytes.push(mistake.value.code)
  }

  bytes
}
