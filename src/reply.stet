// Works out the datagram that answers a request.

part specs/reply, proofs/reply

import ./advice { Advice, advise }
import ./check { Mistake, Mistakes, check, is_in_order }
import ./fault { Fault }
import ./line { Position, max_size }
import ./puzzle { LineId, Puzzle }
import ./request { Detail, Level, Refusal, Request }
import ./step { Reveal, Step }
import ./technique { Technique }
import ./wording

const magic = "OGH!"

// Where a list of the whole grid's wrong marks begins, and the bytes that each takes.
const mistakes_offset = 15
const mistake_size = 3

table Status    | code: u8 {
  hint          | 0
  contradiction | 1
  solved        | 2
  stuck         | 3
  refused       | 4
  wrong_marks   | 5
  dead_end      | 6
  clash         | 7
}

// What there is to tell about a puzzle, with a case for each status but a refusal. Only a check
// knows of mistakes or unconfirmed marks, so without one those are none.
type Outcome =
  | hint(LineId, Step, unconfirmed: Size?)
  | contradiction(LineId, Fault, Mistakes?)
  | solved
  | stuck
  | wrong_marks(topmost_row: Position, Mistakes)
  | dead_end
  | clash

// Returns none for anything but a request. Two servers that refused each other's replies would
// never stop.
pub fn to(datagram: [u8]) -> List<u8>? uses nothing {
  // The server keeps nothing, so a request that went unanswered once would go unanswered each time.
  claim never panics
  claim terminates

  claim (result is not none) == (datagram.size >= 12 and datagram.starts_with("OGH?"))
  claim if result is some(bytes) { bytes.size <= datagram.size }
  claim if result is some(bytes) { bytes.starts_with("OGH!".bytes + datagram[4..8] + [1]) }

  // Whatever puzzle a device packs, the reply is about that one. `decode` accepts just the
  // datagrams that spell a request, so this claim and the next cover every reply between them.
  claim every sent: Request {
    if result is some(bytes) and request.spells(datagram, sent) {
      answers(bytes, sent, datagram.size)
    }
  }

  claim if result is some(bytes) and request.decode(datagram) fails refusal {
    bytes[9..] == [4, refusal_code(refusal)]
  }

  // Whatever else a request for a nudge holds, its reply has no room for more than a line's name.
  claim if result is some(bytes) and datagram.get(9) is some(0 | 128) { bytes.size <= 12 }

  // Only a list of the whole grid's wrong marks needs more than the least padding.
  claim if result is some(bytes) and datagram.get(9) is not some(131) { bytes.size <= 512 }

  id = try request.id_of(datagram)
  prove big_endian_bytes(id, 4) == datagram[4..8]
  asked = request.decode(datagram) catch refusal { return header(id, :refused) + [refusal.code] }
  encode(id, outcome_of(asked), asked.detail, room: datagram.size)
}

fn outcome_of(asked: Request) -> Outcome {
  proved require asked.puzzle.clues_fit()
  claim never panics
  claim terminates
  claim result == due_outcome(asked) and has_mistakes_in_order(result)

  if asked.detail is :unchecked(_) { return of_advice(advise(asked.puzzle), unconfirmed: none) }
  match check(asked.puzzle) {
    :clash => :clash
    :contradiction(line, fault, mistakes) => :contradiction(line, fault, mistakes)
    :wrong_marks(row, mistakes) => :wrong_marks(row, mistakes)
    :dead_end => :dead_end
    :passed(advice, unconfirmed) => of_advice(advice, unconfirmed)
  }
}

fn of_advice(take advice: Advice, unconfirmed: Size?) -> Outcome {
  match take advice {
    :hint(line, step) => :hint(line, step, unconfirmed)
    :contradiction(line, fault) => :contradiction(line, fault, none)
    :solved => :solved
    :stuck => :stuck
  }
}

// `room` is the request's size, which the reply mustn't exceed.
fn encode(id: u32, outcome: Outcome, detail: Detail, room: Size) -> List<u8> {
  proved require room >= request.min_size, has_mistakes_in_order(outcome)
  claim result.size <= if detail is :all_mistakes { room } else { request.min_size }
  claim has_header(result, id) and tells(result, outcome, detail, room)

  level = detail.level()
  match outcome {
    :hint(line, step, unconfirmed) => {
      text = wording.of_hint(step.reason, line.axis, unconfirmed)
      list = cell_list(step.reveals)
      header(id, :hint) + about_line(line, level, step.technique.code, list, text)
    }
    :contradiction(line, fault, mistakes) => {
      text = wording.of_fault(fault, line.axis)
      list = match mistakes {
        some(found) => wrong_mark_list(found, line, detail, room - text.size)
        none => cell_list([])
      }

      header(id, :contradiction) + about_line(line, level, fault.code(), list, text)
    }
    :solved => header(id, :solved)
    :stuck => header(id, :stuck)
    :wrong_marks(index, mistakes) => {
      // A nudge doesn't even name the row.
      if level is :nudge { return header(id, :wrong_marks) }

      row = LineId { axis: :row, index }
      count = corrections(row, mistakes).size
      text = wording.of_wrong_marks(count, mistakes.size)
      list = wrong_mark_list(mistakes, row, detail, room - text.size)
      header(id, :wrong_marks) + about_line(row, level, u8(count), list, text)
    }
    :dead_end => header(id, :dead_end)
    :clash => header(id, :clash)
  }
}

fn header(id: u32, status: Status) -> List<u8> {
  var bytes = copy magic.bytes
  bytes.put_be32(id)
  bytes + [request.version, status.code]
}

// Gives as much of what's known about the line as the level asks for.
fn about_line(line: LineId, level: Level, code: u8, list: [u8], text: Str) -> List<u8> {
  name: List<u8> = [line.axis.code, u8(line.index)]
  match level {
    // A nudge leaves out even the technique, since most of them only ever shade or only ever cross.
    :nudge => name
    :explanation => name + [code] + cell_list([]) + text.bytes
    :cells => name + [code] + list + text.bytes
  }
}

// Lists the line's wrong marks, or at detail 131 the whole grid's. `room` is what the request's
// size leaves once the English has been counted.
fn wrong_mark_list(mistakes: Mistakes, line: LineId, detail: Detail, room: Size) -> List<u8> {
  proved require is_in_order(mistakes), room >= mistakes_offset

  if detail is not :all_mistakes { return cell_list(corrections(line, mistakes)) }

  // A reply that's longer than its request could amplify a flood, so the list stops at the last
  // mark that fits. A device that wants more of it pads its request.
  mistake_list(mistakes.first_items((room - mistakes_offset) / mistake_size))
}

// Picks out one line's wrong marks, which are sent as a hint's cells are.
fn corrections(line: LineId, mistakes: Mistakes) -> List<Reveal> {
  proved require is_in_order(mistakes)
  claim never panics
  claim result == cells_along(line, mistakes) and result.size <= max_size

  var cells = List<Reveal>()
  for done, Mistake { row, column, value } in mistakes {
    // Each mark in the line is further along than the last, so there are no more marks than cells.
    invariant cells.size <= max_size and every later in mistakes[done..] {
      if position_in(line, later) is some(at) { cells.size <= at }
    }

    (index, at) = if line.axis is :row { (row, column) } else { (column, row) }
    if index == line.index { cells.push(Reveal { at, value }) }
  }

  cells
}

fn cell_list(reveals: [Reveal]) -> List<u8> {
  proved require reveals.size <= 255
  claim never panics
  claim result.size == 1 + 2 * reveals.size and lists_cells(result, 0, reveals)

  var bytes: List<u8> = [u8(reveals.size)]
  for cell in reveals {
    bytes.push(u8(cell.at))
    bytes.push(cell.value.code)
  }

  bytes
}

fn mistake_list(mistakes: [Mistake]) -> List<u8> {
  proved require mistakes.size <= 65_535
  claim never panics
  claim result.size == 2 + 3 * mistakes.size and lists_mistakes(result, 0, mistakes)

  var bytes = List<u8>()
  bytes.put_be16(u16(mistakes.size))
  for mistake in mistakes {
    bytes.push(u8(mistake.row))
    bytes.push(u8(mistake.column))
    bytes.push(mistake.value.code)
  }

  bytes
}
