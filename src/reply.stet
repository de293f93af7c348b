// Works out the datagram that answers a request.

import ./advice { Advice, advise }
import ./check { Corrections, Verdict, check }
import ./fault { Fault }
import ./puzzle { LineId }
import ./request { Detail, Refusal, Request }
import ./step { Reveal }
import ./technique { Technique }
import ./wording

const magic = "OGH!"

table Status    | code: u8 {
  hint          | 0
  contradiction | 1
  solved        | 2
  stuck         | 3
  refused       | 4
  wrong_marks   | 5
  dead_end      | 6
  clash         | 7
}

fn header(id: u32, status: Status) -> List<u8> {
  var bytes = copy magic.bytes
  bytes.put_be32(id)
  bytes + [request.version, status.code]
}

// Returns none for anything but a request. Two servers that refused each other's replies would
// never stop.
pub fn to(datagram: [u8]) -> List<u8>? uses nothing {
  // The server keeps nothing, so a request that went unanswered once would go unanswered each time.
  claim never panics
  claim terminates

  claim (result is not none) == (datagram.size >= 12 and datagram.starts_with("OGH?"))
  claim if result is some(bytes) { bytes.size <= datagram.size }
  claim if result is some(bytes) { bytes.starts_with("OGH!".bytes + datagram[4..8] + [1]) }
  claim if result is some(bytes) and request.decode(datagram) returns asked {
    answers(bytes, asked)
  }

  // Whatever puzzle a device packs, the reply is about that one.
  claim every sent: Request {
    if result is some(bytes) and request.spells(datagram, sent) { answers(bytes, sent) }
  }

  claim if result is some(bytes) and request.decode(datagram) fails refusal {
    bytes[9..] == [4, refusal_code(refusal)]
  }

  // Whatever else a request for a nudge holds, its reply has no room for more than a line's name.
  claim if result is some(bytes) and datagram.get(9) is some(0 | 128) { bytes.size <= 12 }

  id = try request.id_of(datagram)
  prove big_endian_bytes(id, 4) == datagram[4..8]
  asked = request.decode(datagram) catch refusal { return header(id, :refused) + [refusal.code] }
  if asked.is_checked {
    encode_verdict(id, check(asked.puzzle), asked.detail)
  } else {
    encode(id, advise(asked.puzzle), asked.detail)
  }
}

fn encode(id: u32, advice: Advice, detail: Detail) -> List<u8> {
  claim result.size <= request.min_size and has_header(result, id)
  claim tells(result, advice, detail)

  match advice {
    :hint(line, step) => {
      text = wording.of_reason(step.reason, line.axis)
      header(id, :hint) + about_line(line, detail, step.technique.code, step.reveals, text)
    }
    :contradiction(line, fault) => contradiction(id, line, fault, [], detail)
    :solved => header(id, :solved)
    :stuck => header(id, :stuck)
  }
}

fn encode_verdict(id: u32, verdict: Verdict, detail: Detail) -> List<u8> {
  claim result.size <= request.min_size and has_header(result, id)
  claim tells_verdict(result, verdict, detail)

  match verdict {
    :contradiction(line, fault, wrong, _) => contradiction(id, line, fault, wrong, detail)
    :clash => header(id, :clash)
    :wrong_marks(_, _, _) if detail is :nudge => header(id, :wrong_marks)
    :wrong_marks(index, wrong, in_grid) => {
      row = LineId { axis: :row, index }
      text = wording.of_wrong_marks(wrong.size, in_grid.size)
      header(id, :wrong_marks) + about_line(row, detail, u8(wrong.size), wrong, text)
    }
    :dead_end => header(id, :dead_end)
    :passed(advice) => encode(id, advice, detail)
  }
}

fn contradiction(
  id: u32,
  line: LineId,
  fault: Fault,
  wrong: Corrections,
  detail: Detail,
) -> List<u8> {
  text = wording.of_fault(fault, line.axis)
  header(id, :contradiction) + about_line(line, detail, fault.code(), wrong, text)
}

fn about_line(line: LineId, detail: Detail, code: u8, reveals: [Reveal], text: Str) -> List<u8> {
  proved require reveals.size <= 255

  var bytes: List<u8> = [line.axis.code, u8(line.index)]

  // A nudge leaves out even the technique, since most of them only ever shade or only ever cross.
  if detail is :nudge { return bytes }

  bytes.push(code)
  bytes.extend(if detail is :cells { cell_list(reveals) } else { cell_list([]) })
  bytes.extend(text)
  bytes
}

fn cell_list(reveals: [Reveal]) -> List<u8> {
  proved require reveals.size <= 255
  claim never panics
  claim result.size == 1 + 2 * reveals.size and lists_cells(result, 0, reveals)

  var bytes: List<u8> = [u8(reveals.size)]
  for cell in reveals {
    bytes.push(u8(cell.at))
    bytes.push(cell.value.code)
  }

  bytes
}

spec fn has_header(bytes: [u8], id: u32) -> Bool {
  bytes.starts_with("OGH!".bytes + big_endian_bytes(id, 4) + [1])
}

spec fn answers(bytes: [u8], asked: Request) -> Bool {
  asked.puzzle.clues_fit()
    and if asked.is_checked {
      tells_verdict(bytes, check(asked.puzzle), asked.detail)
    } else {
      tells(bytes, advise(asked.puzzle), asked.detail)
    }
}

// What a device finds in a reply, at the offsets that the protocol gives.
spec fn tells(bytes: [u8], advice: Advice, detail: Detail) -> Bool {
  bytes.size >= 10 and match advice {
    :hint(line, step) => {
      text = wording.of_reason(step.reason, line.axis)
      bytes[9] == 0
        and names_line(bytes, line)
        and gives_detail(bytes, detail, technique_code(step.technique), step.reveals, text)
    }
    :contradiction(line, fault) => {
      text = wording.of_fault(fault, line.axis)
      bytes[9] == 1
        and names_line(bytes, line)
        and gives_detail(bytes, detail, fault_code(fault), [], text)
    }
    :solved => bytes[9] == 2 and bytes.size == 10
    :stuck => bytes[9] == 3 and bytes.size == 10
  }
}

spec fn tells_verdict(bytes: [u8], verdict: Verdict, detail: Detail) -> Bool {
  bytes.size >= 10 and match verdict {
    :contradiction(line, fault, wrong, _) => {
      text = wording.of_fault(fault, line.axis)
      bytes[9] == 1
        and names_line(bytes, line)
        and gives_detail(bytes, detail, fault_code(fault), wrong, text)
    }
    :clash => bytes[9] == 7 and bytes.size == 10
    :wrong_marks(_, _, _) if detail is :nudge => bytes[9] == 5 and bytes.size == 10
    :wrong_marks(index, wrong, in_grid) => {
      text = wording.of_wrong_marks(wrong.size, in_grid.size)
      bytes[9] == 5
        and names_line(bytes, LineId { axis: :row, index })
        and gives_detail(bytes, detail, u8(wrong.size), wrong, text)
    }
    :dead_end => bytes[9] == 6 and bytes.size == 10
    :passed(advice) => tells(bytes, advice, detail)
  }
}

spec fn names_line(bytes: [u8], line: LineId) -> Bool {
  bytes.size >= 12
    and bytes[10] == (if line.axis is :row { 0 } else { 1 })
    and bytes[11] == line.index
}

spec fn gives_detail(bytes: [u8], detail: Detail, code: u8, reveals: [Reveal], text: Str) -> Bool {
  match detail {
    :nudge => bytes.size == 12
    :explanation => explains(bytes, code, [], text)
    :cells => explains(bytes, code, reveals, text)
  }
}

spec fn explains(bytes: [u8], code: u8, reveals: [Reveal], text: Str) -> Bool {
  lists_cells(bytes, 13, reveals)
    and bytes[12] == code
    and bytes[14 + 2 * reveals.size..] == text.bytes
}

spec fn lists_cells(bytes: [u8], offset: Size, reveals: [Reveal]) -> Bool {
  bytes.size > offset + 2 * reveals.size
    and bytes[offset] == reveals.size
    and every index, cell in reveals {
      bytes[offset + 1 + 2 * index] == cell.at
        and bytes[offset + 2 + 2 * index] == if cell.value is :shaded { 1 } else { 2 }
    }
}

// These repeat PROTOCOL.md's tables on purpose. Devices have the codes built in, so a change to the
// server's own tables has to break a claim.

spec fn technique_code(technique: Technique) -> u8 {
  match technique {
    :empty_clue => 1
    :all_shaded => 2
    :exact_fit => 3
    :no_spare_cells => 4
    :edge_run => 5
    :overlap => 6
    :longest_run => 7
    :small_gap => 8
    :near_edge => 9
    :keep_apart => 10
    :squeezed_run => 11
    :out_of_reach => 12
    :trial => 13
  }
}

spec fn fault_code(fault: Fault) -> u8 {
  match fault {
    :too_many_shaded(_, _) => 1
    :too_many_crosses(_, _) => 2
    :block_too_long(_, _) => 3
    :no_arrangement => 4
  }
}

spec fn refusal_code(refusal: Refusal) -> u8 {
  match refusal {
    :unknown_version => 1
    :not_padded => 2
    :unknown_detail => 3
    :bad_size => 4
    :bad_clue => 5
    :bad_mark => 6
    :cut_short => 7
    :bad_padding => 8
  }
}
