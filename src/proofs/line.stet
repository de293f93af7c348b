// Facts about the runs of any line, for other modules' proofs.

part of line

pub proof fn runs_fit(values: [Value], open: Int) {
  require open >= 0
  claim runs_of(values, open).sum() + runs_of(values, open).size - 1 <= open + values.size
  claim runs_of(values, open).size <= open + values.size

  if values.size > 0 {
    runs_fit(values[1..], if values[0] is :shaded { open + 1 } else { 0 })
  }
}

pub proof fn few_runs_fit(line: Line) {
  claim every values: List<Value> {
    if line.has_solution(values) { line.clue.size <= max_size }
  } by {
    runs_fit(values, 0)
  }
}

// A line can be cut in two anywhere but inside a run.
pub proof fn runs_split(values: [Value], open: Int, cut: Int) {
  require open >= 0, 0 <= cut <= values.size
  require values.get(cut) != Value.shaded
    or if cut == 0 { open == 0 } else { values[cut - 1] is :blank }
  claim runs_of(values, open) == runs_of(values[..cut], open) + runs_of(values[cut..], 0)

  if cut > 0 {
    runs_split(values[1..], if values[0] is :shaded { open + 1 } else { 0 }, cut - 1)
  }
}

pub proof fn runs_add_up(values: [Value], open: Int) {
  require open >= 0
  claim runs_of(values, open).sum() == open + values.count(value => value is :shaded)

  if values.size > 0 {
    runs_add_up(values[1..], if values[0] is :shaded { open + 1 } else { 0 })
  }
}
