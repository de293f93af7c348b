import random
import ./device { clue_of }
import ./model
import ./samples
import ./tutor

// `deduce` is proved to give sound values, but no claim covers its reasons. This adds that a reason
// names the right runs, and tries the values on the model's solutions in place of the claims' own.
fn expect_sound_reasons(line: Line) {
  cells = solver.solve(line) else return
  if not line.marks.has(:unknown) { return }

  solutions = model.solutions(line)
  study = Study(line, cells)
  for at, mark in line.marks {
    if mark is not :unknown { continue }
    for technique in Technique.all {
      deduction = study.deduce(technique, at) else continue
      concluded: Mark = if deduction.value is :shaded { :shaded } else { :crossed }
      for solution in solutions {
        expect solution[at] == concluded and names_right_runs(deduction.reason, solution, at)
      }
    }
  }
}

fn names_right_runs(reason: Reason, solution: [Mark], at: Position) -> Bool {
  clue = clue_of(solution)
  begun = clue_of(solution[..at + 1]).size
  latest = clue.get(begun - 1).map(length => Run { index: begun - 1, length })
  next = clue.get(begun).map(length => Run { index: begun, length })
  match reason {
    :overlap(run, _, _) | :squeezed_run(run) => latest == run
    :edge_run(run, _, shaded) | :near_edge(run, _, shaded) =>
      solution[shaded] is :shaded and clue_of(solution[..shaded + 1]).size == run.index + 1
    :out_of_reach(after, before) => after == latest and before == next
    else => true
  }
}

test "on every short line, each technique's own conclusions are true" {
  for line in samples.every_line(each(1..=6)) { expect_sound_reasons(line) }
}

test "they're true on longer lines too" {
  var rng = random.new(2)
  for _ in 0..1000 {
    expect_sound_reasons(samples.random_line(edit rng, rng.between(7, 13), 0.4, density: 0.5))
  }
}

fn expect_tutors_deductions(line: Line) {
  cells = solver.solve(line) else return
  if not line.marks.has(:unknown) { return }

  study = Study(line, cells)
  for technique in Technique.all {
    for at, expected in tutor.deductions(technique, line) {
      if line.marks[at] is :unknown { expect study.deduce(technique, at) == expected }
    }
  }
}

test "on every short line, each technique finds just the tutor's cells, for the tutor's reasons" {
  for line in samples.every_line(each(1..=7)) { expect_tutors_deductions(line) }
}

test "it does on longer lines too, up to the longest" {
  // The tutor lists every arrangement, so a longer line needs more marks.
  (size, marked) = each((10, 0.3), (15, 0.3), (15, 0.6), (25, 0.6), (100, 0.9))
  var rng = random.new(4)
  for _ in 0..200 {
    expect_tutors_deductions(samples.random_line(edit rng, size, marked))
  }
}
