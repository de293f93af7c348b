import ./model

// A step only reveals what the solver confirms, so this is what shows that the reasons are sound.
test "on every short line, each technique's own conclusions are true" {
  for line in model.every_line(each(1..=6)) {
    cells = solver.solve(line) else continue
    if not line.marks.has(:unknown) { continue }

    solutions = model.solutions(line)
    study = Study(line, cells)
    for at, mark in line.marks {
      if mark is not :unknown { continue }
      for technique in Technique.all {
        deduction = study.deduce(technique, at) else continue
        expect model.agreed_mark(solutions, at)
          == if deduction.value is :shaded { :shaded } else { :crossed }
      }
    }
  }
}
