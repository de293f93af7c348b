// Proves that what each technique concludes is true of every solution.

part of technique

import /src/line { keeps_marks, runs_add_up, runs_of }

// Counting.

proof fn marks_bound_shading(marks: [Mark], values: [Value], at: Int) {
  require keeps_marks(marks, values)
  claim values.count(value => value is :shaded)
    >= marks.count(mark => mark is :shaded)
      + if marks.get(at) == Mark.unknown and values[at] is :shaded { 1 } else { 0 }
  claim marks.count(mark => mark is not :crossed)
    >= values.count(value => value is :shaded)
      + if marks.get(at) == Mark.unknown and values[at] is :blank { 1 } else { 0 }

  if marks.size > 0 { marks_bound_shading(marks[1..], values[1..], at - 1) }
}

proof fn counting_settles(line: Line, at: Int) {
  claim every values: List<Value> {
    if line.has_solution(values) and line.marks.get(at) == Mark.unknown {
      match values[at] {
        :shaded => line.marks.count(mark => mark is :shaded) < line.clue.sum()
        :blank => line.marks.count(mark => mark is not :crossed) > line.clue.sum()
      }
    }
  } by {
    runs_add_up(values, 0)
    marks_bound_shading(line.marks, values, at)
  }
}
