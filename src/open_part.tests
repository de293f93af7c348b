import ./device { line_of }

test "finished runs are ticked off at both ends" {
  open = of(line_of([1, 2, 3], "#x....x###x"))
  expect open == OpenPart { span: Span { start: 2, end: 6 }, runs: [Run { index: 1, length: 2 }] }
  expect open.slack() == 2
}

test "a run that no cross has closed is still open" {
  open = of(line_of([1, 2], "x#...##"))
  expect open.span == Span { start: 1, end: 7 } and open.runs.size == 2
}
