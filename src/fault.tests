import ./device { line_of }

expect diagnose(line_of([], ".#.")) == :too_many_shaded(1, 0)
expect diagnose(line_of([1, 1], "#.#.#")) == :too_many_shaded(3, 2)
expect diagnose(line_of([2, 1], "x#x.x")) == :too_many_crosses(2, 3)
expect diagnose(line_of([2, 1], ".###..")) == :block_too_long(Span { start: 1, end: 4 }, 2)
expect diagnose(line_of([2, 1], "#x##x")) == :no_arrangement
expect diagnose(line_of([3], "..x..")) == :no_arrangement
