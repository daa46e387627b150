import ./tests/helpers { aligned }

test "a span has its start and not its end" {
  expect [0, 1, 2, 3].filter(index => Span(1, 3).has(index)) == [1, 2]
  expect not Span(1, 1).has(1) and not Span(3, 1).has(2)
}

test "alignments are equal if they look the same, however they came to" {
  var rows = aligned("a=GAT- b=G--T")
  rows.open_gap("a", 1)
  expect rows != aligned("a=GAT- b=G--T")
  rows.close_gap("a", 1)
  expect rows == aligned("b=G--T a=GAT-") and rows != aligned("a=GAT-- b=G--T-")
}

test "an alignment that has a NaN doesn't equal its own copy" {
  var rows = Alignment<F64>.new()
  rows.add_row("a", [0.0 / 0.0])
  kept = copy rows
  expect rows != kept and rows.join(kept, "a") fails :rows_differ(0)
}

test "a problem says what was wrong" {
  expect "{Problem.no_such_row("b")}" == "there's no row named b"
  expect "{Problem.duplicate_row("a")}" == "there's already a row named a"
  expect "{Problem.no_such_position(-4)}" == "the row has no item at position -4"
  expect "{Problem.no_such_column(7)}" == "there's no column 7"
  expect "{Problem.bad_span(Span(3, 1))}" == "the span 3..1 runs backward or is out of range"
  expect "{Problem.bad_blank}" == "a blank has to equal itself, so it can't be a NaN or hold one"
  expect "{Problem.not_a_gap(2)}" == "the row has an item in column 2"
  expect "{Problem.negative_count(-3)}" == "a count can't be negative, but it's -3"
  expect "{Problem.rows_differ(5)}" == "the two copies of the common row differ at position 5"
  expect "{Problem.too_wide}" == "an alignment can't have more than 72057594037927936 columns"
}
