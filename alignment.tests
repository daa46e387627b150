import ./helpers { aligned, picture }

test "a row keeps its items apart from its gaps" {
  rows = aligned("a=-GA--T-")
  expect rows.items("a") == "GAT".bytes
  expect [0, 1, 2].map(position => rows.column_of("a", position)) == [1, 2, 5]
  expect rows.positions_in("a", Span(2, 6)) == Span(1, 3)
  expect rows.positions_in("a", Span(3, 5)) == Span(2, 2)
  expect rows.padded("a", Span(2, 6), '.') == "A..T".bytes
}

test "short rows are filled out with gaps" {
  expect picture(aligned("a=GA b=G-ATT c=")) == "a=GA--- b=G-ATT c=-----"
}

test "items can be words" {
  var rows = Alignment<Text>.new()
  rows.add_padded("A", ["in", "", "beginning"], "")
  expect rows.items("A") == ["in", "beginning"] and rows.column_of("A", 1) == 2
}

test "removing a row leaves the others in their order and their columns" {
  var rows = aligned("a=GATT b=G--T c=-A-- d=--T-")
  expect rows.remove_row("a") == "GATT".bytes
  expect picture(rows) == "b=G--T c=-A-- d=--T-"
  expect rows.remove_row("a") fails :no_such_row("a")
}

test "a name can't be used twice" {
  var rows = aligned("a=GA")
  expect rows.add_padded("a", "TTT", '-') fails :duplicate_row("a")
  expect picture(rows) == "a=GA"
}

test "reading outside the alignment is refused" {
  rows = aligned("a=G-A")
  expect rows.items("b") fails :no_such_row("b")
  position = each(-1, 2, Int.max_value())
  expect rows.column_of("a", position) fails :no_such_position(_)
  columns = each(Span(-1, 1), Span(2, 1), Span(0, 4))
  expect rows.positions_in("a", columns) fails :bad_span(_)
  expect rows.padded("a", columns, '-') fails :bad_span(_)
}
