import ./alignment { Alignment, Span, max_width }
import ./tests/helpers { aligned, picture }

test "short rows are filled out with gaps" {
  expect picture(aligned("a=GA b=G-ATT c=")) == "a=GA--- b=G-ATT c=-----"
}

test "items can be words" {
  var rows = Alignment<Text>.new()
  rows.add_padded("A", ["in", "", "beginning"], "")
  expect rows.items("A") == ["in", "beginning"] and rows.column_of("A", 1) == 2
}

test "a NaN is refused as a blank, so that gaps aren't taken for items" {
  nan = 0.0 / 0.0
  var rows = Alignment<F64>.new()
  expect rows.add_padded("a", [1.0, nan, 2.0], nan) fails :bad_blank
  expect rows.width == 0 and rows.names() == []

  var pairs = Alignment<(Int, F64)>.new()
  expect pairs.add_padded("a", [(0, nan), (1, nan)], (0, nan)) fails :bad_blank
}

test "any other float can be the blank, and then a NaN is an item" {
  blank = each(-1.0, 0.0, F64.infinity())
  var rows = Alignment<F64>.new()
  rows.add_padded("a", [1.0, blank, 0.0 / 0.0], blank)
  expect rows.gaps("a") == [Span(1, 2)] and rows.items("a")[1].is_nan()
}

test "a name can't be used twice" {
  var rows = aligned("a=GA")
  expect rows.add_padded("a", "TTT", '-') fails :duplicate_row("a")
  expect picture(rows) == "a=GA"
}

test "gaps that touch become one run, and an empty one is no run" {
  var rows = Alignment<u8>.new()
  rows.add_row("a", "GAT".bytes, [Span(0, 0), Span(1, 2), Span(2, 4)])
  expect rows.gaps("a") == [Span(1, 4)]
}

test "an empty gap can be anywhere that the items reach" {
  var rows = Alignment<u8>.new()
  column = each(2..=4)
  rows.add_row("a", "GAT".bytes, [Span(1, 1), Span(1, 2), Span(column, column)])
  expect rows == aligned("a=G-AT")
}

test "gaps that are out of order, overlap or lie beyond the items are refused" {
  var rows = aligned("a=GA")
  second = each(Span(0, 1), Span(2, 4), Span(4, 3), Span(6, 7), Span(Int.min_value(), 4))
  expect rows.add_row("b", "GAT".bytes, [Span(1, 3), second]) fails :bad_span(second)
  expect picture(rows) == "a=GA"
}

test "a row can reach the last column, and no further" {
  var rows = Alignment<u8>.new()
  expect rows.add_row("a", "GA".bytes, [Span(1, each(max_width, Int.max_value()))]) fails :too_wide
  rows.add_row("a", "GA".bytes, [Span(1, max_width - 1)])
  expect rows.width == max_width and rows.column(max_width - 1) == [some('A')]
}

test "removing a row leaves the others in their order and their columns" {
  var rows = aligned("a=GATT b=G--T c=-A-- d=--T-")
  expect rows.remove_row("a") == "GATT".bytes
  expect picture(rows) == "b=G--T c=-A-- d=--T-"
  expect rows.remove_row("a") fails :no_such_row("a")
}

test "the width stays when the longest row goes, and when the last one does" {
  var rows = aligned("a=GATT b=G")
  _ = rows.remove_row("a")
  expect picture(rows) == "b=G---"
  _ = rows.remove_row("b")
  expect rows.width == 4 and rows.names() == [] and rows.column(3) == []
  rows.add_row("a", "GA".bytes)
  expect picture(rows) == "a=GA--"
}
