import ./tests/helpers { aligned, picture }

test "a row keeps its items apart from its gaps" {
  rows = aligned("a=-GA--T-")
  expect rows.items("a") == "GAT".bytes
  expect [0, 1, 2].map(position => rows.column_of("a", position)) == [1, 2, 5]
  expect rows.positions_in("a", Span(2, 6)) == Span(1, 3)
  expect rows.positions_in("a", Span(3, 5)) == Span(2, 2)
  expect rows.padded("a", Span(2, 6), '.') == "A..T".bytes
}

test "short rows are filled out with gaps" {
  expect picture(aligned("a=GA b=G-ATT c=")) == "a=GA--- b=G-ATT c=-----"
}

test "items can be words" {
  var rows = Alignment<Text>.new()
  rows.add_padded("A", ["in", "", "beginning"], "")
  expect rows.items("A") == ["in", "beginning"] and rows.column_of("A", 1) == 2
}

test "a NaN is refused as a blank, so that gaps aren't taken for items" {
  nan = 0.0 / 0.0
  var rows = Alignment<F64>.new()
  expect rows.add_padded("a", [1.0, nan, 2.0], nan) fails :bad_blank
  expect rows.width == 0 and rows.names() == []

  var pairs = Alignment<(Int, F64)>.new()
  expect pairs.add_padded("a", [(0, nan), (1, nan)], (0, nan)) fails :bad_blank
}

test "any other float can be the blank, and then a NaN is an item" {
  blank = each(-1.0, 0.0, F64.infinity())
  var rows = Alignment<F64>.new()
  rows.add_padded("a", [1.0, blank, 0.0 / 0.0], blank)
  expect rows.gaps("a") == [Span(1, 2)] and rows.items("a")[1].is_nan()
}

test "removing a row leaves the others in their order and their columns" {
  var rows = aligned("a=GATT b=G--T c=-A-- d=--T-")
  expect rows.remove_row("a") == "GATT".bytes
  expect picture(rows) == "b=G--T c=-A-- d=--T-"
  expect rows.remove_row("a") fails :no_such_row("a")
}

test "the width stays when the longest row goes, and when the last one does" {
  var rows = aligned("a=GATT b=G")
  _ = rows.remove_row("a")
  expect picture(rows) == "b=G---"
  _ = rows.remove_row("b")
  expect rows.width == 4 and rows.names() == [] and rows.column(3) == []
  rows.add_row("a", "GA".bytes)
  expect picture(rows) == "a=GA--"
}

test "a name can't be used twice" {
  var rows = aligned("a=GA")
  expect rows.add_padded("a", "TTT", '-') fails :duplicate_row("a")
  expect picture(rows) == "a=GA"
}

test "reading outside the alignment is refused" {
  rows = aligned("a=G-A")
  expect rows.items("b") fails :no_such_row("b")
  position = each(-1, 2, Int.max_value())
  expect rows.column_of("a", position) fails :no_such_position(position)
  columns = each(Span(-1, 1), Span(2, 1), Span(0, 4))
  expect rows.positions_in("a", columns) fails :bad_span(columns)
  expect rows.padded("a", columns, '-') fails :bad_span(columns)
}

test "a column has an entry for each row" {
  rows = aligned("a=GA- b=G-T")
  expect rows.column(0) == [some('G'), some('G')] and rows.column(2) == [none, some('T')]
  outside = each(Int.min_value(), -1, 3, Int.max_value())
  expect rows.column(outside) fails :no_such_column(outside)
  expect rows.locate("a", outside) fails :no_such_column(outside)
}

test "a position carries to the item that it faces, or to the two around a gap" {
  rows = aligned("a=GATTACA b=-A--AC- empty=")
  expect rows.carry("a", 4, "b") == :item(1) and rows.carry("b", 1, "a") == :item(4)
  expect rows.carry("a", each(2, 3), "b") == :gap(0, 1)
  expect rows.carry("a", 0, "b") == :gap(none, 0) and rows.carry("a", 6, "b") == :gap(2, none)
  expect rows.carry("a", 3, "empty") == :gap(none, none)
  expect rows.carry("b", 2, "b") == :item(2)
  expect rows.carry("b", 3, "a") fails :no_such_position(3)
  expect rows.carry("a", 0, "c") fails :no_such_row("c")
}

test "a span carries to the items that lie under it" {
  rows = aligned("a=GATTACA b=-A--AC-")
  expect rows.carry_span("a", Span(0, 5), "b") == Span(0, 2)
  expect rows.carry_span("b", Span(0, 2), "a") == Span(1, 5)
  expect rows.carry_span("a", Span(2, 4), "b") == Span(1, 1)
  expect rows.carry_span("b", Span(0, 4), "a") fails :bad_span(Span(0, 4))
}

test "an empty span stays beside the item that follows it" {
  rows = aligned("a=GATTACA b=-A--AC-")
  expect rows.carry_span("b", Span(1, 1), "a") == Span(4, 4)
  expect rows.carry_span("b", Span(3, 3), "a") == Span(7, 7)
}

test "a span has its start and not its end" {
  expect [0, 1, 2, 3].filter(index => Span(1, 3).has(index)) == [1, 2]
  expect not Span(1, 1).has(1) and not Span(3, 1).has(2)
}

test "a span's columns have the gaps inside it, and not those around it" {
  rows = aligned("a=-G-A--T-")
  expect rows.columns_of("a", Span(0, 2)) == Span(1, 4)
  expect rows.columns_of("a", Span(2, 2)) == Span(6, 6)
  expect rows.columns_of("a", Span(3, 3)) == Span(8, 8)
}

test "a row can be saved as its items and its runs of gaps" {
  rows = aligned("a=-GA--T-")
  expect rows.gaps("a") == [Span(0, 1), Span(3, 5), Span(6, 7)]
  var loaded = Alignment<u8>.new()
  loaded.add_row("a", rows.items("a"), rows.gaps("a"))
  loaded.add_row("b", "GAT".bytes)
  expect picture(loaded) == "a=-GA--T- b=GAT----"
  expect loaded.add_row("b", []) fails :duplicate_row("b")
}

test "a cell that equals the blank is a gap, even if it was read from an item" {
  rows = moon_dash_sea()
  var loaded = Alignment<Text>.new()
  loaded.add_padded("a", rows.padded("a", rows.all_columns(), "-"), "-")
  expect loaded.items("a") == ["moon", "sea"] and loaded.gaps("a") == [Span(1, 2)]
}

test "a row is saved whole with a blank that's none of its items, or as its items and gaps" {
  rows = moon_dash_sea()
  var from_cells = Alignment<Text>.new(), from_gaps = Alignment<Text>.new()
  from_cells.add_padded("a", rows.padded("a", rows.all_columns(), "_"), "_")
  from_gaps.add_row("a", rows.items("a"), rows.gaps("a"))
  expect from_cells == rows and from_gaps == rows
}

fn moon_dash_sea() -> Alignment<Text> {
  var rows = Alignment<Text>.new()
  rows.add_row("a", ["moon", "-", "sea"])
  rows
}

test "gaps that touch become one run, and an empty one is no run" {
  var rows = Alignment<u8>.new()
  rows.add_row("a", "GAT".bytes, [Span(0, 0), Span(1, 2), Span(2, 4)])
  expect rows.gaps("a") == [Span(1, 4)]
}

test "an empty gap can be anywhere that the items reach" {
  var rows = Alignment<u8>.new()
  column = each(2..=4)
  rows.add_row("a", "GAT".bytes, [Span(1, 1), Span(1, 2), Span(column, column)])
  expect rows == aligned("a=G-AT")
}

test "gaps that are out of order, overlap or lie beyond the items are refused" {
  var rows = aligned("a=GA")
  second = each(Span(0, 1), Span(2, 4), Span(4, 3), Span(6, 7), Span(Int.min_value(), 4))
  expect rows.add_row("b", "GAT".bytes, [Span(1, 3), second]) fails :bad_span(second)
  expect picture(rows) == "a=GA"
}

test "a row can reach the last column, and no further" {
  var rows = Alignment<u8>.new()
  expect rows.add_row("a", "GA".bytes, [Span(1, each(max_width, Int.max_value()))]) fails :too_wide
  rows.add_row("a", "GA".bytes, [Span(1, max_width - 1)])
  expect rows.width == max_width and rows.column(max_width - 1) == [some('A')]
}

test "alignments are equal if they look the same, however they came to" {
  var rows = aligned("a=GAT- b=G--T")
  rows.open_gap("a", 1)
  expect rows != aligned("a=GAT- b=G--T")
  rows.close_gap("a", 1)
  expect rows == aligned("b=G--T a=GAT-") and rows != aligned("a=GAT-- b=G--T-")
}

test "an alignment that has a NaN doesn't equal its own copy" {
  var rows = Alignment<F64>.new()
  rows.add_row("a", [0.0 / 0.0])
  kept = copy rows
  expect rows != kept and rows.join(kept, "a") fails :rows_differ(0)
}

test "a problem says what was wrong" {
  expect "{Problem.no_such_row("b")}" == "there's no row named b"
  expect "{Problem.duplicate_row("a")}" == "there's already a row named a"
  expect "{Problem.no_such_position(-4)}" == "the row has no item at position -4"
  expect "{Problem.no_such_column(7)}" == "there's no column 7"
  expect "{Problem.bad_span(Span(3, 1))}" == "the span 3..1 runs backward or is out of range"
  expect "{Problem.bad_blank}" == "a blank has to equal itself, so it can't be a NaN or hold one"
  expect "{Problem.not_a_gap(2)}" == "the row has an item in column 2"
  expect "{Problem.negative_count(-3)}" == "a count can't be negative, but it's -3"
  expect "{Problem.rows_differ(5)}" == "the two copies of the common row differ at position 5"
  expect "{Problem.too_wide}" == "an alignment can't have more than 72057594037927936 columns"
}
