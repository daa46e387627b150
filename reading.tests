import ./alignment { Alignment, Span }
import ./tests/helpers { aligned, picture }

test "a row keeps its items apart from its gaps" {
  rows = aligned("a=-GA--T-")
  expect rows.items("a") == "GAT".bytes
  expect [0, 1, 2].map(position => rows.column_of("a", position)) == [1, 2, 5]
  expect rows.positions_in("a", Span(2, 6)) == Span(1, 3)
  expect rows.positions_in("a", Span(3, 5)) == Span(2, 2)
  expect rows.padded("a", Span(2, 6), '.') == "A..T".bytes
}

test "reading outside the alignment is refused" {
  rows = aligned("a=G-A")
  expect rows.items("b") fails :no_such_row("b")
  position = each(-1, 2, Int.max_value())
  expect rows.column_of("a", position) fails :no_such_position(position)
  columns = each(Span(-1, 1), Span(2, 1), Span(0, 4))
  expect rows.positions_in("a", columns) fails :bad_span(columns)
  expect rows.padded("a", columns, '-') fails :bad_span(columns)
}

test "a column has an entry for each row" {
  rows = aligned("a=GA- b=G-T")
  expect rows.column(0) == [some('G'), some('G')] and rows.column(2) == [none, some('T')]
  outside = each(Int.min_value(), -1, 3, Int.max_value())
  expect rows.column(outside) fails :no_such_column(outside)
  expect rows.locate("a", outside) fails :no_such_column(outside)
}

test "a row can be saved as its items and its runs of gaps" {
  rows = aligned("a=-GA--T-")
  expect rows.gaps("a") == [Span(0, 1), Span(3, 5), Span(6, 7)]
  var loaded = Alignment<u8>.new()
  loaded.add_row("a", rows.items("a"), rows.gaps("a"))
  loaded.add_row("b", "GAT".bytes)
  expect picture(loaded) == "a=-GA--T- b=GAT----"
  expect loaded.add_row("b", []) fails :duplicate_row("b")
}

test "a cell that equals the blank is a gap, even if it was read from an item" {
  rows = moon_dash_sea()
  var loaded = Alignment<Text>.new()
  loaded.add_padded("a", rows.padded("a", rows.all_columns(), "-"), "-")
  expect loaded.items("a") == ["moon", "sea"] and loaded.gaps("a") == [Span(1, 2)]
}

test "a row is saved whole with a blank that's none of its items, or as its items and gaps" {
  rows = moon_dash_sea()
  var from_cells = Alignment<Text>.new(), from_gaps = Alignment<Text>.new()
  from_cells.add_padded("a", rows.padded("a", rows.all_columns(), "_"), "_")
  from_gaps.add_row("a", rows.items("a"), rows.gaps("a"))
  expect from_cells == rows and from_gaps == rows
}

fn moon_dash_sea() -> Alignment<Text> {
  var rows = Alignment<Text>.new()
  rows.add_row("a", ["moon", "-", "sea"])
  rows
}
