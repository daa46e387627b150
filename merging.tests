fn layout_of(cells: Str) -> Layout {
  var placed = Layout.solid(0)
  for column, cell in cells.bytes {
    if cell != '-' { placed.push(column, 1) }
  }

  placed
}

fn columns(map: Layout) -> List<Int> { List.filled_by(map.size, column => map.column_of(column)) }

test "only the columns of the row's items are merged" {
  merged = merge(layout_of("G-AT-"), 5, layout_of("-G--AT"), 6)
  expect columns(merged.left) == [1, 2, 5, 6, 7]
  expect columns(merged.right) == [0, 1, 3, 4, 5, 6]
  expect merged.width == 8
}

test "with no items in the row, the two sides go side by side" {
  merged = merge(layout_of("--"), 2, layout_of("-"), 1)
  expect columns(merged.left) == [0, 1] and columns(merged.right) == [2]
}
