// Each pair is a number of gaps, and then a number of items.
type Stretches = List<(Few, Few)>
type Few = Int where 0 <= it <= 3

test "a layout agrees with a plain list of columns" (stretches: Stretches) {
  var layout = Layout.solid(0), columns = List<Int>(), next = 0
  for (gaps, items) in stretches {
    layout.push(next + gaps, items)
    for offset in 0..items { columns.push(next + gaps + offset) }
    next += gaps + items
  }

  expect List.filled_by(layout.size, position => Int(layout.column_of(position))) == columns
  expect layout.end() == (columns.last() else -1) + 1
  for column in 0..next + 2 {
    expect layout.items_before(column) == columns.count(taken => taken < column)
  }
}

test "a gap of any length is one run, and items that touch need none" {
  var layout = Layout.solid(2)
  layout.push(2, 3)
  layout.push(max_width - 1, 1)
  expect layout.runs.size == 1
  expect layout.column_of(5) == max_width - 1 and layout.end() == max_width
  expect layout.items_before(max_width - 1) == 5 and layout.items_before(max_width) == 6
}
