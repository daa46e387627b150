// The calls that work on whole columns, and so on every row at once.

part of alignment

// Returns a copy of some columns, as an alignment with the same rows. Its columns and positions
// start again at 0, and `positions_in` says which items it has.
pub fn Alignment.slice<T: Owned + Copy>(self, columns: Span) -> Alignment<T> fails Problem {
  claim succeeds == columns.is_within(@width)
  claim succeeds or fails :bad_span(columns)
  claim if succeeds { result.is_part_of(self, columns) }
  claim if succeeds { result.names() == @names() }

  columns.check_within(@width)
  var rows = Map<Text, Row<T>>()
  for name, row in @rows { rows[name] = row.slice(columns) }
  Alignment { width: columns.end - columns.start, rows }
}

// Removes some columns with the items in them, and returns them as `slice` would. The columns after
// them move left, and the positions of their items go down.
pub fn Alignment.cut<T: Owned + Copy>(edit self, columns: Span) -> ignorable Alignment<T>
    fails Problem {
  claim succeeds == columns.is_within(old @width)
  claim succeeds or fails :bad_span(columns)
  claim if fails { identical(self, old self) }
  claim @names() == (old self).names() and if succeeds { result.names() == @names() }
  claim if succeeds {
    result.is_part_of(old self, columns) and @is_rest_of(old self, columns)
  }

  piece = @slice(columns)
  for _, edit row in @rows { row.remove_columns(columns) }
  @width -= piece.width
  piece
}

fn Row.slice<T: Owned + Copy>(self, columns: Span) -> Row<T> {
  require columns.is_within(max_width)
  proved require @layout.size == @items.size
  claim result.is_part_of(self, columns)
  claim result.layout.size == result.items.size and result.layout.fits(columns.end - columns.start)

  inside = @positions_in(columns)
  var placed = Layout.solid(0)
  placed.append(@layout, inside.start, inside.end, -columns.start)
  Row { items: Frozen.of(copy @items[inside.start..inside.end]), layout: placed }
}

fn Row.remove_columns<T: Owned + Copy>(edit self, columns: Span) {
  require columns.is_within(max_width)
  proved require @layout.size == @items.size
  claim @is_rest_of(old self, columns) and @layout.size == @items.size
  claim @layout.fits(max((old @layout).end(), columns.end) - (columns.end - columns.start))

  inside = @positions_in(columns)
  var placed = Layout.solid(0)
  placed.append(@layout, 0, inside.start, 0)
  placed.append(@layout, inside.end, @layout.size, columns.start - columns.end)
  @layout = placed

  // Editing the items copies them if they're shared, so a row that loses none is left alone.
  if inside.start < inside.end {
    @items.edit_value(items => items.remove_range(inside.start, inside.end))
  }
}
