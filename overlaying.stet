// Finds the columns that some rows fill, by laying the rows over each other. The gaps of the result
// are the columns that are blank in all of them.

part of alignment

// Returns a layout with an item in each of a span's columns where any of the layouts has one.
fn overlay(layouts: [read Layout], columns: Span) -> Layout {
  require columns.is_within(max_width)
  claim result.fits(columns.end)
  claim if result.size > 0 { columns.start <= result.column(0) } by {
    prove not result.is_gap(result.column(0))
  }

  claim every column in 0..max_width {
    result.is_gap(column) == (not columns.has(column) or are_blank_at(layouts, column))
  }

  var stretches = List<Span>()
  stretches.reserve(layouts.size)
  for index, placed in layouts {
    invariant are_within(stretches, columns.end)
    invariant every column in 0..max_width {
      covers(stretches, column)
        == (columns.has(column) and not are_blank_at(layouts[..index], column))
    }

    add_stretches(edit stretches, placed, columns)
  }

  layout_over(stretches, columns.end)
}

// Returns the layouts of the rows that have these names.
fn Alignment.layouts_of(self, names: Set<Str>) -> List<read Layout> fails Problem {
  from self
  claim succeeds == every name in names { @rows.has(name) }
  claim if fails problem {
    problem is :no_such_row(bad) and names.has(bad) and not @has(bad)
  }

  claim if succeeds {
    every column in 0..max_width {
      are_blank_at(result, column) == every name in names { @is_gap(name, column) }
    }
  }

  var layouts = List<read Layout>()
  layouts.reserve_exact(names.size)
  for name in names {
    invariant every column in 0..max_width {
      are_blank_at(layouts, column)
        == every done in names { _rest.has(done) or @is_gap(done, column) }
    }

    layouts.push(@row(name).layout)
  }

  layouts
}

// Returns the layouts of all the rows.
fn Alignment.layouts(self) -> List<read Layout> {
  claim every column in 0..max_width {
    are_blank_at(result, column) == every name, _ in @rows { @is_gap(name, column) }
  }

  var layouts = List<read Layout>()
  layouts.reserve_exact(@rows.size)
  for _, row in @rows {
    invariant every column in 0..max_width {
      are_blank_at(layouts, column)
        == every done, _ in @rows { _rest.has(done) or @is_gap(done, column) }
    }

    layouts.push(row.layout)
  }

  layouts
}

// Adds the columns of each of a layout's stretches, as far as they lie inside a span.
fn add_stretches(edit stretches: List<Span>, placed: Layout, columns: Span) {
  require columns.is_within(max_width)
  claim every column in 0..max_width {
    covers(stretches, column)
      == (covers(old stretches, column) or (columns.has(column) and not placed.is_gap(column)))
  }

  claim every stretch in stretches {
    (old stretches).has(stretch) or stretch.is_within(columns.end)
  }

  var position = placed.items_before(columns.start)
  while position < placed.size {
    invariant every done in 0..max_width {
      covers(stretches, done)
        == (covers(old stretches, done)
          or (columns.start <= done < placed.gap_start(position) and not placed.is_gap(done)))
    }

    decreases placed.size - position

    column = placed.column_of(position)
    if column >= columns.end { break }
    count = min(placed.stretch_size(position), columns.end - column)
    prove every inside in column..column + count { not placed.is_gap(inside) } by {
      prove placed.column(position + inside - column) == inside
    }

    stretches.push(Span(column, column + count))
    position += count
  }
}

// Returns a layout with an item in each column that any of the stretches has. They may overlap.
fn layout_over(take stretches: List<Span>, width: Size) -> Layout {
  proved require are_within(stretches, width)
  claim result.fits(width)
  claim every column in 0..width { result.is_gap(column) == not covers(old stretches, column) }

  stretches.sort_by_int(stretch => stretch.start)
  var filled = Layout.solid(0)
  for index, stretch in stretches {
    invariant every column in 0..width {
      filled.is_gap(column) == not covers(stretches[..index], column)
    }

    // An earlier stretch reaches the end, and starts no later than this one. So any part of this
    // one that's before the end is already filled.
    invariant filled.end() == 0 or any done in stretches[..index] { done.end == filled.end() }

    start = max(stretch.start, filled.end())
    if start < stretch.end { filled.push(start, stretch.end - start) }
  }

  filled
}
