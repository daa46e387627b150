// The calls that read a row's items, gaps and cells, or a column's.

part of alignment

// Returns a row's items, without its gaps.
pub fn Alignment.items(self, name: Str) -> [T] fails Problem {
  from self
  claim succeeds == @has(name)
  claim succeeds or fails :no_such_row(name)
  claim if succeeds { identical(result, @rows[name].items) }

  @row(name).items
}

// Returns the columns of each run of gaps in a row, from left to right. With `items`, that's all it
// takes to save the row.
pub fn Alignment.gaps(self, name: Str) -> List<Span> fails Problem {
  claim succeeds == @has(name)
  claim succeeds or fails :no_such_row(name)
  claim if succeeds {
    every column in 0..@width { covers(result, column) == @is_gap(name, column) }
  }

  claim if succeeds { are_whole_runs(result, @width) }
  claim if succeeds {
    can_go_among(result, @size_of(name)) and @size_of(name) + total_size(result) == @width
  }

  gaps_in(@row(name).layout, @width)
}

// Returns what each row has in a column, in the order of `names`, with none for a gap.
pub fn Alignment.column<T: Owned + Copy>(self, column: Int) -> List<T?> fails Problem {
  claim succeeds == (0 <= column < @width)
  claim succeeds or fails :no_such_column(column)
  claim if succeeds {
    result.size == @names().size and every index, name in @names() {
      if result[index] is some(item) { @holds(name, column, item) } else { @is_gap(name, column) }
    }
  }

  @check_column(column)
  @rows.map((_, row) => {
    if row.locate(column) is :item(position) { some(row.items[position]) } else { none }
  })
}

// Returns what a row has in some columns, with `blank` for each gap. An item that equals the blank
// looks like a gap here, and `add_padded` would take it for one.
pub fn Alignment.padded<T: Owned + Copy>(self, name: Str, columns: Span, blank: T) -> List<T>
    fails Problem {
  claim terminates
  claim succeeds == (@has(name) and columns.is_within(@width))
  claim if fails {
    if @has(name) { fails :bad_span(columns) } else { fails :no_such_row(name) }
  }

  claim if succeeds {
    result.size == columns.end - columns.start and every position, item in @rows[name].items {
      column = @where_is(name, position)
      if columns.has(column) { identical(result[column - columns.start], item) }
    }
  }

  claim if succeeds {
    every offset, cell in result {
      if @is_gap(name, columns.start + offset) { identical(cell, blank) }
    }
  }

  row = @row(name)
  columns.check_within(@width)
  positions = row.positions_in(columns)
  var cells = List<T>(), position = positions.start
  cells.reserve_exact(columns.end - columns.start)
  while position < positions.end {
    invariant cells.size
      == if position == positions.start {
        0
      } else {
        row.layout.gap_start(position) - columns.start
      }

    invariant every done in positions.start..position {
      identical(cells[row.layout.column(done) - columns.start], row.items[done])
    }

    invariant every offset, cell in cells {
      if row.layout.is_gap(columns.start + offset) { identical(cell, blank) }
    }

    decreases positions.end - position

    count = min(row.layout.stretch_size(position), positions.end - position)
    cells.grow_to(row.layout.column_of(position) - columns.start, blank)
    prove every offset in cells.size..cells.size + count {
      not row.layout.is_gap(columns.start + offset)
    } by {
      prove row.layout.column(position + offset - cells.size) == columns.start + offset
    }

    cells.extend(row.items[position..position + count])
    position += count
  }

  cells.grow_to(columns.end - columns.start, blank)
  cells
}

// Returns a layout's runs of gaps, including any that's left at the end of `width` columns.
fn gaps_in(placed: Layout, width: Size) -> List<Span> {
  proved require placed.fits(width)
  claim every column in 0..width { covers(result, column) == placed.is_gap(column) }
  claim are_whole_runs(result, width)
  claim can_go_among(result, placed.size) and placed.size + total_size(result) == width
  claim every position in 0..placed.size {
    placed.column(position) == position + size_before(result, placed.column(position))
  }

  var gaps = List<Span>()
  placed.each_gap((start, end) => {
    // The list follows the stored runs one for one.
    invariant are_first_runs(gaps, placed)

    gaps.push(Span(start, end))
  })

  if placed.end() < width { gaps.push(Span(placed.end(), width)) }
  proof lists_every_gap(gaps, placed, width)
  gaps
}
