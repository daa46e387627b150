// The calls that go from positions to columns and back, and so from one row to another.

part of alignment

// Returns the column that holds the item at a position.
pub fn Alignment.column_of(self, name: Str, position: Int) -> Int fails Problem {
  claim succeeds == (@has(name) and 0 <= position < @size_of(name))
  claim if fails {
    if @has(name) { fails :no_such_position(position) } else { fails :no_such_row(name) }
  }

  claim if succeeds { result == @where_is(name, position) and 0 <= result < @width }

  row = @row(name)
  if not (0 <= position < row.layout.size) { fail Problem.no_such_position(position) }
  row.layout.column_of(position)
}

// Says what a row has in a column.
pub fn Alignment.locate(self, name: Str, column: Int) -> Place fails Problem {
  claim succeeds == (@has(name) and 0 <= column < @width)
  claim if fails {
    if @has(name) { fails :no_such_column(column) } else { fails :no_such_row(name) }
  }

  claim if succeeds { @is_place(name, column, result) }

  row = @row(name)
  @check_column(column)
  row.locate(column)
}

// Carries a position in one row to the place that it faces in another.
pub fn Alignment.carry(self, source: Str, position: Int, target: Str) -> Place fails Problem {
  claim succeeds == (@has(source) and @has(target) and 0 <= position < @size_of(source))
  claim if fails problem {
    match problem {
      :no_such_row(bad) => (bad == source or bad == target) and not @has(bad)
      :no_such_position(bad) =>
        bad == position and @has(source) and not (0 <= bad < @size_of(source))
      else => false
    }
  }

  claim if succeeds { @is_place(target, @where_is(source, position), result) }

  @locate(target, @column_of(source, position))
}

// Returns the columns that a span of positions covers, including any gaps between its items.
pub fn Alignment.columns_of(self, name: Str, span: Span) -> Span fails Problem {
  claim succeeds == (@has(name) and span.is_within(@size_of(name)))
  claim if fails {
    if @has(name) { fails :bad_span(span) } else { fails :no_such_row(name) }
  }

  claim if succeeds {
    result.is_within(@width)
      and result.start == @left_edge(name, span.start)
      and result.end
        == if span.start < span.end { @where_is(name, span.end - 1) + 1 } else { result.start }
  }

  row = @row(name)
  span.check_within(row.layout.size)
  start = if span.start < row.layout.size { row.layout.column_of(span.start) } else { @width }
  Span(start, if span.start < span.end { row.layout.column_of(span.end - 1) + 1 } else { start })
}

// Returns the positions of the items that a row has in some columns.
pub fn Alignment.positions_in(self, name: Str, columns: Span) -> Span fails Problem {
  claim succeeds == (@has(name) and columns.is_within(@width))
  claim if fails {
    if @has(name) { fails :bad_span(columns) } else { fails :no_such_row(name) }
  }

  claim if succeeds {
    result.is_within(@size_of(name)) and every position in 0..@size_of(name) {
      result.has(position) == columns.has(@where_is(name, position))
    }
  }

  row = @row(name)
  columns.check_within(@width)
  row.positions_in(columns)
}

// Carries a span of positions in one row to the items that another has in the same columns, from
// that of the span's first item to that of its last. If those columns are all gaps, the result is
// the empty span between the two items around them. An empty span stays empty, and keeps to the
// left edge of the item at its position, or else to the alignment's end.
pub fn Alignment.carry_span(self, source: Str, span: Span, target: Str) -> Span fails Problem {
  claim succeeds == (@has(source) and @has(target) and span.is_within(@size_of(source)))
  claim if fails problem {
    match problem {
      :no_such_row(bad) => (bad == source or bad == target) and not @has(bad)
      :bad_span(bad) => bad == span and @has(source) and not bad.is_within(@size_of(source))
      else => false
    }
  }

  claim if succeeds and span.start < span.end {
    result.is_within(@size_of(target)) and every position in 0..@size_of(target) {
      (position < result.start) == (@where_is(target, position) < @where_is(source, span.start))
        and (position < result.end)
          == (@where_is(target, position) <= @where_is(source, span.end - 1))
    }
  }

  claim if succeeds and span.start == span.end {
    result.start == result.end
      and result.is_within(@size_of(target))
      and every position in 0..@size_of(target) {
        (position < result.start) == (@where_is(target, position) < @left_edge(source, span.start))
      }
  }

  @positions_in(target, @columns_of(source, span))
}

fn Row.locate(self, column: Size) -> Place {
  next = @layout.items_before(column)
  has_next = next < @layout.size
  if has_next and @layout.column_of(next) == column { return :item(next) }
  :gap(if next > 0 { next - 1 } else { none }, if has_next { next } else { none })
}

fn Row.positions_in(self, columns: Span) -> Span {
  require columns.is_within(max_width)
  claim every position in 0..@layout.size {
    (position < result.start) == (@layout.column(position) < columns.start)
      and (position < result.end) == (@layout.column(position) < columns.end)
  }

  Span(@layout.items_before(columns.start), @layout.items_before(columns.end))
}
