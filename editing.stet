// The gap edits, which move items between columns and never change them or their order.

part of alignment

// Puts `count` gaps into one row at a column, and pushes the row's items from there on to the
// right. They use up the gaps at the row's end first, and then the alignment grows.
pub fn Alignment.open_gap(edit self, name: Str, column: Int, count: Int = 1) fails Problem {
  spec before = old self
  spec needed = max(before.end_of(name), column) + count

  claim succeeds
    == (before.has(name) and 0 <= column <= before.width and count >= 0 and needed <= max_width)
  claim if fails { identical(self, before) }
  claim @has_items_of(before) and @differs_only_in(name, before)
  claim if succeeds {
    @width == max(before.width, needed) and every position in 0..@size_of(name) {
      was = before.where_is(name, position)
      @where_is(name, position) == if was < column { was } else { was + count }
    }
  }

  edit row = @rows.get(name) else fail Problem.no_such_row(name)
  check_run(column, count, @width)
  end = max(row.layout.end(), column)
  if count > max_width - end { fail Problem.too_wide }
  row.layout.shift_from(row.layout.items_before(column), count)
  @width = max(@width, end + count)
}

// Takes `count` gaps out of one row at a column, and pulls the row's later items to the left. The
// row gains as many gaps at its end, so the width stays the same.
pub fn Alignment.close_gap(edit self, name: Str, column: Int, count: Int = 1) fails Problem {
  spec before = old self

  claim succeeds
    == (before.has(name)
      and 0 <= column <= column + count <= before.width
      and every position in 0..before.size_of(name) {
        not (column <= before.where_is(name, position) < column + count)
      })

  claim if fails { identical(self, before) }
  claim @has_items_of(before) and @differs_only_in(name, before) and @width == before.width
  claim if succeeds {
    every position in 0..@size_of(name) {
      was = before.where_is(name, position)
      @where_is(name, position) == if was < column { was } else { was - count }
    }
  }

  edit row = @rows.get(name) else fail Problem.no_such_row(name)
  check_run(column, count, @width)
  if count > @width - column { fail Problem.no_such_column(@width) }
  inside = row.positions_in(Span(column, column + count))
  if inside.start < inside.end { fail Problem.not_a_gap(row.layout.column_of(inside.start)) }
  row.layout.shift_from(inside.start, -count)
}

// A run of gaps can start at any column, or just after the last one.
fn check_run(column: Int, count: Int, width: Size) {
  if not (0 <= column <= width) { fail Problem.no_such_column(column) }
  if count < 0 { fail Problem.negative_count(count) }
}
