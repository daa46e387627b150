// The calls that find columns with no items in them, and drop them.

part of alignment

// Returns the columns where none of a group's rows has an item, as whole runs from left to right.
pub fn Alignment.blank_columns(self, group: [Str]) -> List<Span> fails Problem {
  claim terminates
  claim succeeds == @has_all(group)
  claim if fails problem {
    problem is :no_such_row(bad) and group.has(bad) and not @has(bad)
  }

  claim if succeeds {
    every column in 0..@width { covers(result, column) == @is_blank(group, column) }
  }

  claim if succeeds { are_whole_runs(result, @width) }

  filled = overlay(@layouts_of(Set.of(group)), @all_columns())
  gaps_in(filled, @width)
}

// Removes the columns of a span that are blank in every row. Returns their runs from left to right,
// numbered as they were before the call.
pub fn Alignment.drop_blank_columns(edit self, columns: Span) -> ignorable List<Span>
    fails Problem {
  spec before = old self

  claim terminates
  claim succeeds == columns.is_within(before.width)
  claim succeeds or fails :bad_span(columns)
  claim if fails { identical(self, before) }
  claim @names() == before.names() and @has_items_of(before)
  claim if succeeds {
    every column in 0..before.width {
      covers(result, column)
        == (columns.has(column) and every name, _ in before.rows { before.is_gap(name, column) })
    }
  }

  claim if succeeds {
    are_whole_runs(result, before.width) and @width == before.width - total_size(result)
  }

  claim if succeeds {
    every name, row in before.rows {
      every position in 0..row.items.size {
        was = before.where_is(name, position)
        @where_is(name, position) == was - size_before(result, was)
      }
    }
  }

  claim @lines_up_as(before)

  columns.check_within(@width)
  kept = fill_outside(overlay(@layouts(), columns), columns, @width)
  dropped = gaps_in(kept, @width)
  for _, edit row in @rows { row.layout = row.layout.gather(kept) }
  @width = kept.size

  // `kept` leads each item back to its old column. Without this step, the proof is slow.
  prove before.follows(self, kept)
  dropped
}

// Adds an item in each column outside a span, so that a drop keeps those columns too.
fn fill_outside(inside: Layout, columns: Span, width: Size) -> Layout {
  require columns.is_within(width)
  proved require inside.fits(columns.end), inside.size == 0 or columns.start <= inside.column(0)
  claim result.fits(width)
  claim every column in 0..width {
    result.is_gap(column) == (columns.has(column) and inside.is_gap(column))
  }

  var filled = Layout.solid(0)
  filled.push(0, columns.start)
  filled.append(inside, 0, inside.size, 0)
  prove every position in 0..inside.size {
    filled.column(columns.start + position) == inside.column(position)
  }

  filled.push(columns.end, width - columns.end)
  filled
}
