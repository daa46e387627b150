// The gap edits, which move items between columns and never change them or their order.

part of alignment

// Puts `count` gaps into one row at a column, and pushes the row's items from there on to the
// right. They use up the gaps at the row's end first, and then the alignment grows.
pub fn Alignment.open_gap(edit self, name: Str, column: Int, count: Int = 1) fails Problem {
  spec before = old self
  spec needed = max(before.end_of(name), column) + count

  claim succeeds
    == (before.has(name) and 0 <= column <= before.width and count >= 0 and needed <= max_width)
  claim if fails problem {
    match problem {
      :no_such_row(bad) => bad == name and not before.has(name)
      :no_such_column(bad) => bad == column and not (0 <= column <= before.width)
      :negative_count(bad) => bad == count and count < 0
      :too_wide => needed > max_width
      else => false
    }
  }

  claim if fails { identical(self, before) }
  claim @names() == before.names()
  claim @has_items_of(before) and @differs_only_in(name, before)
  claim if succeeds {
    @width == max(before.width, needed)
      and @has_moved(name, Span(column, before.width), count, before)
  }

  edit row = @row(name)
  check_run(column, count, @width)
  end = max(row.layout.end(), column)
  if count > max_width - end { fail Problem.too_wide }
  row.layout.shift_from(row.layout.items_before(column), count)
  @width = max(@width, end + count)
}

// Takes `count` gaps out of one row at a column, and pulls the row's later items to the left. The
// row gains as many gaps at its end, so the width stays the same.
pub fn Alignment.close_gap(edit self, name: Str, column: Int, count: Int = 1) fails Problem {
  spec before = old self

  claim succeeds
    == (before.has(name)
      and 0 <= column <= column + count <= before.width
      and every position in 0..before.size_of(name) {
        not (column <= before.where_is(name, position) < column + count)
      })

  claim if fails problem {
    match problem {
      :no_such_row(bad) => bad == name and not before.has(name)
      :no_such_column(bad) => if 0 <= column <= before.width {
        bad == before.width and column + count > bad
      } else {
        bad == column
      }
      :negative_count(bad) => bad == count and count < 0
      :not_a_gap(bad) => column <= bad < column + count
        and not before.is_gap(name, bad)
        and every earlier in column..bad { before.is_gap(name, earlier) }
      else => false
    }
  }

  claim if fails { identical(self, before) }
  claim @names() == before.names()
  claim @has_items_of(before) and @differs_only_in(name, before) and @width == before.width
  claim if succeeds { @has_moved(name, Span(column, before.width), -count, before) }

  edit row = @row(name)
  check_run(column, count, @width)
  if count > @width - column { fail Problem.no_such_column(@width) }
  inside = row.positions_in(Span(column, column + count))
  if inside.start < inside.end { fail Problem.not_a_gap(row.layout.column_of(inside.start)) }
  row.layout.shift_from(inside.start, -count)
}

// Slides the items at a span of positions into the gaps beside them, to the right if `distance` is
// positive and to the left if it's negative. The block keeps any gaps inside it, and stops at the
// first item in its way or at the alignment's edge. Returns the distance that it moved.
pub fn Alignment.slide(edit self, name: Str, block: Span, distance: Int) -> ignorable Int
    fails Problem {
  spec before = old self

  claim succeeds == (before.has(name) and block.is_within(before.size_of(name)))
  claim if fails {
    if before.has(name) { fails :bad_span(block) } else { fails :no_such_row(name) }
  }

  claim if fails { identical(self, before) }
  claim @names() == before.names()
  claim @has_items_of(before) and @differs_only_in(name, before) and @width == before.width
  claim if succeeds {
    min(distance, 0) <= result <= max(distance, 0) and every position in 0..@size_of(name) {
      was = before.where_is(name, position)
      @where_is(name, position) == if block.has(position) { was + result } else { was }
    }
  }

  // It only stops short when it's touching an item or an edge.
  claim if succeeds and block.start < block.end {
    (result >= distance or @gap_before(name, block.end) == 0)
      and (result <= distance or @gap_before(name, block.start) == 0)
  }

  claim if succeeds and block.start == block.end { result == 0 and identical(self, before) }

  edit row = @row(name)
  block.check_within(row.layout.size)
  if block.start == block.end { return 0 }
  edit placed = row.layout
  moved =
    distance.clamp(-placed.gap_before(block.start, @width), placed.gap_before(block.end, @width))

  // The gap that shrinks goes first, so that no item is ever pushed past the edge.
  if moved > 0 {
    placed.shift_from(block.end, -moved)
    placed.shift_from(block.start, moved)
  } else if moved < 0 {
    placed.shift_from(block.start, moved)
    placed.shift_from(block.end, -moved)
  }

  moved
}
