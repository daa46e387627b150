// The gap edits that move several rows together.
//
// A *group* is a list of row names. Their order doesn't matter, and one that's given twice counts
// once. Each edit looks at the whole group first, and only then makes the one-row edit in each row,
// so that none of those can be refused or stop short.

part of alignment

// Opens a gap in each of a group's rows, as `open_gap` does. The alignment grows by as much as the
// neediest of them requires.
pub fn Alignment.open_group_gap(edit self, group: [Str], column: Int, count: Int = 1)
    fails Problem {
  spec before = old self
  spec is_too_wide = any name in group { max(before.end_of(name), column) + count > max_width }

  claim succeeds
    == (before.has_all(group) and 0 <= column <= before.width and count >= 0 and not is_too_wide)
  claim if fails problem {
    match problem {
      :no_such_row(bad) => group.has(bad) and not before.has(bad)
      :no_such_column(bad) => bad == column and not (0 <= column <= before.width)
      :negative_count(bad) => bad == count and count < 0
      :too_wide => is_too_wide
      else => false
    }
  }

  claim if fails or group.is_empty() { identical(self, before) }
  claim @names() == before.names()
  claim @has_items_of(before) and @differs_only_among(group, before)
  claim @keeps_group_lined_up(group, before)
  claim if succeeds {
    every name in group { @has_moved(name, Span(column, before.width), count, before) }
  }

  claim if succeeds {
    @width >= before.width
      and (every name in group { @width >= max(before.end_of(name), column) + count })
      and (@width == before.width
        or any name in group { @width == max(before.end_of(name), column) + count })
  }

  members = @members(group)
  check_run(column, count, @width)
  for name in group {
    if count > max_width - max(@row(name).layout.end(), column) { fail Problem.too_wide }
  }

  for name in members {
    invariant @names() == before.names() and @has_items_of(before)
    invariant @is_partway(group, _rest, Span(column, before.width), count, before)
    invariant @width >= before.width
    invariant every done in group {
      _rest.has(done) or @width >= max(before.end_of(done), column) + count
    }

    invariant @width == before.width
      or any done in group { @width == max(before.end_of(done), column) + count }

    @open_gap(name, column, count)
  }
}

// Closes a gap in each of a group's rows, as `close_gap` does. If any of them has an item in those
// columns, the refusal names the leftmost such column.
pub fn Alignment.close_group_gap(edit self, group: [Str], column: Int, count: Int = 1)
    fails Problem {
  spec before = old self

  claim succeeds
    == (before.has_all(group)
      and 0 <= column <= column + count <= before.width
      and before.has_none_in(group, column, column + count))
  claim if fails problem {
    match problem {
      :no_such_row(bad) => group.has(bad) and not before.has(bad)
      :no_such_column(bad) => if 0 <= column <= before.width {
        bad == before.width and column + count > bad
      } else {
        bad == column
      }
      :negative_count(bad) => bad == count and count < 0
      :not_a_gap(bad) => column <= bad < column + count
        and not before.is_blank(group, bad)
        and before.has_none_in(group, column, bad)
      else => false
    }
  }

  claim if fails or group.is_empty() { identical(self, before) }
  claim @names() == before.names()
  claim @has_items_of(before) and @differs_only_among(group, before) and @width == before.width
  claim @keeps_group_lined_up(group, before)
  claim if succeeds {
    every name in group { @has_moved(name, Span(column, before.width), -count, before) }
  }

  members = @members(group)
  check_run(column, count, @width)
  if count > @width - column { fail Problem.no_such_column(@width) }
  next_item = @blanks_around(group, column).end
  if next_item < column + count { fail Problem.not_a_gap(next_item) }
  for name in members {
    invariant @names() == before.names() and @has_items_of(before) and @width == before.width
    invariant @is_partway(group, _rest, Span(column, before.width), -count, before)

    @close_gap(name, column, count)
  }
}

// Slides the items that a group has in some columns, all by the same distance, which is negative
// for left. The block stops at the edge, or at the first other item of any of the group's rows,
// even one that has nothing in the block. Returns the distance that it moved, or 0 if it has no
// items.
pub fn Alignment.slide_group(edit self, group: [Str], columns: Span, distance: Int) -> ignorable Int
    fails Problem {
  spec before = old self
  spec is_empty = before.has_none_in(group, columns.start, columns.end)

  claim succeeds == (before.has_all(group) and columns.is_within(before.width))
  claim if fails problem {
    match problem {
      :no_such_row(bad) => group.has(bad) and not before.has(bad)
      :bad_span(bad) => bad == columns and not columns.is_within(before.width)
      else => false
    }
  }

  claim if fails { identical(self, before) }
  claim @names() == before.names()
  claim @has_items_of(before) and @differs_only_among(group, before) and @width == before.width
  claim @keeps_group_lined_up(group, before)
  claim if succeeds {
    min(distance, 0) <= result <= max(distance, 0)
      and every name in group { @has_moved(name, columns, result, before) }
  }

  // It only stops short if one more step would put a column of the block on something in its way.
  claim if succeeds and not is_empty and result != distance {
    any column in columns.start..columns.end {
      not before.is_blank(group, column)
        and before.is_in_the_way(
          group,
          columns,
          column + result + if distance > 0 { 1 } else { -1 },
        )
    }
  }

  claim if succeeds and is_empty { result == 0 and identical(self, before) }

  members = @members(group)
  columns.check_within(@width)

  // The block is whatever lies between these two runs of blanks, and they're the room that it has.
  left = @blanks_around(group, columns.start)
  right = @blanks_around(group, columns.end)
  if left.end >= columns.end { return 0 }
  moved = distance.clamp(left.start - left.end, right.end - right.start)
  for name in members {
    invariant @names() == before.names() and @has_items_of(before) and @width == before.width
    invariant @is_partway(group, _rest, columns, moved, before)

    block = @positions_in(name, columns)

    // The row has room for the whole slide. Without this step, the proof takes a long search.
    prove if block.start < block.end {
      -@gap_before(name, block.start) <= moved <= @gap_before(name, block.end)
    }

    @slide(name, block, moved)
  }

  moved
}

// Returns the columns between a group's last item before a column and its next one, which may be in
// that column. Where it has no such item, they reach to the edge.
fn Alignment.blanks_around(self, group: [Str], column: Size) -> Span fails Problem {
  require column <= @width
  claim succeeds == @has_all(group)
  claim if succeeds { 0 <= result.start <= column <= result.end <= @width }
  claim if succeeds { @has_none_in(group, result.start, result.end) }
  claim if succeeds { result.start == 0 or not @is_blank(group, result.start - 1) }
  claim if succeeds { result.end == @width or not @is_blank(group, result.end) }

  var blanks = @all_columns()
  for name in group {
    placed = @row(name).layout
    next = placed.items_before(column)
    if next > 0 {
      blanks.start = max(blanks.start, placed.column_of(next - 1) + 1)
    }

    if next < placed.size { blanks.end = min(blanks.end, placed.column_of(next)) }
  }

  blanks
}
