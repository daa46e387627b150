// The definitions that the code's claims and invariants are written in. Importers' claims use the
// public ones too, so those have to keep their names and their meanings.
//
// A definition or a lemma that's given a name, or a group of them, asks `rows.has` and not `has`.
// Passing its own Str to the package's code would prove it only "for values that code can hold",
// and importers can't assume such a claim. A name from `every name: Text` can go to any call.
// test/assumable.sh checks this.
//
// None of these can move to proofs/. A program that trusts the published package assumes what's in
// that folder, and then can't be released if a `proved require` rests on a definition or a lemma
// there. Only slow/publishing.sh checks this.

part of alignment

// Where one row's items are.

// The number of items in a row.
pub spec fn Alignment.size_of(self, name: Str) -> Int { @rows.get(name)?.items.size else 0 }

// The column of a row's item.
pub spec fn Alignment.where_is(self, name: Str, position: Int) -> Int {
  if @rows.get(name) is some(row) { row.layout.column(position) } else { 0 }
}

// The column of a row's item, or the alignment's end if the position is the row's size.
pub spec fn Alignment.left_edge(self, name: Str, position: Int) -> Int {
  if position == @size_of(name) { @width } else { @where_is(name, position) }
}

// The column that follows a row's last item.
pub spec fn Alignment.end_of(self, name: Str) -> Int {
  if @size_of(name) == 0 { 0 } else { @where_is(name, @size_of(name) - 1) + 1 }
}

// The number of gaps just before a row's item, or at the row's end if the position is its size.
pub spec fn Alignment.gap_before(self, name: Str, position: Int) -> Int {
  start = if position == 0 { 0 } else { @where_is(name, position - 1) + 1 }
  @left_edge(name, position) - start
}

// The column is one of the gaps just before a row's item, or at its end if the position is its
// size.
spec fn Alignment.is_in_gap(self, name: Str, position: Int, column: Int) -> Bool {
  @left_edge(name, position) - @gap_before(name, position) <= column < @left_edge(name, position)
}

// The row has this item in the column.
pub spec fn Alignment.holds(self, name: Str, column: Int, item: T) -> Bool {
  any position in 0..@size_of(name) {
    @where_is(name, position) == column and identical(@rows[name].items[position], item)
  }
}

// The row has no item in the column.
pub spec fn Alignment.is_gap(self, name: Str, column: Int) -> Bool {
  every position in 0..@size_of(name) { @where_is(name, position) != column }
}

// The place is the row's item in the column, or else its nearest item on each side that has one.
pub spec fn Alignment.is_place(self, name: Str, column: Int, place: Place) -> Bool {
  size = @size_of(name)
  match place {
    :item(position) => 0 <= position < size and @where_is(name, position) == column
    :gap(before, after) => {
      (before is none or before is some(left) and 0 <= left < size)
        and (after is none or after is some(right) and 0 <= right < size)
        and (before else -1) + 1 == (after else size)
        and every position in 0..size {
          if position < (after else size) {
            @where_is(name, position) < column
          } else {
            @where_is(name, position) > column
          }
        }
    }
  }
}

// Where a group's items are.

// Each of the group's names is a row's.
pub spec fn Alignment.has_all(self, group: [Str]) -> Bool {
  every name in group { @rows.has(name) }
}

// None of the group's rows has an item in the column.
pub spec fn Alignment.is_blank(self, group: [Str], column: Int) -> Bool {
  every name in group { @is_gap(name, column) }
}

// None of the group's rows has an item in the columns start..end.
pub spec fn Alignment.has_none_in(self, group: [Str], start: Int, end: Int) -> Bool {
  every name in group {
    every position in 0..@size_of(name) { not (start <= @where_is(name, position) < end) }
  }
}

// The column is past an edge, or has an item of the group that isn't in the block's columns.
spec fn Alignment.is_in_the_way(self, group: [Str], block: Span, column: Int) -> Bool {
  not (0 <= column < @width) or not (block.has(column) or @is_blank(group, column))
}

// None of the group's items in the columns can take a step toward the side, since it would leave
// them, or enter one where the group has an item.
pub spec fn Alignment.is_packed(self, group: [Str], columns: Span, side: Side) -> Bool {
  every column in columns.start..columns.end {
    next = if side is :left { column - 1 } else { column + 1 }
    @is_blank(group, column) or not (columns.start <= next < columns.end and @is_blank(group, next))
  }
}

// Lists of spans.

// The number of columns in some spans that don't overlap.
pub spec fn total_size(spans: [Span]) -> Int { spans.sum(span => span.end - span.start) }

// The number of columns in those of the runs that are to the left of a column.
pub spec fn size_before(runs: [Span], column: Int) -> Int {
  runs.sum(run => if run.end <= column { run.end - run.start } else { 0 })
}

// One of the spans has the column.
pub spec fn covers(spans: [Span], column: Int) -> Bool {
  any span in spans { span.start <= column < span.end }
}

// The runs go from left to right within the width. Each is whole, since none is empty and no two
// touch.
pub spec fn are_whole_runs(runs: [Span], width: Int) -> Bool {
  every index, run in runs {
    (runs.get(index - 1)?.end else -1) < run.start < run.end <= width
  }
}

// These can be the gaps of a row of `size` items. They may be empty, and may touch.
pub spec fn can_go_among(gaps: [Span], size: Int) -> Bool {
  every index in 0..gaps.size { is_placeable(gaps, index, size) }
}

// A gap runs forward, follows the one before it, and leaves no more columns to its left than the
// items can fill.
spec fn is_placeable(gaps: [Span], index: Int, size: Int) -> Bool {
  gap = gaps.get(index) else return false
  (gaps.get(index - 1)?.end else 0) <= gap.start <= gap.end
    and gap.start - total_size(gaps[..index]) <= size
}

// What an edit changes, and what it leaves alone.

// Both have the same width, and the same items in the same columns under each name.
pub spec fn Alignment.looks_like(self, other: Alignment<T>) -> Bool {
  @width == other.width and @has_items_of(other) and every name: Text {
    every position in 0..@size_of(name) {
      @where_is(name, position) == other.where_is(name, position)
    }
  }
}

// Both have the same rows, with the same items in the same order.
pub spec fn Alignment.has_items_of(self, before: Alignment<T>) -> Bool {
  every name: Text {
    @has(name) == before.has(name)
      and if @has(name) { identical(@rows[name].items, before.rows[name].items) }
  }
}

// Every row outside the group has the same items in the same columns.
pub spec fn Alignment.differs_only_among(self, group: [Str], before: Alignment<T>) -> Bool {
  every other: Text {
    group.has(other) or identical(@rows.get(other), before.rows.get(other))
  }
}

// Every row but one has the same items in the same columns.
pub spec fn Alignment.differs_only_in(self, name: Str, before: Alignment<T>) -> Bool {
  @differs_only_among([name], before)
}

// The items that were in the columns still are, and no other item has moved.
pub spec fn Alignment.differs_only_within(self, columns: Span, before: Alignment<T>) -> Bool {
  every name: Text {
    every position in 0..before.size_of(name) {
      was = before.where_is(name, position)
      now = @where_is(name, position)
      if columns.has(was) { columns.has(now) } else { now == was }
    }
  }
}

// The items that a row had in some columns have moved by a distance, and its others haven't moved.
pub spec fn Alignment.has_moved(
  self,
  name: Str,
  columns: Span,
  distance: Int,
  before: Alignment<T>,
) -> Bool {
  every position in 0..before.size_of(name) {
    was = before.where_is(name, position)
    @where_is(name, position) == if columns.has(was) { was + distance } else { was }
  }
}

// Every two of `side`'s rows are lined up here as they are there.
pub spec fn Alignment.lines_up_as(self, side: Alignment<T>) -> Bool {
  every a, _ in side.rows {
    every b, _ in side.rows { @keeps_pair_lined_up(a, b, side) }
  }
}

// Every two of the group's rows are lined up as they were.
pub spec fn Alignment.keeps_group_lined_up(self, group: [Str], before: Alignment<T>) -> Bool {
  every a in group {
    every b in group { @keeps_pair_lined_up(a, b, before) }
  }
}

// An item of row a is left of one of row b just when it was before. The two definitions above ask
// this in both orders, so items also share a column just when they did before.
spec fn Alignment.keeps_pair_lined_up(self, a: Str, b: Str, before: Alignment<T>) -> Bool {
  every p in 0..before.size_of(a) {
    every q in 0..before.size_of(b) {
      (@where_is(a, p) < @where_is(b, q)) == (before.where_is(a, p) < before.where_is(b, q))
    }
  }
}

// The pieces of a cut.

// This has just the given columns of the whole.
pub spec fn Alignment.is_part_of(self, whole: Alignment<T>, columns: Span) -> Bool {
  @width == columns.end - columns.start and every name: Text {
    @has(name) == whole.has(name)
      and if @has(name) { @rows[name].is_part_of(whole.rows[name], columns) }
  }
}

// This has all of the whole's columns except the given ones.
pub spec fn Alignment.is_rest_of(self, whole: Alignment<T>, columns: Span) -> Bool {
  @width == whole.width - (columns.end - columns.start) and every name: Text {
    @has(name) == whole.has(name)
      and if @has(name) { @rows[name].is_rest_of(whole.rows[name], columns) }
  }
}

spec fn Row.is_part_of(self, whole: Row<T>, columns: Span) -> Bool {
  if not columns.is_within(max_width) { return false }
  Span { start, end } = whole.positions_in(columns)
  start <= end <= whole.items.size
    and identical(@items, whole.items[start..end])
    and every position in 0..@items.size {
      @layout.column(position) == whole.layout.column(start + position) - columns.start
    }
}

spec fn Row.is_rest_of(self, whole: Row<T>, columns: Span) -> Bool {
  if not columns.is_within(max_width) { return false }
  Span { start, end } = whole.positions_in(columns)
  start <= end <= whole.items.size
    and identical(@items, whole.items[..start] + whole.items[end..])
    and every position in 0..@items.size {
      @layout.column(position)
        == if position < start {
          whole.layout.column(position)
        } else {
          whole.layout.column(position + end - start) - (columns.end - columns.start)
        }
    }
}

// The two sides of a join.

// Two rows agree up to a position, and there they have different items or just one of them ends.
spec fn first_differ_at<T: Owned + Copy + Equal>(a: [T], b: [T], position: Int) -> Bool {
  0 <= position <= min(a.size, b.size)
    and a[..position] == b[..position]
    and a.get(position) != b.get(position)
}

// An item from each side share a column only if both faced the same item of the common row.
pub spec fn Alignment.meets_only_at(
  self,
  common: Str,
  left: Alignment<T>,
  right: Alignment<T>,
) -> Bool {
  every a, row_a in left.rows {
    every b, row_b in right.rows {
      every p in 0..row_a.items.size {
        every q in 0..row_b.items.size {
          if @where_is(a, p) == @where_is(b, q) {
            any shared_item in 0..left.size_of(common) {
              left.where_is(common, shared_item) == left.where_is(a, p)
                and right.where_is(common, shared_item) == right.where_is(b, q)
            }
          }
        }
      }
    }
  }
}

// If an item from each side faced the same gap in the common row, the left side's comes first.
pub spec fn Alignment.has_left_first(
  self,
  common: Str,
  left: Alignment<T>,
  right: Alignment<T>,
) -> Bool {
  every a, row_a in left.rows {
    every b, row_b in right.rows {
      every p in 0..row_a.items.size {
        every q in 0..row_b.items.size {
          every next in 0..=left.size_of(common) {
            if left.is_in_gap(common, next, left.where_is(a, p))
                and right.is_in_gap(common, next, right.where_is(b, q)) {
              @where_is(a, p) < @where_is(b, q)
            }
          }
        }
      }
    }
  }
}

// What the private helpers promise, and what the loops keep true.

// These are as many of a layout's runs as have been listed so far.
spec fn are_first_runs(gaps: [Span], placed: Layout) -> Bool {
  every index, gap in gaps {
    gap.start == placed.run_start(index) and gap.end == placed.run_end(index)
  }
}

// The group's rows have moved, except for those that are waiting, and no other row has.
spec fn Alignment.is_partway(
  self,
  group: [Str],
  waiting: SpecSet<Str>,
  columns: Span,
  distance: Int,
  before: Alignment<T>,
) -> Bool {
  every name: Text {
    if group.has(name) and not waiting.has(name) {
      @has_moved(name, columns, distance, before)
    } else {
      identical(@rows.get(name), before.rows.get(name))
    }
  }
}

// The layout's items are side by side, with the first of them in the column `start`.
spec fn is_solid_from(filled: Layout, start: Int) -> Bool {
  every position in 0..filled.size { filled.column(position) == start + position }
}

// Each item that was in one of `filled`'s columns is now as far from `start` as that column is
// along `filled`.
spec fn Row.is_pack_of(self, before: Row<T>, columns: Span, filled: Layout, start: Int) -> Bool {
  identical(@items, before.items)
    and @layout.size == before.layout.size
    and every position in 0..@layout.size {
      was = before.layout.column(position)
      now = @layout.column(position)
      if columns.start <= was < columns.end {
        0 <= now - start < filled.size and filled.column(now - start) == was
      } else {
        now == was
      }
    }
}

spec fn Row.is_spread_of(self, source: Row<T>, map: Layout) -> Bool {
  identical(@items, source.items) and every position in 0..@items.size {
    @layout.column(position) == map.column(source.layout.column(position))
  }
}

// Each of `side`'s items is where `map` puts its column.
spec fn Alignment.follows(self, side: Alignment<T>, map: Layout) -> Bool {
  every name, row in side.rows {
    every position in 0..row.items.size {
      @where_is(name, position) == map.column(side.where_is(name, position))
    }
  }
}

// Each of the spans runs forward, within the width.
spec fn are_within(spans: [Span], width: Int) -> Bool {
  every span in spans { 0 <= span.start <= span.end <= width }
}

// None of the layouts has an item in the column.
spec fn are_blank_at(layouts: [read Layout], column: Int) -> Bool {
  every placed in layouts { placed.is_gap(column) }
}
