// Laws about several calls, which say what must never happen to a user. This file is only here for
// its proofs, and the package's users can't import it.

import ./alignment { Alignment, Place, Side, Span, equals_by_looks, gaps_place_items }

pub type GapEdit = open(Text, Int, Int) | close(Text, Int, Int) | slide(Text, Span, Int)

// No series of gap edits changes a row's items, whichever of them are refused.
pub fn edit_gaps(edit rows: Alignment<Int>, edits: [GapEdit]) {
  claim rows.has_items_of(old rows)

  for step in edits {
    match step {
      :open(name, column, count) => rows.open_gap(name, column, count) catch _ {}
      :close(name, column, count) => rows.close_gap(name, column, count) catch _ {}
      :slide(name, block, distance) => _ = rows.slide(name, block, distance) catch _ { continue }
    }
  }
}

pub type GroupEdit = open(Int, Int) | close(Int, Int) | slide(Span, Int) | pack(Span, Side)

// No series of a group's edits spoils how it's lined up, changes a row's items or moves anything
// outside it, whichever of them are refused.
pub fn edit_group(edit rows: Alignment<Int>, group: [Str], edits: [GroupEdit]) {
  claim rows.keeps_group_lined_up(group, old rows)
  claim rows.has_items_of(old rows) and rows.differs_only_among(group, old rows)

  for step in edits {
    invariant rows.keeps_group_lined_up(group, old rows) and rows.has_items_of(old rows)

    match step {
      :open(column, count) => rows.open_group_gap(group, column, count) catch _ {}
      :close(column, count) => rows.close_group_gap(group, column, count) catch _ {}
      :slide(columns, distance) => _ = rows.slide_group(group, columns, distance) catch _ {
        continue
      }
      :pack(columns, side) => rows.pack_group(group, columns, side) catch _ {}
    }
  }
}

// Making the same pack again is never refused, and changes nothing more. This returns the rows as
// the first pack left them.
pub fn pack_twice(
  edit rows: Alignment<Int>,
  group: [Str],
  columns: Span,
  side: Side,
) -> Alignment<Int> {
  claim succeeds
    == ((old rows).has_all(group) and 0 <= columns.start <= columns.end <= (old rows).width)
  claim if succeeds { identical(rows, result) }

  rows.pack_group(group, columns, side)
  once = rows
  rows.pack_group(group, columns, side)
  once
}

// The next three lemmas say `every name`, for the reason at the top of definitions.stet.

// No item overtakes another, lands on it, or falls off the edge.
pub proof fn items_stay_in_order(rows: Alignment<Int>, first: Int, second: Int) {
  claim every name: Text {
    if rows.has(name) and 0 <= first < second < rows.size_of(name) {
      0 <= rows.column_of(name, first) < rows.column_of(name, second) < rows.width
    }
  }
}

// A position that's carried to an item comes back to where it started.
pub proof fn carries_back(rows: Alignment<Int>, position: Int) {
  claim every source: Text {
    every target: Text {
      if rows.has(source) and rows.has(target) and 0 <= position < rows.size_of(source) {
        if rows.carry(source, position, target) is :item(faced) {
          rows.carry(target, faced, source) is :item(back) and back == position
        }
      }
    }
  }
}

// A span that's carried to its own row doesn't move, even if it's empty.
pub proof fn carries_to_itself(rows: Alignment<Int>, span: Span) {
  claim every name: Text {
    if rows.has(name) and 0 <= span.start <= span.end <= rows.size_of(name) {
      rows.carry_span(name, span, name) == span
    }
  }
}

// A gap that was just opened can always be closed, and that puts the row's items back.
pub fn open_then_close(edit rows: Alignment<Int>, name: Str, column: Int, count: Int) {
  claim succeeds
  claim every position in 0..rows.size_of(name) {
    rows.where_is(name, position) == (old rows).where_is(name, position)
  }

  rows.open_gap(name, column, count) catch _ { return }
  rows.close_gap(name, column, count)
}

// Sliding a block back by the distance that it moved puts the row's items back.
pub fn slide_there_and_back(edit rows: Alignment<Int>, name: Str, block: Span, distance: Int) {
  claim succeeds
  claim every position in 0..rows.size_of(name) {
    rows.where_is(name, position) == (old rows).where_is(name, position)
  }

  moved = rows.slide(name, block, distance) catch _ { return }
  rows.slide(name, block, -moved)
}

// A cut neither loses an item nor repeats one.
pub fn cut_columns(edit rows: Alignment<Int>, columns: Span) -> Alignment<Int> {
  claim if succeeds {
    every name: Text {
      rows.size_of(name) + result.size_of(name) == (old rows).size_of(name)
    }
  }

  rows.cut(columns)
}

// Dropping blank columns doesn't change where any position carries to.
pub fn drop_then_carry(
  edit rows: Alignment<Int>,
  columns: Span,
  source: Str,
  position: Int,
  target: Str,
) -> Place {
  claim succeeds
    == (0 <= columns.start <= columns.end <= (old rows).width
      and (old rows).has(source)
      and (old rows).has(target)
      and 0 <= position < (old rows).size_of(source))
  claim if succeeds { result == (old rows).carry(source, position, target) }

  rows.drop_blank_columns(columns)
  rows.carry(source, position, target)
}

// Nor does it change where any span carries to, even an empty one.
pub fn drop_then_carry_span(
  edit rows: Alignment<Int>,
  columns: Span,
  source: Str,
  span: Span,
  target: Str,
) -> Span {
  claim succeeds
    == (0 <= columns.start <= columns.end <= (old rows).width
      and (old rows).has(source)
      and (old rows).has(target)
      and 0 <= span.start <= span.end <= (old rows).size_of(source))
  claim if succeeds { result == (old rows).carry_span(source, span, target) }

  rows.drop_blank_columns(columns)
  rows.carry_span(source, span, target)
}

// However long or short a new row is, every row then reads back with the same number of cells.
pub fn add_then_read(edit rows: Alignment<Int>, name: Str, cells: [Int], other: Str) -> List<Int> {
  claim succeeds == (not (old rows).has(name) and (other == name or (old rows).has(other)))
  claim if succeeds { result.size == max((old rows).width, cells.size) }

  rows.add_padded(name, cells, 0)
  rows.padded(other, rows.all_columns(), 0)
}

// A row reads back as the cells that it was added from, and then blanks up to the edge.
pub fn read_back(edit rows: Alignment<Int>, name: Str, cells: [Int], blank: Int) -> List<Int> {
  claim succeeds == not (old rows).has(name)
  claim if succeeds {
    result.size >= cells.size
      and every column, cell in result { cell == (cells.get(column) else blank) }
  }

  rows.add_padded(name, cells, blank)
  rows.padded(name, rows.all_columns(), blank)
}

// A cell that was marked as a gap is never taken for an item. This law is about floats, since those
// have a value that `==` can't find.
pub fn add_floats(edit rows: Alignment<F64>, name: Str, cells: [F64], blank: F64) {
  claim succeeds == not ((old rows).has(name) or blank.is_nan())
  claim if succeeds {
    every column, cell in cells {
      if identical(cell, blank) { rows.is_gap(name, column) }
    }
  }

  rows.add_padded(name, cells, blank)
}

// A row that's saved as its items and its gaps can always be loaded again, and loses nothing.
pub fn save_then_load(edit rows: Alignment<Int>, name: Str) {
  claim succeeds == (old rows).has(name)
  claim rows == old rows

  gaps = rows.gaps(name)
  items = rows.remove_row(name)
  rows.add_row(name, items, gaps)
  proof gaps_place_items(rows, old rows, name)
  proof equals_by_looks(rows, old rows)
}

// Nor does a row that's saved as its cells, if the blank is none of its items.
pub fn save_cells_then_load(edit rows: Alignment<Int>, name: Str, blank: Int) {
  proved require rows.has(name) and not rows.items(name).has(blank)
  claim succeeds
  claim rows == old rows

  cells = rows.padded(name, rows.all_columns(), blank)
  _ = rows.remove_row(name)
  rows.add_padded(name, cells, blank)
  proof gaps_place_items(rows, old rows, name)
  proof equals_by_looks(rows, old rows)
}

// Keeping a copy never copies an item, or this wouldn't compile for items that can't be copied. The
// gap edits take those items too, so they can't copy any either.
pub fn keep_copy<T: Owned>(rows: Alignment<T>) -> Alignment<T> {
  claim identical(result, rows)

  copy rows
}
