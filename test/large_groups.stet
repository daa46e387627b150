// Edits groups and drops blank columns, first in a few long rows and then in very many short ones.
// A call that took a cut or a slide for each run, or visited every run for each row, wouldn't
// finish.

import alignment { Alignment, Side, Span }
import ./helpers/checks { confirm }

const run_count = 100_000
const row_count = 200_000

// In every 60 columns, each row has a gap of 10 that starts at 40, 41 or 42. So 42..50 are blank.
fn check_long_rows() {
  var rows = Alignment<u8>.new()
  for row in 0..20 {
    gaps = List.filled_by(run_count, at => Span(at * 60 + 40 + row % 3, at * 60 + 50 + row % 3))
    rows.add_row("{row}", List.filled(run_count * 50, u8('G')), gaps)
  }

  group = rows.names()
  blanks = List.filled_by(run_count, at => Span(at * 60 + 42, at * 60 + 50))
  confirm(rows.blank_columns(group) == blanks, "the blank columns")
  for side in Side.all { check_long_pack(copy rows, side) }

  rows.open_group_gap(group, 0, 1 << 50)
  confirm(rows.slide_group(group, rows.all_columns(), Int.min_value()) == -(1 << 50), "the slide")
  rows.open_group_gap(group, 45, 1 << 50)
  rows.close_group_gap(group, 42, 1 << 50)

  tail = Span(run_count * 60, rows.width)
  confirm(rows.drop_blank_columns(rows.all_columns()) == blanks + [tail], "the dropped runs")
  confirm(rows.width == run_count * 52, "the width that's left")
  for row, name in group {
    gaps = List.filled_by(run_count, at => Span(at * 52 + 40 + row % 3, at * 52 + 42 + row % 3))
    confirm(rows.gaps(name) == gaps, "the gaps that are left")
  }
}

// The blank columns collect at one end, and each row keeps the other two of every ten gaps.
fn check_long_pack(take rows: Alignment<u8>, side: Side) {
  rows.pack_group(rows.names(), rows.all_columns(), side)
  confirm(rows.width == run_count * 60, "the width after a pack")

  start = if side is :left { 0 } else { run_count * 8 }
  packed = rows.slice(Span(start, start + run_count * 52))
  for row, name in rows.names() {
    gaps = List.filled_by(run_count, at => Span(at * 52 + 40 + row % 3, at * 52 + 42 + row % 3))
    confirm(packed.gaps(name) == gaps, "the gaps that a pack keeps")
  }
}

// Each row has one item, in a column of its own with a blank one before it.
fn check_many_rows() {
  var rows = Alignment<u8>.new()
  for row in 0..row_count { rows.add_row("{row}", "G".bytes, [Span(0, 2 * row + 1)]) }

  group = rows.names().reversed() + rows.names()
  rows.open_group_gap(group, 0, 3)
  rows.close_group_gap(group, 0, 2)
  confirm(rows.slide_group(group, rows.all_columns(), -1) == -1, "the slide of many rows")
  confirm(rows.blank_columns(group).size == row_count + 1, "the blank columns of many rows")
  check_many_packs(rows, group)

  // A small group's edit doesn't visit the other rows.
  for row in 0..row_count { rows.slide_group(["{row}"], rows.all_columns(), -1) }

  confirm(rows.drop_blank_columns(rows.all_columns()).size == row_count, "their dropped runs")
  for row in 0..row_count {
    confirm(rows.column_of("{row}", 0) == row, "an item's new column")
  }
}

// As one group, the items keep a column each. Packed a row at a time, they all come to share one.
fn check_many_packs(take rows: Alignment<u8>, group: [Str]) {
  rows.pack_group(group, rows.all_columns(), :left)
  for row in 0..row_count {
    confirm(rows.column_of("{row}", 0) == row, "an item's packed column")
    rows.pack_group(["{row}"], rows.all_columns(), :right)
  }

  confirm(rows.blank_columns(group) == [Span(0, rows.width - 1)], "the packs of single rows")
}

fn main() {
  check_long_rows()
  check_many_rows()
}
