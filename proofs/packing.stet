// Lemmas for the claims in packing.stet.

part of alignment

// The layout has an item in just those of the columns where the group has one.
spec fn Alignment.fills(self, group: [Str], columns: Span, filled: Layout) -> Bool {
  @has_all(group)
    and columns.is_within(@width)
    and filled.fits(@width)
    and every column in 0..@width {
      filled.is_gap(column) == (not columns.has(column) or @is_blank(group, column))
    }
}

proof fn fits_in_span<T: Owned>(rows: Alignment<T>, group: [Str], columns: Span, filled: Layout) {
  require rows.fills(group, columns, filled)
  claim every position in 0..filled.size { columns.start <= filled.column(position) < columns.end }
  claim filled.size <= columns.end - columns.start

  if filled.size > 0 {
    prove not filled.is_gap(filled.column(0)) and not filled.is_gap(filled.column(filled.size - 1))
  }
}

// In a packed group, the `count` filled columns that are nearest the side have no gaps on that
// side.
proof fn packed_has_no_gaps<T: Owned>(
  rows: Alignment<T>,
  group: [Str],
  columns: Span,
  side: Side,
  filled: Layout,
  count: Int,
) {
  require rows.fills(group, columns, filled), 0 <= count <= filled.size
  claim if rows.is_packed(group, columns, side) and count > 0 {
    match side {
      :left => filled.column(count - 1) == columns.start + count - 1
      :right => filled.column(filled.size - count) == columns.end - count
    }
  }

  if rows.is_packed(group, columns, side) and count > 0 {
    packed_has_no_gaps(rows, group, columns, side, filled, count - 1)
    column = filled.column(if side is :left { count - 1 } else { filled.size - count })
    prove not filled.is_gap(column)
  }
}

// Packing each of a group's rows by the columns that the group fills is a pack of the group.
proof fn packs_group<T: Owned>(
  rows: Alignment<T>,
  before: Alignment<T>,
  group: [Str],
  columns: Span,
  side: Side,
  filled: Layout,
  start: Int,
) {
  require before.fills(group, columns, filled),
    rows.has_items_of(before),
    rows.differs_only_among(group, before)
  require start == if side is :left { columns.start } else { columns.end - filled.size }
  require every name in group {
    rows.rows.has(name)
      and before.rows.has(name)
      and rows.rows[name].is_pack_of(before.rows[name], columns, filled, start)
  }

  claim rows.keeps_group_lined_up(group, before)
  claim rows.differs_only_within(columns, before)
  claim rows.is_packed(group, columns, side)

  fits_in_span(before, group, columns, filled)
  prove every column in start..start + filled.size { not rows.is_blank(group, column) } by {
    prove not before.is_blank(group, filled.column(column - start))
  }

  // The group is blank in all of the span's other columns.
  prove every column in columns.start..columns.end {
    rows.is_blank(group, column) or start <= column < start + filled.size
  }
}
