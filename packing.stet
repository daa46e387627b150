// The group edit that pushes items together at one side of a span.
//
// A group has to stay lined up, so its items move a whole column at a time. The columns where any
// of its rows has an item are put side by side, and a row that has a gap in one of those keeps it.

part of alignment

pub type Side = left | right

// Moves the items that a group has in some columns as far toward one side of those columns as they
// can go while staying lined up. The columns that are blank in the whole group collect at the other
// side.
pub fn Alignment.pack_group(edit self, group: [Str], columns: Span, side: Side) fails Problem {
  spec before = old self

  claim terminates
  claim succeeds == (before.has_all(group) and columns.is_within(before.width))
  claim if fails problem {
    match problem {
      :no_such_row(bad) => group.has(bad) and not before.has(bad)
      :bad_span(bad) => bad == columns and not columns.is_within(before.width)
      else => false
    }
  }

  claim if fails { identical(self, before) }
  claim @names() == before.names()
  claim @has_items_of(before) and @differs_only_among(group, before) and @width == before.width
  claim @keeps_group_lined_up(group, before)
  claim @differs_only_within(columns, before)
  claim if succeeds { @is_packed(group, columns, side) }

  // This covers an empty span, and one where the group has no items.
  claim if before.is_packed(group, columns, side) { identical(self, before) }

  members = @members(group)
  columns.check_within(@width)
  filled = overlay(@layouts_of(members), columns)
  start = match side {
    :left => columns.start
    :right => columns.end - filled.size
  }

  for name in members {
    invariant @names() == before.names() and @has_items_of(before) and @width == before.width
    invariant every other: Text {
      if group.has(other) and not _rest.has(other) {
        @has(other)
          and before.has(other)
          and @rows[other].is_pack_of(before.rows[other], columns, filled, start)
      } else {
        identical(@rows.get(other), before.rows.get(other))
      }
    }

    invariant if is_solid_from(filled, start) { identical(self, before) }

    @row(name).pack(columns, filled, start)
  }

  // These follow the loop so that no `proved require` can rest on them (see definitions.stet).
  proof packed_has_no_gaps(before, group, columns, side, filled, filled.size)
  proof packs_group(self, before, group, columns, side, filled, start)
}

// Returns a layout of just the items that are in some columns, each still in its column.
fn Row.layout_in(self, columns: Span) -> Layout {
  require columns.is_within(max_width)
  claim result.fits(columns.end)
  claim result.size == @positions_in(columns).end - @positions_in(columns).start
  claim every position in 0..result.size {
    result.column(position) == @layout.column(@positions_in(columns).start + position)
  }

  claim every column in 0..max_width {
    result.is_gap(column) == (not columns.has(column) or @layout.is_gap(column))
  }

  inside = @positions_in(columns)
  var placed = Layout.solid(0)
  placed.append(@layout, inside.start, inside.end, 0)
  placed
}

// Moves the items that are in some columns, by putting `filled`'s columns side by side from
// `start`.
fn Row.pack(edit self, columns: Span, filled: Layout, start: Int) {
  require columns.is_within(max_width)
  proved require columns.start <= start and start + filled.size <= columns.end
  proved require every column in columns.start..columns.end {
    @layout.is_gap(column) or not filled.is_gap(column)
  }

  claim @is_pack_of(old self, columns, filled, start)
  claim @layout.fits(max((old @layout).end(), columns.end))
  claim if is_solid_from(filled, start) { identical(self, old self) } by {
    layout.columns_decide_runs(@layout, old @layout)
  }

  inside = @positions_in(columns)
  gathered = @layout_in(columns).gather(filled)
  var placed = Layout.solid(0)
  placed.append(@layout, 0, inside.start, 0)
  placed.append(gathered, 0, gathered.size, start)
  placed.append(@layout, inside.end, @layout.size, 0)
  @layout = placed
}
