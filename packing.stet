// The group edit that pushes items together at one side of a span.
//
// A group has to stay lined up, so its items move a whole column at a time. The columns where any
// of its rows has an item are put side by side, and a row that has a gap in one of those keeps it.

part of alignment

pub type Side = left | right

// Moves the items that a group has in some columns as far toward one side of those columns as they
// can go while staying lined up. The columns that are blank in the whole group collect at the other
// side.
pub fn Alignment.pack_group(edit self, group: [Str], columns: Span, side: Side) fails Problem {
  spec before = old self

  claim terminates
  claim succeeds == (before.has_all(group) and columns.is_within(before.width))
  claim if fails problem {
    match problem {
      :no_such_row(bad) => group.has(bad) and not before.has(bad)
      :bad_span(bad) => bad == columns and not columns.is_within(before.width)
      else => false
    }
  }

  claim if fails { identical(self, before) }
  claim @names() == before.names()
  claim @has_items_of(before) and @differs_only_among(group, before) and @width == before.width
  claim @keeps_group_lined_up(group, before)
  claim @differs_only_within(columns, before)
  claim if succeeds { @is_packed(group, columns, side) }

  members = @members(group)
  columns.check_within(@width)

  var blocks = List<Span>()
  for name in members { add_blocks(edit blocks, @rows[name].layout_in(columns)) }
  filled = overlay(blocks, @width)
  start = match side {
    :left => columns.start
    :right => columns.end - filled.size
  }

  for name in members { @rows[name].pack(columns, filled, start) }
}

// Returns a layout of just the items that are in some columns, each still in its column.
fn Row.layout_in(self, columns: Span) -> Layout {
  require columns.is_within(max_width)

  inside = @positions_in(columns)
  var placed = Layout.solid(0)
  placed.append(@layout, inside.start, inside.end, 0)
  placed
}

// Moves the items that are in some columns, by putting `filled`'s columns side by side from
// `start`.
fn Row.pack(edit self, columns: Span, filled: Layout, start: Int) {
  require columns.is_within(max_width)

  inside = @positions_in(columns)
  gathered = @layout_in(columns).gather(filled)
  var placed = Layout.solid(0)
  placed.append(@layout, 0, inside.start, 0)
  placed.append(gathered, 0, gathered.size, start)
  placed.append(@layout, inside.end, @layout.size, 0)
  @layout = placed
}

// The items that were in the columns still are, and no other item has moved.
pub spec fn Alignment.differs_only_within(self, columns: Span, before: Alignment<T>) -> Bool {
  every name: Text {
    every position in 0..before.size_of(name) {
      was = before.where_is(name, position)
      now = @where_is(name, position)
      if columns.has(was) { columns.has(now) } else { now == was }
    }
  }
}

// None of the group's items in the columns can take a step toward the side, since it would leave
// them, or enter one where the group has an item.
pub spec fn Alignment.is_packed(self, group: [Str], columns: Span, side: Side) -> Bool {
  every column in columns.start..columns.end {
    next = if side is :left { column - 1 } else { column + 1 }
    @is_blank(group, column) or not (columns.start <= next < columns.end and @is_blank(group, next))
  }
}
