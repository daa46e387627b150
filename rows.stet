// The calls that add and remove rows.

part of alignment

// Adds a row whose items fill the columns that `gaps` leaves free. The gaps go from left to right,
// as `Alignment.gaps` returns them. If the row is shorter or longer than the others, whichever is
// shorter gets gaps at its end.
pub fn Alignment.add_row(edit self, name: Str, take items: List<T>, gaps: [Span] = [])
    fails Problem {
  spec length = (old items).size + total_size(gaps)

  claim succeeds
    == (not (old self).has(name) and can_go_among(gaps, (old items).size) and length <= max_width)
  claim if fails problem {
    match problem {
      :duplicate_row(taken) => taken == name and (old self).has(name)
      :bad_span(bad) => any index, gap in gaps {
        gap == bad and not is_placeable(gaps, index, (old items).size)
      }
      :too_wide => any count in 0..=gaps.size {
        (old items).size + total_size(gaps[..count]) > max_width
      }
      else => false
    }
  }

  claim if fails { identical(self, old self) }
  claim if gaps.is_empty() { fails == (old self).has(name) }
  claim if succeeds {
    identical(@rows[name].items, old items) and @differs_only_in(name, old self)
  }

  claim if succeeds { @names() == (old self).names() + [name] }
  claim if succeeds {
    @width == max(old @width, length) and every column in 0..@width {
      @is_gap(name, column) == (column >= length or covers(gaps, column))
    }
  }

  if @has(name) { fail Problem.duplicate_row(name) }
  var placed = Layout.solid(0), column: Size = 0
  for index, gap in gaps {
    invariant placed.size <= items.size and placed.fits(column)
    invariant column == if index == 0 { 0 } else { gaps[index - 1].end }
    invariant column == placed.size + total_size(gaps[..index])
    invariant column + items.size - placed.size <= max_width
    invariant every done in 0..index { is_placeable(gaps, done, items.size) }
    invariant every done in 0..index { gaps[done].end <= column }
    invariant every done in 0..column { placed.is_gap(done) == covers(gaps[..index], done) }

    // A gap can't overlap the one before it, or start beyond where the items can reach.
    row_end = column + items.size - placed.size
    if not (column <= gap.start <= row_end and gap.start <= gap.end) { fail Problem.bad_span(gap) }
    if gap.end - gap.start > max_width - row_end { fail Problem.too_wide }
    placed.push(column, gap.start - column)
    column = gap.end
  }

  remaining = items.size - placed.size
  placed.push(column, remaining)
  @width = max(@width, column + remaining)
  @rows[name] = Row { items: Frozen.of(items), layout: placed }
}

// Adds a row as `add_row` does, from cells in which `blank` stands for a gap, as '-' does in
// "GA-T". A cell that equals the blank is always a gap, so use `add_row` if an item might.
pub fn Alignment.add_padded<T: Owned + Copy + Equal>(edit self, name: Str, cells: [T], blank: T)
    fails Problem {
  claim succeeds == (not (old self).has(name) and blank == blank)
  claim if fails {
    if (old self).has(name) { fails :duplicate_row(name) } else { fails :bad_blank }
  }

  claim if fails { identical(self, old self) }
  claim if succeeds {
    @width == max(old @width, cells.size) and @differs_only_in(name, old self)
  }

  claim if succeeds { @names() == (old self).names() + [name] }
  claim if succeeds {
    identical(@rows[name].items, cells.filter(cell => cell != blank))
  }

  claim if succeeds {
    every column in 0..@width {
      if cells.get(column) is some(cell) and cell != blank {
        @holds(name, column, cell)
      } else {
        @is_gap(name, column)
      }
    }
  }

  if @has(name) { fail Problem.duplicate_row(name) }

  // No cell equals a NaN, so with that as the blank, every gap would be stored as an item.
  if blank != blank { fail Problem.bad_blank }

  var items = List<T>(), placed = Layout.solid(0)
  for column, cell in cells {
    invariant placed.size == items.size and placed.fits(column)
    invariant every position, item in items { identical(cells[placed.column(position)], item) }
    invariant every done in 0..column { placed.is_gap(done) == (cells[done] == blank) }

    if cell != blank {
      items.push(cell)
      placed.push(column, 1)
    }
  }

  @width = max(@width, cells.size)
  @rows[name] = Row { items: Frozen.of(items), layout: placed }
}

// Removes a row and returns its items. The other rows and the width stay as they are. The items
// are copied if another alignment still shares them.
pub fn Alignment.remove_row<T: Owned + Copy>(edit self, name: Str) -> List<T> fails Problem {
  spec before = old self

  claim succeeds == before.has(name)
  claim succeeds or fails :no_such_row(name)
  claim if fails { identical(self, before) }
  claim @width == before.width and not @has(name) and @differs_only_in(name, before)
  claim if succeeds { identical(result, before.rows[name].items) }
  claim @names() == before.names().filter(other => other != name)

  // Only `retain` keeps the other rows in order, and it doesn't return what it drops. So this keeps
  // a pointer to the items, and takes them out of it once the row has let go of them.
  items = copy @row(name).items
  proof filters_by_key(@rows.entry_list(), name)
  @rows.retain((other, _) => other != name)
  items.into_owned()
}
