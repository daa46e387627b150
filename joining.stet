// The call that makes one alignment out of two.

part of alignment

// Joins two alignments that both have the row `common`, with the same items in it. The result has
// this one's rows and then the other's, and each side's rows stay lined up as they were.
//
// The two columns that hold an item of the common row become one. Nothing says that the columns
// where it has gaps correspond, so those stay apart, with this alignment's on the left.
pub fn Alignment.join<T: Owned + Copy + Equal>(
  self,
  other: Alignment<T>,
  common: Str,
) -> Alignment<T> fails Problem {
  spec width = @width + other.width - @size_of(common)

  claim terminates
  claim succeeds
    == (@has(common)
      and other.has(common)
      and @rows[common].items == other.rows[common].items
      and width <= max_width
      and every name: Text { name == common or not (@has(name) and other.has(name)) })
  claim if fails problem {
    match problem {
      :no_such_row(bad) => bad == common and not (@has(common) and other.has(common))
      :rows_differ(position) => @has(common)
        and other.has(common)
        and first_differ_at(@rows[common].items, other.rows[common].items, position)
      :duplicate_row(bad) => bad != common and @has(bad) and other.has(bad)
      :too_wide => width > max_width
      else => false
    }
  }

  claim if succeeds {
    result.width == width and every name: Text {
      result.has(name) == (@has(name) or other.has(name))
        and if result.has(name) {
          identical(
            result.rows[name].items,
            if @has(name) { @rows[name].items } else { other.rows[name].items },
          )
        }
    }
  }

  claim if succeeds {
    result.names() == @names() + other.names().filter(name => name != common)
  }

  claim if succeeds { result.lines_up_as(self) and result.lines_up_as(other) }
  claim if succeeds { result.meets_only_at(common, self, other) }
  claim if succeeds { result.has_left_first(common, self, other) }

  left = @row(common)
  right = other.row(common)
  if left.items != right.items {
    fail Problem.rows_differ(left.items.common_prefix(right.items).size)
  }

  for name, _ in other.rows {
    if name != common and @has(name) { fail Problem.duplicate_row(name) }
  }

  if @width + other.width - left.layout.size > max_width { fail Problem.too_wide }
  merged = merge(left.layout, @width, right.layout, other.width)
  var joined = Alignment<T> { width: merged.width, rows: Map() }
  joined.add_rows_of(self, merged.left)
  spec first_side = joined
  prove first_side.names() == @names()  // None was left out, since the join began with no rows.
  joined.add_rows_of(other, merged.right)

  // The common row is the only one of the other's that was already there.
  proof filter_same(other.rows.keys(), name => not first_side.has(name), name => name != common)

  // The common row came from the left, but it's also where the right's map would have put it.
  prove joined.follows(self, merged.left) and joined.follows(other, merged.right)
  proof keeps_lined_up(joined, self, merged.left)
  proof keeps_lined_up(joined, other, merged.right)
  proof adds_no_meetings(joined, common, self, other, merged)
  proof puts_left_first(joined, common, self, other, merged)
  joined
}

// Adds each of `side`'s rows that isn't here yet, with its columns moved to where `map` puts them.
fn Alignment.add_rows_of<T: Owned + Copy>(edit self, side: Alignment<T>, map: Layout) {
  proved require map.size == side.width, map.fits(@width)
  claim @width == old @width
  claim @names() == (old self).names() + side.names().filter(name => not (old self).has(name))
  claim every name: Text {
    if side.has(name) and not (old self).has(name) {
      @has(name) and @rows[name].is_spread_of(side.rows[name], map)
    } else {
      identical(@rows.get(name), (old @rows).get(name))
    }
  }

  for name, row in side.rows {
    invariant @rows.keys()
      == (old @rows).keys()
        + side.rows.keys()[..side.rows.size - _rest.size()].filter(done => not (old self).has(done))
    invariant every done: Text {
      if side.has(done) and not _rest.has(done) and not (old self).has(done) {
        @has(done) and @rows[done].is_spread_of(side.rows[done], map)
      } else {
        identical(@rows.get(done), (old @rows).get(done))
      }
    }

    if not @rows.has(name) {
      @rows[name] = Row { items: row.items, layout: row.layout.spread(map) }
    }
  }
}
