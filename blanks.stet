// The calls that find columns with no items in them, and drop them.
//
// They lay the rows over each other, to make one layout that has an item in every column where any
// of the rows has one. Its gaps are the blank columns.

part of alignment

// Returns the columns where none of a group's rows has an item, as whole runs from left to right.
pub fn Alignment.blank_columns(self, group: [Str]) -> List<Span> fails Problem {
  claim terminates
  claim succeeds == @has_all(group)
  claim if fails problem {
    problem is :no_such_row(bad) and group.has(bad) and not @has(bad)
  }

  claim if succeeds {
    every column in 0..@width { covers(result, column) == @is_blank(group, column) }
  }

  claim if succeeds { are_whole_runs(result, @width) }

  members = @members(group)
  var blocks = List<Span>()
  for name in members {
    invariant are_within(blocks, @width)
    invariant every column in 0..@width {
      covers(blocks, column)
        == any done in group { not _rest.has(done) and not @is_gap(done, column) }
    }

    add_blocks(edit blocks, @row(name).layout)
  }

  gaps_in(overlay(blocks, @width), @width)
}

// Removes the columns of a span that are blank in every row. Returns their runs from left to right,
// numbered as they were before the call.
pub fn Alignment.drop_blank_columns(edit self, columns: Span) -> ignorable List<Span>
    fails Problem {
  spec before = old self

  claim terminates
  claim succeeds == columns.is_within(before.width)
  claim succeeds or fails :bad_span(columns)
  claim if fails { identical(self, before) }
  claim @names() == before.names() and @has_items_of(before)
  claim if succeeds {
    every column in 0..before.width {
      covers(result, column)
        == (columns.has(column) and every name, _ in before.rows { before.is_gap(name, column) })
    }
  }

  claim if succeeds {
    are_whole_runs(result, before.width) and @width == before.width - total_size(result)
  }

  claim if succeeds {
    every name, row in before.rows {
      every position in 0..row.items.size {
        was = before.where_is(name, position)
        @where_is(name, position) == was - size_before(result, was)
      }
    }
  }

  claim @lines_up_as(before)

  columns.check_within(@width)

  // The columns outside the span are kept just as if they had items.
  var blocks: List<Span> = [Span(0, columns.start), Span(columns.end, @width)]
  for _, row in @rows {
    invariant every column in 0..@width {
      covers(blocks, column)
        == (not columns.has(column)
          or any name, done in @rows { not _rest.has(name) and not done.layout.is_gap(column) })
    }

    add_blocks(edit blocks, row.layout)
  }

  kept = overlay(blocks, @width)
  dropped = gaps_in(kept, @width)
  for _, edit row in @rows { row.layout = row.layout.gather(kept) }
  @width = kept.size
  dropped
}

// Adds the columns of each block of items that has no gaps inside it.
fn add_blocks(edit blocks: List<Span>, placed: Layout) {
  claim every column in 0..max_width {
    covers(blocks, column) == (covers(old blocks, column) or not placed.is_gap(column))
  }

  claim every block in blocks { (old blocks).has(block) or block.is_within(placed.end()) }

  var position: Size = 0
  while position < placed.size {
    invariant every done in 0..max_width {
      covers(blocks, done)
        == (covers(old blocks, done)
          or (done < placed.gap_start(position) and not placed.is_gap(done)))
    }

    decreases placed.size - position

    column = placed.column_of(position)
    count = placed.block_size(position)
    prove every inside in column..column + count { not placed.is_gap(inside) } by {
      prove placed.column(position + inside - column) == inside
    }

    blocks.push(Span(column, column + count))
    position += count
  }
}

// Returns a layout with an item in each column that any of the blocks has. They may overlap.
fn overlay(take blocks: List<Span>, width: Size) -> Layout {
  proved require are_within(blocks, width)
  claim result.fits(width)
  claim every column in 0..width { result.is_gap(column) == not covers(old blocks, column) }

  blocks.sort_by_int(block => block.start)
  var filled = Layout.solid(0)
  for index, block in blocks {
    invariant every column in 0..width {
      filled.is_gap(column) == not covers(blocks[..index], column)
    }

    // An earlier block reaches the end, and starts no later than this one. So any part of this one
    // that's before the end is already filled.
    invariant filled.end() == 0 or any done in blocks[..index] { done.end == filled.end() }

    start = max(block.start, filled.end())
    if start < block.end { filled.push(start, block.end - start) }
  }

  filled
}

spec fn are_within(blocks: [Span], width: Int) -> Bool {
  every block in blocks { 0 <= block.start <= block.end <= width }
}
