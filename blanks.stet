// The calls that find columns with no items in them.
//
// They lay the rows over each other, to make one layout that has an item in every column where any
// of the rows has one. Its gaps are the blank columns.

part of alignment

// Returns the columns where none of a group's rows has an item, as whole runs from left to right.
pub fn Alignment.blank_columns(self, group: [Str]) -> List<Span> fails Problem {
  claim terminates
  claim succeeds == @has_all(group)
  claim if fails problem {
    problem is :no_such_row(bad) and group.has(bad) and not @has(bad)
  }

  claim if succeeds {
    every column in 0..@width { covers(result, column) == @is_blank(group, column) }
  }

  claim if succeeds { are_whole_runs(result, @width) }

  var blocks = List<Span>()
  for name in @members(group) { add_blocks(edit blocks, @rows[name].layout) }
  gaps_in(overlay(blocks), @width)
}

// Adds the columns of each block of items that has no gaps inside it.
fn add_blocks(edit blocks: List<Span>, placed: Layout) {
  var position: Size = 0
  while position < placed.size {
    decreases placed.size - position

    column = placed.column_of(position)
    count = placed.block_size(position)
    blocks.push(Span(column, column + count))
    position += count
  }
}

// Returns a layout with an item in each column that any of the blocks has. They may overlap.
fn overlay(take blocks: List<Span>) -> Layout {
  blocks.sort_by_int(block => block.start)
  var filled = Layout.solid(0)
  for block in blocks {
    start = max(block.start, filled.end())
    if start < block.end { filled.push(start, block.end - start) }
  }

  filled
}
