// A plain version of the package, written from the spec. It stores every cell of every row, and
// calls none of the package's code.

import alignment { Place, Problem, Side, Span }

pub const blank = -1

// Each cell is an item or `blank`.
pub data Grid { rows: List<List<Int>>, width: Int }

// Writes out a row from its items and its runs of gaps.
pub fn cells_of(items: [Int], gaps: [Span]) -> List<Int> fails Problem {
  var cells = List<Int>(), waiting = items.reversed()
  for gap in gaps {
    if gap.start < cells.size or gap.end < gap.start { fail :bad_span(gap) }
    while cells.size < gap.start { cells.push(waiting.pop() else fail :bad_span(gap)) }
    cells.grow_to(gap.end, blank)
  }

  cells + waiting.reversed()
}

// Adds gaps at the ends of the rows, until all are as long as the longest.
pub fn Grid.fill_out(edit self) {
  for row in @rows { @width = max(@width, row.size) }
  for edit row in @rows { row.grow_to(@width, blank) }
}

// Returns the columns that hold a row's items.
pub fn Grid.taken(self, row: Int) -> List<Int> {
  List.filled_by(@width, column => column).filter(column => @rows[row][column] != blank)
}

pub fn Grid.is_blank(self, group: [Int], column: Int) -> Bool {
  group.all(row => @rows[row][column] == blank)
}

pub fn Grid.locate(self, row: Int, column: Int) -> Place {
  taken = @taken(row)
  if taken.find(column) is some(position) { return :item(position) }
  :gap(taken.find_last_where(other => other < column), taken.find_where(other => other > column))
}

pub fn Grid.carry_span(self, source: Int, span: Span, target: Int) -> Span {
  first = @taken(source).get(span.start) else @width
  start = @taken(target).count(column => column < first)
  if span.start == span.end { return Span { start, end: start } }
  last = @taken(source)[span.end - 1]
  Span { start, end: start + @taken(target).count(column => first <= column <= last) }
}

// Each edit takes the same arguments as the package's, with a row's index for its name, and is
// refused by failing with the same `Problem`. If several arguments are bad, the package may name
// any of them, so these check them in the order that it does.

fn check_span(span: Span, size: Int) fails Problem {
  if not (0 <= span.start <= span.end <= size) { fail :bad_span(span) }
}

fn Grid.check_opening(self, column: Int, count: Int) fails Problem {
  if column < 0 or column > @width { fail :no_such_column(column) }
  if count < 0 { fail :negative_count(count) }
}

fn Grid.check_closing(self, group: [Int], column: Int, count: Int) fails Problem {
  @check_opening(column, count)
  if column + count > @width { fail :no_such_column(@width) }
  for closing in column..column + count {
    if not @is_blank(group, closing) { fail :not_a_gap(closing) }
  }
}

pub fn Grid.open_gap(edit self, row: Int, column: Int, count: Int) fails Problem {
  @check_opening(column, count)
  edit cells = @rows[row]
  for _ in 0..count { cells.insert(column, blank) }
  while cells.size > max(@width, column + count) and cells.last() == blank { cells.pop() }
  @fill_out()
}

pub fn Grid.close_gap(edit self, row: Int, column: Int, count: Int) fails Problem {
  @check_closing([row], column, count)
  @rows[row].remove_range(column, column + count)
  @fill_out()
}

pub fn Grid.cut(edit self, columns: Span) -> Grid fails Problem {
  check_span(columns, @width)
  piece = @rows.map(row => copy row[columns.start..columns.end])
  for edit row in @rows { row.remove_range(columns.start, columns.end) }
  @width -= columns.end - columns.start
  Grid { rows: piece, width: columns.end - columns.start }
}

// Moves the block one column at a time, for as long as the cell ahead of it is blank.
pub fn Grid.slide(edit self, row: Int, block: Span, distance: Int) -> Int fails Problem {
  check_span(block, @taken(row).size)
  var moved = 0
  while moved != distance and block.start < block.end {
    first = @taken(row)[block.start]
    last = @taken(row)[block.end - 1]
    (ahead, behind) = if distance > 0 { (last + 1, first) } else { (first - 1, last) }
    if @rows[row].get(ahead) != blank { break }
    @rows[row].remove(ahead)
    @rows[row].insert(behind, blank)
    moved += distance.sign()
  }

  moved
}

pub fn Grid.open_group_gap(edit self, group: [Int], column: Int, count: Int) fails Problem {
  @check_opening(column, count)
  for row in 0..@rows.size {
    if group.has(row) { @open_gap(row, column, count) }
  }
}

pub fn Grid.close_group_gap(edit self, group: [Int], column: Int, count: Int) fails Problem {
  @check_closing(group, column, count)
  for row in 0..@rows.size {
    if group.has(row) { @close_gap(row, column, count) }
  }
}

// Moves the block one column at a time, for as long as the column ahead of it is blank in the
// group.
pub fn Grid.slide_group(edit self, group: [Int], columns: Span, distance: Int) -> Int
    fails Problem {
  check_span(columns, @width)
  block = List
    .filled_by(@width, column => column)
    .filter(column => columns.start <= column < columns.end and not @is_blank(group, column))
  var moved = 0
  while moved != distance and not block.is_empty() {
    first = block[0] + moved
    last = block[block.size - 1] + moved
    (ahead, behind) = if distance > 0 { (last + 1, first) } else { (first - 1, last) }
    if not (0 <= ahead < @width and @is_blank(group, ahead)) { break }
    for row, edit cells in @rows {
      if not group.has(row) { continue }
      cells.remove(ahead)
      cells.insert(behind, blank)
    }

    moved += distance.sign()
  }

  moved
}

// Moves the group's cells a step toward the side wherever the column ahead is blank in the group,
// as many times over as the span has columns.
pub fn Grid.pack_group(edit self, group: [Int], columns: Span, side: Side) fails Problem {
  check_span(columns, @width)
  for _ in columns.start..columns.end {
    for column in columns.start + 1..columns.end {
      if not @is_blank(group, if side is :left { column - 1 } else { column }) { continue }
      for row, edit cells in @rows {
        if group.has(row) { cells.swap(column - 1, column) }
      }
    }
  }
}

// Looks at each column of the span in turn.
pub fn Grid.blank_columns(self, group: [Int], columns: Span) -> List<Span> {
  var runs = List<Span>()
  for column in columns.start..columns.end {
    if not @is_blank(group, column) { continue }
    if runs.last()?.end == column {
      runs[runs.size - 1].end += 1
    } else {
      runs.push(Span { start: column, end: column + 1 })
    }
  }

  runs
}

pub fn Grid.drop_blank_columns(edit self, columns: Span) -> List<Span> fails Problem {
  check_span(columns, @width)
  runs = @blank_columns(List.filled_by(@rows.size, row => row), columns)
  for run in runs.reversed() { _ = @cut(run) }
  runs
}

// Joins two grids whose first rows have the same items, by taking a column at a time.
pub fn Grid.join(self, other: Grid) -> Grid {
  var joined = Grid { rows: List.filled(@rows.size + other.rows.size - 1, List<Int>()), width: 0 }
  var left = 0, right = 0
  while left < @width or right < other.width {
    only_left = @rows[0].get(left) == blank
    only_right = not only_left and other.rows[0].get(right) == blank
    cells = @rows.map(row => if only_right { blank } else { row[left] })
      + other.rows[1..].map(row => if only_left { blank } else { row[right] })

    for row, cell in cells { joined.rows[row].push(cell) }
    joined.width += 1
    if not only_right { left += 1 }
    if not only_left { right += 1 }
  }

  joined
}
