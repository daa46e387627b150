// Several sequences, held in shared columns by putting gaps between their items.
//
// A row is known by its name. A *position* counts a row's own items, and a *column* counts its gaps
// too. Both start at 0. A call that fails changes nothing.

pub module

must only panic explicitly

import ./layout { Layout }
import ./merging { Merged, merge }

part editing, groups, packing, columns, blanks, joining, proofs/lemmas, proofs/packs

// The most columns that an alignment can have, which is also the size of the largest List.
pub const max_width = layout.max_width

// A range of positions or of columns, which includes its start and not its end.
pub data Span { start: Int, end: Int }

pub fn Span.new(start: Int, end: Int) -> Span { Span { start, end } }

// What a row has in a column: the position of an item, or a gap with the positions of the items
// around it. A gap at the row's start has nothing before it, and one at its end has nothing after.
pub type Place = item(Int) | gap(Int?, Int?)

pub type Problem =
  | no_such_row(Text)
  | duplicate_row(Text)
  | no_such_position(Int)
  | no_such_column(Int)
  | bad_span(Span)
  | bad_blank
  | negative_count(Int)
  | not_a_gap(Int)
  | rows_differ(Int)
  | too_wide

Problem is Shown {
  fn text(self) -> Text {
    match self {
      :no_such_row(name) => "there's no row named {name}"
      :duplicate_row(name) => "there's already a row named {name}"
      :no_such_position(position) => "the row has no item at position {position}"
      :no_such_column(column) => "there's no column {column}"
      :bad_span(span) => "the span {span.start}..{span.end} runs backward or is out of range"
      :bad_blank => "a blank has to equal itself, so it can't be a NaN or hold one"
      :negative_count(count) => "a count can't be negative, but it's {count}"
      :not_a_gap(column) => "the row has an item in column {column}"
      :rows_differ(position) => "the two copies of the common row differ at position {position}"
      :too_wide => "an alignment can't have more than {max_width} columns"
    }
  }
}

// An alignment's copies share its items, so each only has its own names and gaps.
type Row<T: Owned> { items: Frozen<List<T>>, layout: Layout }

Row is Equal

// The width is only stored here, and a row is blank from its last item to that edge. So all rows
// have the same number of columns, as long as their items are inside it.
pub type Alignment<T: Owned> { pub readonly width: Size, rows: Map<Text, Row<T>> }
  claim every _, row in @rows {
    row.layout.size == row.items.size and row.layout.fits(@width)
  }

// Equal alignments have the same width, and the same items in the same columns under each name. The
// order of their rows doesn't matter.
Alignment is Equal

// Returns an alignment with no rows and no columns.
pub fn Alignment.new() -> Alignment<T> {
  claim result.width == 0 and result.names().is_empty()

  Alignment { width: 0, rows: Map() }
}

// Adds a row whose items fill the columns that `gaps` leaves free. The gaps go from left to right,
// as `Alignment.gaps` returns them. If the row is shorter or longer than the others, whichever is
// shorter gets gaps at its end.
pub fn Alignment.add_row(edit self, name: Str, take items: List<T>, gaps: [Span] = [])
    fails Problem {
  spec length = (old items).size + total_size(gaps)

  claim succeeds
    == (not (old self).has(name) and can_go_among(gaps, (old items).size) and length <= max_width)
  claim if fails problem {
    match problem {
      :duplicate_row(taken) => taken == name and (old self).has(name)
      :bad_span(bad) => any index, gap in gaps {
        gap == bad and not is_placeable(gaps, index, (old items).size)
      }
      :too_wide => any count in 0..=gaps.size {
        (old items).size + total_size(gaps[..count]) > max_width
      }
      else => false
    }
  }

  claim if fails { identical(self, old self) }
  claim if gaps.is_empty() { fails == (old self).has(name) }
  claim if succeeds {
    identical(@rows[name].items, old items) and @differs_only_in(name, old self)
  }

  claim if succeeds { @names() == (old self).names() + [name] }
  claim if succeeds {
    @width == max(old @width, length) and every column in 0..@width {
      @is_gap(name, column) == (column >= length or covers(gaps, column))
    }
  }

  if @has(name) { fail Problem.duplicate_row(name) }
  var placed = Layout.solid(0), column: Size = 0
  for index, gap in gaps {
    invariant placed.size <= items.size and placed.fits(column)
    invariant column == if index == 0 { 0 } else { gaps[index - 1].end }
    invariant column == placed.size + total_size(gaps[..index])
    invariant column + items.size - placed.size <= max_width
    invariant every done in 0..index { is_placeable(gaps, done, items.size) }
    invariant every done in 0..index { gaps[done].end <= column }
    invariant every done in 0..column { placed.is_gap(done) == covers(gaps[..index], done) }

    // A gap can't overlap the one before it, or start beyond where the items can reach.
    row_end = column + items.size - placed.size
    if not (column <= gap.start <= row_end and gap.start <= gap.end) { fail Problem.bad_span(gap) }
    if gap.end - gap.start > max_width - row_end { fail Problem.too_wide }
    placed.push(column, gap.start - column)
    column = gap.end
  }

  remaining = items.size - placed.size
  placed.push(column, remaining)
  @width = max(@width, column + remaining)
  @rows[name] = Row { items: Frozen.of(items), layout: placed }
}

// Adds a row as `add_row` does, from cells in which `blank` stands for a gap, as '-' does in
// "GA-T". A cell that equals the blank is always a gap, so use `add_row` if an item might.
pub fn Alignment.add_padded<T: Owned + Copy + Equal>(edit self, name: Str, cells: [T], blank: T)
    fails Problem {
  claim succeeds == (not (old self).has(name) and blank == blank)
  claim if fails {
    if (old self).has(name) { fails :duplicate_row(name) } else { fails :bad_blank }
  }

  claim if fails { identical(self, old self) }
  claim if succeeds {
    @width == max(old @width, cells.size) and @differs_only_in(name, old self)
  }

  claim if succeeds { @names() == (old self).names() + [name] }
  claim if succeeds {
    identical(@rows[name].items, cells.filter(cell => cell != blank))
  }

  claim if succeeds {
    every column in 0..@width {
      if cells.get(column) is some(cell) and cell != blank {
        @holds(name, column, cell)
      } else {
        @is_gap(name, column)
      }
    }
  }

  if @has(name) { fail Problem.duplicate_row(name) }

  // No cell equals a NaN, so with that as the blank, every gap would be stored as an item.
  if blank != blank { fail Problem.bad_blank }

  var items = List<T>(), placed = Layout.solid(0)
  for column, cell in cells {
    invariant placed.size == items.size and placed.fits(column)
    invariant every position, item in items { identical(cells[placed.column(position)], item) }
    invariant every done in 0..column { placed.is_gap(done) == (cells[done] == blank) }

    if cell != blank {
      items.push(cell)
      placed.push(column, 1)
    }
  }

  @width = max(@width, cells.size)
  @rows[name] = Row { items: Frozen.of(items), layout: placed }
}

// Removes a row and returns its items. The other rows and the width stay as they are. The items
// are copied if another alignment still shares them.
pub fn Alignment.remove_row<T: Owned + Copy>(edit self, name: Str) -> List<T> fails Problem {
  spec before = old self

  claim succeeds == before.has(name)
  claim succeeds or fails :no_such_row(name)
  claim if fails { identical(self, before) }
  claim @width == before.width and not @has(name) and @differs_only_in(name, before)
  claim if succeeds { identical(result, before.rows[name].items) }
  claim @names() == before.names().filter(other => other != name)

  edit row = @rows.get(name) else fail Problem.no_such_row(name)
  removed = replace(edit row, Row { items: Frozen.of([]), layout: Layout.solid(0) })
  prove @rows.keys() == before.rows.keys()
  proof filters_by_key(@rows.entry_list(), name)
  @rows.retain((other, _) => other != name)
  removed.items.into_owned()
}

// Returns the rows' names, in the order that they were added.
pub fn Alignment.names(self) -> List<Text> { @rows.keys() }

pub fn Alignment.has(self, name: Str) -> Bool {
  claim result == any other, _ in @rows { other == name }

  @rows.has(name)
}

pub fn Alignment.all_columns(self) -> Span { Span(0, @width) }

// Returns a row's items, without its gaps.
pub fn Alignment.items(self, name: Str) -> [T] fails Problem {
  from self
  claim succeeds == @has(name)
  claim succeeds or fails :no_such_row(name)
  claim if succeeds { identical(result, @rows[name].items) }

  @row(name).items
}

// Returns the columns of each run of gaps in a row, from left to right. With `items`, that's all it
// takes to save the row.
pub fn Alignment.gaps(self, name: Str) -> List<Span> fails Problem {
  claim succeeds == @has(name)
  claim succeeds or fails :no_such_row(name)
  claim if succeeds {
    every column in 0..@width { covers(result, column) == @is_gap(name, column) }
  }

  claim if succeeds { are_whole_runs(result, @width) }
  claim if succeeds {
    can_go_among(result, @size_of(name)) and @size_of(name) + total_size(result) == @width
  }

  gaps_in(@row(name).layout, @width)
}

// Returns the column that holds the item at a position.
pub fn Alignment.column_of(self, name: Str, position: Int) -> Int fails Problem {
  claim succeeds == (@has(name) and 0 <= position < @size_of(name))
  claim if fails {
    if @has(name) { fails :no_such_position(position) } else { fails :no_such_row(name) }
  }

  claim if succeeds { result == @where_is(name, position) and 0 <= result < @width }

  row = @row(name)
  if not (0 <= position < row.layout.size) { fail Problem.no_such_position(position) }
  row.layout.column_of(position)
}

// Says what a row has in a column.
pub fn Alignment.locate(self, name: Str, column: Int) -> Place fails Problem {
  claim succeeds == (@has(name) and 0 <= column < @width)
  claim if fails {
    if @has(name) { fails :no_such_column(column) } else { fails :no_such_row(name) }
  }

  claim if succeeds { @is_place(name, column, result) }

  row = @row(name)
  @check_column(column)
  row.locate(column)
}

// Returns what each row has in a column, in the order of `names`, with none for a gap.
pub fn Alignment.column<T: Owned + Copy>(self, column: Int) -> List<T?> fails Problem {
  claim succeeds == (0 <= column < @width)
  claim succeeds or fails :no_such_column(column)
  claim if succeeds {
    result.size == @names().size and every index, name in @names() {
      if result[index] is some(item) { @holds(name, column, item) } else { @is_gap(name, column) }
    }
  }

  @check_column(column)
  @rows.map((_, row) => {
    if row.locate(column) is :item(position) { some(row.items[position]) } else { none }
  })
}

// Carries a position in one row to the place that it faces in another.
pub fn Alignment.carry(self, source: Str, position: Int, target: Str) -> Place fails Problem {
  claim succeeds == (@has(source) and @has(target) and 0 <= position < @size_of(source))
  claim if fails problem {
    match problem {
      :no_such_row(bad) => (bad == source or bad == target) and not @has(bad)
      :no_such_position(bad) =>
        bad == position and @has(source) and not (0 <= bad < @size_of(source))
      else => false
    }
  }

  claim if succeeds { @is_place(target, @where_is(source, position), result) }

  @locate(target, @column_of(source, position))
}

// Carries a span of positions in one row to the items that another has in the same columns, from
// that of the span's first item to that of its last. If those columns are all gaps, the result is
// the empty span between the two items around them. An empty span stays empty, and keeps to the
// left edge of the item at its position, or else to the alignment's end.
pub fn Alignment.carry_span(self, source: Str, span: Span, target: Str) -> Span fails Problem {
  claim succeeds == (@has(source) and @has(target) and span.is_within(@size_of(source)))
  claim if fails problem {
    match problem {
      :no_such_row(bad) => (bad == source or bad == target) and not @has(bad)
      :bad_span(bad) => bad == span and @has(source) and not bad.is_within(@size_of(source))
      else => false
    }
  }

  claim if succeeds and span.start < span.end {
    result.is_within(@size_of(target)) and every position in 0..@size_of(target) {
      (position < result.start) == (@where_is(target, position) < @where_is(source, span.start))
        and (position < result.end)
          == (@where_is(target, position) <= @where_is(source, span.end - 1))
    }
  }

  claim if succeeds and span.start == span.end {
    result.start == result.end
      and result.is_within(@size_of(target))
      and every position in 0..@size_of(target) {
        (position < result.start) == (@where_is(target, position) < @left_edge(source, span.start))
      }
  }

  @positions_in(target, @columns_of(source, span))
}

// Returns the columns that a span of positions covers, including any gaps between its items.
pub fn Alignment.columns_of(self, name: Str, span: Span) -> Span fails Problem {
  claim succeeds == (@has(name) and span.is_within(@size_of(name)))
  claim if fails {
    if @has(name) { fails :bad_span(span) } else { fails :no_such_row(name) }
  }

  claim if succeeds {
    result.is_within(@width)
      and result.start == @left_edge(name, span.start)
      and result.end
        == if span.start < span.end { @where_is(name, span.end - 1) + 1 } else { result.start }
  }

  row = @row(name)
  span.check_within(row.layout.size)
  start = if span.start < row.layout.size { row.layout.column_of(span.start) } else { @width }
  Span(start, if span.start < span.end { row.layout.column_of(span.end - 1) + 1 } else { start })
}

// Returns the positions of the items that a row has in some columns.
pub fn Alignment.positions_in(self, name: Str, columns: Span) -> Span fails Problem {
  claim succeeds == (@has(name) and columns.is_within(@width))
  claim if fails {
    if @has(name) { fails :bad_span(columns) } else { fails :no_such_row(name) }
  }

  claim if succeeds {
    result.is_within(@size_of(name)) and every position in 0..@size_of(name) {
      result.has(position) == columns.has(@where_is(name, position))
    }
  }

  row = @row(name)
  columns.check_within(@width)
  row.positions_in(columns)
}

// Returns what a row has in some columns, with `blank` for each gap. An item that equals the blank
// looks like a gap here, and `add_padded` would take it for one.
pub fn Alignment.padded<T: Owned + Copy>(self, name: Str, columns: Span, blank: T) -> List<T>
    fails Problem {
  claim terminates
  claim succeeds == (@has(name) and columns.is_within(@width))
  claim if fails {
    if @has(name) { fails :bad_span(columns) } else { fails :no_such_row(name) }
  }

  claim if succeeds {
    result.size == columns.end - columns.start and every position, item in @rows[name].items {
      column = @where_is(name, position)
      if columns.has(column) { identical(result[column - columns.start], item) }
    }
  }

  claim if succeeds {
    every offset, cell in result {
      if @is_gap(name, columns.start + offset) { identical(cell, blank) }
    }
  }

  row = @row(name)
  columns.check_within(@width)
  positions = row.positions_in(columns)
  var cells = List<T>(), position = positions.start
  cells.reserve_exact(columns.end - columns.start)
  while position < positions.end {
    invariant cells.size
      == if position == positions.start {
        0
      } else {
        row.layout.gap_start(position) - columns.start
      }

    invariant every done in positions.start..position {
      identical(cells[row.layout.column(done) - columns.start], row.items[done])
    }

    invariant every offset, cell in cells {
      if row.layout.is_gap(columns.start + offset) { identical(cell, blank) }
    }

    decreases positions.end - position

    count = min(row.layout.block_size(position), positions.end - position)
    cells.grow_to(row.layout.column_of(position) - columns.start, blank)
    prove every offset in cells.size..cells.size + count {
      not row.layout.is_gap(columns.start + offset)
    } by {
      prove row.layout.column(position + offset - cells.size) == columns.start + offset
    }

    cells.extend(row.items[position..position + count])
    position += count
  }

  cells.grow_to(columns.end - columns.start, blank)
  cells
}

fn Alignment.row(self, name: Str) -> edit Row<T> fails Problem {
  @rows.get(name) else fail Problem.no_such_row(name)
}

fn Alignment.check_column(self, column: Int) {
  if not (0 <= column < @width) { fail Problem.no_such_column(column) }
}

fn Row.locate(self, column: Size) -> Place {
  next = @layout.items_before(column)
  has_next = next < @layout.size
  if has_next and @layout.column_of(next) == column { return :item(next) }
  :gap(if next > 0 { next - 1 } else { none }, if has_next { next } else { none })
}

fn Row.positions_in(self, columns: Span) -> Span {
  require columns.is_within(max_width)
  claim every position in 0..@layout.size {
    (position < result.start) == (@layout.column(position) < columns.start)
      and (position < result.end) == (@layout.column(position) < columns.end)
  }

  Span(@layout.items_before(columns.start), @layout.items_before(columns.end))
}

// Returns a layout's runs of gaps, including any that's left at the end of `width` columns.
fn gaps_in(placed: Layout, width: Size) -> List<Span> {
  proved require placed.fits(width)
  claim every column in 0..width { covers(result, column) == placed.is_gap(column) }
  claim are_whole_runs(result, width)
  claim can_go_among(result, placed.size) and placed.size + total_size(result) == width
  claim every position in 0..placed.size {
    placed.column(position) == position + size_before(result, placed.column(position))
  }

  var gaps = List<Span>()
  placed.each_gap((start, end) => {
    // The list follows the stored runs one for one.
    invariant are_first_runs(gaps, placed)

    gaps.push(Span(start, end))
  })

  if placed.end() < width { gaps.push(Span(placed.end(), width)) }
  proof lists_every_gap(gaps, placed, width)
  gaps
}

// Other claims are written in terms of these two, so each has its own to hold its meaning.

pub fn Span.has(self, index: Int) -> Bool {
  claim result == not (index < @start or index >= @end)

  @start <= index < @end
}

fn Span.is_within(self, size: Int) -> Bool {
  claim result == not (@start < 0 or @end < @start or size < @end)

  0 <= @start <= @end <= size
}

fn Span.check_within(self, size: Int) {
  if not @is_within(size) { fail Problem.bad_span(self) }
}

// The claims are written in terms of these definitions.

// The number of items in a row.
pub spec fn Alignment.size_of(self, name: Str) -> Int { @rows.get(name)?.items.size else 0 }

// The column of a row's item.
pub spec fn Alignment.where_is(self, name: Str, position: Int) -> Int {
  if @rows.get(name) is some(row) { row.layout.column(position) } else { 0 }
}

// The number of columns in some spans that don't overlap.
pub spec fn total_size(spans: [Span]) -> Int { spans.sum(span => span.end - span.start) }

// One of the spans has the column.
pub spec fn covers(spans: [Span], column: Int) -> Bool {
  any span in spans { span.start <= column < span.end }
}

// The runs go from left to right within the width. Each is whole, since none is empty and no two
// touch.
pub spec fn are_whole_runs(runs: [Span], width: Int) -> Bool {
  every index, run in runs {
    (runs.get(index - 1)?.end else -1) < run.start < run.end <= width
  }
}

// These can be the gaps of a row of `size` items. They may be empty, and may touch.
pub spec fn can_go_among(gaps: [Span], size: Int) -> Bool {
  every index in 0..gaps.size { is_placeable(gaps, index, size) }
}

// A gap runs forward, follows the one before it, and leaves no more columns to its left than the
// items can fill.
spec fn is_placeable(gaps: [Span], index: Int, size: Int) -> Bool {
  gap = gaps.get(index) else return false
  (gaps.get(index - 1)?.end else 0) <= gap.start <= gap.end
    and gap.start - total_size(gaps[..index]) <= size
}

// The row has this item in the column.
pub spec fn Alignment.holds(self, name: Str, column: Int, item: T) -> Bool {
  any position in 0..@size_of(name) {
    @where_is(name, position) == column and identical(@rows[name].items[position], item)
  }
}

// The row has no item in the column.
pub spec fn Alignment.is_gap(self, name: Str, column: Int) -> Bool {
  every position in 0..@size_of(name) { @where_is(name, position) != column }
}

// The number of gaps just before a row's item, or at the row's end if the position is its size.
pub spec fn Alignment.gap_before(self, name: Str, position: Int) -> Int {
  start = if position == 0 { 0 } else { @where_is(name, position - 1) + 1 }
  end = if position == @size_of(name) { @width } else { @where_is(name, position) }
  end - start
}

// The column of a row's item, or the alignment's end if the position is the row's size.
pub spec fn Alignment.left_edge(self, name: Str, position: Int) -> Int {
  if position == @size_of(name) { @width } else { @where_is(name, position) }
}

// The column that follows a row's last item.
pub spec fn Alignment.end_of(self, name: Str) -> Int {
  if @size_of(name) == 0 { 0 } else { @where_is(name, @size_of(name) - 1) + 1 }
}

// Both have the same rows, with the same items in the same order.
pub spec fn Alignment.has_items_of(self, before: Alignment<T>) -> Bool {
  every name: Text {
    @has(name) == before.has(name)
      and if @has(name) { identical(@rows[name].items, before.rows[name].items) }
  }
}

// The place is the row's item in the column, or else its nearest item on each side that has one.
pub spec fn Alignment.is_place(self, name: Str, column: Int, place: Place) -> Bool {
  size = @size_of(name)
  match place {
    :item(position) => 0 <= position < size and @where_is(name, position) == column
    :gap(before, after) => {
      (before is none or before is some(left) and 0 <= left < size)
        and (after is none or after is some(right) and 0 <= right < size)
        and (before else -1) + 1 == (after else size)
        and every position in 0..size {
          if position < (after else size) {
            @where_is(name, position) < column
          } else {
            @where_is(name, position) > column
          }
        }
    }
  }
}

// Every row but one has the same items in the same columns.
pub spec fn Alignment.differs_only_in(self, name: Str, before: Alignment<T>) -> Bool {
  every other: Text {
    other == name or identical(@rows.get(other), before.rows.get(other))
  }
}

// Both have the same width, and the same items in the same columns under each name.
pub spec fn Alignment.looks_like(self, other: Alignment<T>) -> Bool {
  @width == other.width and @has_items_of(other) and every name: Text {
    every position in 0..@size_of(name) {
      @where_is(name, position) == other.where_is(name, position)
    }
  }
}
