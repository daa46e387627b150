// Several sequences, held in shared columns by putting gaps between their items.
//
// A row is known by its name. A *position* counts a row's own items, and a *column* counts its gaps
// too. Both start at 0. A call that fails changes nothing.

pub module

must only panic explicitly

import ./layout { Layout }
import ./merging { Merged, merge }

part rows, reading, carrying, editing, groups, packing, columns, blanks, joining
part proofs/lemmas, proofs/packs

// The most columns that an alignment can have, which is also the size of the largest List.
pub const max_width = layout.max_width

// A range of positions or of columns, which includes its start and not its end.
pub data Span { start: Int, end: Int }

pub fn Span.new(start: Int, end: Int) -> Span { Span { start, end } }

// What a row has in a column: the position of an item, or a gap with the positions of the items
// around it. A gap at the row's start has nothing before it, and one at its end has nothing after.
pub type Place = item(Int) | gap(Int?, Int?)

pub type Problem =
  | no_such_row(Text)
  | duplicate_row(Text)
  | no_such_position(Int)
  | no_such_column(Int)
  | bad_span(Span)
  | bad_blank
  | negative_count(Int)
  | not_a_gap(Int)
  | rows_differ(Int)
  | too_wide

Problem is Shown {
  fn text(self) -> Text {
    match self {
      :no_such_row(name) => "there's no row named {name}"
      :duplicate_row(name) => "there's already a row named {name}"
      :no_such_position(position) => "the row has no item at position {position}"
      :no_such_column(column) => "there's no column {column}"
      :bad_span(span) => "the span {span.start}..{span.end} runs backward or is out of range"
      :bad_blank => "a blank has to equal itself, so it can't be a NaN or hold one"
      :negative_count(count) => "a count can't be negative, but it's {count}"
      :not_a_gap(column) => "the row has an item in column {column}"
      :rows_differ(position) => "the two copies of the common row differ at position {position}"
      :too_wide => "an alignment can't have more than {max_width} columns"
    }
  }
}

// An alignment's copies share its items, so each only has its own names and gaps.
type Row<T: Owned> { items: Frozen<List<T>>, layout: Layout }

Row is Equal

// The width is only stored here, and a row is blank from its last item to that edge. So all rows
// have the same number of columns, as long as their items are inside it.
pub type Alignment<T: Owned> { pub readonly width: Size, rows: Map<Text, Row<T>> }
  claim every _, row in @rows {
    row.layout.size == row.items.size and row.layout.fits(@width)
  }

// Equal alignments have the same width, and the same items in the same columns under each name. The
// order of their rows doesn't matter.
Alignment is Equal

// Returns an alignment with no rows and no columns.
pub fn Alignment.new() -> Alignment<T> {
  claim result.width == 0 and result.names().is_empty()

  Alignment { width: 0, rows: Map() }
}

// Returns the rows' names, in the order that they were added.
pub fn Alignment.names(self) -> List<Text> { @rows.keys() }

pub fn Alignment.has(self, name: Str) -> Bool {
  claim result == any other, _ in @rows { other == name }

  @rows.has(name)
}

pub fn Alignment.all_columns(self) -> Span { Span(0, @width) }

fn Alignment.row(self, name: Str) -> edit Row<T> fails Problem {
  @rows.get(name) else fail Problem.no_such_row(name)
}

fn Alignment.check_column(self, column: Int) {
  if not (0 <= column < @width) { fail Problem.no_such_column(column) }
}

// Other claims are written in terms of these two, so each has its own to hold its meaning.

pub fn Span.has(self, index: Int) -> Bool {
  claim result == not (index < @start or index >= @end)

  @start <= index < @end
}

fn Span.is_within(self, size: Int) -> Bool {
  claim result == not (@start < 0 or @end < @start or size < @end)

  0 <= @start <= @end <= size
}

fn Span.check_within(self, size: Int) {
  if not @is_within(size) { fail Problem.bad_span(self) }
}

// The claims are written in terms of these definitions.

// The number of items in a row.
pub spec fn Alignment.size_of(self, name: Str) -> Int { @rows.get(name)?.items.size else 0 }

// The column of a row's item.
pub spec fn Alignment.where_is(self, name: Str, position: Int) -> Int {
  if @rows.get(name) is some(row) { row.layout.column(position) } else { 0 }
}

// The number of columns in some spans that don't overlap.
pub spec fn total_size(spans: [Span]) -> Int { spans.sum(span => span.end - span.start) }

// One of the spans has the column.
pub spec fn covers(spans: [Span], column: Int) -> Bool {
  any span in spans { span.start <= column < span.end }
}

// The runs go from left to right within the width. Each is whole, since none is empty and no two
// touch.
pub spec fn are_whole_runs(runs: [Span], width: Int) -> Bool {
  every index, run in runs {
    (runs.get(index - 1)?.end else -1) < run.start < run.end <= width
  }
}

// These can be the gaps of a row of `size` items. They may be empty, and may touch.
pub spec fn can_go_among(gaps: [Span], size: Int) -> Bool {
  every index in 0..gaps.size { is_placeable(gaps, index, size) }
}

// A gap runs forward, follows the one before it, and leaves no more columns to its left than the
// items can fill.
spec fn is_placeable(gaps: [Span], index: Int, size: Int) -> Bool {
  gap = gaps.get(index) else return false
  (gaps.get(index - 1)?.end else 0) <= gap.start <= gap.end
    and gap.start - total_size(gaps[..index]) <= size
}

// The row has this item in the column.
pub spec fn Alignment.holds(self, name: Str, column: Int, item: T) -> Bool {
  any position in 0..@size_of(name) {
    @where_is(name, position) == column and identical(@rows[name].items[position], item)
  }
}

// The row has no item in the column.
pub spec fn Alignment.is_gap(self, name: Str, column: Int) -> Bool {
  every position in 0..@size_of(name) { @where_is(name, position) != column }
}

// The number of gaps just before a row's item, or at the row's end if the position is its size.
pub spec fn Alignment.gap_before(self, name: Str, position: Int) -> Int {
  start = if position == 0 { 0 } else { @where_is(name, position - 1) + 1 }
  end = if position == @size_of(name) { @width } else { @where_is(name, position) }
  end - start
}

// The column of a row's item, or the alignment's end if the position is the row's size.
pub spec fn Alignment.left_edge(self, name: Str, position: Int) -> Int {
  if position == @size_of(name) { @width } else { @where_is(name, position) }
}

// The column that follows a row's last item.
pub spec fn Alignment.end_of(self, name: Str) -> Int {
  if @size_of(name) == 0 { 0 } else { @where_is(name, @size_of(name) - 1) + 1 }
}

// Both have the same rows, with the same items in the same order.
pub spec fn Alignment.has_items_of(self, before: Alignment<T>) -> Bool {
  every name: Text {
    @has(name) == before.has(name)
      and if @has(name) { identical(@rows[name].items, before.rows[name].items) }
  }
}

// The place is the row's item in the column, or else its nearest item on each side that has one.
pub spec fn Alignment.is_place(self, name: Str, column: Int, place: Place) -> Bool {
  size = @size_of(name)
  match place {
    :item(position) => 0 <= position < size and @where_is(name, position) == column
    :gap(before, after) => {
      (before is none or before is some(left) and 0 <= left < size)
        and (after is none or after is some(right) and 0 <= right < size)
        and (before else -1) + 1 == (after else size)
        and every position in 0..size {
          if position < (after else size) {
            @where_is(name, position) < column
          } else {
            @where_is(name, position) > column
          }
        }
    }
  }
}

// Every row but one has the same items in the same columns.
pub spec fn Alignment.differs_only_in(self, name: Str, before: Alignment<T>) -> Bool {
  every other: Text {
    other == name or identical(@rows.get(other), before.rows.get(other))
  }
}

// Both have the same width, and the same items in the same columns under each name.
pub spec fn Alignment.looks_like(self, other: Alignment<T>) -> Bool {
  @width == other.width and @has_items_of(other) and every name: Text {
    every position in 0..@size_of(name) {
      @where_is(name, position) == other.where_is(name, position)
    }
  }
}
