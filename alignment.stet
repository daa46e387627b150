// Several sequences, held in shared columns by putting gaps between their items.
//
// A row is known by its name. A *position* counts a row's own items, and a *column* counts its gaps
// too. Both start at 0. A call that fails changes nothing.

pub module

must only panic explicitly

import ./layout { Layout }

// The most columns that an alignment can have, which is also the size of the largest List.
pub const max_width = layout.max_width

// A range of positions or of columns, which includes its start and not its end.
pub data Span { start: Int, end: Int }

pub fn Span.new(start: Int, end: Int) -> Span { Span { start, end } }

pub type Problem =
  | no_such_row(Text)
  | duplicate_row(Text)
  | no_such_position(Int)
  | no_such_column(Int)
  | bad_span(Span)

Problem is Shown {
  fn text(self) -> Text {
    match self {
      :no_such_row(name) => "there's no row named {name}"
      :duplicate_row(name) => "there's already a row named {name}"
      :no_such_position(position) => "the row has no item at position {position}"
      :no_such_column(column) => "there's no column {column}"
      :bad_span(span) => "the span {span.start}..{span.end} runs backward or is out of range"
    }
  }
}

type Row<T: Owned> { items: List<T>, layout: Layout }

// The width is only stored here, and a row is blank from its last item to that edge. So all rows
// have the same number of columns, as long as their items are inside it.
pub type Alignment<T: Owned> { pub readonly width: Size, rows: Map<Text, Row<T>> }
  claim every _, row in @rows {
    row.layout.size == row.items.size and row.layout.fits(@width)
  }

// Returns an alignment with no rows and no columns.
pub fn Alignment.new() -> Alignment<T> { Alignment { width: 0, rows: Map() } }

// Adds a row in which `blank` stands for a gap, as '-' does in "GA--TC". If the row is shorter or
// longer than the others, whichever is shorter gets gaps at its end.
pub fn Alignment.add_padded<T: Owned + Copy + Equal>(edit self, name: Str, cells: [T], blank: T)
    fails Problem {
  claim fails == (old self).has(name)
  claim if fails { identical(self, old self) }
  claim if succeeds {
    @width == max(old @width, cells.size) and @differs_only_in(name, old self)
  }

  if @has(name) { fail Problem.duplicate_row(name) }
  var items = List<T>(), placed = Layout.solid(0)
  for column, cell in cells {
    invariant placed.size == items.size and placed.fits(column)

    if cell != blank {
      items.push(cell)
      placed.push(column, 1)
    }
  }

  @width = max(@width, cells.size)
  @rows[name] = Row { items, layout: placed }
}

// Removes a row and returns its items. The other rows and the width stay as they are.
pub fn Alignment.remove_row(edit self, name: Str) -> List<T> fails Problem {
  index = @rows.position(name) else fail Problem.no_such_row(name)
  var entries = replace(edit @rows, Map()).into_list()
  (_, removed) = entries.remove(index)
  @rows = Map.of_pairs(entries)
  removed.items
}

// Returns the rows' names, in the order that they were added.
pub fn Alignment.names(self) -> List<Text> { @rows.keys() }

pub fn Alignment.has(self, name: Str) -> Bool { @rows.has(name) }

pub fn Alignment.all_columns(self) -> Span { Span(0, @width) }

// Returns a row's items, without its gaps.
pub fn Alignment.items(self, name: Str) -> [T] fails Problem {
  from self

  @row(name).items
}

// Returns the column that holds the item at a position.
pub fn Alignment.column_of(self, name: Str, position: Int) -> Int fails Problem {
  claim succeeds == (@has(name) and 0 <= position < @size_of(name))
  claim if succeeds { result == @where_is(name, position) and 0 <= result < @width }

  row = @row(name)
  if not (0 <= position < row.items.size) { fail Problem.no_such_position(position) }
  row.layout.column_of(position)
}

// Returns the positions of the items that a row has in some columns.
pub fn Alignment.positions_in(self, name: Str, columns: Span) -> Span fails Problem {
  claim succeeds == (@has(name) and columns.is_within(@width))
  claim if succeeds {
    result.is_within(@size_of(name)) and every position in 0..@size_of(name) {
      result.has(position) == columns.has(@where_is(name, position))
    }
  }

  row = @row(name)
  columns.check_within(@width)
  row.positions_in(columns)
}

// Returns what a row has in some columns, with `blank` for each gap.
pub fn Alignment.padded<T: Owned + Copy>(self, name: Str, columns: Span, blank: T) -> List<T>
    fails Problem {
  row = @row(name)
  columns.check_within(@width)
  positions = row.positions_in(columns)
  var cells = List.filled(columns.end - columns.start, blank)
  for position in positions.start..positions.end {
    cells[row.layout.column_of(position) - columns.start] = row.items[position]
  }

  cells
}

fn Alignment.row(self, name: Str) -> edit Row<T> fails Problem {
  @rows.get(name) else fail Problem.no_such_row(name)
}

fn Row.positions_in(self, columns: Span) -> Span {
  require columns.is_within(max_width)

  Span(@layout.items_before(columns.start), @layout.items_before(columns.end))
}

pub fn Span.has(self, index: Int) -> Bool { @start <= index < @end }

fn Span.is_within(self, size: Int) -> Bool { 0 <= @start <= @end <= size }

fn Span.check_within(self, size: Int) {
  if not @is_within(size) { fail Problem.bad_span(self) }
}

// The claims are written in terms of these definitions.

// The number of items in a row.
pub spec fn Alignment.size_of(self, name: Str) -> Int { @rows.get(name)?.items.size else 0 }

// The column of a row's item.
pub spec fn Alignment.where_is(self, name: Str, position: Int) -> Int {
  if @rows.get(name) is some(row) { row.layout.column(position) } else { 0 }
}

// Every row but one has the same items in the same columns.
pub spec fn Alignment.differs_only_in(self, name: Str, before: Alignment<T>) -> Bool {
  every other: Text {
    other == name or identical(@rows.get(other), before.rows.get(other))
  }
}
